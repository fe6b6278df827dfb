// Tells the matching about the accepted warnings that an unchanged platform still gives.
import ./clues { Pin, Trace }
import ./entry { Entry }
import ./excusing { comes_last, gives, is_pinned, may_meet }
import ./homes { are_homes, lacks_unchanged_lines }
import ./names { Name }
import ./pairing { Pairing, unpaired }
import ./spot_pairing { pair_at_spots }
import ./survey { Sighting, Survey }

pub spec fn are_pins(pins: [Pin], accepted: [Entry], survey: Survey) -> Bool {
  pins.size == accepted.size and every at, was in accepted { is_pin_of(pins[at], was, survey) }
}

spec fn is_pin_of(pin: Pin, was: Entry, survey: Survey) -> Bool {
  match pin {
    :loose => not is_pinned(was, survey)
    :alone => is_pinned(was, survey)
    :met(at) => is_pinned(was, survey)
      and not comes_last(was, survey)
      and at < survey.sightings.size
      and survey.sightings[at].warning.spot() == was.warning.spot()
    :held(at) => not is_pinned(was, survey)
      and not comes_last(was, survey)
      and any platform in was.platforms { survey.unchanged.has(platform) }
      and at < survey.sightings.size
      and survey.sightings[at].warning.spot() == was.warning.spot()
      and survey.sightings[at].warning.signature() == was.warning.signature()
  }
}

// The accepted warnings have already followed the change's renames.
pub fn pins_of(accepted: [Entry], homes: [Size?], survey: Survey) -> List<Pin> {
  proved require are_homes(homes, accepted, survey)
  claim are_pins(result, accepted, survey)

  if survey.unchanged.is_empty() { return List.filled(accepted.size, :loose) }
  givers = givers_by_signature(survey.sightings)
  var pins = List<Pin>()
  for old_at, was in accepted {
    invariant are_pins(pins, accepted[..old_at], survey)

    if homes[old_at] is some(at) and lacks_unchanged_lines(was, survey.sightings[at], survey) {
      pins.push(:held(at))
    } else if not was.is_from_unchanged(survey)
        or (givers.get(was.warning.signature()) is some(alike)
          and was.platforms.any(platform => alike.has(platform))) {
      pins.push(:loose)
    } else if homes[old_at] is some(at) {
      pins.push(:met(at))
    } else {
      pins.push(:alone)
    }
  }

  pins
}

// Only an unchanged platform may have sent the lines that tell a warning from its copy. These are
// lent to the current warning at the same spot, just to choose among moves.
pub fn lend_lines(edit currents: [Trace], accepted: [Entry], homes: [Size?], survey: Survey) {
  claim every at, now in currents {
    now == (Trace {
      ..(old currents)[at],
      lines_above: now.lines_above,
      lines_below: now.lines_below,
    })
  }

  for old_at, was in accepted {
    if not was.is_from_unchanged(survey) { continue }
    at = homes[old_at] else continue
    var joined = copy survey.sightings[at].warning
    joined.widen(was.warning)
    currents[at].lines_above = joined.lines_above()
    currents[at].lines_below = joined.lines_below()
  }
}

// Each added pair is of a pinned warning and one that it may meet, and no such pair is left to add.
pub spec fn adds_meetings(
  pairing: Pairing,
  earlier: Pairing,
  accepted: [Entry],
  survey: Survey,
) -> Bool {
  pairing.extends(earlier)
    and pairing.current_of.size == accepted.size
    and pairing.old_of.size == survey.sightings.size
    and every at, now in survey.sightings {
      if pairing.old_of[at] is some(old_at) {
        earlier.old_of[at] == old_at
          or (earlier.old_of[at] is none
            and is_pinned(accepted[old_at], survey)
            and may_meet(accepted[old_at], now.warning, survey))
      } else {
        every old_at, was in accepted {
          if pairing.current_of[old_at] is none and is_pinned(was, survey) {
            not may_meet(was, now.warning, survey)
          }
        }
      }
    }
}

// Once all else is matched, the pinned warnings that are left excuse any new ones at their spots.
pub fn excuse_at_pins(edit pairing: Pairing, accepted: [Entry], pins: [Pin], survey: Survey) {
  proved require are_pins(pins, accepted, survey)
  claim adds_meetings(pairing, old pairing, accepted, survey)

  sightings = survey.sightings
  pinned = unpaired(pairing.current_of).filter(at => pins[at] is :alone | :met(_))
  new = unpaired(pairing.old_of)
  prove every at, was in accepted {
    if is_pinned(was, survey) and pairing.current_of.get(at) is some(none) { pinned.has(at) }
  }

  prove every at in pinned { at < accepted.size and is_pinned(accepted[at], survey) }
  pair_at_spots(edit pairing, :spot_and_above, accepted, pinned, sightings, new)
  pair_at_spots(edit pairing, :spot_and_below, accepted, pinned, sightings, new)

  bare = new.filter(at => not sightings[at].warning.has_lines())
  pair_at_spots(edit pairing, :spot_only, accepted, pinned, sightings, bare)

  lenient =
    pinned.filter(at => not accepted[at].warning.has_lines() or accepted[at].is_from_built(survey))
  pair_at_spots(edit pairing, :spot_only, accepted, lenient, sightings, new)
}

fn givers_by_signature(sightings: [Sighting]) -> Map<Text, List<Name>> {
  claim every signature: Text, platform: Name {
    (result.get(signature) else []).has(platform) == gives(sightings, platform, signature)
  }

  var givers = Map<Text, List<Name>>()
  for now in sightings {
    edit alike = givers.get_or_insert(now.warning.signature(), [])
    alike.append(now.platforms.filter(platform => not alike.has(platform)))
  }

  givers
}
