// Finds the accepted warnings that an unchanged platform still gives where they were.
import ./clues { Pin }
import ./comparison { Entry }
import ./names { Name }
import ./survey { Sighting, Survey }
import ./warning { Spot }

// Such a warning can't also excuse a copy somewhere else. But other platforms' code may have
// shifted its line, so it may move if one of those gave it too, and still gives one like it.
pub spec fn is_pinned(was: Entry, survey: Survey) -> Bool {
  any platform in was.platforms { survey.unchanged.has(platform) }
    and every platform in was.platforms {
      not gives(survey.sightings, platform, was.warning.signature())
    }
}

spec fn gives(sightings: [Sighting], platform: Name, signature: Str) -> Bool {
  any now in sightings {
    now.platforms.has(platform) and now.warning.signature() == signature
  }
}

spec fn is_pin_of(pin: Pin, was: Entry, survey: Survey) -> Bool {
  match pin {
    :loose => not is_pinned(was, survey)
    :alone => is_pinned(was, survey)
      and every now in survey.sightings { now.warning.spot() != was.warning.spot() }
    :met(at) => is_pinned(was, survey)
      and at < survey.sightings.size
      and survey.sightings[at].warning.spot() == was.warning.spot()
  }
}

// The accepted warnings have already followed the change's renames.
pub fn pins_of(accepted: [Entry], survey: Survey) -> List<Pin> {
  claim result.size == accepted.size
  claim every at, was in accepted { is_pin_of(result[at], was, survey) }

  if survey.unchanged.is_empty() { return List.filled(accepted.size, :loose) }
  (givers, positions) = (givers_by_signature(survey.sightings), positions_by_spot(survey.sightings))
  var pins = List<Pin>()
  for was in accepted {
    if not was.platforms.any(platform => survey.unchanged.has(platform))
        or (givers.get(was.warning.signature()) is some(alike)
          and was.platforms.any(platform => alike.has(platform))) {
      pins.push(:loose)
    } else if positions.get(was.warning.spot()) is some(at) {
      pins.push(:met(at))
    } else {
      pins.push(:alone)
    }
  }

  pins
}

fn givers_by_signature(sightings: [Sighting]) -> Map<Text, List<Name>> {
  claim every signature: Text, platform: Name {
    (result.get(signature) else []).has(platform) == gives(sightings, platform, signature)
  }

  var givers = Map<Text, List<Name>>()
  for now in sightings {
    edit alike = givers.get_or_insert(now.warning.signature(), [])
    alike.append(now.platforms.filter(platform => not alike.has(platform)))
  }

  givers
}

fn positions_by_spot(sightings: [Sighting]) -> Map<Spot, Size> {
  claim every spot, at in result { at < sightings.size and sightings[at].warning.spot() == spot }
  claim every now in sightings { result.has(now.warning.spot()) }

  var positions = Map<Spot, Size>()
  for at, now in sightings { positions[now.warning.spot()] = at }
  positions
}
