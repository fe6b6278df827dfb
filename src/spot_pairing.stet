// Pairs accepted warnings with the current ones that are at their own spots.
import ./entry { Entry }
import ./pairing { Pairing }
import ./survey { Sighting }
import ./warning { Spot, Warning }

// What the two have to share.
pub type Shared = spot_and_above | spot_and_below | spot_only

fn Shared.lines_of(self, warning: Warning) -> Text {
  match self {
    :spot_and_above => warning.above
    :spot_and_below => warning.below
    :spot_only => ""
  }
}

spec fn Shared.is_in_both(self, was: Warning, now: Warning) -> Bool {
  was.spot() == now.spot() and @lines_of(was) == @lines_of(now)
}

// Each pair in `earlier` is still there, and any other is of two listed warnings with that in
// common.
spec fn adds_only(
  pairing: Pairing,
  earlier: Pairing,
  shared: Shared,
  accepted: [Entry],
  old_ats: [Size],
  sightings: [Sighting],
  current_ats: [Size],
) -> Bool {
  pairing.extends(earlier) and every at, partner in pairing.old_of {
    partner == earlier.old_of[at]
      or (earlier.old_of[at] is none
        and partner is some(old_at)
        and old_ats.has(old_at)
        and current_ats.has(at)
        and old_at < accepted.size
        and at < sightings.size
        and shared.is_in_both(accepted[old_at].warning, sightings[at].warning))
  }
}

// Takes the warnings at these positions in the order given, and leaves the existing pairs alone.
pub fn pair_at_spots(
  edit pairing: Pairing,
  shared: Shared,
  accepted: [Entry],
  old_ats: [Size],
  sightings: [Sighting],
  current_ats: [Size],
) {
  require pairing.current_of.size == accepted.size, pairing.old_of.size == sightings.size
  claim adds_only(pairing, old pairing, shared, accepted, old_ats, sightings, current_ats)
  claim every old_at in old_ats {
    every at in current_ats {
      if pairing.current_of.get(old_at) is some(none) and pairing.old_of.get(at) is some(none) {
        not shared.is_in_both(accepted[old_at].warning, sightings[at].warning)
      }
    }
  }

  if old_ats.is_empty() or current_ats.is_empty() { return }
  var waiting = Map<(Spot, Text), List<Size>>()
  for done, at in reverse current_ats {
    invariant are_filed(waiting, shared, sightings, current_ats)
    invariant are_waiting(waiting, pairing, shared, sightings, current_ats[done..])

    now = sightings[at].warning
    waiting.get_or_insert((now.spot(), shared.lines_of(now)), []).push(at)
  }

  for done, old_at in old_ats {
    invariant adds_only(pairing, old pairing, shared, accepted, old_ats, sightings, current_ats)
    invariant are_filed(waiting, shared, sightings, current_ats)
    invariant are_waiting(waiting, pairing, shared, sightings, current_ats)
    invariant every tried in old_ats[..done] {
      every at in current_ats {
        if pairing.current_of.get(tried) is some(none) and pairing.old_of.get(at) is some(none) {
          not shared.is_in_both(accepted[tried].warning, sightings[at].warning)
        }
      }
    }

    if pairing.current_of[old_at] is not none { continue }
    was = accepted[old_at].warning
    edit here = waiting.get((was.spot(), shared.lines_of(was))) else continue
    if pop_unpaired(edit here, pairing.old_of) is some(at) { pairing.link(at, old_at) }
  }
}

fn pop_unpaired(edit ats: List<Size>, partners: [Size?]) -> Size? {
  claim if result is some(at) {
    (old ats).has(at) and partners.get(at) is some(none)
  } else {
    ats.is_empty()
  }

  claim every at in ats { (old ats).has(at) }
  claim every at in old ats {
    ats.has(at) or result == at or partners.get(at) is not some(none)
  }

  while ats.pop() is some(at) {
    if partners[at] is none { return at }
  }

  none
}

spec fn are_filed(
  waiting: Map<(Spot, Text), List<Size>>,
  shared: Shared,
  sightings: [Sighting],
  ats: [Size],
) -> Bool {
  every key, here in waiting {
    every at in here {
      ats.has(at)
        and at < sightings.size
        and sightings[at].warning.spot() == key.0
        and shared.lines_of(sightings[at].warning) == key.1
    }
  }
}

spec fn are_waiting(
  waiting: Map<(Spot, Text), List<Size>>,
  pairing: Pairing,
  shared: Shared,
  sightings: [Sighting],
  ats: [Size],
) -> Bool {
  every at in ats {
    if at < sightings.size and pairing.old_of.get(at) is some(none) {
      now = sightings[at].warning
      waiting.get((now.spot(), shared.lines_of(now))) is some(here) and here.has(at)
    }
  }
}
