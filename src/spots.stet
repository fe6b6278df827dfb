// Pairs accepted warnings with the current ones that are at their own spots.
import ./comparison { Entry }
import ./pairing { Pairing }
import ./survey { Sighting }
import ./warning { Spot, Warning }

// What the two have to share.
pub type Shared = spot_and_above | spot_and_below | spot_only

pub fn Shared.key(self, warning: Warning) -> (Spot, Text) {
  match self {
    :spot_and_above => (warning.spot(), warning.above)
    :spot_and_below => (warning.spot(), warning.below)
    :spot_only => (warning.spot(), "")
  }
}

// Takes the warnings at these positions in the order given, and leaves the existing pairs alone.
pub fn pair_at_spots(
  edit pairing: Pairing,
  shared: Shared,
  accepted: [Entry],
  old_ats: [Size],
  sightings: [Sighting],
  current_ats: [Size],
) {
  if old_ats.is_empty() or current_ats.is_empty() { return }
  var waiting = Map<(Spot, Text), List<Size>>()
  for at in reverse current_ats {
    waiting.get_or_insert(shared.key(sightings[at].warning), []).push(at)
  }

  for old_at in old_ats {
    edit here = waiting.get(shared.key(accepted[old_at].warning)) else continue
    while pairing.current_of[old_at] is none and here.pop() is some(at) {
      if pairing.old_of[at] is none { pairing.link(at, old_at) }
    }
  }
}
