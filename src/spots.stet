// Pairs accepted warnings with the current ones that are at their own spots.
import ./comparison { Entry }
import ./pairing { Pairing }
import ./survey { Sighting }
import ./warning { Spot }

// Takes the warnings at these positions in the order given, and leaves the existing pairs alone.
pub fn pair_at_spots(
  edit pairing: Pairing,
  accepted: [Entry],
  old_ats: [Size],
  sightings: [Sighting],
  current_ats: [Size],
) {
  if old_ats.is_empty() or current_ats.is_empty() { return }
  var waiting = Map<Spot, List<Size>>()
  for at in reverse current_ats {
    waiting.get_or_insert(sightings[at].warning.spot(), []).push(at)
  }

  for old_at in old_ats {
    edit here = waiting.get(accepted[old_at].warning.spot()) else continue
    while pairing.current_of[old_at] is none and here.pop() is some(at) {
      if pairing.old_of[at] is none { pairing.link(at, old_at) }
    }
  }
}
