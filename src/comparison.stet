// Compares a change's warnings with the accepted list.
import ./matching { trace_of }
import ./modules { Owners }
import ./names { Name }
import ./survey { Sighting, Survey }
import ./warning { Warning }

// A warning on the list. It stays charged to the same module wherever it moves.
pub data Entry { warning: Warning, platforms: List<Name>, charged_to: Name }

// Each accepted warning is kept or fixed. After a merge, the list is `kept` and `introduced`.
pub data Comparison { kept: List<Entry>, fixed: List<Entry>, introduced: List<Entry> }

// `renames` maps a file's old path to its new one.
pub fn compare(
  take accepted: List<Entry>,
  renames: Map<Text, Text>,
  survey: Survey,
  owners: Owners,
) -> Comparison {
  for edit entry in accepted {
    if renames.get(entry.warning.file) is some(renamed) { entry.warning.file = renamed }
  }

  pairing = matching.pair(
    accepted.map(entry => trace_of(entry.warning)),
    survey.sightings.map(sighting => trace_of(sighting.warning)),
  )

  (kept, fixed) = kept_and_fixed(accepted, pairing.current_of, survey)
  var introduced = List<Entry>()
  for at, sighting in survey.sightings {
    if pairing.old_of[at] is not none { continue }
    Sighting { warning, platforms } = sighting
    introduced.push(Entry { warning, platforms, charged_to: owners.module_of(warning.file) })
  }

  Comparison { kept, fixed, introduced }
}

// `seen_at` says where in the survey each accepted warning was found.
fn kept_and_fixed(
  accepted: [Entry],
  seen_at: [Size?],
  survey: Survey,
) -> (List<Entry>, List<Entry>) {
  var kept = List<Entry>(), fixed = List<Entry>()
  for at, entry in accepted {
    // A retired platform no longer reports, which doesn't show that its warnings are gone.
    silent = entry.platforms.filter(platform => not survey.platforms.has(platform))
    if seen_at[at] is some(sighting_at) {
      Sighting { warning, platforms } = survey.sightings[sighting_at]
      kept.push(Entry { ..entry, warning, platforms: platforms + silent })
    } else if silent.is_empty() {
      fixed.push(entry)
    } else {
      kept.push(Entry { ..entry, platforms: silent })
    }
  }

  (kept, fixed)
}

pub fn count_by_module(entries: [Entry]) -> Map<Name, Size> {
  var counts = Map<Name, Size>()
  for entry in entries { counts.get_or_insert(entry.charged_to, 0) += 1 }
  counts
}
