// Compares a change's warnings with the accepted list.
import ./clues { trace_of }
import ./matching
import ./modules { Owners }
import ./names { Name }
import ./survey { Sighting, Survey }
import ./warning { Warning }

// A warning on the list. It stays charged to the same module wherever it moves.
pub data Entry { warning: Warning, platforms: List<Name>, charged_to: Name }

// Each accepted warning is kept or fixed. After a merge, the list is `kept` and `introduced`.
pub data Comparison { kept: List<Entry>, fixed: List<Entry>, introduced: List<Entry> }

pub spec fn charged(entries: [Entry], name: Name) -> Int {
  entries.count(entry => entry.charged_to == name)
}

// Each platform that gave the warning has built the change.
spec fn is_heard_from(entry: Entry, survey: Survey) -> Bool {
  every platform in entry.platforms { survey.platforms.has(platform) }
}

// `renames` maps a file's old path to its new one.
pub fn compare(
  accepted: [Entry],
  renames: Map<Text, Text>,
  survey: Survey,
  owners: Owners,
) -> Comparison {
  // No accepted warning is lost or handed to another module.
  claim every name: Name {
    charged(result.kept, name) + charged(result.fixed, name) == charged(accepted, name)
  }

  claim every entry in result.fixed { is_heard_from(entry, survey) }

  // A warning that moved is never shown as one fixed and one introduced.
  claim every was in result.fixed {
    every now in result.introduced {
      not matching.may_have_moved(trace_of(was.warning), trace_of(now.warning))
    }
  }

  renamed = accepted.map(entry => entry.after_renames(renames))
  olds = renamed.map(entry => trace_of(entry.warning))
  currents = survey.sightings.map(sighting => trace_of(sighting.warning))
  pairing = matching.pair(olds, currents)
  (kept, fixed) = kept_and_fixed(renamed, pairing.current_of, survey)

  var introduced = List<Entry>()
  for at, sighting in survey.sightings {
    if pairing.old_of[at] is not none { continue }
    Sighting { warning, platforms } = sighting
    introduced.push(Entry { warning, platforms, charged_to: owners.module_of(warning.file) })
  }

  Comparison { kept, fixed, introduced }
}

fn Entry.after_renames(self, renames: Map<Text, Text>) -> Entry {
  file = renames.get(@warning.file) else return self
  Entry { ..self, warning: Warning { ..@warning, file } }
}

// `seen_at` says where in the survey each accepted warning was found.
fn kept_and_fixed(
  accepted: [Entry],
  seen_at: [Size?],
  survey: Survey,
) -> (List<Entry>, List<Entry>) {
  require seen_at.size == accepted.size
  claim every name: Name {
    charged(result.0, name) + charged(result.1, name) == charged(accepted, name)
  }

  claim every entry in result.1 { is_heard_from(entry, survey) }
  claim every entry in result.1 {
    any i in 0..accepted.size { seen_at[i] is none and entry == accepted[i] }
  }

  var kept = List<Entry>(), fixed = List<Entry>()
  for at, entry in accepted {
    invariant every name: Name {
      charged(kept, name) + charged(fixed, name) == charged(accepted[..at], name)
    }

    // A retired platform no longer reports, which doesn't show that its warnings are gone.
    silent = entry.platforms.filter(platform => not survey.platforms.has(platform))
    if seen_at[at] is some(sighting_at) {
      Sighting { warning, platforms } = survey.sightings[sighting_at]
      kept.push(Entry { ..entry, warning, platforms: platforms + silent })
    } else if silent.is_empty() {
      fixed.push(entry)
    } else {
      kept.push(Entry { ..entry, platforms: silent })
    }
  }

  (kept, fixed)
}

pub fn count_by_module(entries: [Entry]) -> Map<Name, Size> {
  claim every name: Name { (result.get(name) else 0) == charged(entries, name) }

  var counts = Map<Name, Size>()
  for at, entry in entries {
    invariant every name: Name { (counts.get(name) else 0) == charged(entries[..at], name) }

    counts.get_or_insert(entry.charged_to, 0) += 1
  }

  counts
}
