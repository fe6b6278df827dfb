// Compares a change's warnings with the accepted list.
part proofs/comparison

import ./entry { charged, Entry, given_by }
import ./excusing {
  excuses_fairly, fixes_in, is_heard_from, is_move, lists_the_unexcused, may_excuse,
}
import ./matching { pair_up }
import ./modules { Owners }
import ./names { Name }
import ./next_list { is_kept_for_not_built, kept_and_fixed, new_entries, records, stays }
import ./pairing { Pairing }
import ./survey { Survey }

// Each accepted warning is kept or fixed. After a merge, the list is `kept` and `introduced`.
pub data Comparison { kept: List<Entry>, fixed: List<Entry>, introduced: List<Entry> }

// `built_base` has the platforms that built the change's base.
pub fn compare(
  accepted: [Entry],
  renames: Map<Text, Text>,
  survey: Survey,
  built_base: [Name],
  owners: Owners,
) -> Comparison {
  claim any pairing: Pairing {
    lists_the_unexcused(result.introduced, pairing, accepted, renames, survey, built_base)
      and every name: Name {
        charged(result.fixed, name) == fixes_in(name, accepted, pairing.current_of, survey)
      }
  }

  claim every entry in result.introduced {
    any sighting in survey.sightings { sighting.warning == entry.warning }
  }

  // No current warning is left off the next list.
  claim every sighting in survey.sightings {
    any entry in result.kept { records(entry, sighting, survey) }
      or any entry in result.introduced { entry.warning == sighting.warning }
  }

  claim every entry in result.introduced {
    entry.charged_to == owners.module_of(entry.warning.file)
  }

  // No accepted warning is lost or handed to another module.
  claim every name: Name {
    charged(result.kept, name) + charged(result.fixed, name) == charged(accepted, name)
  }

  claim every entry in result.fixed { is_heard_from(entry, survey) }
  claim if survey.built.is_empty() { result.introduced.is_empty() and result.fixed.is_empty() }

  // A platform that hasn't built the change loses none of its warnings.
  claim every platform: Name {
    survey.built.has(platform) or given_by(result.kept, platform) >= given_by(accepted, platform)
  }

  claim every was in accepted {
    is_kept_for_not_built(result.kept, was.after_renames(renames), survey)
  }

  // Unless a platform is newly added, what only retired ones gave changes by nothing but a rename.
  claim every was in accepted {
    was.platforms.is_empty()
      or result.kept.has(was.after_renames(renames))
      or any platform in was.platforms { survey.lists(platform) }
      or any platform in survey.built { not built_base.has(platform) }
  }

  // A warning that moved is never shown as one fixed and one introduced.
  claim every was in result.fixed {
    every now in result.introduced { not is_move(was.warning, Map(), now.warning) }
  }

  renamed = follow_renames(accepted, renames)
  pairing = pair_up(renamed, survey, built_base)
  (kept, fixed) = kept_and_fixed(renamed, pairing.current_of, survey)
  introduced = new_entries(survey.sightings, pairing.old_of, owners)

  proof renaming_first_is_the_same(pairing, accepted, renames, survey, built_base)
  proof staying_continues(kept, pairing, accepted, renames, survey, built_base)
  prove lists_the_unexcused(introduced, pairing, accepted, renames, survey, built_base)
  Comparison { kept, fixed, introduced }
}

fn follow_renames(entries: [Entry], renames: Map<Text, Text>) -> List<Entry> {
  claim every name: Name {
    charged(result, name) == charged(entries, name)
      and given_by(result, name) == given_by(entries, name)
  }

  entries.map(entry => entry.after_renames(renames))
}
