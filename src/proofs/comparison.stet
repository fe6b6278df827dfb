// `compare` follows the renames first, but its claims are about the list as it was.
part of comparison

spec fn renamed_by(renames: Map<Text, Text>, accepted: [Entry]) -> [Entry] {
  accepted.map(entry => entry.after_renames(renames))
}

proof fn renaming_first_is_the_same(
  pairing: Pairing,
  accepted: [Entry],
  renames: Map<Text, Text>,
  survey: Survey,
  built_base: [Name],
) {
  require excuses_fairly(pairing, renamed_by(renames, accepted), Map(), survey, built_base)
  claim excuses_fairly(pairing, accepted, renames, survey, built_base)
  claim every name: Name {
    fixes_in(name, renamed_by(renames, accepted), pairing.current_of, survey)
      == fixes_in(name, accepted, pairing.current_of, survey)
  }

  spec renamed = renamed_by(renames, accepted)
  prove every at, was in accepted { renamed[at].warning.signature() == was.warning.signature() }
  prove every at, was in accepted {
    every now in survey.sightings {
      may_excuse(renamed[at], Map(), now, survey, built_base)
        == may_excuse(was, renames, now, survey, built_base)
    }
  }

  prove every name: Name {
    every count in 0..=accepted.size {
      fixes_in(name, renamed[..count], pairing.current_of, survey)
        == fixes_in(name, accepted[..count], pairing.current_of, survey)
    }
  }
}

proof fn staying_continues(
  kept: [Entry],
  pairing: Pairing,
  accepted: [Entry],
  renames: Map<Text, Text>,
  survey: Survey,
  built_base: [Name],
) {
  require excuses_fairly(pairing, accepted, renames, survey, built_base)
  require pairing.current_of.size == accepted.size
  require every at, was in accepted {
    stays(kept, was.after_renames(renames), pairing.current_of[at], survey)
  }

  claim every was in accepted {
    is_kept_for_not_built(kept, was.after_renames(renames), survey)
  }

  claim every at, was in accepted {
    if pairing.current_of[at] is some(seen) {
      seen < survey.sightings.size
        and may_excuse(was, renames, survey.sightings[seen], survey, built_base)
    }
  }

  prove every at, was in accepted {
    if pairing.current_of[at] is some(seen) {
      seen < survey.sightings.size
        and may_excuse(was, renames, survey.sightings[seen], survey, built_base)
    }
  }

  prove every at, was in accepted {
    is_kept_for_not_built(kept, was.after_renames(renames), survey)
  } by {
    one_that_stays_continues(kept, was, renames, pairing.current_of[at], survey, built_base)
  }
}

proof fn one_that_stays_continues(
  kept: [Entry],
  was: Entry,
  renames: Map<Text, Text>,
  seen_at: Size?,
  survey: Survey,
  built_base: [Name],
) {
  claim if stays(kept, was.after_renames(renames), seen_at, survey)
      and (if seen_at is some(at) {
        at < survey.sightings.size
          and may_excuse(was, renames, survey.sightings[at], survey, built_base)
      }) {
    is_kept_for_not_built(kept, was.after_renames(renames), survey)
  }
}
