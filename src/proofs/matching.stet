// What holds between the steps of the matching.
part of matching

spec fn matches_all_but_last(
  pairing: Pairing,
  accepted: [Entry],
  survey: Survey,
  built_base: [Name],
) -> Bool {
  pairing.old_of.size == survey.sightings.size
    and pairing.current_of.size == accepted.size
    and every at, now in survey.sightings {
      if pairing.old_of[at] is some(old_at) {
        may_excuse(accepted[old_at], Map(), now, survey, built_base)
          and not comes_last(accepted[old_at], survey)
      } else {
        every old_at, was in accepted {
          pairing.current_of[old_at] is not none
            or is_pinned(was, survey)
            or not may_excuse(was, Map(), now, survey, built_base)
        }
      }
    }
}

// Each added pair is of a pinned warning and one that it may meet, and no such pair is left to add.
pub spec fn adds_meetings(
  pairing: Pairing,
  earlier: Pairing,
  accepted: [Entry],
  survey: Survey,
) -> Bool {
  pairing.extends(earlier)
    and pairing.current_of.size == accepted.size
    and pairing.old_of.size == survey.sightings.size
    and every at, now in survey.sightings {
      if pairing.old_of[at] is some(old_at) {
        earlier.old_of[at] == old_at
          or (earlier.old_of[at] is none
            and is_pinned(accepted[old_at], survey)
            and may_meet(accepted[old_at], now.warning, survey))
      } else {
        every old_at, was in accepted {
          if pairing.current_of[old_at] is none and is_pinned(was, survey) {
            not may_meet(was, now.warning, survey)
          }
        }
      }
    }
}

spec fn excuses_pinned_homes(pairing: Pairing, olds: [Trace]) -> Bool {
  every was in olds {
    if was.anchor is :pinned(some(at)) { pairing.old_of.get(at) is some(some(_)) }
  }
}

spec fn uses_certain(pairing: Pairing, olds: [Trace]) -> Bool {
  every old_at, was in olds {
    if was.anchor is :certain(_) { pairing.current_of.get(old_at) is some(some(_)) }
  }
}

spec fn still_excuses(pairing: Pairing, earlier: Pairing) -> Bool {
  every at, partner in pairing.old_of {
    if partner is none { earlier.old_of.get(at) is some(none) }
  }
}

spec fn frees_only_pinned(pairing: Pairing, earlier: Pairing, olds: [Trace]) -> Bool {
  still_excuses(pairing, earlier) and every at, was in olds {
    if was.anchor is not :pinned(_) and pairing.current_of.get(at) is some(none) {
      earlier.current_of.get(at) is some(none)
    }
  }
}

proof fn meeting_last_is_fair(
  pairing: Pairing,
  earlier: Pairing,
  accepted: [Entry],
  survey: Survey,
  built_base: [Name],
) {
  require matches_all_but_last(earlier, accepted, survey, built_base)
  require adds_meetings(pairing, earlier, accepted, survey)
  claim excuses_fairly(pairing, accepted, Map(), survey, built_base)
  claim every was in accepted {
    if is_heard_from(was, survey) {
      not is_pinned(was, survey) and not is_only_retired(was, survey)
    }
  } by {
    prove if is_heard_from(was, survey) {
      was.platforms.is_empty() or survey.lists(was.platforms[0])
    }
  }

  prove every was in accepted { was.after_renames(Map()) == was }
}
