// The rule for which accepted warning may excuse which current one. The claims are stated in these
// terms, and the code never runs them, so a slip in the matching can't change the rule.
import ./entry { Entry }
import ./names { Name }
import ./pairing { Pairing }
import ./survey { Sighting, Survey }
import ./warning { Warning }

// `built_base` has the platforms that built the change's base.
pub spec fn may_excuse(
  was: Entry,
  renames: Map<Text, Text>,
  now: Sighting,
  survey: Survey,
  built_base: [Name],
) -> Bool {
  if is_pinned(was, survey) {
    return may_meet(was.after_renames(renames), now.warning, survey)
  }

  is_move(was.warning, renames, now.warning) and platforms_allow(was, now, survey, built_base)
}

// The README's rule for a move. `renames` maps a file's old path to its new one.
pub spec fn is_move(was: Warning, renames: Map<Text, Text>, now: Warning) -> Bool {
  was.signature() == now.signature()
    and ((renames.get(was.file) else was.file) == now.file
      or was.above == now.above
      or was.below == now.below)
}

// A warning that only retired platforms gave may excuse only one that a newly added platform gives.
spec fn platforms_allow(was: Entry, now: Sighting, survey: Survey, built_base: [Name]) -> Bool {
  not is_only_retired(was, survey) or any platform in now.platforms { not built_base.has(platform) }
}

pub spec fn is_only_retired(entry: Entry, survey: Survey) -> Bool {
  entry.platforms.size > 0 and every platform in entry.platforms { not survey.lists(platform) }
}

// An unchanged platform still gives its warning, so that can't also excuse a copy somewhere else.
// But other platforms' code may have shifted its line, so it may move if one of those gave it too,
// and still gives one like it.
pub spec fn is_pinned(was: Entry, survey: Survey) -> Bool {
  any platform in was.platforms { survey.unchanged.has(platform) }
    and every platform in was.platforms {
      not gives(survey.sightings, platform, was.warning.signature())
    }
}

pub spec fn gives(sightings: [Sighting], platform: Name, signature: Str) -> Bool {
  any now in sightings {
    now.platforms.has(platform) and now.warning.signature() == signature
  }
}

// No build says where such a warning now is, so all the others are matched without it.
pub spec fn comes_last(was: Entry, survey: Survey) -> Bool {
  any platform in was.platforms { survey.unchanged.has(platform) }
    and every platform in was.platforms { not survey.built.has(platform) }
}

// The README's rule for what a pinned warning may excuse.
pub spec fn may_meet(was: Entry, now: Warning, survey: Survey) -> Bool {
  was.warning.spot() == now.spot()
    and not (comes_last(was, survey) and was.warning.is_among_other_code(now))
}

// Each current warning is either excused by an accepted one of its own, or else is introduced, and
// then no accepted one is left that could excuse it. One that comes last is used only if none
// that may move is left that could be. A Pairing can't use a warning twice.
pub spec fn lists_the_unexcused(
  introduced: [Entry],
  pairing: Pairing,
  accepted: [Entry],
  renames: Map<Text, Text>,
  survey: Survey,
  built_base: [Name],
) -> Bool {
  opaque

  excuses_fairly(pairing, accepted, renames, survey, built_base)
    and introduced.map(entry => (entry.warning, entry.platforms))
      == unexcused(survey.sightings, pairing.old_of)
}

pub spec fn excuses_fairly(
  pairing: Pairing,
  accepted: [Entry],
  renames: Map<Text, Text>,
  survey: Survey,
  built_base: [Name],
) -> Bool {
  opaque

  pairing.old_of.size == survey.sightings.size
    and pairing.current_of.size == accepted.size
    and every at, sighting in survey.sightings {
      partner = pairing.old_of[at]
      (if partner is some(old_at) {
        may_excuse(accepted[old_at], renames, sighting, survey, built_base)
      })
        and every old_at, was in accepted {
          if pairing.current_of[old_at] is none
              and may_excuse(was, renames, sighting, survey, built_base) {
            partner is some(used)
              and (is_pinned(was, survey) or not comes_last(accepted[used], survey))
          }
        }
    }
}

pub spec fn unexcused(sightings: [Sighting], old_of: [Size?]) -> [(Warning, List<Name>)] {
  last = sightings.last() else return []
  earlier = unexcused(sightings[..sightings.size - 1], old_of)
  if old_of.get(sightings.size - 1) is some(none) {
    earlier + [(last.warning, last.platforms)]
  } else {
    earlier
  }
}

// How many of the module's accepted warnings excuse nothing, though each platform that gave them
// has built the change.
pub spec fn fixes_in(name: Name, accepted: [Entry], current_of: [Size?], survey: Survey) -> Int {
  last = accepted.last() else return 0
  is_gone = current_of.get(accepted.size - 1) is some(none) and is_heard_from(last, survey)
  fixes_in(name, accepted[..accepted.size - 1], current_of, survey)
    + Int(is_gone and last.charged_to == name)
}

// Each platform that gave the warning has built the change.
pub spec fn is_heard_from(entry: Entry, survey: Survey) -> Bool {
  survey.built.size > 0 and every platform in entry.platforms { survey.built.has(platform) }
}
