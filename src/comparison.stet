// Compares a change's warnings with the accepted list.
import ./clues { Pin, Trace, trace_of }
import ./entry { charged, Entry, given_by }
import ./homes { homes_of, right_to_home }
import ./matching
import ./modules { Owners }
import ./names { Name }
import ./pairing { Pairing }
import ./pins {
  adds_meetings, are_pins, comes_last, excuse_at_pins, is_pinned, lend_lines, may_meet, pins_of,
}
import ./survey { Sighting, Survey }
import ./warning { Warning }

// Each accepted warning is kept or fixed. After a merge, the list is `kept` and `introduced`.
pub data Comparison { kept: List<Entry>, fixed: List<Entry>, introduced: List<Entry> }

// Each platform that gave the warning has built the change.
spec fn is_heard_from(entry: Entry, survey: Survey) -> Bool {
  survey.built.size > 0 and every platform in entry.platforms { survey.built.has(platform) }
}

spec fn is_only_retired(entry: Entry, survey: Survey) -> Bool {
  entry.platforms.size > 0 and every platform in entry.platforms { not survey.lists(platform) }
}

// The README's rule for a move. `renames` maps a file's old path to its new one.
spec fn is_move(was: Warning, renames: Map<Text, Text>, now: Warning) -> Bool {
  was.signature() == now.signature()
    and ((renames.get(was.file) else was.file) == now.file
      or was.above == now.above
      or was.below == now.below)
}

// A warning that only retired platforms gave may excuse only one that a newly added platform gives.
spec fn platforms_allow(was: Entry, now: Sighting, survey: Survey, built_base: [Name]) -> Bool {
  not is_only_retired(was, survey) or any platform in now.platforms { not built_base.has(platform) }
}

spec fn may_excuse(
  was: Entry,
  renames: Map<Text, Text>,
  now: Sighting,
  survey: Survey,
  built_base: [Name],
) -> Bool {
  if is_pinned(was, survey) {
    return may_meet(was.after_renames(renames), now.warning, survey)
  }

  is_move(was.warning, renames, now.warning) and platforms_allow(was, now, survey, built_base)
}

// Nobody reports a warning that only retired platforms gave, so its absence is no sign that it
// moved.
fn old_trace(entry: Entry, pin: Pin, home: Size?, survey: Survey) -> Trace {
  is_listed = entry.platforms.any(each => survey.lists(each))
  Trace {
    ..trace_of(entry.warning),
    is_only_retired: entry.platforms.size > 0 and not is_listed,
    pin,
    home: right_to_home(entry, home, survey),
  }
}

// But a platform that didn't build the base may be their successor, and give any warning. If only
// such platforms give a copy, it mustn't win a tie, or the contributor would be shown its original.
fn current_trace(sighting: Sighting, built_base: [Name]) -> Trace {
  Sighting { warning, platforms, ordinal: _ } = sighting
  Trace {
    ..trace_of(warning),
    is_only_established: platforms.all(each => built_base.has(each)),
    loses_ties: platforms.all(each => not built_base.has(each)),
  }
}

// Each current warning is either excused by an accepted one of its own, or else is introduced, and
// then no accepted one is left that could excuse it. One that comes last is used only if none
// that may move is left that could be. A Pairing can't use a warning twice.
pub spec fn lists_the_unexcused(
  introduced: [Entry],
  pairing: Pairing,
  accepted: [Entry],
  renames: Map<Text, Text>,
  survey: Survey,
  built_base: [Name],
) -> Bool {
  opaque

  excuses_fairly(pairing, accepted, renames, survey, built_base)
    and introduced.map(entry => (entry.warning, entry.platforms))
      == unexcused(survey.sightings, pairing.old_of)
}

spec fn excuses_fairly(
  pairing: Pairing,
  accepted: [Entry],
  renames: Map<Text, Text>,
  survey: Survey,
  built_base: [Name],
) -> Bool {
  opaque

  pairing.old_of.size == survey.sightings.size
    and pairing.current_of.size == accepted.size
    and every at, sighting in survey.sightings {
      partner = pairing.old_of[at]
      (if partner is some(old_at) {
        may_excuse(accepted[old_at], renames, sighting, survey, built_base)
      })
        and every old_at, was in accepted {
          if pairing.current_of[old_at] is none
              and may_excuse(was, renames, sighting, survey, built_base) {
            partner is some(used)
              and (is_pinned(was, survey) or not comes_last(accepted[used], survey))
          }
        }
    }
}

// It's that very warning, except that an unchanged platform may have added to its lines.
spec fn records(entry: Entry, sighting: Sighting, survey: Survey) -> Bool {
  entry.warning == sighting.warning
    or (entry.warning.spot() == sighting.warning.spot()
      and entry.warning.shares(:core, sighting.warning)
      and any platform in entry.platforms { survey.unchanged.has(platform) })
}

// It's the same warning, wherever it now is, and still has that platform.
pub spec fn continues(entry: Entry, was: Entry, platform: Name) -> Bool {
  entry.charged_to == was.charged_to
    and entry.platforms.has(platform)
    and (entry.warning.signature() == was.warning.signature()
      or entry.warning.spot() == was.warning.spot())
}

spec fn is_kept_for_not_built(kept: [Entry], was: Entry, survey: Survey) -> Bool {
  every platform in was.platforms {
    survey.built.has(platform) or any entry in kept { continues(entry, was, platform) }
  }
}

spec fn unexcused(sightings: [Sighting], old_of: [Size?]) -> [(Warning, List<Name>)] {
  last = sightings.last() else return []
  earlier = unexcused(sightings[..sightings.size - 1], old_of)
  if old_of.get(sightings.size - 1) is some(none) {
    earlier + [(last.warning, last.platforms)]
  } else {
    earlier
  }
}

// How many of the module's accepted warnings excuse nothing, though each platform that gave them
// has built the change.
pub spec fn fixes_in(name: Name, accepted: [Entry], current_of: [Size?], survey: Survey) -> Int {
  last = accepted.last() else return 0
  is_gone = current_of.get(accepted.size - 1) is some(none) and is_heard_from(last, survey)
  fixes_in(name, accepted[..accepted.size - 1], current_of, survey)
    + Int(is_gone and last.charged_to == name)
}

// `built_base` has the platforms that built the change's base.
pub fn compare(
  accepted: [Entry],
  renames: Map<Text, Text>,
  survey: Survey,
  built_base: [Name],
  owners: Owners,
) -> Comparison {
  claim any pairing: Pairing {
    lists_the_unexcused(result.introduced, pairing, accepted, renames, survey, built_base)
      and every name: Name {
        charged(result.fixed, name) == fixes_in(name, accepted, pairing.current_of, survey)
      }
  }

  claim every entry in result.introduced {
    any sighting in survey.sightings { sighting.warning == entry.warning }
  }

  // No current warning is left off the next list.
  claim every sighting in survey.sightings {
    any entry in result.kept { records(entry, sighting, survey) }
      or any entry in result.introduced { entry.warning == sighting.warning }
  }

  claim every entry in result.introduced {
    entry.charged_to == owners.module_of(entry.warning.file)
  }

  // No accepted warning is lost or handed to another module.
  claim every name: Name {
    charged(result.kept, name) + charged(result.fixed, name) == charged(accepted, name)
  }

  claim every entry in result.fixed { is_heard_from(entry, survey) }
  claim if survey.built.is_empty() { result.introduced.is_empty() and result.fixed.is_empty() }

  // A platform that hasn't built the change loses none of its warnings.
  claim every platform: Name {
    survey.built.has(platform) or given_by(result.kept, platform) >= given_by(accepted, platform)
  }

  claim every was in accepted {
    is_kept_for_not_built(result.kept, was.after_renames(renames), survey)
  }

  // Unless a platform is newly added, what only retired ones gave changes by nothing but a rename.
  claim every was in accepted {
    was.platforms.is_empty()
      or result.kept.has(was.after_renames(renames))
      or any platform in was.platforms { survey.lists(platform) }
      or any platform in survey.built { not built_base.has(platform) }
  }

  // A warning that moved is never shown as one fixed and one introduced.
  claim every was in result.fixed {
    every now in result.introduced { not is_move(was.warning, Map(), now.warning) }
  }

  renamed = follow_renames(accepted, renames)
  pairing = pair_up(renamed, survey, built_base)
  (kept, fixed) = kept_and_fixed(renamed, pairing.current_of, survey)

  var introduced = List<Entry>()
  for at, sighting in survey.sightings {
    invariant every i in 0..at {
      pairing.old_of[i] is not none
        or any entry in introduced { entry.warning == survey.sightings[i].warning }
    }

    if pairing.old_of[at] is not none { continue }
    Sighting { warning, platforms, ordinal: _ } = sighting
    introduced.push(Entry { warning, platforms, charged_to: owners.module_of(warning.file) })
  }

  proof renaming_first_is_the_same(pairing, accepted, renamed, renames, survey, built_base)
  prove every name: Name {
    every count in 0..=accepted.size {
      fixes_in(name, renamed[..count], pairing.current_of, survey)
        == fixes_in(name, accepted[..count], pairing.current_of, survey)
    }
  }

  prove lists_the_unexcused(introduced, pairing, accepted, renames, survey, built_base)
  prove every at, was in accepted {
    if pairing.current_of[at] is some(seen) {
      may_excuse(was, renames, survey.sightings[seen], survey, built_base)
    }
  }

  prove every at, was in accepted {
    is_kept_for_not_built(kept, was.after_renames(renames), survey)
  } by {
    staying_continues(kept, was, renames, pairing.current_of[at], survey, built_base)
  }

  Comparison { kept, fixed, introduced }
}

fn pair_up(renamed: [Entry], survey: Survey, built_base: [Name]) -> Pairing {
  claim excuses_fairly(result, renamed, Map(), survey, built_base)
  claim result.old_of.size == survey.sightings.size and result.current_of.size == renamed.size
  claim every old_at, was in renamed {
    every at, now in survey.sightings {
      if result.current_of.get(old_at) is some(none)
          and result.old_of.get(at) is some(none)
          and is_heard_from(was, survey) {
        not is_move(was.warning, Map(), now.warning)
      }
    }
  }

  homes = homes_of(renamed, survey)
  pins = pins_of(renamed, homes, survey)
  var pairing = pair_all_but_last(renamed, homes, pins, survey, built_base)
  spec earlier = pairing
  excuse_at_pins(edit pairing, renamed, pins, survey)
  proof meeting_last_is_fair(pairing, earlier, renamed, survey, built_base)
  prove every was in renamed {
    if is_heard_from(was, survey) {
      not is_pinned(was, survey) and not is_only_retired(was, survey)
    }
  } by {
    prove if is_heard_from(was, survey) {
      was.platforms.is_empty() or survey.lists(was.platforms[0])
    }
  }

  pairing
}

spec fn matches_all_but_last(
  pairing: Pairing,
  renamed: [Entry],
  survey: Survey,
  built_base: [Name],
) -> Bool {
  pairing.old_of.size == survey.sightings.size
    and pairing.current_of.size == renamed.size
    and every at, now in survey.sightings {
      if pairing.old_of[at] is some(old_at) {
        may_excuse(renamed[old_at], Map(), now, survey, built_base)
          and not comes_last(renamed[old_at], survey)
      } else {
        every old_at, was in renamed {
          pairing.current_of[old_at] is not none
            or is_pinned(was, survey)
            or not may_excuse(was, Map(), now, survey, built_base)
        }
      }
    }
}

fn pair_all_but_last(
  renamed: [Entry],
  homes: [Size?],
  pins: [Pin],
  survey: Survey,
  built_base: [Name],
) -> Pairing {
  proved require are_pins(pins, renamed, survey)
  claim matches_all_but_last(result, renamed, survey, built_base)

  olds = List.filled_by(renamed.size, at => old_trace(renamed[at], pins[at], homes[at], survey))
  var currents = survey.sightings.map(sighting => current_trace(sighting, built_base))
  lend_lines(edit currents, renamed, homes, survey)
  prove every at, entry in renamed {
    every i, sighting in survey.sightings {
      matching.may_have_moved(olds[at], currents[i])
        == (pins[at] is :loose and may_excuse(entry, Map(), sighting, survey, built_base))
    }
  }

  prove every at, entry in renamed {
    every i, sighting in survey.sightings {
      if pins[at].is_at(i) { may_excuse(entry, Map(), sighting, survey, built_base) }
    }
  }

  prove every at, was in renamed {
    if comes_last(was, survey) { pins[at] is :alone }
  }

  matching.pair(olds, currents)
}

proof fn meeting_last_is_fair(
  pairing: Pairing,
  earlier: Pairing,
  renamed: [Entry],
  survey: Survey,
  built_base: [Name],
) {
  require matches_all_but_last(earlier, renamed, survey, built_base)
  require adds_meetings(pairing, earlier, renamed, survey)
  claim excuses_fairly(pairing, renamed, Map(), survey, built_base)

  prove every was in renamed { was.after_renames(Map()) == was }
}

proof fn renaming_first_is_the_same(
  pairing: Pairing,
  accepted: [Entry],
  renamed: [Entry],
  renames: Map<Text, Text>,
  survey: Survey,
  built_base: [Name],
) {
  require renamed == accepted.map(entry => entry.after_renames(renames))
  claim if excuses_fairly(pairing, renamed, Map(), survey, built_base) {
    excuses_fairly(pairing, accepted, renames, survey, built_base)
  }

  prove every at, was in accepted { renamed[at].warning.signature() == was.warning.signature() }
  prove every at, was in accepted {
    every now in survey.sightings {
      may_excuse(renamed[at], Map(), now, survey, built_base)
        == may_excuse(was, renames, now, survey, built_base)
    }
  }
}

fn follow_renames(entries: [Entry], renames: Map<Text, Text>) -> List<Entry> {
  claim every name: Name {
    charged(result, name) == charged(entries, name)
      and given_by(result, name) == given_by(entries, name)
  }

  entries.map(entry => entry.after_renames(renames))
}

// `seen_at` says where in the survey each accepted warning was found.
fn kept_and_fixed(
  accepted: [Entry],
  seen_at: [Size?],
  survey: Survey,
) -> (List<Entry>, List<Entry>) {
  require seen_at.size == accepted.size
  claim every name: Name {
    charged(result.0, name) + charged(result.1, name) == charged(accepted, name)
  }

  claim every name: Name {
    charged(result.1, name) == fixes_in(name, accepted, seen_at, survey)
  }

  claim every entry in result.1 { is_heard_from(entry, survey) }
  claim every entry in result.1 {
    any i in 0..accepted.size { seen_at[i] is none and entry == accepted[i] }
  }

  claim every partner in seen_at {
    if partner is some(at) {
      any entry in result.0 {
        at < survey.sightings.size and records(entry, survey.sightings[at], survey)
      }
    }
  }

  claim every platform: Name {
    survey.built.has(platform) or given_by(result.0, platform) >= given_by(accepted, platform)
  }

  claim every at, entry in accepted {
    if seen_at[at] is none and is_only_retired(entry, survey) { result.0.has(entry) }
  }

  claim every at, was in accepted { stays(result.0, was, seen_at[at], survey) }

  var kept = List<Entry>(), fixed = List<Entry>()
  for at, entry in accepted {
    invariant every i in 0..at { stays(kept, accepted[i], seen_at[i], survey) }
    invariant every i in 0..at {
      if seen_at[i] is some(seen) {
        any each in kept {
          seen < survey.sightings.size and records(each, survey.sightings[seen], survey)
        }
      }
    }

    invariant every i in 0..at {
      if seen_at[i] is none and is_only_retired(accepted[i], survey) { kept.has(accepted[i]) }
    }

    invariant every name: Name {
      charged(kept, name) + charged(fixed, name) == charged(accepted[..at], name)
    }

    invariant every name: Name {
      charged(fixed, name) == fixes_in(name, accepted[..at], seen_at, survey)
    }

    invariant every platform: Name {
      survey.built.has(platform) or given_by(kept, platform) >= given_by(accepted[..at], platform)
    }

    // An unchanged platform still gives the warning. A retired one no longer reports, which doesn't
    // show that it's gone.
    not_built = entry.platforms.filter(platform => not survey.built.has(platform))
    if seen_at[at] is some(sighting_at) {
      kept.push(seen_as(entry, survey.sightings[sighting_at], survey))
    } else if not_built.is_empty() and not survey.built.is_empty() {
      fixed.push(entry)
    } else {
      kept.push(Entry { ..entry, platforms: not_built })
    }
  }

  (kept, fixed)
}

// The warning is kept for each platform that hasn't built the change, either as it was or as seen.
spec fn stays(kept: [Entry], was: Entry, seen_at: Size?, survey: Survey) -> Bool {
  every platform in was.platforms {
    survey.built.has(platform) or any entry in kept {
      entry.charged_to == was.charged_to and entry.platforms.has(platform) and match seen_at {
        none => entry.warning == was.warning
        some(at) => at < survey.sightings.size and records(entry, survey.sightings[at], survey)
      }
    }
  }
}

proof fn staying_continues(
  kept: [Entry],
  was: Entry,
  renames: Map<Text, Text>,
  seen_at: Size?,
  survey: Survey,
  built_base: [Name],
) {
  claim if stays(kept, was.after_renames(renames), seen_at, survey)
      and (if seen_at is some(at) {
        at < survey.sightings.size
          and may_excuse(was, renames, survey.sightings[at], survey, built_base)
      }) {
    is_kept_for_not_built(kept, was.after_renames(renames), survey)
  }
}

// It's now where it was seen, for all of its platforms. The listed ones come first, by name.
fn seen_as(entry: Entry, sighting: Sighting, survey: Survey) -> Entry {
  claim records(result, sighting, survey) and result.charged_to == entry.charged_to
  claim every platform: Name {
    result.platforms.has(platform)
      == (sighting.platforms.has(platform)
        or (entry.platforms.has(platform) and not survey.built.has(platform)))
  }

  unchanged = entry.platforms.filter(platform => survey.unchanged.has(platform))
  retired = entry.platforms.filter(platform => not survey.lists(platform))

  // An unchanged platform may be the only one that sends the surrounding lines.
  var warning = copy sighting.warning
  if not unchanged.is_empty() { warning.widen(entry.warning) }
  Entry { ..entry, warning, platforms: (sighting.platforms + unchanged).sorted() + retired }
}
