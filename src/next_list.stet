// Works out the list that a change would leave, once its warnings are paired with the accepted
// ones.
import ./entry { charged, Entry, given_by }
import ./excusing { fixes_in, is_heard_from, is_only_retired, unexcused }
import ./modules { Owners }
import ./names { Name }
import ./survey { Sighting, Survey }

// `seen_at` says where in the survey each accepted warning was found.
pub fn kept_and_fixed(
  accepted: [Entry],
  seen_at: [Size?],
  survey: Survey,
) -> (List<Entry>, List<Entry>) {
  require seen_at.size == accepted.size
  claim every name: Name {
    charged(result.0, name) + charged(result.1, name) == charged(accepted, name)
  }

  claim every name: Name {
    charged(result.1, name) == fixes_in(name, accepted, seen_at, survey)
  }

  claim every entry in result.1 { is_heard_from(entry, survey) }
  claim every entry in result.1 {
    any i in 0..accepted.size { seen_at[i] is none and entry == accepted[i] }
  }

  claim every partner in seen_at {
    if partner is some(at) {
      any entry in result.0 {
        at < survey.sightings.size and records(entry, survey.sightings[at], survey)
      }
    }
  }

  claim every platform: Name {
    survey.built.has(platform) or given_by(result.0, platform) >= given_by(accepted, platform)
  }

  claim every at, entry in accepted {
    if seen_at[at] is none and is_only_retired(entry, survey) { result.0.has(entry) }
  }

  claim every at, was in accepted { stays(result.0, was, seen_at[at], survey) }

  var kept = List<Entry>(), fixed = List<Entry>()
  for at, entry in accepted {
    invariant every i in 0..at { stays(kept, accepted[i], seen_at[i], survey) }
    invariant every i in 0..at {
      if seen_at[i] is some(seen) {
        any each in kept {
          seen < survey.sightings.size and records(each, survey.sightings[seen], survey)
        }
      }
    }

    invariant every i in 0..at {
      if seen_at[i] is none and is_only_retired(accepted[i], survey) { kept.has(accepted[i]) }
    }

    invariant every name: Name {
      charged(kept, name) + charged(fixed, name) == charged(accepted[..at], name)
    }

    invariant every name: Name {
      charged(fixed, name) == fixes_in(name, accepted[..at], seen_at, survey)
    }

    invariant every platform: Name {
      survey.built.has(platform) or given_by(kept, platform) >= given_by(accepted[..at], platform)
    }

    // An unchanged platform still gives the warning. A retired one no longer reports, which doesn't
    // show that it's gone.
    not_built = entry.platforms.filter(platform => not survey.built.has(platform))
    if seen_at[at] is some(sighting_at) {
      kept.push(seen_as(entry, survey.sightings[sighting_at], survey))
    } else if not_built.is_empty() and not survey.built.is_empty() {
      fixed.push(entry)
    } else {
      kept.push(Entry { ..entry, platforms: not_built })
    }
  }

  (kept, fixed)
}

// It's now where it was seen, for all of its platforms. The listed ones come first, by name.
fn seen_as(entry: Entry, sighting: Sighting, survey: Survey) -> Entry {
  claim records(result, sighting, survey) and result.charged_to == entry.charged_to
  claim every platform: Name {
    result.platforms.has(platform)
      == (sighting.platforms.has(platform)
        or (entry.platforms.has(platform) and not survey.built.has(platform)))
  }

  unchanged = entry.platforms.filter(platform => survey.unchanged.has(platform))
  retired = entry.platforms.filter(platform => not survey.lists(platform))

  // An unchanged platform may be the only one that sends the surrounding lines.
  var warning = copy sighting.warning
  if not unchanged.is_empty() { warning.widen(entry.warning) }
  Entry { ..entry, warning, platforms: (sighting.platforms + unchanged).sorted() + retired }
}

// The current warnings that nothing excuses. Each is charged to its file's module.
pub fn new_entries(sightings: [Sighting], excused_by: [Size?], owners: Owners) -> List<Entry> {
  require excused_by.size == sightings.size
  claim result.map(entry => (entry.warning, entry.platforms)) == unexcused(sightings, excused_by)
  claim every at, sighting in sightings {
    excused_by[at] is not none or any entry in result { entry.warning == sighting.warning }
  }

  claim every entry in result {
    entry.charged_to == owners.module_of(entry.warning.file) and any at in 0..sightings.size {
      excused_by[at] is none and entry.warning == sightings[at].warning
    }
  }

  var introduced = List<Entry>()
  for at, sighting in sightings {
    if excused_by[at] is not none { continue }
    Sighting { warning, platforms, ordinal: _ } = sighting
    introduced.push(Entry { warning, platforms, charged_to: owners.module_of(warning.file) })
  }

  introduced
}

// It's that very warning, except that an unchanged platform may have added to its lines.
pub spec fn records(entry: Entry, sighting: Sighting, survey: Survey) -> Bool {
  entry.warning == sighting.warning
    or (entry.warning.spot() == sighting.warning.spot()
      and entry.warning.shares(:core, sighting.warning)
      and any platform in entry.platforms { survey.unchanged.has(platform) })
}

// The warning is kept for each platform that hasn't built the change, either as it was or as seen.
pub spec fn stays(kept: [Entry], was: Entry, seen_at: Size?, survey: Survey) -> Bool {
  every platform in was.platforms {
    survey.built.has(platform) or any entry in kept {
      entry.charged_to == was.charged_to and entry.platforms.has(platform) and match seen_at {
        none => entry.warning == was.warning
        some(at) => at < survey.sightings.size and records(entry, survey.sightings[at], survey)
      }
    }
  }
}

// It's the same warning, wherever it now is, and still has that platform.
pub spec fn continues(entry: Entry, was: Entry, platform: Name) -> Bool {
  entry.charged_to == was.charged_to
    and entry.platforms.has(platform)
    and (entry.warning.signature() == was.warning.signature()
      or entry.warning.spot() == was.warning.spot())
}

pub spec fn is_kept_for_not_built(kept: [Entry], was: Entry, survey: Survey) -> Bool {
  every platform in was.platforms {
    survey.built.has(platform) or any entry in kept { continues(entry, was, platform) }
  }
}
