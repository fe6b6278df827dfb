// Judges a stored change, from its reports and the list of its base.
import error
import ./accepted { listed }
import ./comparison { Comparison }
import ./entry { charged, Entry }
import ./excusing { fixes_in, lists_the_unexcused }
import ./modules { Owners }
import ./names { Name }
import ./pairing { Pairing }
import ./state { State }
import ./survey { Report, Survey, warnings_in }
import ./verdict { Verdict }
import ./warning { Warning }

// Judges a change against its own base. Returns none until every platform has built it or is
// unchanged.
pub fn verdict_on(
  state: State,
  id: Name,
  base_number: Size,
  renames: Map<Text, Text>,
  now: Moment,
) -> Verdict? {
  claim (result is not none) == state.has_all_reports(id)

  claim if result is some(found) { found.built_base == state.built(base_number) }

  // It blames the change for just those of its warnings that its base's list doesn't excuse, and
  // credits it with just those that are gone.
  claim if result is some(found) {
    survey_of(state, id) is some(survey) and any pairing: Pairing {
      lists_the_unexcused(
        found.introduced,
        pairing,
        listed(state.list_on(base_number)),
        renames,
        survey,
        state.built(base_number),
      )
        and every name: Name {
          (found.charges.get(name)?.introduced else 0) == charged(found.introduced, name)
            and (found.charges.get(name)?.fixed else 0)
              == fixes_in(name, listed(state.list_on(base_number)), pairing.current_of, survey)
        }
    }
  }

  claim if result is some(found) {
    every entry in found.introduced { state.has_reported_parts(id, entry.warning) }
  }

  claim if result is some(found) {
    found.passes() == every name: Name {
      charged(found.introduced, name) <= (state.modules.row(name)?.budget.room(now) else 0)
    }
  }

  claim if result is some(found) and survey_of(state, id) is some(survey) {
    is_judged_from(found, compare(state, base_number, renames, survey), state.built(base_number))
  }

  // Only a warning that no unchanged platform gave can be among the fixed.
  claim if result is some(found) {
    every name: Name {
      (found.charges.get(name)?.fixed else 0)
        <= fixable(state, id, listed(state.list_on(base_number)), name)
    }
  }

  claim if result is some(found) and state.is_unchanged_everywhere(id) {
    found.introduced.is_empty() and found.charges.is_empty() and found.passes()
  }

  reported = try survey_of(state, id)
  compared = compare(state, base_number, renames, reported)
  prove if state.is_unchanged_everywhere(id) { reported.built.is_empty() } by {
    prove reported.built.is_empty() or reported.built.has(reported.built[0])
  }

  spec list = listed(state.list_on(base_number))
  prove every name: Name, pairing: Pairing {
    fixes_in(name, list, pairing.current_of, reported) <= fixable(state, id, list, name)
  } by {
    fixes_are_fixable(state, id, name, list, pairing.current_of, reported)
  }

  verdict.judge(compared, state.built(base_number), state.modules.all().to_map(), now)
}

pub spec fn is_judged_from(found: Verdict, compared: Comparison, built_base: [Name]) -> Bool {
  found.introduced == compared.introduced and found.built_base == built_base and every name: Name {
    (found.charges.get(name)?.fixed else 0) == charged(compared.fixed, name)
  }
}

spec fn fixable(state: State, id: Name, entries: [Entry], name: Name) -> Int {
  entries.count(was => {
    was.charged_to == name and was.platforms.all(platform => not state.says_unchanged(id, platform))
  })
}

proof fn fixes_are_fixable(
  state: State,
  id: Name,
  name: Name,
  entries: [Entry],
  current_of: [Size?],
  reported: Survey,
) {
  require every platform in reported.built { not state.says_unchanged(id, platform) }
  claim fixes_in(name, entries, current_of, reported) <= fixable(state, id, entries, name)

  if entries.size > 0 {
    fixes_are_fixable(state, id, name, entries[..entries.size - 1], current_of, reported)
  }
}

pub fn compare(
  state: State,
  base_number: Size,
  renames: Map<Text, Text>,
  found: Survey,
) -> Comparison {
  owners = Owners(state.modules.all().to_list())
  list = accepted.load(state.list_on(base_number))
  comparison.compare(list, renames, found, state.built(base_number), owners)
}

pub fn is_complete(state: State, id: Name) -> Bool { survey_of(state, id) is not none }

pub fn complete_survey(state: State, id: Name) -> Survey {
  survey_of(state, id)
    else fail error.conflict("Not every platform has built the change.", code: "incomplete")
}

pub fn survey_of(state: State, id: Name) -> Survey? {
  claim (result is not none) == state.has_all_reports(id)

  // Each warning that any listed platform has reported is in it once, and no other.
  claim if result is some(found) {
    every warning: Warning {
      if state.has_reported(id, warning) {
        any sighting in found.sightings { sighting.warning.spot() == warning.spot() }
      }
    }
  }

  claim if result is some(found) {
    found.has_no_repeats()
      and every sighting in found.sightings { state.has_reported_parts(id, sighting.warning) }
  }

  claim if result is some(found) {
    every platform: Name {
      found.lists(platform) == (state.platforms.row(platform) is not none)
        and found.built.has(platform)
          == (found.lists(platform) and state.reports.row((id, platform)) is some(:built(_)))
    }
  }

  platforms = state.platforms.all().keys()
  reports = platforms.map(platform => state.reports.get((id, platform)))
  sent = by_platform(platforms, reports)
  prove every platform in platforms { sent.get(platform) == state.reports.row((id, platform)) }
  gathered = try survey.gather(platforms, sent)
  prove every platform in gathered.built {
    state.platforms.row(platform) is not none
      and warnings_in(sent.get(platform)) == warnings_in(state.reports.row((id, platform)))
  }

  allowed = state.who_may_say_unchanged(id)
  if gathered.unchanged.all(platform => allowed.has(platform)) { gathered } else { none }
}

fn by_platform(platforms: [Name], take reports: List<Report?>) -> Map<Name, Report> {
  require reports.size == platforms.size
  claim every name: Name {
    if result.get(name) is some(report) {
      any at, platform in platforms { platform == name and (old reports)[at] == report }
    }
  }

  claim every at, platform in platforms { (old reports)[at] is none or result.has(platform) }

  var found = Map<Name, Report>()
  for at, report in take reports {
    if take report is some(sent) { found[platforms[at]] = sent }
  }

  found
}
