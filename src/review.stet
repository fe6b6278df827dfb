// Judges a stored change, and applies it to the accepted list and the allowances.
import error
import ./accepted { listed }
import ./budget { Budget }
import ./change { Change, Stage }
import ./comparison { charged, Comparison, lists_the_unexcused }
import ./modules { Module, Owners }
import ./names { Name }
import ./pairing { Pairing }
import ./state { State }
import ./survey { Report, Survey }
import ./verdict { Verdict }
import ./warning { Warning }

// Returns none until every platform has built the change.
pub fn verdict_on(state: State, id: Name, renames: Map<Text, Text>, now: Moment) -> Verdict? {
  claim (result is not none) == state.has_all_reports(id)

  // It blames the change for just those of its warnings that the stored list doesn't excuse.
  claim if result is some(found) {
    survey_of(state, id) is some(survey) and any pairing: Pairing {
      lists_the_unexcused(
        found.introduced,
        pairing,
        listed(state.accepted),
        renames,
        survey.sightings,
      )
    }
  }

  claim if result is some(found) {
    every entry in found.introduced { state.has_reported(id, entry.warning) }
  }

  claim if result is some(found) {
    found.passes() == every name: Name {
      charged(found.introduced, name) <= (state.modules.row(name)?.budget.room(now) else 0)
    }
  }

  compared = compare(state, renames, try survey_of(state, id))
  verdict.judge(compared, state.modules.all().to_map(), now)
}

pub fn is_complete(state: State, id: Name) -> Bool { survey_of(state, id) is not none }

// Makes the first change's warnings the accepted list.
pub fn adopt(edit state: State, id: Name) {
  (change, _) = open_change(state, id)
  if state.head is not none {
    fail error.conflict("There's already a list.", code: "already_adopted")
  }

  inherited = compare(state, Map(), complete_survey(state, id)).introduced
  if not state.modules.has(modules.other) {
    state.modules.insert(modules.other, Module { paths: [], budget: Budget { limit: 0 } })
  }

  for name, count in comparison.count_by_module(inherited) {
    change_budget(edit state, name, budget => budget.inherit(count))
  }

  accepted.save(edit state.accepted, inherited)
  advance(edit state, id, :adopted, change.commit)
}

// Judges the change afresh, since a waiver or a report may have changed since it last passed.
// `commit` is what the main branch is at afterward.
pub fn merge(edit state: State, id: Name, commit: Name, now: Moment) {
  (change, renames) = open_change(state, id)
  if change.base is none {
    fail error.conflict("A maintainer has to adopt the first change.", code: "not_adopted")
  }

  compared = compare(state, renames, complete_survey(state, id))
  found = verdict.judge(compared, state.modules.all().to_map(), now)
  if not found.passes() {
    fail error.conflict("A module has no room for the new warnings.", code: "over_allowance")
  }

  for name, charge in found.charges {
    // allow(slow-guard): it adds up one module's few waivers.
    change_budget(edit state, name, budget => budget.settle(charge.fixed, charge.introduced, now))
  }

  accepted.save(edit state.accepted, compared.kept + compared.introduced)
  advance(edit state, id, :merged(found), commit)
}

// Returns the change and its renames, and fails unless it's open.
pub fn open_change(state: State, id: Name) -> (Change, Map<Text, Text>) {
  change = error.found(state.changes.get(id))
  :open(renames) =
    change.stage else fail error.conflict("The change is no longer open.", code: "closed")
  (change, renames)
}

fn survey_of(state: State, id: Name) -> Survey? {
  claim (result is not none) == state.has_all_reports(id)

  // Each warning that any listed platform has reported is in it, and no other.
  claim if result is some(found) {
    every warning: Warning {
      if state.has_reported(id, warning) {
        any sighting in found.sightings { sighting.warning.spot() == warning.spot() }
      }
    }
  }

  claim if result is some(found) {
    every sighting in found.sightings { state.has_reported(id, sighting.warning) }
  }

  claim if result is some(found) {
    every platform in found.platforms { state.reports.row((id, platform)) is some(:built(_)) }
  }

  platforms = state.platforms.all().keys()
  survey.gather(platforms, reports_on(state, id, platforms))
}

fn reports_on(state: State, id: Name, platforms: [Name]) -> Map<Name, Report> {
  claim every platform in platforms { result.get(platform) == state.reports.row((id, platform)) }

  var reports = Map<Name, Report>()
  for platform in platforms {
    if state.reports.get((id, platform)) is some(report) { reports[platform] = report }
  }

  reports
}

fn complete_survey(state: State, id: Name) -> Survey {
  survey_of(state, id)
    else fail error.conflict("Not every platform has built the change.", code: "incomplete")
}

fn compare(state: State, renames: Map<Text, Text>, found: Survey) -> Comparison {
  comparison.compare(
    accepted.load(state.accepted),
    renames,
    found,
    Owners(state.modules.all().to_map()),
  )
}

fn change_budget(edit state: State, name: Name, apply: fn(edit Budget)) {
  var entry = state.modules.get(name) else panic("a warning's module is never removed")
  apply(edit entry.budget)
  state.modules.put(name, entry)
}

// The other open changes were built without this one. Judged against the new list, they would be
// blamed for the warnings that it fixed, and credited with fixing those that it added.
fn advance(edit state: State, id: Name, stage: Stage, commit: Name) {
  state.close_change(id, stage)
  for other_id in state.open_changes() { state.close_change(other_id, :stale) }
  state.head = commit
}
