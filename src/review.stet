// Judges a stored change, and makes each edit of the accepted list, along with the allowances.
part steadiness

import error
import ./accepted { listed }
import ./allowances { inherit_all, paths_in, settle_all }
import ./bases { max_bases, max_behind }
import ./budget { Budget }
import ./change { Change, Stage }
import ./comparison { Comparison }
import ./entry { charged, Entry, given_by }
import ./excusing { fixes_in, lists_the_unexcused }
import ./forgetting { spares_others, survivors }
import ./modules { budget_of, Module, Owners }
import ./names { Name }
import ./next_list { continues }
import ./pairing { Pairing }
import ./state { State }
import ./survey { Report, Survey }
import ./verdict { Charge, Verdict }
import ./warning { Warning }

// Judges a change against its own base. Returns none until every platform has built it or is
// unchanged.
pub fn verdict_on(
  state: State,
  id: Name,
  base_number: Size,
  renames: Map<Text, Text>,
  now: Moment,
) -> Verdict? {
  claim (result is not none) == state.has_all_reports(id)

  claim if result is some(found) { found.built_base == state.built(base_number) }

  // It blames the change for just those of its warnings that its base's list doesn't excuse, and
  // credits it with just those that are gone.
  claim if result is some(found) {
    survey_of(state, id) is some(survey) and any pairing: Pairing {
      lists_the_unexcused(
        found.introduced,
        pairing,
        listed(state.list_on(base_number)),
        renames,
        survey,
        state.built(base_number),
      )
        and every name: Name {
          (found.charges.get(name)?.introduced else 0) == charged(found.introduced, name)
            and (found.charges.get(name)?.fixed else 0)
              == fixes_in(name, listed(state.list_on(base_number)), pairing.current_of, survey)
        }
    }
  }

  claim if result is some(found) {
    every entry in found.introduced { state.has_reported_parts(id, entry.warning) }
  }

  claim if result is some(found) {
    found.passes() == every name: Name {
      charged(found.introduced, name) <= (state.modules.row(name)?.budget.room(now) else 0)
    }
  }

  claim if result is some(found) and survey_of(state, id) is some(survey) {
    is_judged_from(found, compare(state, base_number, renames, survey), state.built(base_number))
  }

  // Only a warning that no unchanged platform gave can be among the fixed.
  claim if result is some(found) {
    every name: Name {
      (found.charges.get(name)?.fixed else 0)
        <= fixable(state, id, listed(state.list_on(base_number)), name)
    }
  }

  claim if result is some(found) and state.is_unchanged_everywhere(id) {
    found.introduced.is_empty() and found.charges.is_empty() and found.passes()
  }

  reported = try survey_of(state, id)
  compared = compare(state, base_number, renames, reported)
  prove if state.is_unchanged_everywhere(id) { reported.built.is_empty() } by {
    prove reported.built.is_empty() or reported.built.has(reported.built[0])
  }

  spec list = listed(state.list_on(base_number))
  prove every name: Name, pairing: Pairing {
    fixes_in(name, list, pairing.current_of, reported) <= fixable(state, id, list, name)
  } by {
    fixes_are_fixable(state, id, name, list, pairing.current_of, reported)
  }

  verdict.judge(compared, state.built(base_number), state.modules.all().to_map(), now)
}

spec fn fixable(state: State, id: Name, entries: [Entry], name: Name) -> Int {
  entries.count(was => {
    was.charged_to == name and was.platforms.all(platform => not state.says_unchanged(id, platform))
  })
}

proof fn fixes_are_fixable(
  state: State,
  id: Name,
  name: Name,
  entries: [Entry],
  current_of: [Size?],
  reported: Survey,
) {
  require every platform in reported.built { not state.says_unchanged(id, platform) }
  claim fixes_in(name, entries, current_of, reported) <= fixable(state, id, entries, name)

  if entries.size > 0 {
    fixes_are_fixable(state, id, name, entries[..entries.size - 1], current_of, reported)
  }
}

pub fn is_complete(state: State, id: Name) -> Bool { survey_of(state, id) is not none }

// Makes the first change's warnings the accepted list.
pub fn adopt(edit state: State, id: Name) {
  claim succeeds
    == ((old state).is_open(id) and old state.head is none and (old state).has_all_reports(id))
  claim if succeeds {
    lands(old state, state, id)
      and makes_others_stale(old state, state, id)
      and state.changes.row(id)?.stage == :adopted
  }

  // Each module keeps its spare places, on top of the warnings that it inherits.
  claim if succeeds {
    every name: Name {
      state.budget(name).warnings
          == (old state).budget(name).warnings + charged(listed(state.accepted), name)
        and state.budget(name).limit
          == (old state).budget(name).limit + charged(listed(state.accepted), name)
    }
  }

  (change, _) = open_change(state, id)
  if state.head is not none {
    fail error.conflict("There's already a list.", code: "already_adopted")
  }

  if state.accepted.size() > 0 { panic("nothing is accepted before the adoption") }
  found = complete_survey(state, id)
  compared = compare(state, state.bases.head_number, Map(), found)
  inherited = compared.introduced

  // With nothing accepted, nothing is kept, so every warning is among the inherited.
  prove every entry in compared.kept { charged(compared.kept, entry.charged_to) > 0 }
  prove compared.kept.size == 0

  if not state.modules.has(modules.other) {
    state.modules.insert(modules.other, Module { paths: [], budget: Budget { limit: 0 } })
  }

  inherit_all(edit state.modules, inherited)
  state.bases.save_head(edit state.accepted, inherited)
  advance(edit state, id, :adopted, change.commit)
  make_stale(edit state, state.open_changes())
}

// Judges the change afresh, since a waiver or a report may have changed since it last passed.
// `commit` is what the main branch is at afterward.
pub fn merge(edit state: State, id: Name, commit: Name, now: Moment) {
  // A change is merged exactly when it's on the head and passes, and it keeps that verdict.
  claim succeeds == (passing_verdict(old state, id, now) is not none)
  claim if succeeds {
    state.changes.row(id)?.stage is some(:merged(found))
      and identical(some(found), passing_verdict(old state, id, now))
      and every name: Name {
        settles(
          state.modules.row(name),
          (old state).modules.row(name),
          found.charges.get(name),
          now,
        )
      }
  }

  claim if fails { identical(state, old state) }
  claim if succeeds { lands(old state, state, id) and state.head == commit }

  // It makes a new base. Any other change is left as it was, with its reports, unless it goes
  // stale.
  claim if succeeds {
    state.bases.head_number == (old state).bases.head_number + 1
      and state.keeps_bases_of(old state)
      and none_on_dropped_base(state)
      and paths_in(state.modules) == paths_in((old state).modules)
  }

  claim every other: Name {
    other == id or is_untouched(old state, state, other) or goes_stale(old state, state, other)
  }

  claim if succeeds {
    every name: Name { state.uncharged(name) == (old state).uncharged(name) }
  }

  // A platform that hasn't built the change loses none of its accepted warnings.
  claim if succeeds {
    every platform: Name {
      (old state).reports.row((id, platform)) is some(:built(_))
        or given_by(listed(state.accepted), platform)
          >= given_by(listed((old state).accepted), platform)
    }
  }

  // A warning that an unchanged platform gave stays on the list under its name.
  claim if succeeds and (old state).changes.row(id)?.stage is some(:open(declared)) {
    every was in listed((old state).accepted) {
      every platform in was.platforms {
        if (old state).says_unchanged(id, platform) {
          any entry in listed(state.accepted) {
            continues(entry, was.after_renames(declared), platform)
          }
        }
      }
    }
  }

  claim if (old state).is_unchanged_everywhere(id) {
    every name: Name { state.modules.row(name) == (old state).modules.row(name) }
  }

  // Unless a platform was just added, what only retired ones gave changes by nothing but a rename.
  claim if succeeds and (old state).changes.row(id)?.stage is some(:open(declared)) {
    every was in listed((old state).accepted) {
      was.platforms.is_empty()
        or listed(state.accepted).has(was.after_renames(declared))
        or any platform: Name {
          (old state).platforms.row(platform) is not none
            and (was.platforms.has(platform) or not (old state).built_head.has(platform))
        }
    }
  }

  (change, renames) = open_change(state, id)
  if change.base is none {
    fail error.conflict("A maintainer has to adopt the first change.", code: "not_adopted")
  }

  // Nobody has built its code together with what was merged since.
  if change.base_number != state.bases.head_number {
    fail error.conflict("Rebuild the change on the head, under a new id.", code: "behind")
  }

  reported = complete_survey(state, id)
  compared = compare(state, change.base_number, renames, reported)
  found = verdict.judge(compared, state.built_head, state.modules.all().to_map(), now)
  if not found.passes() {
    fail error.conflict("A module has no room for the new warnings.", code: "over_allowance")
  }

  settle_all(edit state.modules, compared.fixed, compared.introduced, now)
  state.bases.push(state.head_base() else panic("a change has a base only after the adoption"))
  state.bases.save_head(edit state.accepted, compared.kept + compared.introduced)
  prove every sighting in reported.sightings {
    any entry in listed(state.accepted) { entry.warning.spot() == sighting.warning.spot() }
  }

  advance(edit state, id, :merged(found), commit)
  trim_changes_behind(edit state)
}

spec fn passing_verdict(state: State, id: Name, now: Moment) -> Verdict? {
  change = try state.changes.row(id)
  :open(renames) = change.stage else return none
  if change.base_number != state.bases.head_number { return none }
  found = try verdict_on(state, id, change.base_number, renames, now)
  if change.base is not none and found.passes() { found } else { none }
}

// Each warning that was reported on the change is now accepted.
spec fn lands(before: State, after: State, id: Name) -> Bool {
  after.head is not none
    and every warning: Warning {
      if before.has_reported(id, warning) {
        any entry in listed(after.accepted) { entry.warning.spot() == warning.spot() }
      }
    }
    and records_platforms(before, after)
}

spec fn records_platforms(before: State, after: State) -> Bool {
  every platform: Name {
    after.built_head.has(platform) == (before.platforms.row(platform) is not none)
  }
}

spec fn is_untouched(before: State, after: State, id: Name) -> Bool {
  identical(after.changes.row(id), before.changes.row(id)) and every platform: Name {
    identical(after.reports.row((id, platform)), before.reports.row((id, platform)))
  }
}

spec fn none_on_dropped_base(state: State) -> Bool {
  every id: Name {
    if state.is_open(id) and state.changes.row(id) is some(change) {
      change.base_number != state.bases.head_number - max_bases
    }
  }
}

spec fn goes_stale(before: State, after: State, id: Name) -> Bool {
  before.is_open(id) and after.changes.row(id)?.stage is some(:stale)
}

spec fn makes_others_stale(before: State, after: State, id: Name) -> Bool {
  every other: Name {
    other == id
      or if before.is_open(other) {
        after.changes.row(other)?.stage is some(:stale)
      } else {
        identical(after.changes.row(other), before.changes.row(other))
      }
  }
}

// Takes a platform that's gone for good off the list. Returns how many warnings only it gave.
pub fn forget(edit state: State, platform: Name, now: Moment) -> Size {
  claim succeeds == (old state).may_forget(platform)
  claim if fails { identical(state, old state) }
  claim if succeeds {
    is_permutation(listed(state.accepted), survivors(listed((old state).accepted), platform))
      and result == listed((old state).accepted).size - listed(state.accepted).size
  }

  claim spares_others(listed((old state).accepted), listed(state.accepted), platform)

  // Each warning that leaves the list counts as a merged fix.
  claim if succeeds {
    every name: Name {
      state.budget(name).is_settled(
        (old state).budget(name),
        charged(listed((old state).accepted), name) - charged(listed(state.accepted), name),
        0,
        now,
      )
    }
  }

  // Nobody gains by it, now or later.
  claim every name: Name {
    state.budget(name).never_exceeds((old state).budget(name), now)
      and state.budget(name).never_has_more_room((old state).budget(name), now)
  }

  claim identical(state.changes, old state.changes) and identical(state.reports, old state.reports)
  claim if succeeds {
    every name: Name {
      state.built_head.has(name) == (name != platform and (old state).built_head.has(name))
    }
  }

  if not state.may_forget(platform) {
    if state.platforms.has(platform) {
      fail error.conflict("Retire the platform first.", code: "still_listed")
    }

    fail error.conflict("List its successor, and merge a change first.", code: "not_inherited")
  }

  (kept, removed) = forgetting.take_off(accepted.load(state.accepted), platform)
  settle_all(edit state.modules, fixed: removed, introduced: [], now)
  state.bases.save_head(edit state.accepted, kept)

  // If it's listed again, the list no longer has its warnings, so it has to count as newly added.
  state.built_head.retain(each => each != platform)
  removed.size
}

// Returns the change and its renames, and fails unless it's open.
pub fn open_change(state: State, id: Name) -> (Change, Map<Text, Text>) {
  change = error.found(state.changes.get(id))
  :open(renames) =
    change.stage else fail error.conflict("The change is no longer open.", code: "closed")
  (change, renames)
}

fn survey_of(state: State, id: Name) -> Survey? {
  claim (result is not none) == state.has_all_reports(id)

  // Each warning that any listed platform has reported is in it once, and no other.
  claim if result is some(found) {
    every warning: Warning {
      if state.has_reported(id, warning) {
        any sighting in found.sightings { sighting.warning.spot() == warning.spot() }
      }
    }
  }

  claim if result is some(found) {
    found.has_no_repeats()
      and every sighting in found.sightings { state.has_reported_parts(id, sighting.warning) }
  }

  claim if result is some(found) {
    every platform: Name {
      found.lists(platform) == (state.platforms.row(platform) is not none)
        and found.built.has(platform)
          == (found.lists(platform) and state.reports.row((id, platform)) is some(:built(_)))
    }
  }

  platforms = state.platforms.all().keys()
  reports = platforms.map(platform => state.reports.get((id, platform)))
  gathered = try survey.gather(platforms, by_platform(platforms, reports))
  allowed = state.who_may_say_unchanged(id)
  if gathered.unchanged.all(platform => allowed.has(platform)) { gathered } else { none }
}

fn by_platform(platforms: [Name], take reports: List<Report?>) -> Map<Name, Report> {
  require reports.size == platforms.size
  claim every name: Name {
    if result.get(name) is some(report) {
      any at, platform in platforms { platform == name and (old reports)[at] == report }
    }
  }

  claim every at, platform in platforms { (old reports)[at] is none or result.has(platform) }

  var found = Map<Name, Report>()
  for at, report in take reports {
    if take report is some(sent) { found[platforms[at]] = sent }
  }

  found
}

fn complete_survey(state: State, id: Name) -> Survey {
  survey_of(state, id)
    else fail error.conflict("Not every platform has built the change.", code: "incomplete")
}

fn compare(state: State, base_number: Size, renames: Map<Text, Text>, found: Survey) -> Comparison {
  owners = Owners(state.modules.all().to_list())
  list = accepted.load(state.list_on(base_number))
  comparison.compare(list, renames, found, state.built(base_number), owners)
}

// A module that has no charge is left as it was.
spec fn settles(now: Module?, was: Module?, charge: Charge?, time: Moment) -> Bool {
  Charge { fixed, introduced, .. } = charge else return now == was
  budget_of(now).is_settled(budget_of(was), fixed, introduced, time)
}

fn advance(edit state: State, id: Name, stage: Stage, commit: Name) {
  proved require stage is not :open(_)
  claim state.head == commit and identical(state.changes.row(id)?.stage, some(stage))
  claim records_platforms(old state, state)
  claim every other: Name { other == id or is_untouched(old state, state, other) }
  claim identical(state.modules, old state.modules)
    and identical(state.accepted, old state.accepted)

  state.close_change(id, stage)
  state.head = commit
  state.built_head = state.platforms.all().keys()
}

// Ends the changes whose base was just dropped, and then any that are over the limit.
fn trim_changes_behind(edit state: State) {
  claim every id: Name {
    is_untouched(old state, state, id) or goes_stale(old state, state, id)
  }

  claim none_on_dropped_base(state)

  make_stale(edit state, state.open_changes_on(state.bases.head_number - max_bases))
  behind = state.changes_behind()
  make_stale(edit state, behind.first_items(max(behind.size - max_behind, 0)))
}

fn make_stale(edit state: State, ids: [Name]) {
  claim ends_only(old state, state, ids)

  for done, id in ids {
    invariant ends_only(old state, state, ids[..done])

    state.close_change(id, :stale)
  }
}

spec fn ends_only(before: State, after: State, ids: [Name]) -> Bool {
  every id: Name {
    if ids.has(id) {
      after.changes.row(id)?.stage is some(:stale)
    } else {
      is_untouched(before, after, id)
    }
  }
}
