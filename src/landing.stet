// Lands a change, by the adoption or a merge, which makes its warnings the accepted list.
part steadiness

import error
import ./accepted { listed }
import ./allowances { inherit_all, paths_in, settle_all }
import ./bases { max_bases }
import ./budget { Budget }
import ./change { Stage }
import ./entry { charged, given_by }
import ./judging { compare, complete_survey, is_judged_from, survey_of, verdict_on }
import ./modules { budget_of, Module, Owners }
import ./names { Name }
import ./next_list { continues }
import ./staleness {
  goes_stale, is_untouched, make_stale, makes_others_stale, none_on_dropped_base,
  trim_changes_behind,
}
import ./state { State }
import ./verdict { Charge, Verdict }
import ./warning { Warning }

// Makes the first change's warnings the accepted list.
pub fn adopt(edit state: State, id: Name) {
  claim succeeds
    == ((old state).is_open(id) and old state.head is none and (old state).has_all_reports(id))
  claim if succeeds {
    lands(old state, state, id)
      and makes_others_stale(old state, state, id)
      and state.changes.row(id)?.stage == :adopted
  }

  // Each module keeps its spare places, on top of the warnings that it inherits.
  claim if succeeds {
    every name: Name {
      state.budget(name).warnings
          == (old state).budget(name).warnings + charged(listed(state.accepted), name)
        and state.budget(name).limit
          == (old state).budget(name).limit + charged(listed(state.accepted), name)
    }
  }

  (change, _) = state.open_change(id)
  if state.head is not none {
    fail error.conflict("There's already a list.", code: "already_adopted")
  }

  if state.accepted.size() > 0 { panic("nothing is accepted before the adoption") }
  found = complete_survey(state, id)
  compared = compare(state, state.bases.head_number, Map(), found)
  inherited = compared.introduced

  // With nothing accepted, nothing is kept, so every warning is among the inherited.
  prove every entry in compared.kept { charged(compared.kept, entry.charged_to) > 0 }
  prove compared.kept.size == 0

  if not state.modules.has(modules.other) {
    state.modules.insert(modules.other, Module { paths: [], budget: Budget { limit: 0 } })
  }

  inherit_all(edit state.modules, inherited)
  state.bases.save_head(edit state.accepted, inherited)
  advance(edit state, id, :adopted, change.commit)
  make_stale(edit state, state.open_changes())
}

// Judges the change afresh, since a waiver or a report may have changed since it last passed.
// `commit` is what the main branch is at afterward.
pub fn merge(edit state: State, id: Name, commit: Name, now: Moment) {
  // A change is merged exactly when it's on the head and passes, and it keeps that verdict.
  claim succeeds == (passing_verdict(old state, id, now) is not none)
  claim if succeeds {
    state.changes.row(id)?.stage is some(:merged(found))
      and identical(some(found), passing_verdict(old state, id, now))
      and every name: Name {
        settles(
          state.modules.row(name),
          (old state).modules.row(name),
          found.charges.get(name),
          now,
        )
      }
  }

  claim if fails { identical(state, old state) }
  claim if succeeds { lands(old state, state, id) and state.head == commit }

  // It makes a new base. Any other change is left as it was, with its reports, unless it goes
  // stale.
  claim if succeeds {
    state.bases.head_number == (old state).bases.head_number + 1
      and state.keeps_bases_of(old state)
      and none_on_dropped_base(state)
      and paths_in(state.modules) == paths_in((old state).modules)
  }

  claim every other: Name {
    other == id or is_untouched(old state, state, other) or goes_stale(old state, state, other)
  }

  claim if succeeds {
    every name: Name { state.uncharged(name) == (old state).uncharged(name) }
  }

  // A platform that hasn't built the change loses none of its accepted warnings.
  claim if succeeds {
    every platform: Name {
      (old state).reports.row((id, platform)) is some(:built(_))
        or given_by(listed(state.accepted), platform)
          >= given_by(listed((old state).accepted), platform)
    }
  }

  // A warning that an unchanged platform gave stays on the list under its name.
  claim if succeeds and (old state).changes.row(id)?.stage is some(:open(declared)) {
    every was in listed((old state).accepted) {
      every platform in was.platforms {
        if (old state).says_unchanged(id, platform) {
          any entry in listed(state.accepted) {
            continues(entry, was.after_renames(declared), platform)
          }
        }
      }
    }
  }

  claim if (old state).is_unchanged_everywhere(id) {
    every name: Name { state.modules.row(name) == (old state).modules.row(name) }
  }

  // Unless a platform was just added, what only retired ones gave changes by nothing but a rename.
  claim if succeeds and (old state).changes.row(id)?.stage is some(:open(declared)) {
    every was in listed((old state).accepted) {
      was.platforms.is_empty()
        or listed(state.accepted).has(was.after_renames(declared))
        or any platform: Name {
          (old state).platforms.row(platform) is not none
            and (was.platforms.has(platform) or not (old state).built_head.has(platform))
        }
    }
  }

  (change, renames) = state.open_change(id)
  if change.base is none {
    fail error.conflict("A maintainer has to adopt the first change.", code: "not_adopted")
  }

  // Nobody has built its code together with what was merged since.
  if change.base_number != state.bases.head_number {
    fail error.conflict("Rebuild the change on the head, under a new id.", code: "behind")
  }

  reported = complete_survey(state, id)
  compared = compare(state, change.base_number, renames, reported)
  found = verdict.judge(compared, state.built_head, state.modules.all().to_map(), now)
  if not found.passes() {
    fail error.conflict("A module has no room for the new warnings.", code: "over_allowance")
  }

  spec kept = compared.kept
  prove every was in listed(state.accepted) {
    every platform in was.platforms {
      if state.says_unchanged(id, platform) {
        any entry in kept { continues(entry, was.after_renames(renames), platform) }
      }
    }
  }

  prove every was in listed(state.accepted) {
    was.platforms.is_empty() or kept.has(was.after_renames(renames)) or any platform: Name {
      reported.lists(platform)
        and (was.platforms.has(platform) or not state.built_head.has(platform))
    }
  }

  settle_all(edit state.modules, compared.fixed, compared.introduced, now)
  state.bases.push(state.head_base() else panic("a change has a base only after the adoption"))
  state.bases.save_head(edit state.accepted, compared.kept + compared.introduced)
  prove every entry in kept { listed(state.accepted).has(entry) }
  prove every sighting in reported.sightings {
    any entry in listed(state.accepted) { entry.warning.spot() == sighting.warning.spot() }
  }

  advance(edit state, id, :merged(found), commit)
  trim_changes_behind(edit state)
}

spec fn passing_verdict(state: State, id: Name, now: Moment) -> Verdict? {
  change = try state.changes.row(id)
  :open(renames) = change.stage else return none
  if change.base_number != state.bases.head_number { return none }
  found = try verdict_on(state, id, change.base_number, renames, now)
  if change.base is not none and found.passes() { found } else { none }
}

// Each warning that was reported on the change is now accepted.
spec fn lands(before: State, after: State, id: Name) -> Bool {
  after.head is not none
    and every warning: Warning {
      if before.has_reported(id, warning) {
        any entry in listed(after.accepted) { entry.warning.spot() == warning.spot() }
      }
    }
    and records_platforms(before, after)
}

spec fn records_platforms(before: State, after: State) -> Bool {
  every platform: Name {
    after.built_head.has(platform) == (before.platforms.row(platform) is not none)
  }
}

// A module that has no charge is left as it was.
spec fn settles(now: Module?, was: Module?, charge: Charge?, time: Moment) -> Bool {
  Charge { fixed, introduced, .. } = charge else return now == was
  budget_of(now).is_settled(budget_of(was), fixed, introduced, time)
}

fn advance(edit state: State, id: Name, stage: Stage, commit: Name) {
  proved require stage is not :open(_)
  claim state.head == commit and identical(state.changes.row(id)?.stage, some(stage))
  claim records_platforms(old state, state)
  claim every other: Name { other == id or is_untouched(old state, state, other) }
  claim identical(state.modules, old state.modules)
    and identical(state.accepted, old state.accepted)

  state.close_change(id, stage)
  state.head = commit
  state.built_head = state.platforms.all().keys()
}
