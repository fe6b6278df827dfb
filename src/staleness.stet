// Ends the open changes that an adoption or a merge leaves too far behind.
import ./bases { max_bases, max_behind }
import ./names { Name }
import ./state { State }

// Ends the changes whose base was just dropped, and then any that are over the limit.
pub fn trim_changes_behind(edit state: State) {
  claim every id: Name {
    is_untouched(old state, state, id) or goes_stale(old state, state, id)
  }

  claim none_on_dropped_base(state)

  make_stale(edit state, state.open_changes_on(state.bases.head_number - max_bases))
  behind = state.changes_behind()
  make_stale(edit state, behind.first_items(max(behind.size - max_behind, 0)))
}

pub fn make_stale(edit state: State, ids: [Name]) {
  claim ends_only(old state, state, ids)

  for done, id in ids {
    invariant ends_only(old state, state, ids[..done])

    state.close_change(id, :stale)
  }
}

pub spec fn is_untouched(before: State, after: State, id: Name) -> Bool {
  identical(after.changes.row(id), before.changes.row(id)) and every platform: Name {
    identical(after.reports.row((id, platform)), before.reports.row((id, platform)))
  }
}

pub spec fn goes_stale(before: State, after: State, id: Name) -> Bool {
  before.is_open(id) and after.changes.row(id)?.stage is some(:stale)
}

pub spec fn makes_others_stale(before: State, after: State, id: Name) -> Bool {
  every other: Name {
    other == id
      or if before.is_open(other) {
        after.changes.row(other)?.stage is some(:stale)
      } else {
        identical(after.changes.row(other), before.changes.row(other))
      }
  }
}

pub spec fn none_on_dropped_base(state: State) -> Bool {
  every id: Name {
    if state.is_open(id) and state.changes.row(id) is some(change) {
      change.base_number != state.bases.head_number - max_bases
    }
  }
}

spec fn ends_only(before: State, after: State, ids: [Name]) -> Bool {
  every id: Name {
    if ids.has(id) {
      after.changes.row(id)?.stage is some(:stale)
    } else {
      is_untouched(before, after, id)
    }
  }
}
