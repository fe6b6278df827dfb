// Forgets a platform, which is the only edit of the accepted list that no change makes.
import error
import ./accepted { listed }
import ./allowances { settle_all }
import ./entry { charged }
import ./names { Name }
import ./state { State }
import ./without_platform { spares_others, survivors, take_off }

// Takes a platform that's gone for good off the list. Returns how many warnings only it gave.
pub fn forget(edit state: State, platform: Name, now: Moment) -> Size {
  claim succeeds == (old state).may_forget(platform)
  claim if fails { identical(state, old state) }
  claim if succeeds {
    is_permutation(listed(state.accepted), survivors(listed((old state).accepted), platform))
      and result == listed((old state).accepted).size - listed(state.accepted).size
  }

  claim spares_others(listed((old state).accepted), listed(state.accepted), platform)

  // Each warning that leaves the list counts as a merged fix.
  claim if succeeds {
    every name: Name {
      state.budget(name).is_settled(
        (old state).budget(name),
        charged(listed((old state).accepted), name) - charged(listed(state.accepted), name),
        0,
        now,
      )
    }
  }

  // Nobody gains by it, now or later.
  claim every name: Name {
    state.budget(name).never_exceeds((old state).budget(name), now)
      and state.budget(name).never_has_more_room((old state).budget(name), now)
  }

  claim identical(state.changes, old state.changes) and identical(state.reports, old state.reports)
  claim if succeeds {
    every name: Name {
      state.built_head.has(name) == (name != platform and (old state).built_head.has(name))
    }
  }

  if not state.may_forget(platform) {
    if state.platforms.has(platform) {
      fail error.conflict("Retire the platform first.", code: "still_listed")
    }

    fail error.conflict("List its successor, and merge a change first.", code: "not_inherited")
  }

  (kept, removed) = take_off(accepted.load(state.accepted), platform)
  settle_all(edit state.modules, fixed: removed, introduced: [], now)
  state.bases.save_head(edit state.accepted, kept)

  // If it's listed again, the list no longer has its warnings, so it has to count as newly added.
  state.built_head.retain(each => each != platform)
  removed.size
}
