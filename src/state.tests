// These tests break each rule in `State.rules` on purpose. The routes never do, so nothing else
// would notice if a rule were weakened or removed.
import ./budget { Waiver }
import ./warning { Warning }

// Starts from an adopted list that is empty, a module with one spare place, and a change that linux
// has built and mac has failed to.
fn is_allowed(rank: Int, make_edit: fn(edit State)) -> Bool {
  var before = State { head: "v1" }
  before.modules.put("lu", Module { paths: [], budget: Budget { limit: 1 } })
  before.changes.put("v2", Change { author: "ann", base: "v1", commit: "v2", stage: :open(Map()) })
  for platform in ["linux", "mac"] { before.platforms.put(platform, Platform {}) }
  before.reports.put(("v2", "linux"), :built([]))
  before.reports.put(("v2", "mac"), :failed)

  var after = copy before, tx = saved_state.fake_tx("caller", Moment.epoch(), rank)
  make_edit(edit after)
  saved_state.run_rules(before, after, edit tx)
  tx.broken_rule is none
}

fn State.set_budget(edit self, name: Name, budget: Budget) {
  @modules.put(name, Module { paths: [], budget })
}

fn State.set_warnings(edit self, listed: Size, charged: Size) {
  warning = Warning {
    file: "a.c",
    line: 1,
    column: none,
    message: "m",
    source: "",
    above: "",
    below: "",
  }

  @accepted.put("a.c", List.filled(listed, Entry {
    warning,
    platforms: ["linux"],
    charged_to: "lu",
  }))

  @set_budget("lu", Budget { limit: 1, warnings: charged })
}

test "an allowance rises only by a maintainer's waiver" {
  waiver = Waiver { id: "w", count: 1, expires: Moment.epoch() + 1h, reason: "", granted_by: "mia" }
  waived = Budget { limit: 1, waivers: [waiver] }
  expect is_allowed(maintainer_rank, state => state.set_budget("lu", waived))
  expect not is_allowed(Role.builder.rank, state => state.set_budget("lu", waived))
  expect not is_allowed(maintainer_rank, state => state.set_budget("lu", Budget { limit: 2 }))
  expect not is_allowed(maintainer_rank, state => state.set_budget("qr", Budget { limit: 1 }))
  expect not is_allowed(maintainer_rank, state => { state.head = none })
}

test "accepted warnings are charged, and within the allowance" {
  expect is_allowed(maintainer_rank, state => state.set_warnings(listed: 1, charged: 1))
  expect not is_allowed(maintainer_rank, state => state.set_warnings(listed: 1, charged: 0))
  expect not is_allowed(maintainer_rank, state => state.set_warnings(listed: 2, charged: 2))
}

test "a change lands only once every platform has built it" {
  expect is_allowed(maintainer_rank, state => state.close_change("v2", :withdrawn))
  expect not is_allowed(maintainer_rank, state => state.close_change("v2", :adopted))
}
