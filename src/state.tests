// These tests break each rule in `State.rules` on purpose. The routes never do, so nothing else
// would notice if a rule were weakened or removed.
import ./budget { Waiver }
import ./forgetting
import ./judging
import ./verdict { Verdict }
import ./warning { Warning }

const builder_rank = Role.builder.rank

fn waiver(count: Size, lasting: Duration) -> Waiver {
  Waiver { id: "w", count, expires: Moment.epoch() + lasting, reason: "", granted_by: "mia" }
}

fn State.set_budget(edit self, name: Name, budget: Budget) {
  @modules.put(name, Module { paths: [], budget })
}

// Gives the file one warning for each of these modules.
fn State.set_file(edit self, file: Str, charged_to: [Name]) {
  warning = Warning { file, line: 1, column: none, message: "m", source: "", above: "", below: "" }
  @accepted.put(file, charged_to.map(name => Entry {
    warning,
    platforms: ["linux"],
    charged_to: name,
  }))
}

fn State.set_lu(edit self, limit: Size, warnings: Size, waivers: List<Waiver> = []) {
  @set_file("lu.c", List.filled(warnings, "lu"))
  @set_budget("lu", Budget { limit, warnings, waivers })
}

fn State.open(edit self, id: Name) {
  @changes.put(id, Change { author: "ann", base: "v1", commit: id, stage: :open(Map()) })
}

fn State.merge_v2(edit self, fixed: Size, introduced: Size) {
  var charges = Map<Name, Charge>()
  charges["lu"] = Charge { introduced, fixed, room: 1 }
  @land_v2(:merged(Verdict { charges, introduced: [] }))
}

fn State.land_v2(edit self, stage: Stage) {
  if stage is :merged(_) { @push_base() }
  @close_change("v2", stage)
}

fn State.push_base(edit self) { @bases.push(Base { commit: "v1", platforms: @built_head }) }

// The module lu has two warnings and a spare place, and qr has just a spare place. Both platforms
// have built the change v2.
fn adopted() -> State {
  var state = State { head: "v1", built_head: ["linux", "mac"] }
  state.set_lu(limit: 3, warnings: 2)
  state.set_budget("qr", Budget { limit: 1 })
  state.open("v2")
  for platform in ["linux", "mac"] {
    state.platforms.put(platform, Platform {})
    state.reports.put(("v2", platform), :built([]))
  }

  state
}

fn broken_rule(before: State, rank: Int, make_edit: fn(edit State)) -> Text? {
  var after = copy before, tx = saved_state.fake_tx("caller", Moment.epoch(), rank)
  make_edit(edit after)
  saved_state.run_rules(before, after, edit tx)
  tx.broken_rule.map(broken => "{broken.text()}")
}

fn broken_by(rank: Int, make_edit: fn(edit State)) -> Text? {
  broken_rule(adopted(), rank, make_edit)
}

const only_by_waiver = "an allowance rises only by a maintainer's waiver"

test "an allowance rises only by a maintainer's waiver" {
  waived = Budget { limit: 1, waivers: [waiver(1, lasting: 1h)] }
  expect broken_by(maintainer_rank, state => state.set_budget("qr", waived)) is none
  expect broken_by(builder_rank, state => state.set_budget("qr", waived)) == only_by_waiver
  name = each("qr", "new")
  expect broken_by(maintainer_rank, state => state.set_budget(name, Budget { limit: 2 }))
    == only_by_waiver
}

test "a builder can't put off a waiver's expiry, or move its places to a later one" {
  var before = adopted()
  before.set_lu(3, 2, [waiver(2, lasting: 1h), waiver(2, lasting: 2h)])
  later: List<Waiver> = each(
    [waiver(2, lasting: 1h + 1ms), waiver(2, lasting: 2h)],
    [waiver(1, lasting: 1h), waiver(3, lasting: 2h)],
    [waiver(1, lasting: 24h * 365_000)],
  )

  expect broken_rule(before, builder_rank, state => state.set_lu(3, 2, later)) == only_by_waiver
  expect broken_rule(before, builder_rank, state => state.set_lu(3, 2, [waiver(2, lasting: 2h)]))
    is none
}

test "the accepted list is never started again" {
  expect broken_by(maintainer_rank, state => { state.head = none })
    == "the accepted list is never started again"
}

test "warnings are added only within the allowance" {
  expect broken_by(maintainer_rank, state => {
    state.set_lu(limit: 3, warnings: 3)
    state.merge_v2(fixed: 0, introduced: 1)
  }) is none

  expect broken_by(maintainer_rank, state => state.set_lu(limit: 3, warnings: 4))
    == "warnings are added only within the allowance"
}

test "each module is charged with its own warnings, even if the total is right" {
  expect broken_by(builder_rank, state => {
    state.accepted.remove("lu.c")
    state.set_file("moved.c", ["lu", "lu"])
    state.merge_v2(fixed: 0, introduced: 0)
  }) is none

  rule = "each module is charged with its accepted warnings"
  listed: List<Name> = each(["lu", "qr"], ["lu", "nobody"], ["lu"], ["lu", "lu", "lu"])
  expect broken_by(maintainer_rank, state => state.set_file("lu.c", listed)) == rule
  expect broken_by(maintainer_rank, state => state.modules.remove("lu")) == rule
}

test "a fix never makes room" {
  expect broken_by(builder_rank, state => {
    state.set_lu(limit: 2, warnings: 1)
    state.merge_v2(fixed: 1, introduced: 0)
  }) is none

  expect broken_by(maintainer_rank, state => state.set_lu(limit: 3, warnings: 1))
    == "a fix never makes room for a new warning"
}

test "nor does a fix make room for a later time" {
  var before = adopted()
  before.set_lu(3, 4, [waiver(1, lasting: 1h), waiver(1, lasting: 2h)])
  expect broken_rule(before, builder_rank, state => {
    state.set_lu(3, 3, [waiver(1, lasting: 1h)])
    state.merge_v2(fixed: 1, introduced: 0)
  }) is none

  expect broken_rule(before, builder_rank, state => state.set_lu(3, 3, [waiver(1, lasting: 2h)]))
    == "a fix never makes room for a new warning"
}

const settles = "a merge fits each module's room, and its fixes lower the allowance"

// Merges v2, and leaves lu with this limit and the number of warnings that the verdict says.
fn broken_by_merge(
  fixed: Size,
  introduced: Size,
  limit: Size,
  waivers: List<Waiver> = [],
) -> Text? {
  broken_by(maintainer_rank, state => {
    state.set_lu(limit, 2 - fixed + introduced, waivers)
    state.merge_v2(fixed, introduced)
  })
}

test "a merged fix lowers the allowance, even if the change adds as many as it fixes" {
  expect broken_by_merge(fixed: 1, introduced: 1, limit: 2) is none
  expect broken_by_merge(fixed: 1, introduced: 1, limit: each(1, 3)) == settles
  expect broken_by_merge(fixed: 2, introduced: 2, limit: 1) == settles
  expect broken_by(maintainer_rank, state => state.merge_v2(fixed: 0, introduced: 1)) == settles
}

test "not even a maintainer's merge raises an allowance for a later time" {
  var before = adopted()
  before.set_lu(3, 2, [waiver(2, lasting: 1h)])
  expect broken_rule(before, maintainer_rank, state => {
    state.set_lu(2, 1, [waiver(2, lasting: 2h)])
    state.merge_v2(fixed: 1, introduced: 0)
  }) == "a fix never makes room for a new warning"

  expect broken_rule(before, maintainer_rank, state => {
    state.set_lu(2, 2, [waiver(2, lasting: 2h)])
    state.merge_v2(fixed: 1, introduced: 1)
  }) == settles
}

const all_reported =
  "a change lands only once every platform has built it, or built its base and is unchanged"

test "a change lands only once every platform has built it, and there is one" {
  landed = each(Stage.adopted, Stage.merged(Verdict { charges: Map(), introduced: [] }))
  var before = adopted()
  expect broken_rule(before, maintainer_rank, state => state.land_v2(landed)) is none
  match each("failed", "missing", "no platforms") {
    "failed" => before.reports.put(("v2", "mac"), :failed)
    "missing" => before.reports.remove(("v2", "mac"))
    else => before.platforms.clear()
  }

  expect broken_rule(before, maintainer_rank, state => state.close_change("v2", :withdrawn)) is none
  expect broken_rule(before, maintainer_rank, state => state.land_v2(landed)) == all_reported
}

test "an unchanged platform counts only if it built the change's base" {
  var before = adopted()
  before.reports.put(("v2", "mac"), :unchanged)
  expect judging.is_complete(before, "v2")
  expect broken_rule(before, builder_rank, state => state.merge_v2(fixed: 0, introduced: 0)) is none

  match each("newly added", "first change") {
    "newly added" => before.built_head = ["linux"]
    else => _ = before.changes.update("v2", change => { change.base = none })
  }

  expect not judging.is_complete(before, "v2")
  expect broken_rule(before, builder_rank, state => state.merge_v2(fixed: 0, introduced: 0))
    == all_reported
}

test "the adoption leaves no other change open, but a merge may" {
  var before = adopted()
  before.open("v3")
  expect broken_rule(before, builder_rank, state => state.merge_v2(fixed: 0, introduced: 0)) is none
  expect broken_rule(before, maintainer_rank, state => state.land_v2(:adopted))
    == "the adoption leaves no other change open"
}

const only_on_head = "only a change on the head is merged, and that makes a new base"

test "a change that's behind can't be merged, or moved to the head" {
  var before = adopted()
  before.push_base()
  expect broken_rule(before, maintainer_rank, state => state.merge_v2(fixed: 0, introduced: 0))
    == only_on_head
  expect broken_rule(before, maintainer_rank, state => {
    _ = state.changes.update("v2", change => { change.base_number = 1 })
  }) == "an open change keeps its base"
}

test "a merge can't leave the other changes on the head" {
  merged = Stage.merged(Verdict { charges: Map(), introduced: [] })
  expect broken_by(maintainer_rank, state => state.close_change("v2", merged)) == only_on_head
}

const only_by_landing = "the accepted list changes only when a change lands, or by forgetting"

// vax and vms are retired. Each of lu's warnings has a message of its own.
fn with_retired_platforms() -> State {
  var state = adopted()
  givers: List<List<Name>> = [["linux"], ["linux", "vax"], ["vax"], ["vms"]]
  state.set_lu(limit: givers.size, warnings: givers.size)
  state.edit_lu(entries => {
    for at, platforms in givers {
      entries[at].platforms = platforms
      entries[at].warning.message = "m{at}"
    }
  })

  state
}

// The allowance follows the list, so that no other rule is broken.
fn State.edit_lu(edit self, make_edit: fn(edit List<Entry>)) {
  var entries = accepted.load(@accepted)
  make_edit(edit entries)
  @set_budget("lu", Budget { limit: entries.size, warnings: entries.size })
  @bases.save_head(edit @accepted, entries)
}

type Tampering = copy_warning | reword | move | edit_lines | add_platform | drop_platform | drop

fn Tampering.apply(self, edit entries: List<Entry>) {
  last = entries.size - 1
  match self {
    :copy_warning => entries[last].warning = entries[0].warning
    :reword => entries[last].warning.message = "other"
    :move => entries[last].warning.file = "moved.c"
    :edit_lines => entries[last].warning.further_above = [1]
    :add_platform => entries[last].platforms.push("mac")
    :drop_platform => _ = entries[1].platforms.pop()
    :drop => _ = entries.remove(0)
  }
}

test "the accepted list can't be edited, even if each module's count is right" {
  tampering = each(Tampering.all)
  expect broken_rule(with_retired_platforms(), maintainer_rank, state => {
    state.edit_lu(entries => tampering.apply(edit entries))
  }) == only_by_landing
}

test "forgetting may change the list, but nothing else may come with it" {
  before = with_retired_platforms()
  expect broken_rule(before, maintainer_rank, state => {
    _ = forgetting.forget(edit state, "vax", Moment.epoch())
  }) is none

  tampering = each(Tampering.all)
  expect broken_rule(before, maintainer_rank, state => {
    _ = forgetting.forget(edit state, "vax", Moment.epoch())
    state.edit_lu(entries => tampering.apply(edit entries))
  }) == only_by_landing
}

test "no route may forget a platform while it's listed, none is, or any is newly added" {
  var before = with_retired_platforms()
  before.built_head.push("vax")
  match each("listed", "none", "newly added") {
    "listed" => before.platforms.put("vax", Platform {})
    "none" => before.platforms.clear()
    else => before.platforms.put("aix", Platform {})
  }

  expect broken_rule(before, maintainer_rank, state => {
    state.edit_lu(entries => { entries = take_off(entries, "vax").0 })
  }) == only_by_landing
}
