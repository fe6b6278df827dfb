// Takes the real server through drawn histories, from before the adoption on, and compares it with
// a plain model of NOTES.md after each step. The model calls none of the server's code.
import json
import random
import server/scenarios { TestClient, kill, start, wait }
import ./library { set_up_library, unused }
import ./samples { pick }
import ./scenes { grant_waiver, maintainer, merge, open_change, report, say_unchanged, standing }

with scenarios

const module_names: List<Text> = ["blas", "lu"]
const platform_names: List<Text> = ["aix", "linux", "mac"]

// Each drawn warning is about a variable of its own, which says what it is wherever it moves.
// `folder` is where a change has it, or for an accepted one, the module that it's charged to.
data Flaw { variable: Int, folder: Text, file: Text, line: Size = 0, platforms: List<Text> }

data Loan { count: Int, last_day: Int }

// A module's allowance. Its waivers are in the order of their expiry.
data Account { lasting: Int = 0, loans: List<Loan> = [] }

fn Account.allowance(self, today: Int) -> Int {
  @lasting + @loans.sum(loan => if today <= loan.last_day { loan.count } else { 0 })
}

// One fix, in a module that has this many warnings before it.
fn Account.fix(edit self, warnings: Int, today: Int) {
  if warnings > @allowance(today) { return }
  if warnings > @lasting {
    // The warnings fill the places that last longest, and the fix takes away the last one filled.
    var at = @loans.size, filled = @lasting
    while filled < warnings {
      at -= 1
      filled += @loans[at].count
    }

    @loans[at].count -= 1
  } else {
    @lasting -= 1
  }
}

data Base { commit: Text, platforms: List<Text>, accepted: List<Flaw> }

// `base` counts the merges before the change's base.
data Proposal {
  id: Text,
  base: Size,
  flaws: List<Flaw>,
  built_on: List<Text>,
  unchanged: List<Text> = [],
}

data Model {
  today: Int = 0,
  head: Text? = none,
  platforms: List<Text> = ["linux", "mac"],
  built_head: List<Text> = [],
  accounts: Map<Text, Account> = Map.of(module_names, name => (name, Account {})),
  accepted: List<Flaw> = [],
  earlier: List<Base> = [],
  open: List<Proposal> = [],
}

fn Model.base(self, number: Size) -> Base {
  @earlier.get(number)
    else Base { commit: @head else "", platforms: @built_head, accepted: @accepted }
}

fn Model.oldest_kept(self) -> Size { max(@earlier.size - 19, 0) }

fn count_in(flaws: [Flaw], name: Str) -> Int { flaws.count(flaw => flaw.folder == name) }

fn Model.standing(self, name: Str) -> (Int, Int, Int, Int) {
  (warnings, allowance) = (count_in(@accepted, name), @accounts[name].allowance(@today))
  (warnings, allowance, max(allowance - warnings, 0), max(warnings - allowance, 0))
}

fn Model.is_newly_added(self, platform: Text) -> Bool {
  @platforms.has(platform) and not @built_head.has(platform)
}

// The platforms that have reported this variable's warning in the change.
fn Model.givers(self, proposal: Proposal, variable: Int) -> List<Text> {
  flaw = proposal.flaws.first_where(each => each.variable == variable) else return []
  flaw.platforms.filter(
    platform => @platforms.has(platform) and not proposal.unchanged.has(platform)
  )
}

// The accepted warning that this variable's may have moved from. There can be two, if one came back
// while the other was only a retired platform's, and then line numbers decide, and then order.
// Every drawn warning has a new file, so one that an unchanged platform gave counts only if a
// platform that shared it moved it.
fn Model.original(self, proposal: Proposal, variable: Int) -> Flaw? {
  base = @base(proposal.base)
  has_newcomer = @givers(proposal, variable).any(platform => not base.platforms.has(platform))
  base.accepted
    .filter(was => was.variable == variable)
    .filter(was => has_newcomer or was.platforms.any(platform => @platforms.has(platform)))
    .filter(was => {
      was.platforms.all(platform => not proposal.unchanged.has(platform))
        or was.platforms.any(platform => @givers(proposal, variable).has(platform))
    })
    .min_by(was => (proposal.flaws.all(now => now.line != was.line), was.file[..]))
}

fn Model.introduced(self, proposal: Proposal) -> List<Flaw> {
  proposal.flaws
    .map(flaw => Flaw { ..flaw, platforms: @givers(proposal, flaw.variable) })
    .filter(flaw => flaw.platforms.size > 0 and @original(proposal, flaw.variable) is none)
}

fn Model.fixed(self, proposal: Proposal) -> Int {
  @base(proposal.base).accepted.count(was => {
    was.platforms.all(platform => proposal.built_on.has(platform))
      and (@givers(proposal, was.variable).is_empty() or @original(proposal, was.variable) != was)
  })
}

fn Model.status(self, proposal: Proposal) -> Text {
  reported = proposal.built_on + proposal.unchanged
  if @platforms.is_empty() or @platforms.any(platform => not reported.has(platform)) {
    return "waiting"
  }

  if @head is none { return "ready" }
  fits = module_names.all(name => count_in(@introduced(proposal), name) <= @standing(name).2)
  if not fits { "refused" } else if proposal.base < @earlier.size { "behind" } else { "passed" }
}

fn Model.land(edit self, proposal: Proposal) {
  if @head is not none { @earlier.push(@base(proposal.base)) }
  @open = @open.filter(
    other => @head is not none and other.id != proposal.id and other.base >= @oldest_kept()
  )
  introduced = @introduced(proposal)
  originals = proposal.flaws.filter_map(flaw => @original(proposal, flaw.variable))
  for at in reverse 0..@accepted.size {
    was = @accepted[at]
    givers: List<Text> = if originals.has(was) { @givers(proposal, was.variable) } else { [] }
    for flaw in proposal.flaws {
      if flaw.variable == was.variable and givers.size > 0 {
        @accepted[at].file = flaw.file
        @accepted[at].line = flaw.line
      }
    }

    platforms = givers + was.platforms.filter(each => not proposal.built_on.has(each))
    @accepted[at].platforms = platforms
  }

  @fix_those_without_platforms()
  if @head is none {
    for flaw in introduced { @accounts[flaw.folder].lasting += 1 }
  }

  @accepted.extend(introduced)
  @head = proposal.id
  @built_head = @platforms
}

fn Model.fix_those_without_platforms(edit self) {
  while @accepted.find_where(was => was.platforms.is_empty()) is some(at) {
    folder = @accepted[at].folder
    @accounts[folder].fix(count_in(@accepted, folder), @today)
    _ = @accepted.remove(at)
  }
}

// Most accepted warnings stay, in any folder and on any platforms, and a few others are added.
fn draw_flaws(edit rng: random.Rng, model: Model, base: Size, id: Str) -> List<Flaw> {
  var flaws = List<Flaw>()
  for variable in 0..8 {
    is_likely = model.head is none or model.base(base).accepted.any(was => was.variable == variable)
    if (rng.below(5) > 0) != is_likely { continue }
    platforms = if rng.below(2) == 0 { platform_names } else { [pick(edit rng, platform_names)] }
    folder = pick(edit rng, module_names)
    flaws.push(Flaw { variable, folder, file: "{folder}/{id}.c", platforms })
  }

  flaws
}

fn propose_any(
  edit rng: random.Rng,
  edit model: Model,
  ci: TestClient,
  id: Text,
  may_say_unchanged: Bool,
) {
  behind_by = if rng.below(6) > 0 { 0 } else { rng.below(min(model.earlier.size + 1, 20)) }
  base = model.earlier.size - behind_by
  var proposal = Proposal { id, base, flaws: draw_flaws(edit rng, model, base, id), built_on: [] }
  expect open_change(ci, id, model.earlier.get(base)?.commit else model.head).status() == 201
  line = rng.below(100)
  for edit flaw in proposal.flaws { flaw.line = line }
  for platform in model.platforms {
    if may_say_unchanged and rng.below(2) == 0 {
      has_built_base = model.base(base).platforms.has(platform)
      expect say_unchanged(ci, id, platform).status() == if has_built_base { 204 } else { 409 }
      if has_built_base {
        proposal.unchanged.push(platform)
        continue
      }
    }

    match rng.below(12) {
      0 => {}
      1 => expect ci.put("/changes/{id}/reports/{platform}", `{"status":"failed"}`).status() == 204
      else => build_on(platform, edit proposal, ci)
    }
  }

  model.open.push(proposal)
}

fn build_on(platform: Text, edit proposal: Proposal, ci: TestClient) {
  given = proposal.flaws.filter(flaw => flaw.platforms.has(platform))
  warnings = given.map(flaw => unused("v{flaw.variable}", flaw.file, flaw.line))
  expect report(ci, proposal.id, platform, warnings).status() == 204
  proposal.built_on.push(platform)
}

fn try_to_land_any(edit rng: random.Rng, edit model: Model, ci: TestClient) {
  if model.open.is_empty() { return }
  on_head = model.open.filter(each => each.base == model.earlier.size)
  choices = if on_head.is_empty() { model.open[..] } else { on_head.last_items(2) }
  try_to_land(choices[rng.below(choices.size)], edit model, ci)
}

fn try_to_land(proposal: Proposal, edit model: Model, ci: TestClient) {
  id = proposal.id
  reply = if model.head is none {
    maintainer().post("/changes/{id}/adopt", "")
  } else {
    merge(ci, id)
  }

  may_land = model.status(proposal) is "ready" | "passed"
  expect reply.status() == if may_land { 204 } else { 409 }
  if not may_land { return }
  were_open = model.open
  model.land(proposal)
  for other in were_open {
    is_stale = other.id != id and not model.open.has(other)
    expect (ci.get("/changes/{other.id}").text_at("status") == "stale") == is_stale
  }
}

fn set_spare(edit rng: random.Rng, edit model: Model) {
  (name, spare) = (pick(edit rng, module_names), rng.below(3))
  reply = maintainer().put("/modules/{name}", "\{\"paths\":[\"{name}\"],\"spare\":{spare}}")
  expect reply.status() == if model.head is none { 200 } else { 409 }
  if model.head is none { model.accounts[name].lasting = spare }
}

// Each waiver ends in the middle of a night, so that the seconds a step takes make no difference.
fn waive(edit rng: random.Rng, edit model: Model) {
  (name, count, days) = (pick(edit rng, module_names), 1 + rng.below(2), rng.below(3))
  expect grant_waiver(name, count, lasting: 24h * days + 12h).status() == 201
  model.accounts[name].loans.push(Loan { count, last_day: model.today + days })
  model.accounts[name].loans.sort_by(loan => loan.last_day)
}

fn retire_or_restore(edit model: Model, platform: Text) {
  if model.platforms.has(platform) {
    expect maintainer().delete("/platforms/{platform}").status() == 204
    model.platforms.retain(each => each != platform)
    for edit proposal in model.open {
      proposal.built_on.retain(each => each != platform)
      proposal.unchanged.retain(each => each != platform)
    }
  } else {
    expect maintainer().put("/platforms/{platform}", "").status() == 200
    model.platforms.push(platform)
  }
}

fn try_to_forget(edit model: Model, platform: Text) {
  reply = maintainer().post("/platforms/{platform}/forget", "")
  if model.platforms.is_empty()
      or model.platforms.any(listed => listed == platform or model.is_newly_added(listed)) {
    expect reply.status() == 409
    return
  }

  expect reply.int_at("removed") == model.accepted.count(was => was.platforms == [platform])
  for edit was in model.accepted { was.platforms.retain(each => each != platform) }
  model.fix_those_without_platforms()
  model.built_head.retain(each => each != platform)
}

fn expect_same_list(model: Model) {
  shown = maintainer().get("/warnings")
  listed = List.filled_by(
    shown.int_at("warnings.size"),
    at => (
      shown.text_at("warnings.{at}.source"),
      json.decode<List<Text>>(shown.json_at("warnings.{at}.platforms")).sorted(),
    ),
  )

  expect listed.sorted()
    == model.accepted.map(was => ("int v{was.variable};", was.platforms.sorted())).sorted()
}

fn expect_same_bases(model: Model) {
  shown = maintainer().get("/bases")
  count = if model.head is none { 0 } else { min(model.earlier.size + 1, 20) }
  expect shown.int_at("bases.size") == count
  for at in 0..count {
    number = model.earlier.size - at
    expected = json.object()
      .put("commit", model.base(number).commit)
      .put("platforms", model.base(number).platforms.sorted())
      .put("open", model.open.filter(each => each.base == number).map(each => each.id).sorted())
    expect shown.json_at("bases.{at}") == expected.finish()
  }
}

fn expect_agreement(model: Model, author: TestClient) {
  for name in module_names { expect standing(name) == model.standing(name) }
  expect_same_list(model)
  expect_same_bases(model)
  for proposal in model.open.first_items(1) + model.open.last_items(2) {
    shown = author.get("/changes/{proposal.id}")
    expect shown.text_at("status") == model.status(proposal)
    if model.head is not none {
      expect shown.int_at("behind_by") == model.earlier.size - proposal.base
    }

    introduced = if model.status(proposal) is "passed" | "behind" | "refused" {
      model.introduced(proposal)
    } else {
      []
    }

    theirs = introduced.filter(
      flaw => flaw.platforms.any(each => model.base(proposal.base).platforms.has(each))
    )
    for variable in 0..8 {
      expect shown.contains("'v{variable}'") == theirs.any(flaw => flaw.variable == variable)
    }

    if shown.contains("introduced") {
      expect shown.int_at("withheld") == introduced.size - theirs.size
      fixed = List.filled_by(shown.int_at("charges.size"), at => shown.int_at("charges.{at}.fixed"))
      expect fixed.sum() == model.fixed(proposal)
    }
  }
}

// How often each step is drawn, in each kind of history.
table Step        | usual: Size | unsettled: Size {
  propose         | 6           | 6
  land            | 6           | 6
  waive           | 3           | 2
  wait            | 2           | 1
  set_spare       | 1           | 0
  switch_platform | 1           | 4
  forget          | 0           | 3
  restart         | 1           | 1
}

// Starts the server and the model alike. The scene is given a builder and the changes' author.
fn with_model(scene: fn(edit Model, TestClient, TestClient)) {
  scenes.with_server(() => {
    var model = Model {}
    model.accounts["blas"].lasting = 1
    scene(edit model, set_up_library(), scenes.issue_token("ann", "contributor"))
  })
}

fn run_history(seed: u64, weight: fn(Step) -> Size, may_say_unchanged: Bool = false) {
  steps = Step.all.flat_map(step => List.filled(weight(step), step))
  with_model((model, ci, ann) => {
    var rng = random.new(seed)
    for number in 0..50 {
      match steps[rng.below(steps.size)] {
        :propose => propose_any(edit rng, edit model, ci, "c{number}", may_say_unchanged)
        :land => try_to_land_any(edit rng, edit model, ci)
        :waive => waive(edit rng, edit model)
        :wait => {
          wait(24h)
          model.today += 1
        }
        :set_spare => set_spare(edit rng, edit model)
        :switch_platform => retire_or_restore(
          edit model,
          if model.platforms.is_empty() { "linux" } else { pick(edit rng, platform_names) },
        )
        :forget => try_to_forget(edit model, pick(edit rng, platform_names))
        :restart => {
          kill()
          start([])
        }
      }

      expect_agreement(model, ann)
    }
  })
}

test "the server agrees with a plain model of its allowances and verdicts" (seed: u64) {
  run_history(seed, step => step.usual)
}

test "it also agrees while platforms keep arriving, leaving and being forgotten" (seed: u64) {
  run_history(seed, step => step.unsettled)
}

test "it also agrees while platforms skip builds" (seed: u64, is_unsettled: Bool) {
  run_history(
    seed,
    step => if is_unsettled { step.unsettled } else { step.usual },
    may_say_unchanged: true,
  )
}

// Lands a change on the head, which has just this warning and which every listed platform builds.
fn land_with(flaw: Flaw, id: Text, edit model: Model, ci: TestClient, author: TestClient) {
  var proposal = Proposal { id, base: model.earlier.size, flaws: [flaw], built_on: [] }
  expect open_change(ci, id, model.head).status() == 201
  for platform in model.platforms { build_on(platform, edit proposal, ci) }
  model.open.push(proposal)
  expect_agreement(model, author)
  try_to_land(proposal, edit model, ci)
  expect model.head == id
  expect_agreement(model, author)
}

test "it agrees on a history where a line number decides which of two warnings is fixed" {
  with_model((model, ci, ann) => {
    first = Flaw { variable: 4, folder: "blas", file: "blas/a.c", line: 97, platforms: ["linux"] }
    land_with(first, "v1", edit model, ci, ann)

    // While linux is retired, its warning can't excuse mac's, so the list gets both.
    retire_or_restore(edit model, "linux")
    expect grant_waiver("lu", 1, lasting: 12h).status() == 201
    model.accounts["lu"].loans.push(Loan { count: 1, last_day: 0 })
    second = Flaw { ..first, folder: "lu", file: "lu/b.c", line: 45, platforms: ["mac"] }
    land_with(second, "v2", edit model, ci, ann)

    // Either may have moved to this one. Order would choose the first, but the second has its line.
    retire_or_restore(edit model, "linux")
    third = Flaw { ..first, file: "blas/c.c", line: 45, platforms: ["linux", "mac"] }
    land_with(third, "v3", edit model, ci, ann)
    expect standing("blas").0 == 0 and standing("lu").0 == 1
  })
}
