// The routes by which build machines open changes and report on them.
import error
import json { Json }
import server/http { Request, Response }
import server/verbs { Verbs }
import ./access { Builder }
import ./bases { max_behind }
import ./change { Change }
import ./names { Name }
import ./state { database, State }
import ./survey { Report }
import ./warning { FilePath, plain_path, Reported }

const max_open_changes = 1000

// These are for all of a change's reports together, so that any change can be judged in one
// request.
const max_reported_warnings = 200_000
const max_reported_bytes = 32 << 20

// A report, or a change that renames every file, is much larger than other requests.
const large_body = http.Options { max_body: 16 << 20, cpu: 5s, memory: 512 << 20 }

pub fn add_routes(edit router: http.Router<Text>) {
  router.write("DELETE /changes/:id", withdraw)
  router.with(large_body, group => {
    group.write("PUT /changes/:id", open)
    group.write("PUT /changes/:id/reports/:platform", report)
  })
}

data Rename is Json { from: FilePath, to: FilePath }
data Proposal is Json { author: Name, base: Name?, commit: Name, renames: List<Rename> = [] }

fn Proposal.to_change(self) -> Change {
  renames = Map.of(@renames, rename => (plain_path(rename.from), plain_path(rename.to)))
  if renames.size != @renames.size {
    fail error.bad_request("A file is renamed twice.", code: "renamed_twice")
  }

  Change { author: @author, base: @base, commit: @commit, stage: :open(renames) }
}

// Each build machine may send this, so a repeat is harmless, even if a later base has that name.
fn open(builder: Builder, request: Request, id: Name, proposal: Proposal) -> Response {
  proposed = proposal.to_change()
  database.write(request, builder.caller, (state, _) => {
    if state.changes.get(id) is some(known) {
      if known == (Change { ..proposed, base_number: known.base_number }) { return http.empty(204) }
      fail error.conflict("That id belongs to another change, or a closed one.", code: "id_taken")
    }

    base_number = number_of(state, proposed.base)
      else fail error.conflict("The base isn't one of those that are kept.", code: "wrong_base")

    if state.open_changes().size >= max_open_changes
        or (base_number != state.bases.head_number and state.changes_behind().size >= max_behind) {
      fail error.conflict("Withdraw some changes first.", code: "too_many_changes")
    }

    state.changes.insert(id, Change { ..proposed, base_number })
    http.empty(201)
  })
}

// Finds the latest kept base that has this name. Only a change before the adoption may name none.
fn number_of(state: State, commit: Name?) -> Int? {
  if commit == state.head { return state.bases.head_number }
  state.kept_bases().first_where(((_, base)) => base.commit == commit).map(((number, _)) => number)
}

type BuildStatus = built | failed | unchanged
data Build is Json { status: BuildStatus, warnings: List<Reported>? }

fn Build.to_report(self) -> Report {
  // Only a finished build with a list counts as built, and it keeps each of its warnings.
  claim succeeds == (@status is :failed or (@warnings is not none) == (@status is :built))
  claim if succeeds {
    match result {
      :failed => @status is :failed
      :unchanged => @status is :unchanged
      :built(kept) => @status is :built and @warnings?.size == kept.size
    }
  }

  if @status is :failed { return :failed }
  if @status is :unchanged {
    if @warnings is none { return :unchanged }
    fail error.with_field(error.bad_request("can't be sent with `unchanged`"), "warnings")
  }

  // A script that lost its list mustn't pass for a clean build.
  warnings = error.check_field("warnings", @warnings, "is needed, even if it's empty")
  :built(warnings.map(each => each.to_warning()))
}

data Outline is Json { status: BuildStatus, warnings: json.RawJson?, rest: json.Unknown }

// A crashed compiler may leave anything in `warnings`. If its report were refused for that, an
// earlier build would stand.
fn read_build(body: http.Body, checked: http.Later<Build>) -> Build {
  if body.bytes.utf8() is some(text)
      and json.try_decode<Outline>(text) is some(Outline { status: :failed, rest, .. })
      and rest == json.Unknown.empty() {
    return Build { status: :failed, warnings: none }
  }

  checked.read()
}

// A platform's latest report replaces its earlier one.
fn report(
  builder: Builder,
  request: Request,
  id: Name,
  platform: Name,
  body: http.Body,
  checked: http.Later<Build>,
) -> Response {
  sent = read_build(body, checked).to_report()
  database.write(request, builder.caller, (state, _) => {
    _ = state.open_change(id)
    if not state.platforms.has(platform) { fail error.not_found("There's no such platform.") }
    if sent is :unchanged and not state.who_may_say_unchanged(id).has(platform) {
      fail error.conflict("The platform didn't build this change's base.", code: "needs_build")
    }

    state.reports.put((id, platform), sent)
    check_size(state, id)
    http.empty(204)
  })
}

fn check_size(state: State, id: Name) {
  var count = 0, bytes = 0
  for row in state.reports.all().under(id) {
    :built(warnings) = row.value() else continue
    count += warnings.size
    bytes += warnings.sum(each => each.text_size())
  }

  if count > max_reported_warnings or bytes > max_reported_bytes {
    fail error.new(413, "This change's reports are too large together.", code: "too_many_warnings")
  }
}

fn withdraw(builder: Builder, request: Request, id: Name) -> Response {
  database.write(request, builder.caller, (state, _) => {
    _ = state.open_change(id)
    state.close_change(id, :withdrawn)
    http.empty(204)
  })
}
