// Helpers for the tests that run the real server on a simulated network, disk and clock.
import json
import server/scenarios { Reply, TestClient, as_user }
import ./main
import ./views { WarningView }
import ./warning { FilePath, Reported }

const maintainer_token = "a-long-token-for-the-tests"

pub const settings: List<Text> = ["MAINTAINER_TOKENS=mia:{maintainer_token}"]

// Starts the server on a data folder that an older release wrote.
pub fn run_on(folder: [(Str, [u8])], scene: fn()) {
  files = folder.map(((name, bytes)) => ("data/{name}", bytes))
  scenarios.run(
    main.main,
    settings: settings,
    files: files.map(file => (file.0[..], file.1)),
    scene,
  )
}

pub fn maintainer() -> TestClient {
  as_user("mia").with_header("authorization", "Bearer {maintainer_token}")
}

pub fn issue_token(name: Str, role: Str) -> TestClient {
  body = json.object().put("name", name).put("role", role).finish()
  token = maintainer().post("/tokens", body).text_at("token")
  as_user(name).with_header("authorization", "Bearer {token}")
}

pub fn grant_waiver(name: Str, count: Int, lasting: Duration) -> Reply {
  body =
    json.object().put("count", count).put("expires", Clock.now() + lasting).put("reason", "port")
  maintainer().post("/modules/{name}/waivers", body.finish())
}

// A module's warnings, allowance, room and overdue warnings.
pub fn standing(name: Str) -> (Int, Int, Int, Int) {
  reply = maintainer().get("/modules")
  var at = 0
  while reply.text_at("modules.{at}.name") != name { at += 1 }
  (
    reply.int_at("modules.{at}.warnings"),
    reply.int_at("modules.{at}.allowance"),
    reply.int_at("modules.{at}.room"),
    reply.int_at("modules.{at}.overdue"),
  )
}

// Sets up the platforms linux and mac, the module blas with one spare place and lu with none.
// Returns a build machine.
pub fn set_up() -> TestClient {
  for platform in ["linux", "mac"] { _ = maintainer().put("/platforms/{platform}", "") }
  _ = maintainer().put("/modules/blas", `{"paths":["blas"],"spare":1}`)
  _ = maintainer().put("/modules/lu", `{"paths":["lu"]}`)
  issue_token("ci", "builder")
}

// The change's commit has the same name as the change.
pub fn open_change(builder: TestClient, id: Str, base: Text?, author: Str = "ann") -> Reply {
  body = json.object().put("author", author).put("base", base).put("commit", id)
  builder.put("/changes/{id}", body.finish())
}

pub fn unused(variable: Str, file: FilePath, line: Size) -> Reported {
  Reported {
    file,
    line,
    message: "unused variable '{variable}'",
    source: "int {variable};",
    before: ["void f() \{"],
    after: ["}"],
  }
}

pub fn report(builder: TestClient, id: Str, platform: Str, warnings: List<Reported>) -> Reply {
  body = json.object().put("status", "built").put("warnings", warnings)
  builder.put("/changes/{id}/reports/{platform}", body.finish())
}

pub fn skip(builder: TestClient, id: Str, platform: Str) -> Reply {
  builder.put("/changes/{id}/reports/{platform}", `{"status":"unchanged"}`)
}

// Opens a change, which both platforms build with these warnings.
pub fn propose(builder: TestClient, id: Str, base: Text?, warnings: List<Reported>) {
  expect open_change(builder, id, base).status() == 201
  for platform in ["linux", "mac"] {
    expect report(builder, id, platform, warnings).status() == 204
  }
}

pub fn old_warnings() -> List<Reported> {
  [unused("i", "blas/dot.c", 5), unused("j", "blas/dot.c", 9), unused("k", "lu/solve.c", 7)]
}

// Like `set_up`, and then the commit v1 is adopted with `old_warnings`.
pub fn set_up_and_adopt() -> TestClient {
  builder = set_up()
  propose(builder, "v1", base: none, old_warnings())
  expect maintainer().post("/changes/v1/adopt", "").status() == 204
  builder
}

pub fn merge(builder: TestClient, id: Str) -> Reply {
  builder.post("/changes/{id}/merge", json.object().put("commit", id).finish())
}

pub fn expect_conflict(reply: Reply, code: Str) {
  expect reply.status() == 409 and reply.text_at("error") == code
}

pub fn field_of(id: Str, field: Str) -> Text { maintainer().get("/changes/{id}").text_at(field) }

// What a caller is shown of a change that has a verdict. `fixed` is for all modules together.
pub data Outcome {
  status: Text,
  introduced: Text = "",  // The warnings' labels, with spaces between them.
  fixed: Int = 0,
  withheld: Int = 0,
  behind_by: Int = 0,
}

pub const no_charges = Outcome { status: "passed" }

pub fn outcome_of(id: Str, caller: TestClient = maintainer()) -> Outcome {
  reply = caller.get("/changes/{id}")
  status = reply.text_at("status")
  introduced = json.decode<List<WarningView>>(reply.json_at("introduced"))
  fixes = List.filled_by(reply.int_at("charges.size"), at => reply.int_at("charges.{at}.fixed"))
  Outcome {
    status,
    introduced: introduced.map(warning => label_of(warning)).join(" "),
    fixed: fixes.sum(),
    withheld: reply.int_at("withheld"),
    behind_by: if status == "merged" { 0 } else { reply.int_at("behind_by") },
  }
}

// Each accepted warning's label and platforms.
pub fn accepted_list() -> List<Text> {
  listed = json.decode<List<WarningView>>(maintainer().get("/warnings").json_at("warnings"))
  listed.map(warning => "{label_of(warning)} {warning.platforms.join(" ")}")
}

// A warning whose message is one letter goes by that, and any other by its place.
fn label_of(warning: WarningView) -> Text {
  if warning.message.size == 1 { return warning.message }
  column = if warning.column is some(number) { ":{number}" } else { "" }
  "{warning.file.trim_prefix("src/")}:{warning.line}{column}"
}
