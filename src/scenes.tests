// Helpers for the tests that run the real server on a simulated network, disk and clock.
import json
import server/scenarios { Reply, TestClient, as_user }
import ./main
import ./views { WarningView }
import ./warning { Reported }

const maintainer_token = "a-long-token-for-the-tests"

const settings: List<Text> = ["MAINTAINER_TOKENS=mia:{maintainer_token}"]

pub fn with_server(scene: fn()) { scenarios.run(main.main, settings: settings, scene) }

// A module with one path.
pub data Folder { name: Text, path: Text, spare: Size = 0 }

// A codebase, and the warnings that each of its platforms gives at first.
pub data Project { modules: List<Folder>, reports: List<(Text, List<Reported>)> }

// Lists the project's platforms and defines its modules.
pub fn set_up(project: Project) {
  for (platform, _) in project.reports { add(platform) }
  for each in project.modules {
    body = json.object().put("paths", List.filled(1, each.path)).put("spare", each.spare)
    expect maintainer().put("/modules/{each.name}", body.finish()).status() == 200
  }
}

// Adopts the project's warnings as the commit v1.
pub fn adopt(project: Project) {
  expect open_change(maintainer(), "v1", base: none).status() == 201
  for (platform, warnings) in project.reports {
    expect report(maintainer(), "v1", platform, warnings).status() == 204
  }

  expect maintainer().post("/changes/v1/adopt", "").status() == 204
}

pub fn with_adopted(project: Project, scene: fn()) {
  with_server(() => {
    set_up(project)
    adopt(project)
    scene()
  })
}

// Starts the server on a data folder that an older release wrote.
pub fn run_on(folder: [(Str, [u8])], scene: fn()) {
  files = folder.map(((name, bytes)) => ("data/{name}", bytes))
  scenarios.run(
    main.main,
    settings: settings,
    files: files.map(file => (file.0[..], file.1)),
    scene,
  )
}

pub fn maintainer() -> TestClient {
  as_user("mia").with_header("authorization", "Bearer {maintainer_token}")
}

pub fn issue_token(name: Str, role: Str) -> TestClient {
  body = json.object().put("name", name).put("role", role).finish()
  token = maintainer().post("/tokens", body).text_at("token")
  as_user(name).with_header("authorization", "Bearer {token}")
}

pub fn grant_waiver(name: Str, count: Int, lasting: Duration) -> Reply {
  body =
    json.object().put("count", count).put("expires", Clock.now() + lasting).put("reason", "port")
  maintainer().post("/modules/{name}/waivers", body.finish())
}

// A module's warnings, allowance, room and overdue warnings.
pub fn standing(name: Str) -> (Int, Int, Int, Int) {
  reply = maintainer().get("/modules")
  var at = 0
  while reply.text_at("modules.{at}.name") != name { at += 1 }
  (
    reply.int_at("modules.{at}.warnings"),
    reply.int_at("modules.{at}.allowance"),
    reply.int_at("modules.{at}.room"),
    reply.int_at("modules.{at}.overdue"),
  )
}

pub fn add(platform: Str) {
  expect maintainer().put("/platforms/{platform}", "").status() == 200
}

pub fn retire(platform: Str) {
  expect maintainer().delete("/platforms/{platform}").status() == 204
}

pub fn forget(platform: Str) -> Reply { maintainer().post("/platforms/{platform}/forget", "") }

// The change's commit has the same name as the change.
pub fn open_change(builder: TestClient, id: Str, base: Text?, author: Str = "ann") -> Reply {
  body = json.object().put("author", author).put("base", base).put("commit", id)
  builder.put("/changes/{id}", body.finish())
}

pub fn report(builder: TestClient, id: Str, platform: Str, warnings: List<Reported>) -> Reply {
  body = json.object().put("status", "built").put("warnings", warnings)
  builder.put("/changes/{id}/reports/{platform}", body.finish())
}

pub fn say_unchanged(builder: TestClient, id: Str, platform: Str) -> Reply {
  builder.put("/changes/{id}/reports/{platform}", `{"status":"unchanged"}`)
}

// Opens a change, which each of the platforms builds with these warnings.
pub fn propose(
  builder: TestClient,
  id: Str,
  base: Text?,
  warnings: List<Reported>,
  platforms: [Str] = ["linux", "mac"],
) {
  expect open_change(builder, id, base).status() == 201
  for platform in platforms {
    expect report(builder, id, platform, warnings).status() == 204
  }
}

pub fn merge(builder: TestClient, id: Str) -> Reply {
  builder.post("/changes/{id}/merge", json.object().put("commit", id).finish())
}

pub fn bases() -> Text { maintainer().get("/bases").json_at("bases") }

pub fn expect_conflict(reply: Reply, code: Str) {
  expect reply.status() == 409 and reply.text_at("error") == code
}

pub fn field_of(id: Str, field: Str) -> Text { maintainer().get("/changes/{id}").text_at(field) }

pub fn charges_of(id: Str) -> Text { maintainer().get("/changes/{id}").json_at("charges") }

// What a caller is shown of a change that has a verdict. `fixed` is for all modules together.
pub data Outcome {
  status: Text,
  introduced: Text = "",  // The warnings' labels, with spaces between them.
  fixed: Int = 0,
  withheld: Int = 0,
  behind_by: Int = 0,
}

pub const no_charges = Outcome { status: "passed" }

pub fn refused_for(introduced: Text, fixed: Int = 0) -> Outcome {
  Outcome { status: "refused", introduced, fixed }
}

pub fn outcome_of(id: Str, caller: TestClient = maintainer()) -> Outcome {
  reply = caller.get("/changes/{id}")
  status = reply.text_at("status")
  introduced = json.decode<List<WarningView>>(reply.json_at("introduced"))
  fixes = List.filled_by(reply.int_at("charges.size"), at => reply.int_at("charges.{at}.fixed"))
  outcome = Outcome {
    status,
    introduced: introduced.map(warning => label_of(warning)).join(" "),
    fixed: fixes.sum(),
    withheld: reply.int_at("withheld"),
    behind_by: if status == "merged" { 0 } else { reply.int_at("behind_by") },
  }

  expect fixes.is_empty() == (introduced.size + outcome.withheld + outcome.fixed == 0)
  outcome
}

// Each accepted warning's label and platforms.
pub fn accepted_list() -> List<Text> {
  listed = json.decode<List<WarningView>>(maintainer().get("/warnings").json_at("warnings"))
  listed.map(warning => "{label_of(warning)} {warning.platforms.join(" ")}")
}

// A warning whose message is one letter goes by that, and any other by its place.
fn label_of(warning: WarningView) -> Text {
  if warning.message.size == 1 { return warning.message }
  column = if warning.column is some(number) { ":{number}" } else { "" }
  "{warning.file.trim_prefix("src/")}:{warning.line}{column}"
}
