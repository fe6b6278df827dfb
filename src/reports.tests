// Runs the server on reports that are missing, failed or malformed.
import json
import server/scenarios
import ./library { adopt_library, set_up_library, unused }
import ./notation { build, project, with_platforms }
import ./scenes {
  field_of, maintainer, merge, open_change, report, standing, with_adopted, with_server,
}

with scenarios

test "a report needs a known change and platform, and a finished build needs its list" {
  with_server(() => {
    ci = set_up_library()
    _ = open_change(ci, "v1", base: none)
    expect report(ci, "v1", "linux", [unused("i", "blas/dot.c", 5)]).status() == 204
    expect report(ci, "v1", "vax", []).status() == 404
    expect report(ci, "v2", "linux", []).status() == 404
    expect ci.put("/changes/v1/reports/mac", `{"status":"failed"}`).status() == 204
    bad = each("", `{"status":"built"}`, `{"status":"built","warnings":null}`, `{"warnings":[]}`)
    expect ci.put("/changes/v1/reports/mac", bad).status() == 400
  })
}

test "a change has no verdict while a platform is missing or has failed" {
  with_server(() => {
    ci = adopt_library()
    _ = open_change(ci, "v2", base: "v1")
    _ = report(ci, "v2", "linux", [])
    waiting = ci.get("/changes/v2")
    expect waiting.text_at("status") == "waiting" and not waiting.contains("introduced")
    expect waiting.json_at("platforms") == `{"linux":"built","mac":"missing"}`

    _ = report(ci, "v2", "mac", [])
    expect ci.get("/changes/v2").text_at("status") == "passed"

    _ = ci.put("/changes/v2/reports/mac", `{"status":"failed","warnings":[]}`)
    failed = ci.get("/changes/v2")
    expect (failed.text_at("status"), failed.text_at("platforms.mac")) == ("waiting", "failed")
  })
}

fn send(status: Str, warnings: Str) -> Int {
  body = "\{\"warnings\":{warnings},\"status\":\"{status}\"}"
  maintainer().put("/changes/x/reports/linux", body).status()
}

test "a failed report with a malformed warning replaces a finished build" {
  with_adopted(project([("linux", "a.c:10(A)")]), () => {
    build("x", base: "v1", [("linux", "")])
    malformed = `[{"file":"src/a.c","line":10,"column":-1,"message":"unused i","source":"int i;"}]`
    expect send("failed", malformed) == 204 and send("built", malformed) == 400
    expect field_of("x", "status") == "waiting"
    expect merge(maintainer(), "x").status() == 409 and standing("m") == (1, 1, 0, 0)
  })
}

fn expect_failure_is_taken(warnings: Str) {
  with_platforms(["linux"], () => {
    build("x", base: none, [("linux", "")])
    expect send("failed", warnings) == 204
    expect field_of("x", "platforms.linux") == "failed"
  })
}

// A generated tree has no objects or numbers.
test "a failed report is taken whatever its warnings are" (
  tree: json.Tree,
  objects: List<Map<Text, Int>>,
) {
  expect_failure_is_taken(each(json.encode_deep(tree), json.encode(objects)))
}

test "a failed report may even hold JSON that a strict reader refuses" {
  nested = "[".repeat(20_000) + "]".repeat(20_000)
  expect_failure_is_taken(each(`[{"line":1,"line":2}]`, `{"\ud800":"\u0000"}`, "1e999", nested[..]))
}

test "the rest of a failed report is still checked" {
  with_platforms(["linux"], () => {
    build("x", base: none, [])
    expect send("failed", each("[1,]", `[],"log":1`, `[],"status":"built"`)) == 400
  })
}
