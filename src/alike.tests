// Runs the server on warnings that all have the same message and source.
import json
import server/scenarios
import ./notation { at_place, build, judged, project, with_platforms, without_mac }
import ./scenes {
  accepted_list, field_of, maintainer, merge, no_charges, Outcome, refused_for, report, standing,
  with_adopted,
}
import ./warning { Reported }

with scenarios

fn send(status: Str, warnings: Str) -> Int {
  body = "\{\"warnings\":{warnings},\"status\":\"{status}\"}"
  maintainer().put("/changes/x/reports/linux", body).status()
}

test "a failed report with a malformed warning replaces a finished build" {
  with_adopted(project([("linux", "a.c:10(A)")]), () => {
    build("x", base: "v1", [("linux", "")])
    malformed = `[{"file":"src/a.c","line":10,"column":-1,"message":"unused i","source":"int i;"}]`
    expect send("failed", malformed) == 204 and send("built", malformed) == 400
    expect field_of("x", "status") == "waiting"
    expect merge(maintainer(), "x").status() == 409 and standing("m") == (1, 1, 0, 0)
  })
}

fn expect_failure_is_taken(warnings: Str) {
  with_platforms(["linux"], () => {
    build("x", base: none, [("linux", "")])
    expect send("failed", warnings) == 204
    expect field_of("x", "platforms.linux") == "failed"
  })
}

// A generated tree has no objects or numbers.
test "a failed report is taken whatever its warnings are" (
  tree: json.Tree,
  objects: List<Map<Text, Int>>,
) {
  expect_failure_is_taken(each(json.encode_deep(tree), json.encode(objects)))
}

test "a failed report may even hold JSON that a strict reader refuses" {
  nested = "[".repeat(20_000) + "]".repeat(20_000)
  expect_failure_is_taken(each(`[{"line":1,"line":2}]`, `{"\ud800":"\u0000"}`, "1e999", nested[..]))
}

test "the rest of a failed report is still checked" {
  with_platforms(["linux"], () => {
    build("x", base: none, [])
    expect send("failed", each("[1,]", `[],"log":1`, `[],"status":"built"`)) == 400
  })
}

test "a copy is the new one if no lines tell it from the warning that kept its line" {
  (was, current) = each(
    ("a.c:50(A)", "a.c:20(N) a.c:50(X)"),
    ("a.c:50(A)", "a.c:20 a.c:50"),
    ("a.c:50", "a.c:20(N) a.c:50(X)"),
  )

  with_adopted(project([("linux", was)]), () => {
    expect judged("x", [("linux", current)]) == refused_for("a.c:20")
  })
}

test "indenting with a tab has no charges, however the platforms count its columns" {
  spaces: List<(Str, Str)> = [("linux", "a.c:3:9(A)"), ("mac", "a.c:3:9(A)")]
  with_adopted(project(spaces), () => {
    on_mac = each("a.c:3:6(A)", "a.c:3(A)")
    expect judged("tab", [("linux", "a.c:3:13(A)"), ("mac", on_mac)]) == no_charges
    expect merge(maintainer(), "tab").status() == 204 and accepted_list() == ["a.c:3:13 linux mac"]
    expect judged("spaces", spaces) == no_charges
    expect judged("two", [("linux", "a.c:3:13(A) a.c:3:24(A)"), ("mac", "a.c:3:6(A) a.c:3:17(A)")])
      == refused_for("a.c:3:24")
  })
}

// The data folder of a release that compared columns across platforms, without its padding. It
// adopted a.c:3:13(A) from linux, and a.c:3:6(A) from mac.
const two_column_store = embed "../test/two_column_store/"

test "a warning that older data has twice is fixed once, when both of its platforms build" {
  scenes.run_on(two_column_store, () => {
    expect standing("m") == (2, 2, 0, 0)
    expect without_mac("x", "a.c:3:13(A)") == no_charges
    expect judged("y", [("linux", "a.c:3:13(A)"), ("mac", "a.c:3:6(A)")])
      == Outcome { status: "passed", fixed: 1 }
    expect merge(maintainer(), "y").status() == 204 and standing("m") == (1, 1, 0, 0)
  })
}

test "an unchanged platform's warnings excuse as many at their spot, at any columns" {
  with_adopted(project([("linux", ""), ("mac", "a.c:3:6(A) a.c:3:17(A)")]), () => {
    two = "a.c:3:13(A) a.c:3:24(A)"
    expect judged("x", [("linux", two), ("mac", "unchanged")]) == no_charges
    expect judged("y", [("linux", "{two} a.c:3:35(A)"), ("mac", "unchanged")])
      == refused_for("a.c:3:35")
  })
}

test "an unchanged platform's warning doesn't excuse one on its line among other code" {
  with_adopted(project([("linux", ""), ("mac", "a.c:10(M)")]), () => {
    expect without_mac("x", "a.c:10(N)") == refused_for("a.c:10")
    expect without_mac("y", "a.c:10(M)") == no_charges and without_mac("z", "a.c:10") == no_charges
  })
}

test "a warning that shifts onto an unchanged platform's line doesn't also excuse a new one" {
  with_adopted(project([("linux", "a.c:10(L)"), ("mac", "a.c:40(M)")]), () => {
    expect without_mac("x", "a.c:40(L) a.c:200(N)") == refused_for("a.c:200")
    expect without_mac("y", "a.c:40(L)") == no_charges and merge(maintainer(), "y").status() == 204
    expect without_mac("z", "a.c:40(L) a.c:200(N)") == refused_for("a.c:200")
  })
}

test "a warning that shifts onto an unchanged platform's line isn't fixed, even with no lines" {
  with_adopted(project([("linux", "a.c:10"), ("mac", "a.c:40")]), () => {
    expect without_mac("x", "a.c:40") == no_charges
    expect merge(maintainer(), "x").status() == 204 and standing("m") == (2, 2, 0, 0)
    expect judged("y", [("linux", "a.c:40"), ("mac", "a.c:70")]) == no_charges
  })
}

test "a fix counts although the platform that sends the lines skips its build" {
  with_adopted(project([("linux", "a.c:10 b.c:50"), ("mac", "a.c:10(A)")]), () => {
    expect without_mac("x", "a.c:10 a.c:90(N)") == refused_for("a.c:90", fixed: 1)
    expect without_mac("y", "a.c:10") == Outcome { status: "passed", fixed: 1 }
    expect merge(maintainer(), "y").status() == 204
    expect accepted_list() == ["a.c:10 linux mac"] and standing("m") == (1, 1, 0, 0)
    expect without_mac("z", "a.c:10 c.c:7") == refused_for("c.c:7")
  })
}

test "a fix counts although it leaves a shared warning looking more like the fixed one" {
  with_adopted(project([("linux", "a.c:9(Z) a.c:10(A)"), ("mac", "a.c:10(A)")]), () => {
    build("x", base: "v1", [("mac", "unchanged")])
    left = Reported {
      ..at_place(each("a.c:10(A)", "a.c:10(X)")),
      before: at_place("a.c:9(Z)").before,
    }

    expect report(maintainer(), "x", "linux", [left]).status() == 204
    expect merge(maintainer(), "x").status() == 204
    expect accepted_list() == ["a.c:10 linux mac"] and standing("m") == (1, 1, 0, 0)
  })
}

test "a warning with its own lines isn't fixed by shifting onto a shared one's line" {
  with_adopted(project([("linux", "a.c:10(L) a.c:40(M)"), ("mac", "a.c:40(M)")]), () => {
    expect without_mac("x", "a.c:40(L)") == no_charges
  })
}
