// Runs the server while platforms differ, arrive and leave.
import tasks
import server/scenarios { anonymous, kill, start, TestClient }
import ./library { adopt_library, old_warnings }
import ./notation { build, land, project, warnings }
import ./routines { judged_on_linux, routine }
import ./scenes {
  add, expect_conflict, forget, grant_waiver, issue_token, maintainer, merge, no_charges,
  open_change, Outcome, outcome_of, Project, propose, refused_for, report, retire, standing,
  with_adopted, with_server,
}
import ./warning { Reported }

with scenarios

test "a maintainer adds platforms, which survive a crash" {
  with_server(() => {
    expect anonymous().put("/platforms/linux", "").status() == 401
    expect maintainer().put("/platforms/linux", "").status() == 200
    kill()
    start([])
    expect maintainer().put("/platforms/mac", "").json_at("platforms") == `["linux","mac"]`
  })
}

test "there are at most 16 platforms" {
  with_server(() => {
    for i in 0..16 {
      expect maintainer().put("/platforms/p{i}", "").status() == 200
    }

    expect maintainer().put("/platforms/p16", "").status() == 409
    expect maintainer().put("/platforms/p0", "").int_at("platforms.size") == 16
  })
}

test "a retired platform's warnings aren't counted as fixed, and aren't new when it returns" {
  with_server(() => {
    ci = adopt_library()
    _ = open_change(ci, "v2", base: "v1")
    _ = report(ci, "v2", "linux", [])
    expect maintainer().delete("/platforms/mac").status() == 204
    expect ci.get("/platforms").json_at("platforms") == `["linux"]`
    expect merge(ci, "v2").status() == 204
    expect standing("blas") == (2, 3, 1, 0)

    _ = maintainer().put("/platforms/mac", "")
    propose(ci, "v3", base: "v2", old_warnings())
    expect ci.get("/changes/v3").int_at("introduced.size") == 0
  })
}

test "a platform that returns has to report again on the changes that are open" {
  with_server(() => {
    ci = adopt_library()
    propose(ci, "v2", base: "v1", [])
    _ = maintainer().delete("/platforms/mac")
    _ = maintainer().put("/platforms/mac", "")
    expect ci.get("/changes/v2").text_at("platforms.mac") == "missing"
    expect merge(ci, "v2").text_at("error") == "incomplete"
  })
}

// Each platform builds its own copy of ddot. Then vax is retired.
fn with_retired_copy(scene: fn()) {
  (on_x86, on_vax) = (routine("ddot", "x86/dot.c", 4), routine("ddot", "vax/dot.c", 4))
  with_adopted(Project { modules: [], reports: [("linux", [on_x86]), ("vax", [on_vax])] }, () => {
    retire("vax")
    scene()
  })
}

test "a retired platform's warning doesn't excuse a new copy" {
  with_retired_copy(() => {
    current = [routine("ddot", "x86/dot.c", 4), routine("sdot", "x86/sdot.c", 4)]
    expect judged_on_linux("v2", base: "v1", current) == refused_for("x86/sdot.c:4")
  })
}

test "a retired platform's warning isn't lost when its copy moves" {
  with_retired_copy(() => {
    moved: List<Reported> = [routine("ddot", "x86/ddot.c", 4)]
    expect judged_on_linux("v2", base: "v1", moved) == no_charges
    expect merge(maintainer(), "v2").status() == 204

    add("vax")
    propose(maintainer(), "v3", base: "v2", moved, platforms: ["linux"])
    _ = report(maintainer(), "v3", "vax", [routine("ddot", "vax/dot.c", 4)])
    expect outcome_of("v3") == no_charges
  })
}

test "a platform that replaces a retired one may give its warnings, even where they moved" {
  with_retired_copy(() => {
    add("alpha")
    propose(maintainer(), "v2", base: "v1", [routine("ddot", "x86/dot.c", 4)], platforms: ["linux"])
    _ = report(maintainer(), "v2", "alpha", [routine("ddot", "alpha/dot.c", 9)])
    expect outcome_of("v2") == no_charges
  })
}

// gcc14 has inherited A, B and C from gcc12, and then A and B were fixed in v3.
fn with_replaced_compiler(scene: fn()) {
  with_adopted(project([("gcc12", "ABC")]), () => {
    add("gcc14")
    retire("gcc12")
    land("v2", base: "v1", [("gcc14", "ABC")])
    land("v3", base: "v2", [("gcc14", "C")])
    expect standing("m") == (3, 3, 0, 0)
    scene()
  })
}

test "allowances fall again once a replaced compiler is forgotten" {
  with_replaced_compiler(() => {
    expect forget("gcc14").status() == 409
    expect issue_token("ci", "builder").post("/platforms/gcc12/forget", "").status() == 403
    expect forget("gcc12").body == `{"removed":2}`
    expect standing("m") == (1, 1, 0, 0)
    left = maintainer().get("/warnings")
    expect left.int_at("warnings.size") == 1 and left.text_at("warnings.0.message") == "C"
    expect left.json_at("warnings.0.platforms") == `["gcc14"]`
    for name in ["gcc12", "unknown"] { expect forget(name).int_at("removed") == 0 }

    kill()
    start([])
    land("v4", base: "v3", [("gcc14", "")])
    expect standing("m") == (0, 0, 0, 0)
  })
}

fn expect_not_forgotten(platform: Str, reason: Str) {
  before = (maintainer().get("/warnings").body, standing("m"))
  expect_conflict(forget(platform), reason)
  expect (maintainer().get("/warnings").body, standing("m")) == before
}

test "a platform isn't forgotten until it's retired and its successor has inherited" {
  with_adopted(project([("gcc12", "ABC")]), () => {
    expect_not_forgotten("gcc12", "still_listed")
    retire("gcc12")
    expect_not_forgotten("gcc12", "not_inherited")
    add("gcc14")
    expect_not_forgotten(each("gcc12", "unknown"), "not_inherited")
    land("v2", base: "v1", [("gcc14", "ABC")])
    expect forget("gcc12").int_at("removed") == 0
    expect standing("m") == (3, 3, 0, 0)
  })
}

test "a forgotten warning clears an overdue one before it lowers the allowance" {
  with_adopted(project([("linux", "A"), ("vax", "A")]), () => {
    waiver = grant_waiver("m", 1, lasting: 1h).text_at("id")
    land("v2", base: "v1", [("linux", "A"), ("vax", "AB")])
    _ = maintainer().delete("/modules/m/waivers/{waiver}")
    expect standing("m") == (2, 1, 0, 1)
    retire("vax")
    expect forget("vax").int_at("removed") == 1
    expect standing("m") == (1, 1, 0, 0)
  })
}

test "a forgotten platform that's listed again is newly added, though it built the head" {
  with_adopted(project([("linux", "A"), ("vax", each("", "AB"))]), () => {
    retire("vax")
    expect forget("vax").status() == 200
    add("vax")
    expect_not_forgotten("unknown", "not_inherited")
  })
}

test "a change stays open, and each warning is settled once, when forgetting races a merge" {
  with_replaced_compiler(() => {
    build("v4", base: "v3", [("gcc14", "")])
    statuses = simulate(only: [], () => tasks.map_index(3, i => {
      if i == 0 { merge(maintainer(), "v4").status() } else { forget("gcc12").status() }
    }))

    expect statuses == [204, 200, 200]
    expect standing("m") == (0, 0, 0, 0)
  })
}

test "whatever fails, forgetting is kept once it's acknowledged, and never counts twice" {
  with_replaced_compiler(() => {
    first = simulate(() => forget("gcc12"))
    if first.end is :status(200) { expect standing("m") == (1, 1, 0, 0) }
    expect forget("gcc12").status() == 200
    expect standing("m") == (1, 1, 0, 0)
  })
}

test "a fixed warning doesn't come back free while a platform is newly added" {
  with_replaced_compiler(() => {
    add("mac")
    build("v4", base: "v3", [("gcc14", "AC"), ("mac", "")])
    expect outcome_of("v4") == refused_for("A")
    expect merge(maintainer(), "v4").text_at("error") == "over_allowance"

    build("v5", base: "v3", [("gcc14", "AC"), ("mac", "A")])
    expect outcome_of("v5") == no_charges
  })
}

test "what only a newly added platform gives is charged, but never shown to the contributor" {
  with_adopted(project([("linux", "A")]), () => {
    (ann, ci) = (issue_token("ann", "contributor"), issue_token("ci", "builder"))
    add("mac")
    build("v2", base: "v1", [("linux", "AB"), ("mac", "ABC")])
    expect ann.get("/changes/v2").json_at("charges")
      == `[{"module":"m","introduced":2,"fixed":0,"room":0,"fits":false}]`
    expect_c_withheld(ann, ci, "refused")

    _ = grant_waiver("m", 2, lasting: 1h)
    expect merge(ci, "v2").status() == 204
    expect_c_withheld(ann, ci, "merged")

    build("v3", base: "v2", [("linux", "AB"), ("mac", "ABCD")])
    expect outcome_of("v3", ann) == refused_for("D")

    gone = each("linux", "mac")
    retire(gone)
    expect forget(gone).status() == 200
    kill()
    start([])
    expect_c_withheld(ann, ci, "merged")
  })
}

fn expect_c_withheld(author: TestClient, builder: TestClient, status: Text) {
  expect outcome_of("v2", author) == Outcome { status, introduced: "B", withheld: 1 }
  for staff in [builder, maintainer()] {
    expect outcome_of("v2", staff) == Outcome { status, introduced: "B C" }
  }
}

test "an edit beside an old warning can show it in place of a newly added platform's copy" {
  with_adopted(project([("linux", "a.c:50(A)")]), () => {
    add("win")
    build("x", base: "v1", [("linux", "a.c:50(X)"), ("win", "a.c:50(X) a.c:90(A)")])
    expect outcome_of("x", issue_token("ann", "contributor")) == refused_for("a.c:50")
  })
}

test "a reply has `withheld` only where it has `introduced`" {
  with_adopted(project([("linux", "A")]), () => {
    build("v2", base: "v1", [])
    expect not maintainer().get("/changes/{each("v1", "v2")}").contains("withheld")
  })
}

test "an undeclared rename is followed if either platform sends the lines, whatever its name" {
  other = each("aix", "win")
  with_adopted(project([(other, "A"), ("linux", "A")]), () => {
    build("v2", base: "v1", [])
    (with_lines, without) = each(("linux", other), (other, "linux"))
    moved = Reported { ..warnings("A")[0], file: "src/b.c" }
    _ = report(maintainer(), "v2", with_lines, [moved])
    _ = report(maintainer(), "v2", without, [Reported { ..moved, before: [], after: [] }])
    expect outcome_of("v2") == no_charges
  })
}
