// Runs the server on routines that were copied from one another, so that their warnings are alike
// in the two nearest lines on each side.
import server/scenarios { Reply, kill, start }
import ./main
import ./scenes { issue_token, maintainer, merge, open_change, report, standing }
import ./warning { FilePath, Reported }

with scenarios

fn routine(name: Str, file: FilePath, line: Size) -> Reported {
  Reported {
    file,
    line,
    message: "unused j",
    source: "int j;",
    before: ["double {name}(int n)", "\{", "int i;"],
    after: ["double s = 0;", "i = 0;"],
  }
}

// Opens a change, builds it on the only platform, and returns what's shown of it.
fn judged(id: Str, base: Text?, warnings: List<Reported>) -> Reply {
  expect open_change(maintainer(), id, base).status() == 201
  expect report(maintainer(), id, "linux", warnings).status() == 204
  maintainer().get("/changes/{id}")
}

// The commit v1 is adopted with these warnings. Module blas has no spare place, and lu has one.
fn with_accepted(warnings: List<Reported>, scene: fn()) {
  scenarios.run(main.main, settings: scenes.settings, () => {
    _ = maintainer().put("/platforms/linux", "")
    _ = maintainer().put("/modules/blas", `{"paths":["blas"]}`)
    _ = maintainer().put("/modules/lu", `{"paths":["lu"],"spare":1}`)
    _ = judged("v1", base: none, warnings)
    expect maintainer().post("/changes/v1/adopt", "").status() == 204
    scene()
  })
}

fn expect_refused_for(change: Reply, file: Str, line: Int) {
  expect (change.text_at("status"), change.int_at("introduced.size")) == ("refused", 1)
  expect (change.text_at("introduced.0.file"), change.int_at("introduced.0.line")) == (file, line)
}

fn expect_only_moves(change: Reply) {
  expect change.text_at("status") == "passed"
  expect change.json_at("introduced") == "[]" and change.json_at("charges") == "[]"
}

test "a copy that takes its original's line is the new one" {
  with_accepted([routine("ddot", "blas/dot.c", 4)], () => {
    current = [routine("sdot", "blas/dot.c", 4), routine("ddot", "blas/dot.c", 14)]
    expect_refused_for(judged("v2", base: "v1", current), "blas/dot.c", 4)
  })
}

test "a copy below its original is the new one, even if no line tells them apart" {
  with_accepted([routine("ddot", "blas/dot.c", 4)], () => {
    current = [routine("ddot", "blas/dot.c", 4), routine(each("sdot", "ddot"), "blas/dot.c", 14)]
    expect_refused_for(judged("v2", base: "v1", current), "blas/dot.c", 14)
  })
}

test "a copy is charged to its own module when its original moves to another" {
  with_accepted([routine("ddot", "blas/dot.c", 4)], () => {
    current = [routine("cdot", "blas/cdot.c", 4), routine("ddot", "lu/ddot.c", 4)]
    change = judged("v2", base: "v1", current)
    expect_refused_for(change, "blas/cdot.c", 4)
    expect change.json_at("charges")
      == `[{"module":"blas","introduced":1,"fixed":0,"room":0,"fits":false}]`
  })
}

test "the copy that is gone is the one that was fixed" {
  with_accepted([routine("cdot", "blas/cdot.c", 4), routine("ddot", "lu/ddot.c", 4)], () => {
    change = judged("v2", base: "v1", [routine("ddot", "lu/dot.c", 4)])
    expect change.text_at("status") == "passed"
    expect change.json_at("charges")
      == `[{"module":"blas","introduced":0,"fixed":1,"room":0,"fits":true}]`
    expect merge(maintainer(), "v2").status() == 204
    expect standing("blas") == (0, 0, 0, 0) and standing("lu") == (1, 2, 1, 0)
  })
}

test "a further line below tells a copy from its original" {
  var was = routine("ddot", "blas/dot.c", 4), negated = routine("ddot", "blas/dot.c", 4)
  was.after.push("return s;")
  negated.after.push("return -s;")
  with_accepted([was], () => {
    current = [Reported { ..was, line: 14 }, negated]
    expect_refused_for(judged("v2", base: "v1", current), "blas/dot.c", 4)
  })
}

test "a warning with no copy may move even though its further lines differ" {
  with_accepted([routine("ddot", "blas/dot.c", 4)], () => {
    expect_only_moves(judged("v2", base: "v1", [routine("xdot", "lu/xdot.c", 9)]))
  })
}

// It shares only its file with the other routines.
fn unrelated(name: Str, file: FilePath, line: Size) -> Reported {
  Reported { ..routine(name, file, line), before: ["void {name}()", "\{"], after: ["{name}();"] }
}

test "a copy is still the new one when its original is only excused by a trade" {
  with_accepted([routine("ddot", "blas/dot.c", 4), unrelated("scal", "blas/dot.c", 30)], () => {
    // What stays in the file is the closest to ddot, but nothing else can have come from scal.
    stayed = routine("zdot", "blas/dot.c", 4)
    current = [stayed, routine("cdot", "blas/cdot.c", 4), routine("ddot", "lu/ddot.c", 4)]
    expect_refused_for(judged("v2", base: "v1", current), "blas/cdot.c", 4)
  })
}

test "the copy that is gone is still the fixed one when a trade decides" {
  siblings = [routine("ddot", "blas/ddot.c", 4), routine("cdot", "lu/cdot.c", 4)]
  with_accepted(siblings + [routine("zdot", "blas/dot.c", 4)], () => {
    // zdot is the closest to ddot, but scal can't have come from anything else.
    current = [routine("ddot", "blas/dot.c", 4), unrelated("scal", "blas/dot.c", 30)]
    expect judged("v2", base: "v1", current).json_at("charges")
      == `[{"module":"lu","introduced":0,"fixed":1,"room":1,"fits":true}]`
  })
}

// Each platform builds its own copy of ddot. Then vax is retired.
fn with_retired_copy(scene: fn()) {
  scenarios.run(main.main, settings: scenes.settings, () => {
    _ = open_change(maintainer(), "v1", base: none)
    for (platform, file) in [("linux", "x86/dot.c"), ("vax", "vax/dot.c")] {
      _ = maintainer().put("/platforms/{platform}", "")
      _ = report(maintainer(), "v1", platform, [routine("ddot", file, 4)])
    }

    expect maintainer().post("/changes/v1/adopt", "").status() == 204
    expect maintainer().delete("/platforms/vax").status() == 204
    scene()
  })
}

test "a retired platform's warning doesn't excuse a new copy" {
  with_retired_copy(() => {
    current = [routine("ddot", "x86/dot.c", 4), routine("sdot", "x86/sdot.c", 4)]
    expect_refused_for(judged("v2", base: "v1", current), "x86/sdot.c", 4)
  })
}

test "a retired platform's warning isn't lost when its copy moves" {
  with_retired_copy(() => {
    moved: List<Reported> = [routine("ddot", "x86/ddot.c", 4)]
    expect_only_moves(judged("v2", base: "v1", moved))
    expect merge(maintainer(), "v2").status() == 204

    _ = maintainer().put("/platforms/vax", "")
    _ = judged("v3", base: "v2", moved)
    _ = report(maintainer(), "v3", "vax", [routine("ddot", "vax/dot.c", 4)])
    expect_only_moves(maintainer().get("/changes/v3"))
  })
}

test "a platform that replaces a retired one may give its warnings, even where they moved" {
  with_retired_copy(() => {
    _ = maintainer().put("/platforms/alpha", "")
    _ = judged("v2", base: "v1", [routine("ddot", "x86/dot.c", 4)])
    _ = report(maintainer(), "v2", "alpha", [routine("ddot", "alpha/dot.c", 9)])
    expect_only_moves(maintainer().get("/changes/v2"))
  })
}

// The data folder of a release that kept only two lines on each side, without its padding. It was
// set up as in `with_accepted`, with ddot at blas/dot.c:4.
const two_line_store = embed "../test/two_line_store/"

fn with_older_data(scene: fn()) { scenes.run_on(two_line_store, scene) }

test "a list that was saved without further lines can tell a copy after its next merge" {
  with_older_data(() => {
    expect standing("blas") == (1, 1, 0, 0)
    expect_only_moves(judged("v2", base: "v1", [routine("ddot", "blas/dot.c", 4)]))
    expect merge(maintainer(), "v2").status() == 204
    kill()
    start([])
    current = [routine("sdot", "blas/dot.c", 4), routine("ddot", "blas/dot.c", 14)]
    expect_refused_for(judged("v3", base: "v2", current), "blas/dot.c", 4)
  })
}

test "data that can't say who built a change's base needs a build, until its next merge" {
  with_older_data(() => {
    _ = judged("v2", base: "v1", [routine("ddot", "blas/dot.c", 4)])
    expect scenes.skip(maintainer(), "v2", "linux").text_at("error") == "needs_build"
    expect merge(maintainer(), "v2").status() == 204
    _ = judged("v3", base: "v2", [])
    expect scenes.skip(maintainer(), "v3", "linux").status() == 204
  })
}

test "data that can't say who built a change's base withholds nothing, even after the merge" {
  with_older_data(() => {
    ann = issue_token("ann", "contributor")
    for id in ["v2", "x"] {
      _ = judged(id, base: "v1", [routine("ddot", "blas/dot.c", 4), unrelated("scal", "lu/a.c", 4)])
    }

    for is_merged in [false, true] {
      if is_merged { expect merge(maintainer(), "v2").status() == 204 }
      for id in ["v2", "x"] {
        shown = ann.get("/changes/{id}")
        expect shown.int_at("introduced.size") == 1 and shown.int_at("withheld") == 0
      }
    }
  })
}

fn uninitialized(field: Str, line: Size) -> Reported {
  Reported {
    ..routine("ddot", "blas/dot.c", line),
    message: "'{field}' is used uninitialized",
    source: "use(p);",
  }
}

test "of two warnings at one spot whose fields look like files, the added one is new" {
  (was, added) = each(("p.c", "p.h"), ("p.h", "p.c"))
  line = each(4, 14)
  with_accepted([uninitialized(was, 4)], () => {
    change = judged("v2", base: "v1", [uninitialized("p.c", line), uninitialized("p.h", line)])
    expect_refused_for(change, "blas/dot.c", line)
    expect change.text_at("introduced.0.message") == "'{added}' is used uninitialized"
  })
}

// This is what gcc says of the line.
test "a warning about one field of a line doesn't excuse a warning about another" {
  was = Reported { ..uninitialized("p.c", 4), source: "return p.c + p.h;" }
  with_accepted([was], () => {
    now = Reported { ..uninitialized("p.h", 4), source: was.source }
    expect_refused_for(judged("v2", base: "v1", [now]), "blas/dot.c", 4)
  })
}
