// Runs the server on routines that were copied from one another, so that their warnings are alike
// in the two nearest lines on each side.
import server/scenarios { kill, start }
import ./routines { judged_on_linux, on_linux, routine, unrelated }
import ./scenes {
  add, charges_of, field_of, issue_token, maintainer, merge, no_charges, outcome_of, Project,
  propose, refused_for, report, retire, standing, with_adopted,
}
import ./warning { Reported }

with scenarios

test "a copy that takes its original's line is the new one" {
  with_adopted(on_linux([routine("ddot", "blas/dot.c", 4)]), () => {
    current = [routine("sdot", "blas/dot.c", 4), routine("ddot", "blas/dot.c", 14)]
    expect judged_on_linux("v2", base: "v1", current) == refused_for("blas/dot.c:4")
  })
}

test "a copy below its original is the new one, even if no line tells them apart" {
  with_adopted(on_linux([routine("ddot", "blas/dot.c", 4)]), () => {
    current = [routine("ddot", "blas/dot.c", 4), routine(each("sdot", "ddot"), "blas/dot.c", 14)]
    expect judged_on_linux("v2", base: "v1", current) == refused_for("blas/dot.c:14")
  })
}

test "a copy is charged to its own module when its original moves to another" {
  with_adopted(on_linux([routine("ddot", "blas/dot.c", 4)]), () => {
    current = [routine("cdot", "blas/cdot.c", 4), routine("ddot", "lu/ddot.c", 4)]
    change = judged_on_linux("v2", base: "v1", current)
    expect change == refused_for("blas/cdot.c:4")
    expect charges_of("v2") == `[{"module":"blas","introduced":1,"fixed":0,"room":0,"fits":false}]`
  })
}

test "the copy that is gone is the one that was fixed" {
  with_adopted(
    on_linux([routine("cdot", "blas/cdot.c", 4), routine("ddot", "lu/ddot.c", 4)]),
    () => {
      change = judged_on_linux("v2", base: "v1", [routine("ddot", "lu/dot.c", 4)])
      expect change.status == "passed"
      expect charges_of("v2") == `[{"module":"blas","introduced":0,"fixed":1,"room":0,"fits":true}]`
      expect merge(maintainer(), "v2").status() == 204
      expect standing("blas") == (0, 0, 0, 0) and standing("lu") == (1, 2, 1, 0)
    },
  )
}

test "a further line below tells a copy from its original" {
  var was = routine("ddot", "blas/dot.c", 4), negated = routine("ddot", "blas/dot.c", 4)
  was.after.push("return s;")
  negated.after.push("return -s;")
  with_adopted(on_linux([was]), () => {
    current = [Reported { ..was, line: 14 }, negated]
    expect judged_on_linux("v2", base: "v1", current) == refused_for("blas/dot.c:4")
  })
}

test "a warning with no copy may move even though its further lines differ" {
  with_adopted(on_linux([routine("ddot", "blas/dot.c", 4)]), () => {
    expect judged_on_linux("v2", base: "v1", [routine("xdot", "lu/xdot.c", 9)]) == no_charges
  })
}

test "a copy is still the new one when its original is only excused by a trade" {
  with_adopted(
    on_linux([routine("ddot", "blas/dot.c", 4), unrelated("scal", "blas/dot.c", 30)]),
    () => {
      // What stays in the file is the closest to ddot, but nothing else can have come from scal.
      stayed = routine("zdot", "blas/dot.c", 4)
      current = [stayed, routine("cdot", "blas/cdot.c", 4), routine("ddot", "lu/ddot.c", 4)]
      expect judged_on_linux("v2", base: "v1", current) == refused_for("blas/cdot.c:4")
    },
  )
}

test "the copy that is gone is still the fixed one when a trade decides" {
  siblings = [routine("ddot", "blas/ddot.c", 4), routine("cdot", "lu/cdot.c", 4)]
  with_adopted(on_linux(siblings + [routine("zdot", "blas/dot.c", 4)]), () => {
    // zdot is the closest to ddot, but scal can't have come from anything else.
    current = [routine("ddot", "blas/dot.c", 4), unrelated("scal", "blas/dot.c", 30)]
    _ = judged_on_linux("v2", base: "v1", current)
    expect charges_of("v2") == `[{"module":"lu","introduced":0,"fixed":1,"room":1,"fits":true}]`
  })
}

// Each platform builds its own copy of ddot. Then vax is retired.
fn with_retired_copy(scene: fn()) {
  (on_x86, on_vax) = (routine("ddot", "x86/dot.c", 4), routine("ddot", "vax/dot.c", 4))
  with_adopted(Project { modules: [], reports: [("linux", [on_x86]), ("vax", [on_vax])] }, () => {
    retire("vax")
    scene()
  })
}

test "a retired platform's warning doesn't excuse a new copy" {
  with_retired_copy(() => {
    current = [routine("ddot", "x86/dot.c", 4), routine("sdot", "x86/sdot.c", 4)]
    expect judged_on_linux("v2", base: "v1", current) == refused_for("x86/sdot.c:4")
  })
}

test "a retired platform's warning isn't lost when its copy moves" {
  with_retired_copy(() => {
    moved: List<Reported> = [routine("ddot", "x86/ddot.c", 4)]
    expect judged_on_linux("v2", base: "v1", moved) == no_charges
    expect merge(maintainer(), "v2").status() == 204

    add("vax")
    propose(maintainer(), "v3", base: "v2", moved, platforms: ["linux"])
    _ = report(maintainer(), "v3", "vax", [routine("ddot", "vax/dot.c", 4)])
    expect outcome_of("v3") == no_charges
  })
}

test "a platform that replaces a retired one may give its warnings, even where they moved" {
  with_retired_copy(() => {
    add("alpha")
    propose(maintainer(), "v2", base: "v1", [routine("ddot", "x86/dot.c", 4)], platforms: ["linux"])
    _ = report(maintainer(), "v2", "alpha", [routine("ddot", "alpha/dot.c", 9)])
    expect outcome_of("v2") == no_charges
  })
}

// The data folder of a release that kept only two lines on each side, without its padding. It was
// set up as `on_linux` says, with ddot at blas/dot.c:4.
const two_line_store = embed "../test/two_line_store/"

fn with_older_data(scene: fn()) { scenes.run_on(two_line_store, scene) }

test "a list that was saved without further lines can tell a copy after its next merge" {
  with_older_data(() => {
    expect standing("blas") == (1, 1, 0, 0)
    expect judged_on_linux("v2", base: "v1", [routine("ddot", "blas/dot.c", 4)]) == no_charges
    expect merge(maintainer(), "v2").status() == 204
    kill()
    start([])
    current = [routine("sdot", "blas/dot.c", 4), routine("ddot", "blas/dot.c", 14)]
    expect judged_on_linux("v3", base: "v2", current) == refused_for("blas/dot.c:4")
  })
}

test "data that can't say who built a change's base needs a build, until its next merge" {
  with_older_data(() => {
    _ = judged_on_linux("v2", base: "v1", [routine("ddot", "blas/dot.c", 4)])
    expect scenes.skip(maintainer(), "v2", "linux").text_at("error") == "needs_build"
    expect merge(maintainer(), "v2").status() == 204
    _ = judged_on_linux("v3", base: "v2", [])
    expect scenes.skip(maintainer(), "v3", "linux").status() == 204
  })
}

test "data that can't say who built a change's base withholds nothing, even after the merge" {
  with_older_data(() => {
    ann = issue_token("ann", "contributor")
    for id in ["v2", "x"] {
      _ = judged_on_linux(id, base: "v1", [
        routine("ddot", "blas/dot.c", 4),
        unrelated("scal", "lu/a.c", 4),
      ])
    }

    for is_merged in [false, true] {
      if is_merged { expect merge(maintainer(), "v2").status() == 204 }
      for id in ["v2", "x"] {
        shown = outcome_of(id, ann)
        expect shown.introduced == "lu/a.c:4" and shown.withheld == 0
      }
    }
  })
}

fn uninitialized(field: Str, line: Size) -> Reported {
  Reported {
    ..routine("ddot", "blas/dot.c", line),
    message: "'{field}' is used uninitialized",
    source: "use(p);",
  }
}

test "of two warnings at one spot whose fields look like files, the added one is new" {
  (was, added) = each(("p.c", "p.h"), ("p.h", "p.c"))
  line = each(4, 14)
  with_adopted(on_linux([uninitialized(was, 4)]), () => {
    change =
      judged_on_linux("v2", base: "v1", [uninitialized("p.c", line), uninitialized("p.h", line)])
    expect change == refused_for("blas/dot.c:{line}")
    expect field_of("v2", "introduced.0.message") == "'{added}' is used uninitialized"
  })
}

// This is what gcc says of the line.
test "a warning about one field of a line doesn't excuse a warning about another" {
  was = Reported { ..uninitialized("p.c", 4), source: "return p.c + p.h;" }
  with_adopted(on_linux([was]), () => {
    now = Reported { ..uninitialized("p.h", 4), source: was.source }
    expect judged_on_linux("v2", base: "v1", [now]) == refused_for("blas/dot.c:4", fixed: 1)
  })
}
