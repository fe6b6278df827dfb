// Runs the server on warnings that are alike, while every platform builds.
import server/scenarios
import ./notation { judged, project }
import ./routines { judged_on_linux, on_linux, routine, unrelated }
import ./scenes {
  accepted_list, charges_of, field_of, maintainer, merge, no_charges, refused_for, standing,
  with_adopted,
}
import ./warning { Reported }

with scenarios

test "a copy that takes its original's line is the new one" {
  with_adopted(on_linux([routine("ddot", "blas/dot.c", 4)]), () => {
    current = [routine("sdot", "blas/dot.c", 4), routine("ddot", "blas/dot.c", 14)]
    expect judged_on_linux("v2", base: "v1", current) == refused_for("blas/dot.c:4")
  })
}

test "a copy below its original is the new one, even if no line tells them apart" {
  with_adopted(on_linux([routine("ddot", "blas/dot.c", 4)]), () => {
    current = [routine("ddot", "blas/dot.c", 4), routine(each("sdot", "ddot"), "blas/dot.c", 14)]
    expect judged_on_linux("v2", base: "v1", current) == refused_for("blas/dot.c:14")
  })
}

test "a copy is charged to its own module when its original moves to another" {
  with_adopted(on_linux([routine("ddot", "blas/dot.c", 4)]), () => {
    current = [routine("cdot", "blas/cdot.c", 4), routine("ddot", "lu/ddot.c", 4)]
    change = judged_on_linux("v2", base: "v1", current)
    expect change == refused_for("blas/cdot.c:4")
    expect charges_of("v2") == `[{"module":"blas","introduced":1,"fixed":0,"room":0,"fits":false}]`
  })
}

test "the copy that is gone is the one that was fixed" {
  with_adopted(
    on_linux([routine("cdot", "blas/cdot.c", 4), routine("ddot", "lu/ddot.c", 4)]),
    () => {
      change = judged_on_linux("v2", base: "v1", [routine("ddot", "lu/dot.c", 4)])
      expect change.status == "passed"
      expect charges_of("v2") == `[{"module":"blas","introduced":0,"fixed":1,"room":0,"fits":true}]`
      expect merge(maintainer(), "v2").status() == 204
      expect standing("blas") == (0, 0, 0, 0) and standing("lu") == (1, 2, 1, 0)
    },
  )
}

test "a further line below tells a copy from its original" {
  var was = routine("ddot", "blas/dot.c", 4), negated = routine("ddot", "blas/dot.c", 4)
  was.after.push("return s;")
  negated.after.push("return -s;")
  with_adopted(on_linux([was]), () => {
    current = [Reported { ..was, line: 14 }, negated]
    expect judged_on_linux("v2", base: "v1", current) == refused_for("blas/dot.c:4")
  })
}

test "a warning with no copy may move even though its further lines differ" {
  with_adopted(on_linux([routine("ddot", "blas/dot.c", 4)]), () => {
    expect judged_on_linux("v2", base: "v1", [routine("xdot", "lu/xdot.c", 9)]) == no_charges
  })
}

test "a copy is still the new one when its original is only excused by a trade" {
  with_adopted(
    on_linux([routine("ddot", "blas/dot.c", 4), unrelated("scal", "blas/dot.c", 30)]),
    () => {
      // What stays in the file is the closest to ddot, but nothing else can have come from scal.
      stayed = routine("zdot", "blas/dot.c", 4)
      current = [stayed, routine("cdot", "blas/cdot.c", 4), routine("ddot", "lu/ddot.c", 4)]
      expect judged_on_linux("v2", base: "v1", current) == refused_for("blas/cdot.c:4")
    },
  )
}

test "the copy that is gone is still the fixed one when a trade decides" {
  siblings = [routine("ddot", "blas/ddot.c", 4), routine("cdot", "lu/cdot.c", 4)]
  with_adopted(on_linux(siblings + [routine("zdot", "blas/dot.c", 4)]), () => {
    // zdot is the closest to ddot, but scal can't have come from anything else.
    current = [routine("ddot", "blas/dot.c", 4), unrelated("scal", "blas/dot.c", 30)]
    _ = judged_on_linux("v2", base: "v1", current)
    expect charges_of("v2") == `[{"module":"lu","introduced":0,"fixed":1,"room":1,"fits":true}]`
  })
}

fn uninitialized(field: Str, line: Size) -> Reported {
  Reported {
    ..routine("ddot", "blas/dot.c", line),
    message: "'{field}' is used uninitialized",
    source: "use(p);",
  }
}

test "of two warnings at one spot whose fields look like files, the added one is new" {
  (was, added) = each(("p.c", "p.h"), ("p.h", "p.c"))
  line = each(4, 14)
  with_adopted(on_linux([uninitialized(was, 4)]), () => {
    change =
      judged_on_linux("v2", base: "v1", [uninitialized("p.c", line), uninitialized("p.h", line)])
    expect change == refused_for("blas/dot.c:{line}")
    expect field_of("v2", "introduced.0.message") == "'{added}' is used uninitialized"
  })
}

// This is what gcc says of the line.
test "a warning about one field of a line doesn't excuse a warning about another" {
  was = Reported { ..uninitialized("p.c", 4), source: "return p.c + p.h;" }
  with_adopted(on_linux([was]), () => {
    now = Reported { ..uninitialized("p.h", 4), source: was.source }
    expect judged_on_linux("v2", base: "v1", [now]) == refused_for("blas/dot.c:4", fixed: 1)
  })
}

test "a copy is the new one if no lines tell it from the warning that kept its line" {
  (was, current) = each(
    ("a.c:50(A)", "a.c:20(N) a.c:50(X)"),
    ("a.c:50(A)", "a.c:20 a.c:50"),
    ("a.c:50", "a.c:20(N) a.c:50(X)"),
  )

  with_adopted(project([("linux", was)]), () => {
    expect judged("x", [("linux", current)]) == refused_for("a.c:20")
  })
}

test "indenting with a tab has no charges, however the platforms count its columns" {
  spaces: List<(Str, Str)> = [("linux", "a.c:3:9(A)"), ("mac", "a.c:3:9(A)")]
  with_adopted(project(spaces), () => {
    on_mac = each("a.c:3:6(A)", "a.c:3(A)")
    expect judged("tab", [("linux", "a.c:3:13(A)"), ("mac", on_mac)]) == no_charges
    expect merge(maintainer(), "tab").status() == 204 and accepted_list() == ["a.c:3:13 linux mac"]
    expect judged("spaces", spaces) == no_charges
    expect judged("two", [("linux", "a.c:3:13(A) a.c:3:24(A)"), ("mac", "a.c:3:6(A) a.c:3:17(A)")])
      == refused_for("a.c:3:24")
  })
}

test "in twin files, a fix in one excuses a new look-alike in the other" {
  with_adopted(project([("linux", "a.c:10(A) lib/d.c:10(A)")]), () => {
    expect judged("x", [("linux", "lib/d.c:10(A) lib/d.c:90(N)")]) == no_charges
    expect merge(maintainer(), "x").status() == 204
    expect standing("m") == (1, 1, 0, 0) and standing("other") == (1, 1, 0, 0)
  })
}

test "a look-alike is the fixed one, though the platform that sent a warning's lines drops it" {
  with_adopted(project([("linux", "a.c:10 lib/b.c:50"), ("mac", "a.c:10(A)")]), () => {
    expect judged("x", [("linux", "a.c:10"), ("mac", "")]).status == "passed"
    expect charges_of("x") == `[{"module":"other","introduced":0,"fixed":1,"room":0,"fits":true}]`
  })
}
