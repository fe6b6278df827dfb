// Runs the server on warnings that are alike, while a platform says `unchanged`.
import server/scenarios
import ./notation { at_place, build, judged, project, without_mac }
import ./scenes {
  accepted_list, maintainer, merge, no_charges, Outcome, refused_for, report, standing,
  with_adopted,
}
import ./warning { Reported }

with scenarios

test "an unchanged platform's warnings excuse as many at their spot, at any columns" {
  with_adopted(project([("linux", ""), ("mac", "a.c:3:6(A) a.c:3:17(A)")]), () => {
    two = "a.c:3:13(A) a.c:3:24(A)"
    expect judged("x", [("linux", two), ("mac", "unchanged")]) == no_charges
    expect judged("y", [("linux", "{two} a.c:3:35(A)"), ("mac", "unchanged")])
      == refused_for("a.c:3:35")
  })
}

test "an unchanged platform's warning doesn't excuse one on its line among other code" {
  with_adopted(project([("linux", ""), ("mac", "a.c:10(M)")]), () => {
    expect without_mac("x", "a.c:10(N)") == refused_for("a.c:10")
    expect without_mac("y", "a.c:10(M)") == no_charges and without_mac("z", "a.c:10") == no_charges
  })
}

test "a warning that shifts onto an unchanged platform's line doesn't also excuse a new one" {
  with_adopted(project([("linux", "a.c:10(L)"), ("mac", "a.c:40(M)")]), () => {
    expect without_mac("x", "a.c:40(L) a.c:200(N)") == refused_for("a.c:200")
    expect without_mac("y", "a.c:40(L)") == no_charges and merge(maintainer(), "y").status() == 204
    expect without_mac("z", "a.c:40(L) a.c:200(N)") == refused_for("a.c:200")
  })
}

test "a warning that shifts onto an unchanged platform's line isn't fixed, even with no lines" {
  with_adopted(project([("linux", "a.c:10"), ("mac", "a.c:40")]), () => {
    expect without_mac("x", "a.c:40") == no_charges
    expect merge(maintainer(), "x").status() == 204 and standing("m") == (2, 2, 0, 0)
    expect judged("y", [("linux", "a.c:40"), ("mac", "a.c:70")]) == no_charges
  })
}

test "a fix counts although the platform that sends the lines skips its build" {
  with_adopted(project([("linux", "a.c:10 b.c:50"), ("mac", "a.c:10(A)")]), () => {
    expect without_mac("x", "a.c:10 a.c:90(N)") == refused_for("a.c:90", fixed: 1)
    expect without_mac("y", "a.c:10") == Outcome { status: "passed", fixed: 1 }
    expect merge(maintainer(), "y").status() == 204
    expect accepted_list() == ["a.c:10 linux mac"] and standing("m") == (1, 1, 0, 0)
    expect without_mac("z", "a.c:10 c.c:7") == refused_for("c.c:7")
  })
}

test "a fix counts although it leaves a shared warning looking more like the fixed one" {
  with_adopted(project([("linux", "a.c:9(Z) a.c:10(A)"), ("mac", "a.c:10(A)")]), () => {
    build("x", base: "v1", [("mac", "unchanged")])
    left = Reported {
      ..at_place(each("a.c:10(A)", "a.c:10(X)")),
      before: at_place("a.c:9(Z)").before,
    }

    expect report(maintainer(), "x", "linux", [left]).status() == 204
    expect merge(maintainer(), "x").status() == 204
    expect accepted_list() == ["a.c:10 linux mac"] and standing("m") == (1, 1, 0, 0)
  })
}

test "a warning with its own lines isn't fixed by shifting onto a shared one's line" {
  with_adopted(project([("linux", "a.c:10(L) a.c:40(M)"), ("mac", "a.c:40(M)")]), () => {
    expect without_mac("x", "a.c:40(L)") == no_charges
  })
}

test "a skipped build misses a fix that leaves a shared warning looking just like the fixed one" {
  with_adopted(project([("linux", "a.c:9(Z) a.c:10(A)"), ("mac", "a.c:10(A)")]), () => {
    expect without_mac("x", "a.c:10(Z)") == no_charges
    expect judged("y", [("linux", "a.c:10(Z)"), ("mac", "a.c:10(Z)")])
      == Outcome { status: "passed", fixed: 1 }
  })
}

test "a shared warning that linux no longer gives can still free another to excuse a new one" {
  with_adopted(
    project([("linux", "a.c:40(M)"), ("mac", "a.c:40(M)"), ("win", "a.c:10(L)")]),
    () => {
      on_win = "a.c:40(L) a.c:200(N)"
      expect judged("x", [("linux", ""), ("mac", "unchanged"), ("win", on_win)]) == no_charges
      expect judged("y", [("linux", ""), ("mac", "a.c:70(M)"), ("win", on_win)])
        == refused_for("a.c:200")
    },
  )
}
