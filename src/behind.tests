// Runs the server while merges make new bases, and other changes fall behind.
import tasks
import server/scenarios { kill, start }
import ./notation { build, land, project, warnings, with_platforms }
import ./scenes {
  add, adopt, bases, expect_conflict, field_of, forget, grant_waiver, issue_token, maintainer,
  merge, no_charges, open_change, Outcome, outcome_of, report, retire, standing, with_adopted,
}
import ./warning { Reported }

with scenarios

test "the adoption makes the first base, which lists its platforms and changes in byte order" {
  with_platforms(["linux", "Mac"], () => {
    build("rival", base: none, [])
    expect issue_token("ci", "builder").get("/bases").body == `{"bases":[]}`
    adopt(project([("linux", "A"), ("Mac", "A")]))
    for id in ["p9", "p10", "Z", "p"] { build(id, base: "v1", []) }
    expect bases() == `[{"commit":"v1","platforms":["Mac","linux"],"open":["Z","p","p10","p9"]}]`
    expect field_of("rival", "status") == "stale"
  })
}

test "an earlier base has the platforms that it last had as the head" {
  with_adopted(project([("linux", "A"), ("vax", "A"), ("vms", "A")]), () => {
    retire("vms")
    expect forget("vms").status() == 200
    land("v2", base: "v1", [("linux", "A"), ("vax", "A")])
    retire("vax")
    expect forget("vax").status() == 200
    shown = maintainer().get("/bases")
    expect shown.json_at("bases.0.platforms") == `["linux"]`
    expect shown.json_at("bases.1.platforms") == `["linux","vax"]`
  })
}

test "the latest 20 bases are kept, newest first, and survive a crash" {
  with_adopted(project([("linux", "A")]), () => {
    for number in 2..=22 {
      land("v{number}", base: "v{number - 1}", [("linux", "A")])
      expect maintainer().get("/bases").int_at("bases.size") == min(number, 20)
    }

    build("x", base: "v22", [])
    kill()
    start([])
    shown = maintainer().get("/bases")
    for at in 0..20 { expect shown.text_at("bases.{at}.commit") == "v{22 - at}" }
    expect shown.json_at("bases.0.open") == `["x"]`
  })
}

test "a change on an earlier base still inherits from a platform that the head has forgotten" {
  with_adopted(project([("gcc12", "A")]), () => {
    ann = issue_token("ann", "contributor")
    add("gcc14")
    retire("gcc12")
    land("v2", base: "v1", [("gcc14", each("A", ""))])
    expect forget("gcc12").status() == 200
    build("x", base: "v1", [("gcc14", "A")])
    expect outcome_of("x", ann) == Outcome { status: "behind", behind_by: 1 }
    expect bases()
      == `[{"commit":"v2","platforms":["gcc14"],"open":[]},`
        + `{"commit":"v1","platforms":["gcc12"],"open":["x"]}]`
    expect ann.get("/bases").status() == 403
  })
}

test "a change that isn't on the head is never merged, whatever its reports" {
  with_adopted(project([("linux", "AB")]), () => {
    land("v2", base: "v1", [("linux", "B")])
    given: List<(Str, Str)> = each([], [("linux", "B")], [("linux", "BC")])
    build("x", base: "v1", given)
    before = (bases(), maintainer().get("/changes/x").body)
    expect_conflict(merge(maintainer(), "x"), "behind")
    expect (bases(), maintainer().get("/changes/x").body) == before
    expect standing("m") == (1, 1, 0, 0)
  })
}

test "only an open change with a base has `behind_by`" {
  with_platforms(["linux"], () => {
    build("rival", base: none, [("linux", "A")])
    expect not maintainer().get("/changes/rival").contains("behind_by")
    adopt(project([("linux", "A")]))
    expect_conflict(open_change(maintainer(), "late", base: none), "wrong_base")
    land("v2", base: "v1", [("linux", "A")])
    build("x", base: "v1", [])
    expect maintainer().get("/changes/x").int_at("behind_by") == 1
    expect maintainer().delete("/changes/x").status() == 204
    for id in ["rival", "v1", "v2", "x"] {
      expect not maintainer().get("/changes/{id}").contains("behind_by")
    }
  })
}

test "changes on earlier bases count toward the 1,000" {
  with_adopted(project([("linux", "A")]), () => {
    land("v2", base: "v1", [("linux", "A")])
    for i in 0..1000 {
      build("p{i}", base: if i < 99 { "v1" } else { "v2" }, [])
    }

    for base in ["v1", "v2"] {
      expect_conflict(open_change(maintainer(), "x", base), "too_many_changes")
    }
  })
}

test "a change isn't blamed for what others have since fixed, or credited for what they added" {
  with_adopted(project([("linux", "ABC")], spare: 1), () => {
    ann = issue_token("ann", "contributor")
    build("x", base: "v1", [("linux", "ABCD")])
    expect outcome_of("x", ann) == Outcome { status: "passed", introduced: "D" }
    land("v2", base: "v1", [("linux", "BC")])
    expect outcome_of("x", ann) == Outcome { status: "behind", introduced: "D", behind_by: 1 }
    expect_conflict(merge(maintainer(), "x"), "behind")
    expect standing("m") == (2, 3, 1, 0)
    kill()
    start([])
    expect outcome_of("x", ann) == Outcome { status: "behind", introduced: "D", behind_by: 1 }

    land("v3", base: "v2", [("linux", "BCE")])
    expect outcome_of("x", ann) == Outcome { status: "refused", introduced: "D", behind_by: 2 }
    expect ann.get("/changes/x").int_at("charges.0.room") == 0
    expect_conflict(merge(maintainer(), "x"), "behind")
    _ = grant_waiver("m", 1, lasting: 1h)
    expect outcome_of("x", ann) == Outcome { status: "behind", introduced: "D", behind_by: 2 }

    build("y", base: "v1", [("linux", "AB")])
    build("z", base: "v2", [("linux", "ABC")])
    expect outcome_of("y", ann) == Outcome { status: "behind", fixed: 1, behind_by: 2 }
    expect outcome_of("z", ann) == Outcome { status: "behind", introduced: "A", behind_by: 1 }
    expect standing("m").0 == 3
  })
}

test "a change that's behind keeps its reports, and takes a slow platform's" {
  with_adopted(project([("linux", "A"), ("mac", "A")], spare: 1), () => {
    ann = issue_token("ann", "contributor")
    build("x", base: "v1", [("linux", "AB")])
    _ = maintainer().put("/changes/x/reports/mac", `{"status":"failed"}`)
    land("v2", base: "v1", [("linux", ""), ("mac", "")])
    shown = ann.get("/changes/x")
    expect shown.text_at("status") == "waiting" and shown.int_at("behind_by") == 1
    expect not shown.contains("introduced")
    expect report(maintainer(), "x", "mac", warnings("A")).status() == 204
    expect outcome_of("x", ann) == Outcome { status: "behind", introduced: "B", behind_by: 1 }
  })
}

test "a platform is newly added for a change if it didn't build that change's base" {
  with_adopted(project([("linux", "A")], spare: 1), () => {
    ann = issue_token("ann", "contributor")
    build("x", base: "v1", [("linux", "AB")])
    add("mac")
    _ = grant_waiver("m", 2, lasting: 1h)
    land("v2", base: "v1", [("linux", "A"), ("mac", "AC")])
    expect field_of("x", "status") == "waiting"
    _ = report(maintainer(), "x", "mac", warnings("ABC"))
    expect outcome_of("x", ann)
      == Outcome { status: "behind", introduced: "B", withheld: 1, behind_by: 1 }
    expect ann.get("/changes/x").int_at("charges.0.introduced") == 2
  })
}

test "a change goes stale when its base is no longer kept" {
  with_adopted(project([("linux", "A")], spare: 1), () => {
    ann = issue_token("ann", "contributor")
    build("x", base: "v1", [("linux", "AB")])
    for number in 2..=20 { land("v{number}", base: "v{number - 1}", [("linux", "A")]) }
    expect outcome_of("x", ann) == Outcome { status: "behind", introduced: "B", behind_by: 19 }
    build("y", base: "v2", [("linux", "AB")])

    land("v21", base: "v20", [("linux", "A")])
    shown = ann.get("/changes/x")
    expect shown.text_at("status") == "stale"
    expect not shown.contains("behind_by") and not shown.contains("introduced")
    expect_conflict(open_change(maintainer(), "z", base: "v1"), "wrong_base")
    expect outcome_of("y", ann) == Outcome { status: "behind", introduced: "B", behind_by: 19 }
  })
}

test "of bases with one name, a new change takes the latest, and an open one keeps its own" {
  with_adopted(project([("linux", "AB")], spare: 1), () => {
    ann = issue_token("ann", "contributor")
    build("x", base: "v1", [("linux", "AB")])
    build("fix", base: "v1", [("linux", "B")])
    expect maintainer().post("/changes/fix/merge", `{"commit":"v1"}`).status() == 204
    expect outcome_of("x", ann) == Outcome { status: "behind", behind_by: 1 }
    expect open_change(maintainer(), "x", base: "v1").status() == 204
    expect outcome_of("x", ann) == Outcome { status: "behind", behind_by: 1 }
    expect_conflict(merge(maintainer(), "x"), "behind")
    build("y", base: "v1", [("linux", "AB")])
    expect outcome_of("y", ann) == Outcome { status: "passed", introduced: "A" }

    land("v3", base: "v1", [("linux", "")])
    build("z", base: "v1", [("linux", "AB")])
    expect outcome_of("z", ann) == Outcome { status: "behind", introduced: "A", behind_by: 1 }
  })
}

test "at most 100 changes may be open on earlier bases" {
  with_adopted(project([("linux", "A")], spare: 1), () => {
    for i in reverse 0..101 { build("p{i.zero_pad(3)}", base: "v1", []) }
    land("v2", base: "v1", [("linux", "A")])
    for i in 0..101 {
      expect field_of("p{i.zero_pad(3)}", "status") == if i == 0 { "stale" } else { "waiting" }
    }

    expect_conflict(open_change(maintainer(), "x", base: "v1"), "too_many_changes")
    expect open_change(maintainer(), "p001", base: "v1").status() == 204
    build("a", base: "v2", [])
    expect maintainer().delete("/changes/p001").status() == 204
    build("X", base: "v1", [])

    // The oldest base goes first, and in byte order a capital comes before any small letter.
    build("A", base: "v2", [])
    land("v3", base: "v2", [("linux", "A")])
    expect ["A", "X", "a", "p002", "p003"].filter(id => field_of(id, "status") == "stale")
      == ["X", "p002"]
    expect maintainer().get("/bases").int_at("bases.2.open.size") == 98
  })
}

test "when two changes race to merge one fix, it lowers the allowance once" {
  with_adopted(project([("linux", "AB")], spare: 1), () => {
    ann = issue_token("ann", "contributor")
    for id in ["c0", "c1"] { build(id, base: "v1", [("linux", "B")]) }
    statuses = simulate(only: [], () => tasks.map_index(3, i => {
      if i < 2 { return merge(maintainer(), "c{i}").status() }
      _ = open_change(maintainer(), "x", base: "v1")
      report(maintainer(), "x", "linux", warnings("ABC")).status()
    }))

    expect statuses[..2].sorted() == [204, 409] and statuses[2] == 204
    expect outcome_of(if statuses[0] == 409 { "c0" } else { "c1" }, ann)
      == Outcome { status: "behind", fixed: 1, behind_by: 1 }
    expect outcome_of("x", ann) == Outcome { status: "behind", introduced: "C", behind_by: 1 }
    expect standing("m") == (1, 2, 1, 0)
  })
}

test "whatever fails during a merge, another change introduces the same warnings" {
  with_adopted(project([("linux", "AB")], spare: 1), () => {
    ann = issue_token("ann", "contributor")
    build("x", base: "v1", [("linux", "ABC")])
    build("v2", base: "v1", [("linux", "B")])
    _ = simulate(() => merge(maintainer(), "v2"))
    expect outcome_of("x", ann).introduced == "C"
    _ = merge(maintainer(), "v2")
    expect outcome_of("x", ann) == Outcome { status: "behind", introduced: "C", behind_by: 1 }
  })
}

test "a change that's behind follows its own renames, and is charged by the present paths" {
  with_adopted(project([("linux", "A")], spare: 1), () => {
    ann = issue_token("ann", "contributor")
    for (id, file) in [("x", "src/x.c"), ("v2", "src/v2.c")] {
      renames = "[\{\"from\":\"src/a.c\",\"to\":\"{file}\"}]"
      _ = maintainer()
        .put("/changes/{id}", `{"author":"ann","base":"v1","commit":"c","renames":` + renames + "}")
      sent = warnings(if id == "x" { "AB" } else { "A" })
      _ = report(maintainer(), id, "linux", sent.map(one => Reported {
        ..one,
        file,
        before: [id],
        after: [id],
      }))
    }

    expect merge(maintainer(), "v2").status() == 204
    expect outcome_of("x", ann) == Outcome { status: "behind", introduced: "B", behind_by: 1 }
    _ = maintainer().put("/modules/n", `{"paths":["src/x.c"]}`)
    expect outcome_of("x", ann) == Outcome { status: "refused", introduced: "B", behind_by: 1 }
  })
}
