// Runs the server while platforms skip the builds that a change doesn't affect.
import json
import tasks
import server/scenarios { kill, start }
import ./notation { build, land, project, warnings, with_platforms }
import ./scenes {
  accepted_list, add, expect_conflict, field_of, forget, issue_token, maintainer, merge, no_charges,
  Outcome, outcome_of, Project, refused_for, report, retire, say_unchanged, standing, with_adopted,
}
import ./warning { Reported }

with scenarios

// The module m has three warnings and a spare place.
fn overlapping() -> Project { project([("linux", "AB"), ("mac", "BC")], spare: 1) }

fn say_unchanged_on(id: Str, platforms: [Str]) {
  for platform in platforms {
    expect say_unchanged(maintainer(), id, platform).status() == 204
  }
}

test "a change that affects no platform passes, and they all count as having built the new base" {
  with_adopted(overlapping(), () => {
    before = maintainer().get("/warnings").json_at("warnings")
    build("x", base: "v1", [])
    say_unchanged_on("x", ["linux", "mac"])
    kill()
    start([])
    reply = maintainer().get("/changes/x")
    expect reply.text_at("status") == "passed" and reply.json_at("charges") == "[]"
    expect reply.json_at("platforms") == `{"linux":"unchanged","mac":"unchanged"}`

    expect merge(maintainer(), "x").status() == 204
    expect maintainer().get("/warnings").json_at("warnings") == before
    expect maintainer().get("/bases").json_at("bases.0.platforms") == `["linux","mac"]`
    expect standing("m") == (3, 4, 1, 0)
    build("y", base: "x", [])
    say_unchanged_on("y", ["linux", "mac"])
    expect outcome_of("y") == no_charges
  })
}

test "a change fixes only the warnings that no unchanged platform gave" {
  with_adopted(overlapping(), () => {
    build("x", base: "v1", [])
    say_unchanged_on("x", ["mac"])
    expect field_of("x", "status") == "waiting"
    _ = report(maintainer(), "x", "linux", [])
    expect outcome_of("x") == Outcome { status: "passed", fixed: 1 }
    expect merge(maintainer(), "x").status() == 204
    expect accepted_list() == ["B mac", "C mac"] and standing("m") == (2, 3, 1, 0)
  })
}

test "the platforms that build are charged as usual" {
  with_adopted(overlapping(), () => {
    ann = issue_token("ann", "contributor")
    build("x", base: "v1", [("linux", "ABDE")])
    say_unchanged_on("x", ["mac"])
    expect outcome_of("x", ann) == refused_for("D E")
  })
}

test "an unchanged platform's warnings follow the declared renames" {
  with_adopted(overlapping(), () => {
    renames = `"renames":[{"from":"src/a.c","to":"src/b.c"}]`
    _ = maintainer().put("/changes/x", `{"author":"ann","base":"v1","commit":"x",` + renames + "}")
    say_unchanged_on("x", ["linux", "mac"])
    expect outcome_of("x") == no_charges
    expect merge(maintainer(), "x").status() == 204
    expect accepted_list() == ["A linux", "B linux mac", "C mac"]
    for at in 0..3 {
      expect maintainer().get("/warnings").text_at("warnings.{at}.file") == "src/b.c"
    }
  })
}

test "a rename of a folder is accepted, and does nothing" {
  with_adopted(project([("linux", "src/d/a.c:10(A)")]), () => {
    proposal = `{"author":"ann","base":"v1","commit":"x","renames":[{"from":"src/d","to":"src/e"}]}`
    expect maintainer().put("/changes/x", proposal).status() == 201
    say_unchanged_on("x", ["linux"])
    expect outcome_of("x") == no_charges and merge(maintainer(), "x").status() == 204
    expect accepted_list() == ["d/a.c:10 linux"]
  })
}

test "a platform is unchanged from the change's own base, and not from the head" {
  with_adopted(overlapping(), () => {
    land("v2", base: "v1", [("linux", "AB"), ("mac", each("B", "BCD"))])
    build("x", base: "v1", [("linux", "AB")])
    say_unchanged_on("x", ["mac"])
    expect outcome_of("x") == Outcome { status: "behind", behind_by: 1 }
  })
}

test "it replaces a report and is replaced, and can't come with a list" {
  with_adopted(overlapping(), () => {
    build("x", base: "v1", [("linux", "AB"), ("mac", "BCD")])
    expect outcome_of("x") == Outcome { status: "passed", introduced: "D" }
    say_unchanged_on("x", ["mac"])
    expect outcome_of("x") == no_charges
    expect maintainer().put("/changes/x/reports/mac", `{"status":"failed"}`).status() == 204
    expect field_of("x", "status") == "waiting"

    with_list = json.object().put("status", "unchanged").put("warnings", warnings(each("", "B")))
    expect maintainer().put("/changes/x/reports/mac", with_list.finish()).status() == 400
    expect field_of("x", "platforms.mac") == "failed"
  })
}

test "a first change needs a build" {
  with_platforms(["linux"], () => {
    build("x", base: none, [("linux", "A")])
    expect_conflict(say_unchanged(maintainer(), "x", "linux"), "needs_build")
    expect field_of("x", "platforms.linux") == "built"
  })
}

test "a platform that didn't build the change's base needs a build, even if it built the head" {
  with_adopted(overlapping(), () => {
    add("aix")
    build("x", base: "v1", [])
    expect_conflict(say_unchanged(maintainer(), "x", "aix"), "needs_build")
    land("v2", base: "v1", [("aix", ""), ("linux", "AB"), ("mac", "BC")])
    expect_conflict(say_unchanged(maintainer(), "x", "aix"), "needs_build")
    expect field_of("x", "platforms.aix") == "missing"
  })
}

test "a platform that was forgotten or missed a merge needs a build, except on a base that has it" {
  with_adopted(overlapping(), () => {
    build("v2", base: "v1", [("linux", "AB"), ("mac", "BC")])
    is_forgotten = each(false, true)
    if not is_forgotten { retire("mac") }
    expect merge(maintainer(), "v2").status() == 204
    if is_forgotten {
      retire("mac")
      expect forget("mac").status() == 200
    }

    add("mac")
    build("x", base: "v2", [])
    expect_conflict(say_unchanged(maintainer(), "x", "mac"), "needs_build")
    build("y", base: "v1", [("linux", "")])
    say_unchanged_on("y", ["mac"])
    expect outcome_of("y") == Outcome { status: "behind", fixed: 1, behind_by: 1 }
  })
}

test "it's refused as any report is, for its caller, its change or its platform" {
  with_adopted(overlapping(), () => {
    (ci, ann) = (issue_token("ci", "builder"), issue_token("ann", "contributor"))
    build("x", base: "v1", [])
    expect say_unchanged(ann, "x", "mac").status() == 403
      and say_unchanged(ci, "x", "mac").status() == 204
    expect say_unchanged(ci, "x", "vax").status() == 404
      and say_unchanged(ci, "y", "mac").status() == 404
    expect say_unchanged(ci, "v1", "mac").text_at("error") == "closed"
  })
}

test "a shifted warning keeps the lines that only an unchanged platform sends" {
  with_adopted(overlapping(), () => {
    bare =
      warnings("AB").map(each => Reported { ..each, line: each.line + 3, before: [], after: [] })
    build("x", base: "v1", [])
    _ = report(maintainer(), "x", "linux", bare)
    say_unchanged_on("x", ["mac"])
    expect outcome_of("x") == no_charges
    expect merge(maintainer(), "x").status() == 204

    // It takes those lines to follow a rename that isn't declared.
    build("y", base: "x", [])
    for (platform, given) in [("linux", bare), ("mac", warnings("BC"))] {
      _ = report(maintainer(), "y", platform, given.map(each => Reported {
        ..each,
        file: "src/b.c",
        line: 1,
      }))
    }

    expect outcome_of("y") == no_charges
  })
}

test "a platform can be added while the others skip their builds" {
  with_adopted(overlapping(), () => {
    ann = issue_token("ann", "contributor")
    add("win")
    build("x", base: "v1", [("win", "BCD")])
    say_unchanged_on("x", ["linux", "mac"])
    expect outcome_of("x") == Outcome { status: "passed", introduced: "D" }
      and outcome_of("x", ann).withheld == 1
    expect merge(maintainer(), "x").status() == 204
    expect accepted_list() == ["A linux", "B linux mac win", "C mac win", "D win"]
  })
}

test "when it races a merge, it counts exactly if it's acknowledged" {
  with_adopted(overlapping(), () => {
    build("x", base: "v1", [("linux", "AB"), ("mac", "B")])
    statuses = simulate(only: [], () => tasks.map_index(2, i => {
      if i == 0 {
        merge(maintainer(), "x").status()
      } else {
        say_unchanged(maintainer(), "x", "mac").status()
      }
    }))

    expect statuses is [204, 204 | 409]
    expect standing("m") == if statuses[1] == 204 { (3, 4, 1, 0) } else { (2, 3, 1, 0) }
  })
}
