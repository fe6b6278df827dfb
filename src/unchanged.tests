// Runs the server while platforms skip the builds that a change doesn't affect.
import json
import tasks
import server/scenarios { Reply, kill, start }
import ./letters { adopt, build, land, shown_to, warnings, with_platforms, withheld_from }
import ./scenes { issue_token, maintainer, merge, report, skip, standing }
import ./warning { Reported }

with scenarios

// The module m has three warnings and a spare place.
fn with_adopted_list(scene: fn()) {
  with_platforms(["linux", "mac"], () => {
    _ = maintainer().put("/modules/m", `{"paths":["src"],"spare":1}`)
    adopt([("linux", "AB"), ("mac", "BC")])
    scene()
  })
}

fn skip_on(id: Str, platforms: [Str]) {
  for platform in platforms { expect skip(maintainer(), id, platform).status() == 204 }
}

fn shown(id: Str, field: Str) -> Text { maintainer().get("/changes/{id}").text_at(field) }

// A change's status, the letters that it introduces, and how many warnings it fixes.
fn verdict(id: Str) -> (Text, Text, Int) {
  (status, introduced) = shown_to(maintainer(), id)
  reply = maintainer().get("/changes/{id}")
  fixed = if reply.int_at("charges.size") == 0 { 0 } else { reply.int_at("charges.0.fixed") }
  (status, introduced, fixed)
}

// Each accepted warning's letter and platforms.
fn accepted() -> List<Text> {
  reply = maintainer().get("/warnings")
  List.filled_by(reply.int_at("warnings.size"), at => {
    platforms = json.decode<List<Text>>(reply.json_at("warnings.{at}.platforms"))
    "{reply.text_at("warnings.{at}.message")} {platforms.join(" ")}"
  })
}

fn expect_needs_build(reply: Reply) {
  expect reply.status() == 409 and reply.text_at("error") == "needs_build"
}

test "a change that affects no platform passes, and they all count as having built the new base" {
  with_adopted_list(() => {
    before = maintainer().get("/warnings").json_at("warnings")
    build("x", base: "v1", [])
    skip_on("x", ["linux", "mac"])
    kill()
    start([])
    reply = maintainer().get("/changes/x")
    expect reply.text_at("status") == "passed" and reply.json_at("charges") == "[]"
    expect reply.json_at("platforms") == `{"linux":"unchanged","mac":"unchanged"}`

    expect merge(maintainer(), "x").status() == 204
    expect maintainer().get("/warnings").json_at("warnings") == before
    expect maintainer().get("/bases").json_at("bases.0.platforms") == `["linux","mac"]`
    expect standing("m") == (3, 4, 1, 0)
    build("y", base: "x", [])
    skip_on("y", ["linux", "mac"])
    expect verdict("y") == ("passed", "", 0)
  })
}

test "a change fixes only the warnings that no unchanged platform gave" {
  with_adopted_list(() => {
    build("x", base: "v1", [])
    skip_on("x", ["mac"])
    expect shown("x", "status") == "waiting"
    _ = report(maintainer(), "x", "linux", [])
    expect verdict("x") == ("passed", "", 1)
    expect merge(maintainer(), "x").status() == 204
    expect accepted() == ["B mac", "C mac"] and standing("m") == (2, 3, 1, 0)
  })
}

test "the platforms that build are charged as usual" {
  with_adopted_list(() => {
    ann = issue_token("ann", "contributor")
    build("x", base: "v1", [("linux", "ABDE")])
    skip_on("x", ["mac"])
    expect shown_to(ann, "x") == ("refused", "DE") and withheld_from(ann, "x") == 0
  })
}

test "an unchanged platform's warnings follow the declared renames" {
  with_adopted_list(() => {
    renames = `"renames":[{"from":"src/a.c","to":"src/b.c"}]`
    _ = maintainer().put("/changes/x", `{"author":"ann","base":"v1","commit":"x",` + renames + "}")
    skip_on("x", ["linux", "mac"])
    expect verdict("x") == ("passed", "", 0)
    expect merge(maintainer(), "x").status() == 204
    expect accepted() == ["A linux", "B linux mac", "C mac"]
    for at in 0..3 {
      expect maintainer().get("/warnings").text_at("warnings.{at}.file") == "src/b.c"
    }
  })
}

test "a platform is unchanged from the change's own base, and not from the head" {
  with_adopted_list(() => {
    land("v2", base: "v1", [("linux", "AB"), ("mac", each("B", "BCD"))])
    build("x", base: "v1", [("linux", "AB")])
    skip_on("x", ["mac"])
    expect verdict("x") == ("behind", "", 0)
  })
}

test "it replaces a report and is replaced, and can't come with a list" {
  with_adopted_list(() => {
    build("x", base: "v1", [("linux", "AB"), ("mac", "BCD")])
    expect verdict("x") == ("passed", "D", 0)
    skip_on("x", ["mac"])
    expect verdict("x") == ("passed", "", 0)
    expect maintainer().put("/changes/x/reports/mac", `{"status":"failed"}`).status() == 204
    expect shown("x", "status") == "waiting"

    with_list = json.object().put("status", "unchanged").put("warnings", warnings(each("", "B")))
    expect maintainer().put("/changes/x/reports/mac", with_list.finish()).status() == 400
    expect shown("x", "platforms.mac") == "failed"
  })
}

test "a first change needs a build" {
  with_platforms(["linux"], () => {
    build("x", base: none, [("linux", "A")])
    expect_needs_build(skip(maintainer(), "x", "linux"))
    expect shown("x", "platforms.linux") == "built"
  })
}

test "a platform that didn't build the change's base needs a build, even if it built the head" {
  with_adopted_list(() => {
    letters.add("aix")
    build("x", base: "v1", [])
    expect_needs_build(skip(maintainer(), "x", "aix"))
    land("v2", base: "v1", [("aix", ""), ("linux", "AB"), ("mac", "BC")])
    expect_needs_build(skip(maintainer(), "x", "aix"))
    expect shown("x", "platforms.aix") == "missing"
  })
}

test "a platform that was forgotten or missed a merge needs a build, except on a base that has it" {
  with_adopted_list(() => {
    build("v2", base: "v1", [("linux", "AB"), ("mac", "BC")])
    is_forgotten = each(false, true)
    if not is_forgotten { letters.retire("mac") }
    expect merge(maintainer(), "v2").status() == 204
    if is_forgotten {
      letters.retire("mac")
      expect letters.forget("mac").status() == 200
    }

    letters.add("mac")
    build("x", base: "v2", [])
    expect_needs_build(skip(maintainer(), "x", "mac"))
    build("y", base: "v1", [("linux", "")])
    skip_on("y", ["mac"])
    expect verdict("y") == ("behind", "", 1)
  })
}

test "it's refused as any report is, for its caller, its change or its platform" {
  with_adopted_list(() => {
    (ci, ann) = (issue_token("ci", "builder"), issue_token("ann", "contributor"))
    build("x", base: "v1", [])
    expect skip(ann, "x", "mac").status() == 403 and skip(ci, "x", "mac").status() == 204
    expect skip(ci, "x", "vax").status() == 404 and skip(ci, "y", "mac").status() == 404
    expect skip(ci, "v1", "mac").text_at("error") == "closed"
  })
}

test "a shifted warning keeps the lines that only an unchanged platform sends" {
  with_adopted_list(() => {
    bare =
      warnings("AB").map(each => Reported { ..each, line: each.line + 3, before: [], after: [] })
    build("x", base: "v1", [])
    _ = report(maintainer(), "x", "linux", bare)
    skip_on("x", ["mac"])
    expect verdict("x") == ("passed", "", 0)
    expect merge(maintainer(), "x").status() == 204

    // It takes those lines to follow a rename that isn't declared.
    build("y", base: "x", [])
    for (platform, given) in [("linux", bare), ("mac", warnings("BC"))] {
      _ = report(maintainer(), "y", platform, given.map(each => Reported {
        ..each,
        file: "src/b.c",
        line: 1,
      }))
    }

    expect verdict("y") == ("passed", "", 0)
  })
}

test "a platform can be added while the others skip their builds" {
  with_adopted_list(() => {
    ann = issue_token("ann", "contributor")
    letters.add("win")
    build("x", base: "v1", [("win", "BCD")])
    skip_on("x", ["linux", "mac"])
    expect verdict("x") == ("passed", "D", 0) and withheld_from(ann, "x") == 1
    expect merge(maintainer(), "x").status() == 204
    expect accepted() == ["A linux", "B linux mac win", "C mac win", "D win"]
  })
}

test "when it races a merge, it counts exactly if it's acknowledged" {
  with_adopted_list(() => {
    build("x", base: "v1", [("linux", "AB"), ("mac", "B")])
    statuses = simulate(only: [], () => tasks.map_index(2, i => {
      if i == 0 {
        merge(maintainer(), "x").status()
      } else {
        skip(maintainer(), "x", "mac").status()
      }
    }))

    expect statuses is [204, 204 | 409]
    expect standing("m") == if statuses[1] == 204 { (3, 4, 1, 0) } else { (2, 3, 1, 0) }
  })
}
