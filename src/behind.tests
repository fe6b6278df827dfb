// Runs the server while merges make new bases, and other changes fall behind.
import server/scenarios { Reply, TestClient, kill, start }
import ./letters { add, adopt, build, forget, land, retire, shown_to, with_platforms }
import ./scenes { issue_token, maintainer, merge, open_change, standing }

with scenarios

fn bases() -> Text { maintainer().get("/bases").json_at("bases") }

test "the adoption makes the first base, which lists its platforms and changes in byte order" {
  with_platforms(["linux", "Mac"], () => {
    build("rival", base: none, [])
    expect issue_token("ci", "builder").get("/bases").body == `{"bases":[]}`
    adopt([("linux", "A"), ("Mac", "A")])
    for id in ["p9", "p10", "Z", "p"] { build(id, base: "v1", []) }
    expect bases() == `[{"commit":"v1","platforms":["Mac","linux"],"open":["Z","p","p10","p9"]}]`
    expect maintainer().get("/changes/rival").text_at("status") == "stale"
  })
}

test "an earlier base has the platforms that it last had as the head" {
  with_platforms(["linux", "vax", "vms"], () => {
    adopt([("linux", "A"), ("vax", "A"), ("vms", "A")])
    retire("vms")
    expect forget("vms").status() == 200
    land("v2", base: "v1", [("linux", "A"), ("vax", "A")])
    retire("vax")
    expect forget("vax").status() == 200
    shown = maintainer().get("/bases")
    expect shown.json_at("bases.0.platforms") == `["linux"]`
    expect shown.json_at("bases.1.platforms") == `["linux","vax"]`
  })
}

test "the latest 20 bases are kept, newest first, and survive a crash" {
  with_platforms(["linux"], () => {
    adopt([("linux", "A")])
    for number in 2..=22 {
      land("v{number}", base: "v{number - 1}", [("linux", "A")])
      expect maintainer().get("/bases").int_at("bases.size") == min(number, 20)
    }

    build("x", base: "v22", [])
    kill()
    start([])
    shown = maintainer().get("/bases")
    for at in 0..20 { expect shown.text_at("bases.{at}.commit") == "v{22 - at}" }
    expect shown.json_at("bases.0.open") == `["x"]`
  })
}

// A change's status, the letters that it introduces, how many warnings it fixes, and its
// `behind_by`.
fn verdict_for(caller: TestClient, id: Str) -> (Text, Text, Int, Int) {
  (status, introduced) = shown_to(caller, id)
  reply = caller.get("/changes/{id}")
  fixed = if reply.int_at("charges.size") == 0 { 0 } else { reply.int_at("charges.0.fixed") }
  (status, introduced, fixed, reply.int_at("behind_by"))
}

fn expect_conflict(reply: Reply, code: Str) {
  expect reply.status() == 409 and reply.text_at("error") == code
}

test "a change on an earlier base still inherits from a platform that the head has forgotten" {
  with_platforms(["gcc12"], () => {
    ann = issue_token("ann", "contributor")
    adopt([("gcc12", "A")])
    add("gcc14")
    retire("gcc12")
    land("v2", base: "v1", [("gcc14", each("A", ""))])
    expect forget("gcc12").status() == 200
    build("x", base: "v1", [("gcc14", "A")])
    expect verdict_for(ann, "x") == ("behind", "", 0, 1)
    expect bases()
      == `[{"commit":"v2","platforms":["gcc14"],"open":[]},`
        + `{"commit":"v1","platforms":["gcc12"],"open":["x"]}]`
    expect ann.get("/bases").status() == 403
  })
}

test "a change that isn't on the head is never merged, whatever its reports" {
  with_platforms(["linux"], () => {
    adopt([("linux", "AB")])
    land("v2", base: "v1", [("linux", "B")])
    given: List<(Str, Str)> = each([], [("linux", "B")], [("linux", "BC")])
    build("x", base: "v1", given)
    before = (bases(), maintainer().get("/changes/x").body)
    expect_conflict(merge(maintainer(), "x"), "behind")
    expect (bases(), maintainer().get("/changes/x").body) == before
    expect standing("m") == (1, 1, 0, 0)
  })
}

test "only an open change with a base has `behind_by`" {
  with_platforms(["linux"], () => {
    build("rival", base: none, [("linux", "A")])
    expect not maintainer().get("/changes/rival").contains("behind_by")
    adopt([("linux", "A")])
    expect_conflict(open_change(maintainer(), "late", base: none), "wrong_base")
    land("v2", base: "v1", [("linux", "A")])
    build("x", base: "v1", [])
    expect maintainer().get("/changes/x").int_at("behind_by") == 1
    expect maintainer().delete("/changes/x").status() == 204
    for id in ["rival", "v1", "v2", "x"] {
      expect not maintainer().get("/changes/{id}").contains("behind_by")
    }
  })
}

test "changes on earlier bases count toward the 1,000" {
  with_platforms(["linux"], () => {
    adopt([("linux", "A")])
    land("v2", base: "v1", [("linux", "A")])
    for i in 0..1000 {
      build("p{i}", base: if i < 99 { "v1" } else { "v2" }, [])
    }

    for base in ["v1", "v2"] {
      expect_conflict(open_change(maintainer(), "x", base), "too_many_changes")
    }
  })
}
