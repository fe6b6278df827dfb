// Runs the server while merges make new bases, and other changes fall behind.
import server/scenarios { kill, start }
import ./letters { add, adopt, build, forget, land, retire, with_platforms }
import ./scenes { issue_token, maintainer }

with scenarios

fn bases() -> Text { maintainer().get("/bases").json_at("bases") }

test "the adoption makes the first base, which lists its platforms and changes in byte order" {
  with_platforms(["linux", "Mac"], () => {
    build("rival", base: none, [])
    expect issue_token("ci", "builder").get("/bases").body == `{"bases":[]}`
    adopt([("linux", "A"), ("Mac", "A")])
    for id in ["p9", "p10", "Z", "p"] { build(id, base: "v1", []) }
    expect bases() == `[{"commit":"v1","platforms":["Mac","linux"],"open":["Z","p","p10","p9"]}]`
    expect maintainer().get("/changes/rival").text_at("status") == "stale"
  })
}

test "an earlier base has the platforms that it last had as the head" {
  with_platforms(["linux", "vax", "vms"], () => {
    adopt([("linux", "A"), ("vax", "A"), ("vms", "A")])
    retire("vms")
    expect forget("vms").status() == 200
    land("v2", base: "v1", [("linux", "A"), ("vax", "A")])
    retire("vax")
    expect forget("vax").status() == 200
    shown = maintainer().get("/bases")
    expect shown.json_at("bases.0.platforms") == `["linux"]`
    expect shown.json_at("bases.1.platforms") == `["linux","vax"]`
  })
}

test "the latest 20 bases are kept, newest first, and survive a crash" {
  with_platforms(["linux"], () => {
    adopt([("linux", "A")])
    for number in 2..=22 {
      land("v{number}", base: "v{number - 1}", [("linux", "A")])
      expect maintainer().get("/bases").int_at("bases.size") == min(number, 20)
    }

    build("x", base: "v22", [])
    kill()
    start([])
    shown = maintainer().get("/bases")
    for at in 0..20 { expect shown.text_at("bases.{at}.commit") == "v{22 - at}" }
    expect shown.json_at("bases.0.open") == `["x"]`
  })
}
