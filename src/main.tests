// These tests run the real server on a simulated network, disk and clock.
import json
import server/scenarios { TestClient, anonymous, as_user, kill, start }

with scenarios

const maintainer_token = "a-long-token-for-the-tests"

fn with_server(scene: fn()) {
  scenarios.run(main, settings: ["MAINTAINER_TOKENS=mia:{maintainer_token}"], scene)
}

fn maintainer() -> TestClient {
  as_user("mia").with_header("authorization", "Bearer {maintainer_token}")
}

fn issue_token(name: Str, role: Str) -> TestClient {
  body = json.object().put("name", name).put("role", role).finish()
  token = maintainer().post("/tokens", body).text_at("token")
  as_user(name).with_header("authorization", "Bearer {token}")
}

test "an issued token signs in until it's revoked, and never as a maintainer" {
  with_server(() => {
    holder = issue_token("mia", each("contributor", "builder"))
    expect holder.get("/tokens").status() == 403
    expect maintainer().get("/tokens").text_at("tokens.0.name") == "mia"
    expect maintainer().post("/tokens", `{"name":"mia","role":"builder"}`).status() == 409
    expect maintainer().post("/tokens", `{"name":"bo","role":"maintainer"}`).status() == 400
    expect maintainer().delete("/tokens/mia").status() == 204
    expect holder.get("/tokens").status() == 401
  })
}

test "a maintainer adds platforms, which survive a crash" {
  with_server(() => {
    expect anonymous().put("/platforms/linux", "").status() == 401
    expect maintainer().put("/platforms/linux", "").status() == 200
    kill()
    start([])
    expect maintainer().put("/platforms/mac", "").json_at("platforms") == `["linux","mac"]`
  })
}

test "there are at most 16 platforms" {
  with_server(() => {
    for i in 0..16 {
      expect maintainer().put("/platforms/p{i}", "").status() == 200
    }

    expect maintainer().put("/platforms/p16", "").status() == 409
    expect maintainer().put("/platforms/p0", "").int_at("platforms.size") == 16
  })
}
