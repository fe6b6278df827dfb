// These tests run the real server on a simulated network, disk and clock.
import server/scenarios { TestClient, anonymous, as_user, kill, start }

with scenarios

const maintainer_token = "a-long-token-for-the-tests"

fn with_server(scene: fn()) {
  scenarios.run(main, settings: ["MAINTAINER_TOKENS=mia:{maintainer_token}"], scene)
}

fn maintainer() -> TestClient {
  as_user("mia").with_header("authorization", "Bearer {maintainer_token}")
}

test "a maintainer adds platforms, which survive a crash" {
  with_server(() => {
    expect anonymous().put("/platforms/linux", "").status() == 401
    expect maintainer().put("/platforms/linux", "").status() == 200
    kill()
    start([])
    expect maintainer().put("/platforms/mac", "").json_at("platforms") == `["linux","mac"]`
  })
}

test "there are at most 16 platforms" {
  with_server(() => {
    for i in 0..16 {
      expect maintainer().put("/platforms/p{i}", "").status() == 200
    }

    expect maintainer().put("/platforms/p16", "").status() == 409
    expect maintainer().put("/platforms/p0", "").int_at("platforms.size") == 16
  })
}
