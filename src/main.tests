// These tests run the real server on a simulated network, disk and clock.
import server/scenarios { anonymous, kill, start, wait }
import ./scenes { grant_waiver, issue_token, maintainer, standing }

with scenarios

fn with_server(scene: fn()) { scenarios.run(main, settings: scenes.settings, scene) }

test "an issued token signs in until it's revoked, and never as a maintainer" {
  with_server(() => {
    holder = issue_token("mia", each("contributor", "builder"))
    expect holder.get("/tokens").status() == 403
    expect maintainer().get("/tokens").text_at("tokens.0.name") == "mia"
    expect maintainer().post("/tokens", `{"name":"mia","role":"builder"}`).status() == 409
    expect maintainer().post("/tokens", `{"name":"bo","role":"maintainer"}`).status() == 400
    expect maintainer().delete("/tokens/mia").status() == 204
    expect holder.get("/tokens").status() == 401
  })
}

test "a maintainer adds platforms, which survive a crash" {
  with_server(() => {
    expect anonymous().put("/platforms/linux", "").status() == 401
    expect maintainer().put("/platforms/linux", "").status() == 200
    kill()
    start([])
    expect maintainer().put("/platforms/mac", "").json_at("platforms") == `["linux","mac"]`
  })
}

test "there are at most 16 platforms" {
  with_server(() => {
    for i in 0..16 {
      expect maintainer().put("/platforms/p{i}", "").status() == 200
    }

    expect maintainer().put("/platforms/p16", "").status() == 409
    expect maintainer().put("/platforms/p0", "").int_at("platforms.size") == 16
  })
}

test "a path belongs to one module, however it's spelled" {
  with_server(() => {
    expect maintainer().put("/modules/blas", `{"paths":["./src/blas/"],"spare":2}`).status() == 200
    expect maintainer().put("/modules/lu", `{"paths":["src/blas"]}`).text_at("error")
      == "path_taken"
    expect maintainer().put("/modules/lu", `{"paths":["."]}`).status() == 400
    expect maintainer().put("/modules/lu", `{"paths":[],"spare":-1}`).status() == 400
    expect maintainer().put("/modules/blas", `{"paths":["src/blas","blas.h"]}`).status() == 200
    expect standing("blas") == (0, 2, 2, 0)
  })
}

test "a waiver raises an allowance until it expires or is removed" {
  with_server(() => {
    _ = maintainer().put("/modules/blas", `{"paths":["blas"],"spare":1}`)
    expect grant_waiver("blas", 2, lasting: 24h).text_at("granted_by") == "mia"
    id = grant_waiver("blas", 4, lasting: 72h).text_at("id")
    expect standing("blas") == (0, 7, 7, 0)
    wait(24h)
    expect standing("blas") == (0, 5, 5, 0)
    expect maintainer().delete("/modules/blas/waivers/{id}").status() == 204
    expect standing("blas") == (0, 1, 1, 0)

    expect grant_waiver("blas", 1, lasting: -1ms).text_at("error") == "already_expired"
    expect grant_waiver("blas", 0, lasting: 1h).status() == 400
    expect grant_waiver("lu", 1, lasting: 1h).status() == 404
    expect maintainer().post("/modules/blas/waivers", `{"count":1,"reason":"a"}`).status() == 400
  })
}
