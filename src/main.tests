// These tests run the real server on a simulated network, disk and clock.
import tasks
import server/access_test { Customer }
import server/request_search
import server/scenarios { Reply, TestClient, anonymous, wait }
import server/two_worlds
import ./library { adopt_library, library, old_warnings, set_up_library, unused }
import ./notation { project }
import ./scenes {
  expect_conflict, grant_waiver, issue_token, maintainer, merge, open_change, propose, report,
  standing, with_adopted, with_server,
}
import ./warning { Reported }

with scenarios

test "an issued token signs in until it's revoked, and never as a maintainer" {
  with_server(() => {
    holder = issue_token("mia", each("contributor", "builder"))
    expect holder.get("/tokens").status() == 403
    expect maintainer().get("/tokens").text_at("tokens.0.name") == "mia"
    expect maintainer().post("/tokens", `{"name":"mia","role":"builder"}`).status() == 409
    expect maintainer().post("/tokens", `{"name":"bo","role":"maintainer"}`).status() == 400
    expect maintainer().delete("/tokens/mia").status() == 204
    expect holder.get("/tokens").status() == 401
  })
}

test "there may be 1,000 modules besides `other`, and any can be edited at that limit" {
  with_server(() => {
    ci = set_up_library()
    if each(true, false) { expect define_module("other") == 200 }
    for i in 2..1000 { expect define_module("m{i}") == 200 }
    for is_adopted in [false, true] {
      if is_adopted {
        expect adopt_with(ci, unused("m", "main.c", 1)).status() == 204
      }

      expect define_module("extra") == 409 and define_module("m2") == 200
    }

    expect define_module("other") == 200
  })
}

fn define_module(name: Str) -> Int { maintainer().put("/modules/{name}", `{"paths":[]}`).status() }

test "a path belongs to one module, however it's spelled" {
  with_server(() => {
    expect maintainer().put("/modules/blas", `{"paths":["./src/blas/"],"spare":2}`).status() == 200
    expect maintainer().put("/modules/lu", `{"paths":["src/blas"]}`).text_at("error")
      == "path_taken"
    expect maintainer().put("/modules/lu", `{"paths":["."]}`).status() == 400
    expect maintainer().put("/modules/lu", `{"paths":[],"spare":-1}`).status() == 400
    expect maintainer().put("/modules/blas", `{"paths":["src/blas","blas.h"]}`).status() == 200
    expect standing("blas") == (0, 2, 2, 0)
  })
}

test "a waiver raises an allowance until it expires or is removed" {
  with_server(() => {
    _ = maintainer().put("/modules/blas", `{"paths":["blas"],"spare":1}`)
    expect grant_waiver("blas", 2, lasting: 24h).text_at("granted_by") == "mia"
    id = grant_waiver("blas", 4, lasting: 72h).text_at("id")
    expect standing("blas") == (0, 7, 7, 0)
    wait(24h)
    expect standing("blas") == (0, 5, 5, 0)
    expect maintainer().delete("/modules/blas/waivers/{id}").status() == 204
    expect standing("blas") == (0, 1, 1, 0)

    expect grant_waiver("blas", 1, lasting: -1ms).text_at("error") == "already_expired"
    expect grant_waiver("blas", 0, lasting: 1h).status() == 400
    expect grant_waiver("lu", 1, lasting: 1h).status() == 404
    expect maintainer().post("/modules/blas/waivers", `{"count":1,"reason":"a"}`).status() == 400
  })
}

test "a module has at most 200 waivers" {
  with_adopted(project([("linux", "a.c:10(A)")]), () => {
    ids = List.filled_by(200, _ => grant_waiver("m", 1, lasting: 24h).text_at("id"))
    expect standing("m") == (1, 201, 200, 0)
    expect_conflict(grant_waiver("m", 1, lasting: 24h), "too_many_waivers")
    expect standing("m") == (1, 201, 200, 0)
    expect maintainer().delete("/modules/m/waivers/{ids[0]}").status() == 204
    expect grant_waiver("m", 1, lasting: 24h).status() == 201
  })
}

test "a change's id stands for one commit on one base, for good" {
  with_server(() => {
    ci = set_up_library()
    expect open_change(ci, "v1", base: none).status() == 201
    expect open_change(ci, "v1", base: none).status() == 204
    expect open_change(ci, "v1", base: none, author: "bo").text_at("error") == "id_taken"
    expect open_change(ci, "v2", base: "unknown").text_at("error") == "wrong_base"
    expect ci.delete("/changes/v1").status() == 204
    expect open_change(ci, "v1", base: none).text_at("error") == "id_taken"
    expect report(ci, "v1", "linux", []).text_at("error") == "closed"

    twice = `{"author":"a","commit":"c","renames":[{"from":"a","to":"b"},{"from":"./a","to":"c"}]}`
    expect ci.put("/changes/v3", twice).text_at("error") == "renamed_twice"
  })
}

test "adopting a complete build accepts its warnings, on top of each module's spare places" {
  with_server(() => {
    ci = set_up_library()
    _ = open_change(ci, "v1", base: none)
    _ = report(ci, "v1", "linux", old_warnings())
    expect maintainer().post("/changes/v1/adopt", "").text_at("error") == "incomplete"
    _ = report(ci, "v1", "mac", [unused("i", `blas\dot.c`, 5), unused("m", "main.c", 1)])
    expect ci.post("/changes/v1/adopt", "").status() == 403
    expect maintainer().post("/changes/v1/adopt", "").status() == 204
    expect standing("blas") == (2, 3, 1, 0)
    expect standing("lu") == (1, 1, 0, 0) and standing("other") == (1, 1, 0, 0)

    first = ci.get("/warnings?limit=1")
    expect first.text_at("head") == "v1" and first.int_at("warnings.size") == 2
    expect first.json_at("warnings.0.platforms") == `["linux","mac"]`
    expect ci.get("/warnings?from={first.text_at("next")}").int_at("warnings.size") == 2
  })
}

test "neither a second adoption nor a module's definition can raise an allowance" {
  with_server(() => {
    ci = adopt_library()
    propose(ci, "v2", base: "v1", old_warnings() + [unused("n", "lu/solve.c", 1)])
    expect maintainer().post("/changes/v2/adopt", "").text_at("error") == "already_adopted"
    expect maintainer().put("/modules/lu", `{"paths":["lu"],"spare":9}`).status() == 409
    expect maintainer().put("/modules/qr", `{"paths":["qr"],"spare":9}`).status() == 409
    expect maintainer().put("/modules/qr", `{"paths":["qr"]}`).status() == 200
    expect standing("lu") == (1, 1, 0, 0) and standing("qr") == (0, 0, 0, 0)
  })
}

test "a contributor sees only the warnings that they introduced" {
  with_server(() => {
    ci = adopt_library()
    (ann, bo) = (issue_token("ann", "contributor"), issue_token("bo", "contributor"))
    moved = [unused("i", "blas/level1/dot.c", 80), unused("k", "lu/solve.c", 70)]
    propose(ci, "v2", base: "v1", moved + [unused("n", "blas/axpy.c", 3)])

    seen = ann.get("/changes/v2")
    expect seen.text_at("status") == "passed"
    expect seen.json_at("charges")
      == `[{"module":"blas","introduced":1,"fixed":1,"room":1,"fits":true}]`
    expect seen.int_at("introduced.size") == 1 and seen.text_at("introduced.0.source") == "int n;"
    for old_one in ["'i'", "'j'", "'k'"] {
      expect not seen.contains(old_one) and not ann.get("/changes/v1").contains(old_one)
    }

    expect bo.get("/changes/v2").status() == 404
    expect ann.get("/warnings").status() == 403
  })
}

test "a contributor can't tell that someone else has a change" {
  two_worlds.run(with_server, worlds => {
    ci = adopt_library()
    (ann, bo) = (issue_token("ann", "contributor"), issue_token("bo", "contributor"))
    _ = open_change(ci, "own", base: "v1", author: "bo")
    for platform in ["linux", "mac"] { _ = report(ci, "own", platform, old_warnings()) }
    _ = worlds.secretly(owner: ann, outsiders: [bo, anonymous()], () => {
      propose(ci, "v2", base: "v1", [unused("n", "blas/axpy.c", 3)])
      ann.get("/changes/v2")
    })

    expect merge(bo, "v2").status() == 403 and merge(anonymous(), "v2").status() == 401
    expect status_of(bo, "POST /platforms/vax/forget") == 403
    expect status_of(anonymous(), "POST /platforms/vax/forget") == 401
    worlds.also_get(["/changes/v2", "/changes/own"])
  })
}

test "a contributor can't tell what the accepted warnings say, even one that they fixed" {
  two_worlds.run(with_server, worlds => {
    (ci, ann) = (set_up_library(), issue_token("ann", "contributor"))
    _ = worlds.secretly_either(
      owner: ci,
      outsiders: [ann],
      () => adopt_with(ci, unused("x", "blas/x.c", 1)),
      () => adopt_with(ci, unused("y", "blas/y.c", 2)),
    )

    propose(ci, "v2", base: "v1", old_warnings() + [unused("n", "blas/axpy.c", 3)])
    expect ann.get("/changes/v2").int_at("charges.0.fixed") == 1
    expect merge(ann, "v2").status() == 403 and status_of(ann, "POST /platforms/vax/forget") == 403
    worlds.also_get(["/changes/v1", "/changes/v2", "/warnings"])
  })
}

test "a contributor can't tell what a withheld warning says, even after the merge" {
  two_worlds.run(with_server, worlds => {
    (ci, ann) = (adopt_library(), issue_token("ann", "contributor"))
    _ = maintainer().put("/platforms/aix", "")
    propose(ci, "v2", base: "v1", old_warnings())
    _ = worlds.secretly_either(
      owner: ci,
      outsiders: [ann],
      () => report(ci, "v2", "aix", [unused("x", "blas/x.c", 1)]),
      () => report(ci, "v2", "aix", [unused("y", "blas/y.c", 2)]),
    )

    expect ann.get("/changes/v2").int_at("withheld") == 1
    expect merge(ann, "v2").status() == 403 and status_of(ann, "POST /platforms/vax/forget") == 403
    expect status_of(ann, "DELETE /changes/v2") == 403
    expect merge(ci, "v2").status() == 204
    worlds.also_get(["/changes/v2"])
  })
}

fn adopt_with(ci: TestClient, extra: Reported) -> Reply {
  propose(ci, "v1", base: none, old_warnings() + [extra])
  maintainer().post("/changes/v1/adopt", "")
}

test "a change is refused if any module lacks room, whatever else it fixes" {
  with_server(() => {
    ci = adopt_library()
    propose(ci, "v2", base: "v1", [unused("n", each("lu/solve.c", "unlisted.c"), 3)])
    expect ci.get("/changes/v2").text_at("status") == "refused"
  })
}

test "merged fixes lower the allowance, and a fixed warning that comes back is new" {
  with_server(() => {
    ci = adopt_library()
    propose(ci, "v2", base: "v1", [unused("i", "lu/dot.c", 1)])
    expect standing("blas") == (2, 3, 1, 0)
    expect merge(ci, "v2").status() == 204
    expect merge(ci, "v2").text_at("error") == "closed"
    expect standing("blas") == (1, 2, 1, 0) and standing("lu") == (0, 0, 0, 0)
    expect ci.get("/changes/v2").int_at("charges.1.fixed") == 1
    expect ci.get("/warnings").text_at("warnings.0.file") == "lu/dot.c"

    propose(ci, "v3", base: "v2", old_warnings())
    expect ci.get("/changes/v3").int_at("introduced.size") == 2
    expect merge(ci, "v3").text_at("error") == "over_allowance"
    expect standing("blas") == (1, 2, 1, 0)
  })
}

test "a change can't be merged until every platform has built it, nor in place of an adoption" {
  with_server(() => {
    ci = set_up_library()
    propose(ci, "v1", base: none, old_warnings())
    expect ci.get("/changes/v1").text_at("status") == "ready"
    expect merge(ci, "v1").text_at("error") == "not_adopted"
    _ = maintainer().post("/changes/v1/adopt", "")

    propose(ci, "v2", base: "v1", [])
    _ = maintainer().put("/platforms/windows", "")
    expect merge(ci, "v2").text_at("error") == "incomplete"
    _ = ci.put("/changes/v2/reports/windows", `{"status":"failed"}`)
    expect merge(ci, "v2").text_at("error") == "incomplete"
    expect standing("blas") == (2, 3, 1, 0)
  })
}

test "an expired waiver lets nothing in, and its warnings aren't blamed on later changes" {
  with_server(() => {
    ci = adopt_library()
    waived = old_warnings() + [unused("n", "lu/solve.c", 1)]
    propose(ci, "v2", base: "v1", waived)
    _ = grant_waiver("lu", 2, lasting: 1h)
    expect ci.get("/changes/v2").text_at("status") == "passed"
    wait(1h)
    expect merge(ci, "v2").text_at("error") == "over_allowance"

    _ = grant_waiver("lu", 2, lasting: 1h)
    expect merge(ci, "v2").status() == 204
    expect standing("lu") == (2, 3, 1, 0)
    wait(1h)
    expect standing("lu") == (2, 1, 0, 1)

    propose(ci, "v3", base: "v2", waived)
    expect merge(ci, "v3").status() == 204
    propose(ci, "v4", base: "v3", old_warnings())
    expect merge(ci, "v4").status() == 204
    expect standing("lu") == (1, 1, 0, 0)
  })
}

test "a fix still lowers the allowance after a waiver that nobody used has expired" {
  with_server(() => {
    ci = adopt_library()
    waived = old_warnings() + [unused("n", "lu/solve.c", 1)]
    _ = grant_waiver("lu", 1, lasting: 72h)
    propose(ci, "v2", base: "v1", waived)
    expect merge(ci, "v2").status() == 204

    _ = grant_waiver("lu", 1, lasting: 1h)
    propose(ci, "v3", base: "v2", old_warnings())
    expect merge(ci, "v3").status() == 204
    wait(1h)
    expect standing("lu") == (1, 1, 0, 0)
    propose(ci, "v4", base: "v3", waived)
    expect merge(ci, "v4").text_at("error") == "over_allowance"
  })
}

test "when two changes race for the last place, one is merged and the other has no room" {
  with_server(() => {
    ci = adopt_library()
    for i in 0..2 {
      propose(ci, "c{i}", base: "v1", old_warnings() + [unused("n{i}", "blas/a.c", 1)])
    }

    statuses = simulate(only: [], () => tasks.map_index(2, i => merge(ci, "c{i}").status()))
    expect statuses.has(204) and statuses.has(409)
    ends = [ci.get("/changes/c0").text_at("status"), ci.get("/changes/c1").text_at("status")]
    expect ends.has("merged") and ends.has("refused")
    expect standing("blas") == (3, 3, 0, 0)
  })
}

test "whatever fails, a merge is kept once it's acknowledged, and a retry doesn't count it twice" {
  with_server(() => {
    ci = adopt_library()
    propose(ci, "v2", base: "v1", [unused("i", "blas/dot.c", 5), unused("n", "blas/a.c", 1)])
    retrying = ci.with_header("idempotency-key", "merge-v2")
    first = simulate(() => merge(retrying, "v2"))
    if first.end is :status(204) { expect ci.get("/warnings").text_at("head") == "v2" }
    expect merge(retrying, "v2").status() == 204
    expect standing("blas") == (2, 2, 0, 0) and standing("lu") == (0, 0, 0, 0)
    expect ci.get("/warnings").int_at("warnings.size") == 2
  })
}

test "each route refuses the roles that may not use it" {
  with_server(() => {
    ci = adopt_library()
    ann = issue_token("ann", "contributor")
    for_maintainers = [
      "GET /tokens",
      "POST /tokens",
      "DELETE /tokens/ci",
      "PUT /platforms/vax",
      "DELETE /platforms/mac",
      "POST /platforms/vax/forget",
      "PUT /modules/lu",
      "POST /modules/lu/waivers",
      "DELETE /modules/lu/waivers/1",
      "POST /changes/v1/adopt",
    ]

    for_builders = [
      "GET /platforms",
      "GET /modules",
      "GET /warnings",
      "GET /bases",
      "PUT /changes/v2",
      "DELETE /changes/v1",
      "PUT /changes/v1/reports/mac",
      "POST /changes/v1/merge",
    ]

    for route in for_maintainers { expect status_of(ci, route) == 403 }
    for route in for_maintainers[..] + for_builders {
      expect status_of(ann, route) == 403 and status_of(anonymous(), route) == 401
    }

    expect status_of(anonymous(), "GET /changes/v1") == 401
  })
}

fn status_of(client: TestClient, route: Str) -> Int {
  (method, path) = route.cut(' ')
  client.call(method, path else panic("a route has a path"), "").status()
}

fn customer(contributor: TestClient, ci: TestClient) -> Customer {
  Customer {
    people: [contributor],
    staff: [maintainer(), ci],
    staff_only: [
      "/tokens/*",
      "/platforms/*",
      "/modules/*",
      "/warnings",
      "/bases",
      "PUT POST DELETE /changes/*",
    ],
  }
}

// Takes one contributor through a waiver, a merge and a change that is still open. The head keeps
// its name, since looking it up would show one set-up another's warnings, as staff may see them.
fn set_up_contributor(name: Str) -> Customer {
  (contributor, ci) = (issue_token(name, "contributor"), issue_token("ci-{name}", "builder"))
  _ = grant_waiver("lu", 2, lasting: 24h)
  for id in ["{name}-merged", "{name}-open"] {
    _ = open_change(ci, id, base: "v1", author: name)
    expect scenes.say_unchanged(ci, id, "mac").status() == 204
    warnings = old_warnings() + [unused(id, "lu/solve.c", 1)]
    for platform in ["linux", "mac"] { _ = report(ci, id, platform, warnings) }
    if id.ends_with("merged") {
      expect ci.post("/changes/{id}/merge", `{"commit":"v1"}`).status() == 204
    }

    expect contributor.get("/changes/{id}").status() == 200
  }

  customer(contributor, ci)
}

// Stops short of the adoption, so that spare places can still be set, and two changes are ready.
fn set_up_before_adoption(name: Str) -> Customer {
  (contributor, ci) = (issue_token(name, "contributor"), issue_token("ci-{name}", "builder"))
  expect maintainer().put("/platforms/linux", "").status() == 200
  expect maintainer().put("/modules/blas", `{"paths":["blas"],"spare":1}`).status() == 200
  _ = grant_waiver("blas", 2, lasting: 24h)
  for id in ["{name}-first", "{name}-rival"] {
    renames = `"renames":[{"from":"blas/old.c","to":"blas/dot.c"}]`
    _ = ci.put("/changes/{id}", "\{\"author\":\"{name}\",\"commit\":\"{id}\",{renames}}")
    _ = report(ci, id, "linux", old_warnings())
    expect contributor.get("/changes/{id}").text_at("status") == "ready"
  }

  customer(contributor, ci)
}

// This one can't get `spare` to work, since it starts after the adoption. The next one does.
test "each route keeps contributors apart" {
  set_time_limit(5m)
  access_test.run(scene => with_adopted(library(), scene), set_up_contributor)
}

// Both customers share a server, so neither set-up may adopt its list.
test "each route keeps contributors apart before the adoption" {
  set_time_limit(5m)
  access_test.run(with_server, set_up_before_adoption, [
    :untested("POST /changes/:id/adopt"),
    :untested("POST /changes/:id/merge"),
    :untested("POST /platforms/:name/forget"),
  ])
}

// These send thousands of generated requests, and fail if one breaks a rule, panics or gets a 500.
// A route in `except` is still tried, but it's the other search that gets it to save.
test "no sequence of requests breaks a rule" (seed: request_search.Seed) {
  request_search.run(scene => with_adopted(library(), scene), seed, set_up_contributor, except: [
    "POST /changes/:id/adopt",
  ])
}

test "no sequence of requests breaks a rule around the adoption" (seed: request_search.Seed) {
  request_search.run(
    with_server,
    seed,
    set_up_before_adoption,
    except: ["POST /changes/:id/merge", "POST /platforms/:name/forget"],
    requests: 200,
  )
}
