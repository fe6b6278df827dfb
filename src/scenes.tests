// Helpers for the tests that run the real server on a simulated network, disk and clock.
import json
import server/scenarios { Reply, TestClient, as_user }

const maintainer_token = "a-long-token-for-the-tests"

pub const settings: List<Text> = ["MAINTAINER_TOKENS=mia:{maintainer_token}"]

pub fn maintainer() -> TestClient {
  as_user("mia").with_header("authorization", "Bearer {maintainer_token}")
}

pub fn issue_token(name: Str, role: Str) -> TestClient {
  body = json.object().put("name", name).put("role", role).finish()
  token = maintainer().post("/tokens", body).text_at("token")
  as_user(name).with_header("authorization", "Bearer {token}")
}

pub fn grant_waiver(name: Str, count: Int, lasting: Duration) -> Reply {
  body =
    json.object().put("count", count).put("expires", Clock.now() + lasting).put("reason", "port")
  maintainer().post("/modules/{name}/waivers", body.finish())
}

// A module's warnings, allowance, room and overdue warnings.
pub fn standing(name: Str) -> (Int, Int, Int, Int) {
  reply = maintainer().get("/modules")
  var at = 0
  while reply.text_at("modules.{at}.name") != name { at += 1 }
  (
    reply.int_at("modules.{at}.warnings"),
    reply.int_at("modules.{at}.allowance"),
    reply.int_at("modules.{at}.room"),
    reply.int_at("modules.{at}.overdue"),
  )
}
