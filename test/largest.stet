// Runs the largest change that the limits allow through the built server: 16 platforms with 12,500
// warnings each, no two of them alike, with nearly 32 MiB of text and ten lines on each side. Then
// it renames every file, fixes one warning, checks that the merge outlasts a kill, and forgets a
// platform, while a change stays open on the first base. Last, it moves every warning into one
// file, which nearly fills one of the store's rows, and then fixes them all.
import exec
import json { Json }
import settings
import web

const platform_count = 16
const warnings_each = 12_500
const one_file = "solvers.c"
const token: Literal = "a-long-token-for-the-script"

data Warning is Json {
  file: Text,
  line: Int,
  message: Text,
  source: Text,
  before: List<Text>,
  after: List<Text>,
}

data Build is Json { status: Text, warnings: List<Warning> }
data Standing is Json { warnings: Int, allowance: Int }
data Modules is Json { modules: List<Standing> }
data Change is Json { status: Text, introduced: List<json.Tree> }

// Starts the server, and waits until it says that it's ready.
fn start() -> exec.Child {
  program = settings.program("PROGRAM") else panic("PROGRAM isn't set")
  options = exec.Start {
    output: :pipe,
    error: :inherit,
    settings: [exec.EnvVar { name: "MAINTAINER_TOKENS", value: "mia:{token}" }],
    overrides: exec.any_environment(),
  }

  :started(server) = exec.start(program, options) else panic("the server didn't start")
  if Exec.stream(server, :output)?.next() is none { panic("the server didn't start") }
  server
}

fn send(api: web.Client, method: Literal, path: Url, body: Str, expected_status: Int) {
  result = api.send(path, web.Request { method, body: :bytes("application/json", body) })
  :response(response) = result else panic("{method} got no response")
  if response.status != expected_status { panic("{method} got {response.status}") }
}

fn build(platform: Int, folder: Str, count: Size) -> Text {
  further = List.filled_by(8, at => "  work[{at}] = scale * matrix[rows * {at} + column];")
  warnings = List.filled_by(count, i => Warning {
    file: if folder == one_file { one_file } else { "{folder}/solver{i / 20}.c" },
    line: if folder == one_file { i } else { i % 20 * 9 + folder.size },
    message: "conversion may change the value of 'n{i % 50}' [-Wcheck{platform}]",
    source: "  int n{i % 50} = count(matrix, rows);",
    before: further + ["  double sum{i} = 0.0;", "  check(matrix);"],
    after: ["  for (i = 0; i < n; i++)", "    sum{i} += x[i];"] + further,
  })

  json.encode(Build { status: "built", warnings })
}

// Nearly 16 MiB of the shortest lines, which take the most memory for their size.
fn build_of_short_lines() -> Text {
  lines = List<Text>.filled(10, ";")
  warning = Warning { file: "a", line: 1, message: "m", source: "", before: lines, after: lines }
  json.encode(Build { status: "built", warnings: List.filled(112_000, warning) })
}

fn report_everywhere(api: web.Client, id: Str, folder: Str, count: Size = warnings_each) {
  for platform in 0..platform_count {
    send(api, "PUT", "/changes/{id}/reports/p{platform}", build(platform, folder, count), 204)
  }
}

fn say_unchanged(api: web.Client, id: Str, platform: Int) {
  send(api, "PUT", "/changes/{id}/reports/p{platform}", `{"status":"unchanged"}`, 204)
}

fn main() {
  url = settings.url("URL") else panic("URL isn't set")
  api = web.Client { site: web.site(url), auth: web.bearer_from_secret(token, url), timeout: 60s }
  var server = start()
  for platform in 0..platform_count { send(api, "PUT", "/platforms/p{platform}", "", 200) }

  send(api, "PUT", "/changes/v1", `{"author":"ann","commit":"v1"}`, 201)
  send(api, "PUT", "/changes/v1/reports/p0", build_of_short_lines(), 204)
  report_everywhere(api, "v1", "src")
  send(api, "PUT", "/changes/v1/reports/p0", build(0, "src", warnings_each + 1), 413)
  send(api, "POST", "/changes/v1/adopt", "", 204)

  send(api, "PUT", "/changes/v2", `{"author":"ann","base":"v1","commit":"v2"}`, 201)
  report_everywhere(api, "v2", "lib/dense")
  send(api, "PUT", "/changes/v2/reports/p0", build(0, "lib/dense", warnings_each - 1), 204)
  if api.get_json<Change>("/changes/v2") != (Change { status: "passed", introduced: [] }) {
    panic("a moved warning was counted as new")
  }

  send(api, "PUT", "/changes/x", `{"author":"ann","base":"v1","commit":"x"}`, 201)
  report_everywhere(api, "x", "src")
  send(api, "POST", "/changes/v2/merge", `{"commit":"v2"}`, 204)
  _ = exec.stop(server, :kill, 0s)
  server = start()
  left = platform_count * warnings_each - 1
  if api.get_json<Modules>("/modules").modules != [Standing { warnings: left, allowance: left }] {
    panic("the merge is lost")
  }

  send(api, "DELETE", "/platforms/p1", "", 204)
  send(api, "POST", "/platforms/p1/forget", "", 200)
  rest = left - warnings_each
  if api.get_json<Modules>("/modules").modules != [Standing { warnings: rest, allowance: rest }] {
    panic("the platform's warnings weren't settled")
  }

  send(api, "PUT", "/platforms/p1", "", 200)
  send(api, "PUT", "/changes/x/reports/p1", build(1, "src", warnings_each), 204)
  if api.get_json<Change>("/changes/x") != (Change { status: "behind", introduced: [] }) {
    panic("the first base has lost a warning")
  }

  // One platform shifts its lines, and the others skip their builds.
  for platform in 1..platform_count { say_unchanged(api, "x", platform) }
  send(api, "PUT", "/changes/x/reports/p0", build(0, "./src", warnings_each), 204)
  if api.get_json<Change>("/changes/x") != (Change { status: "behind", introduced: [] }) {
    panic("a skipped build made a warning new")
  }

  // They add nothing toward the limit, which refused this report on v1.
  send(api, "PUT", "/changes/x/reports/p0", build(0, "src", warnings_each + 1), 204)

  waiver = json.object().put("count", 20_000).put("expires", Clock.now() + 1h).put("reason", "p1")
  send(api, "POST", "/modules/other/waivers", waiver.finish(), 201)
  for (id, count) in [("v3", warnings_each), ("v4", 0)] {
    send(api, "PUT", "/changes/{id}", `{"author":"ann","base":"v2","commit":"v2"}`, 201)
    report_everywhere(api, id, one_file, count)
    send(api, "POST", "/changes/{id}/merge", `{"commit":"v2"}`, 204)
  }

  if exec.stop(server, :term, 10s) is not :exited(0) { panic("the server didn't stop cleanly") }
}
