// The routes for the platforms that have to report on every change.
import error
import json { Json }
import server/http { Request, Response }
import server/verbs { Verbs }
import ./access { Builder, Maintainer }
import ./names { Name }
import ./state { database, Platform, State }

const max_platforms = 16

pub fn add_routes(edit router: http.Router<Text>) {
  router.read("GET /platforms", list)
  router.write("PUT /platforms/:name", add)
  router.write("DELETE /platforms/:name", retire)
}

data PlatformList is Json { platforms: List<Name> }

fn list_of(state: State) -> PlatformList {
  PlatformList { platforms: state.platforms.all().keys() }
}

fn list(_: Builder, request: Request) -> PlatformList {
  database.read(request, state => list_of(state))
}

fn add(caller: Maintainer, request: Request, name: Name) -> Response {
  database.write(request, caller, (state, _) => {
    state.platforms.put(name, Platform {})
    if state.platforms.size() > max_platforms { fail error.conflict(code: "too_many_platforms") }
    http.json_of(200, list_of(state))
  })
}

// Changes stop waiting for the platform, and its accepted warnings stay on the list.
fn retire(caller: Maintainer, request: Request, name: Name) -> Response {
  database.write(request, caller, (state, _) => {
    if not state.platforms.has(name) { fail error.not_found() }
    state.platforms.remove(name)
    for id in state.open_changes() { state.reports.remove((id, name)) }
    http.empty(204)
  })
}
