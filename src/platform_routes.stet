// The routes for the platforms that have to report on every change.
import error
import json { Json }
import server/http { Request, Response }
import server/verbs { Verbs }
import ./access { Maintainer }
import ./names { Name }
import ./state { database, Platform, State }

const max_platforms = 16

pub fn add_routes(edit router: http.Router<Text>) { router.write("PUT /platforms/:name", add) }

data PlatformList is Json { platforms: List<Name> }

fn list_of(state: State) -> PlatformList {
  PlatformList { platforms: state.platforms.all().keys() }
}

fn add(caller: Maintainer, request: Request, name: Name) -> Response {
  database.write(request, caller, (state, _) => {
    state.platforms.put(name, Platform {})
    if state.platforms.size() > max_platforms { fail error.conflict(code: "too_many_platforms") }
    http.json_of(200, list_of(state))
  })
}
