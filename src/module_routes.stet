// The routes for modules and their waivers.
import error
import json { Json }
import server/http { Request, Response }
import server/verbs { Verbs }
import ./access { Builder, Maintainer }
import ./budget { Waiver }
import ./modules { budget_of, Module, Owners }
import ./names { Name }
import ./state { database }
import ./warning { FilePath, Filled, plain_path }

const max_modules = 1000  // Besides `other`, which the adoption adds.
const max_waivers_in_module = 200

pub fn add_routes(edit router: http.Router<Text>) {
  router.read("GET /modules", list)
  router.write("PUT /modules/:name", define)
  router.write("POST /modules/:name/waivers", grant_waiver)
  router.write("DELETE /modules/:name/waivers/:id", remove_waiver)
}

data WaiverView is Json {
  id: Text,
  count: Int,
  expires: Moment,
  expired: Bool,
  reason: Text,
  granted_by: Text,
}

fn waiver_view(waiver: Waiver, now: Moment) -> WaiverView {
  Waiver { id, count, expires, reason, granted_by } = waiver
  WaiverView { id, count, expires, expired: waiver.has_expired(now), reason, granted_by }
}

data ModuleView is Json {
  name: Name,
  paths: List<Text>,
  warnings: Int,
  allowance: Int,
  room: Int,
  overdue: Int,
  waivers: List<WaiverView>,
}

fn module_view(name: Name, entry: Module, now: Moment) -> ModuleView {
  ModuleView {
    name,
    paths: entry.paths,
    warnings: entry.budget.warnings,
    allowance: entry.budget.allowance(now),
    room: entry.budget.room(now),
    overdue: entry.budget.overdue(now),
    waivers: entry.budget.waivers.map(waiver => waiver_view(waiver, now)),
  }
}

data ModuleList is Json { modules: List<ModuleView> }

fn list(_: Builder, request: Request) -> ModuleList {
  now = Clock.now()
  database.read(request, state => {
    rows = state.modules.all().to_list()
    ModuleList { modules: rows.map(((name, entry)) => module_view(name, entry, now)) }
  })
}

type Places = Int where 0 <= it <= 1_000_000
data Definition is Json { paths: List<FilePath>, spare: Places? = none }

fn define(caller: Maintainer, request: Request, name: Name, definition: Definition) -> Response {
  paths = definition.paths.map(path => plain_path(path))
  database.write(request, caller, (state, tx) => {
    owners = Owners(state.modules.all().to_list())
    if paths.any(path => owners.who_lists(path) is some(owner) and owner != name) {
      fail error.conflict("Another module lists one of these paths.", code: "path_taken")
    }

    var budget = budget_of(state.modules.get(name))
    if definition.spare is some(spare) {
      if state.head is not none {
        fail error.conflict("Only a waiver can add room now.", code: "already_adopted")
      }

      budget.limit = spare
    }

    entry = Module { paths, budget }
    state.modules.put(name, entry)
    count = state.modules.size() - Int(state.modules.has(modules.other))
    if count > max_modules { fail error.conflict(code: "too_many_modules") }
    http.json_of(200, module_view(name, entry, tx.now))
  })
}

type WaivedPlaces = Places where it >= 1
type Reason = Filled where it.size <= 2000
data NewWaiver is Json { count: WaivedPlaces, expires: Moment, reason: Reason }

fn grant_waiver(caller: Maintainer, request: Request, name: Name, new: NewWaiver) -> Response {
  database.write(request, caller, (state, tx) => {
    access.permit_waiver(tx)
    var entry = error.found(state.modules.get(name))
    NewWaiver { count, expires, reason } = new
    waiver = Waiver { id: tx.new_id(), count, expires, reason, granted_by: tx.user_id }
    if waiver.has_expired(tx.now) {
      fail error.bad_request("A waiver has to expire in the future.", code: "already_expired")
    }

    if entry.budget.waivers.size >= max_waivers_in_module {
      fail error.conflict("Remove some of this module's waivers first.", code: "too_many_waivers")
    }

    entry.budget.grant(waiver)
    state.modules.put(name, entry)
    http.json_of(201, waiver_view(waiver, tx.now))
  })
}

fn remove_waiver(caller: Maintainer, request: Request, name: Name, id: Str) -> Response {
  database.write(request, caller, (state, _) => {
    var entry = error.found(state.modules.get(name))
    at = error.found(entry.budget.waivers.find_where(waiver => waiver.id == id))
    _ = entry.budget.waivers.remove(at)
    state.modules.put(name, entry)
    http.empty(204)
  })
}
