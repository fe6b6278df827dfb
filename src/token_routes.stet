// The routes by which maintainers let build machines and contributors in.
import codec
import error
import json { Json }
import server/auth
import server/http { Request, Response }
import server/verbs { Verbs }
import ./access { Maintainer }
import ./names { Name }
import ./state { database, Role, Token }

const max_tokens = 10_000

pub fn add_routes(edit router: http.Router<Text>) {
  router.read("GET /tokens", list)
  router.write("POST /tokens", issue)
  router.write("DELETE /tokens/:name", revoke)
}

data Holder is Json { name: Name, role: Role }
data HolderList is Json { tokens: List<Holder> }

fn list(_: Maintainer, request: Request) -> HolderList {
  database.read(request, state => {
    rows = state.tokens.all().to_list()
    HolderList { tokens: rows.map(((name, token)) => Holder { name, role: token.role }) }
  })
}

fn issue(caller: Maintainer, request: Request, holder: Holder) -> Response {
  token = auth.new_token()
  database.write(request, caller, (state, _) => {
    if state.tokens.has(holder.name) { fail error.conflict(code: "name_taken") }
    if state.tokens.size() >= max_tokens { fail error.conflict(code: "too_many_tokens") }
    state.tokens.insert(holder.name, Token { role: holder.role, hash: codec.hex(token.hash) })
    http.json_of(201, holder).with_token("token", token)
  })
}

fn revoke(caller: Maintainer, request: Request, name: Name) -> Response {
  database.write(request, caller, (state, _) => {
    if not state.tokens.has(name) { fail error.not_found() }
    state.tokens.remove(name)
    http.empty(204)
  })
}
