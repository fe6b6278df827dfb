// The only route that a contributor may use. It sends just what `change_for` returns, which is what
// privacy.stet is about, so put any new logic there.
import server/http { Request, SignedIn }
import server/verbs { Verbs }
import ./names { Name }
import ./review_routes { whole_list }
import ./state { database }
import ./views { change_for, ChangeView }

pub fn add_routes(edit router: http.Router<Text>) {
  router.with(whole_list, group => group.read("GET /changes/:id", show))
}

fn show(caller: SignedIn<Text>, request: Request, id: Name) -> ChangeView {
  now = Clock.now()
  database.read(request, state => change_for(state, caller.id, caller.role, id, now))
}
