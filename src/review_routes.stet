// The routes that show verdicts and the accepted list, and that change that list.
import error
import json { Json }
import server/http { Request, Response, SignedIn }
import server/verbs { Verbs }
import ./access { Builder, Maintainer }
import ./names { Name }
import ./review
import ./state { database }
import ./views { change_view, ChangeView, warning_view, WarningView }

// These go through all of the codebase's warnings.
const whole_list = http.Options { cpu: 20s, memory: 2 << 30 }

pub fn add_routes(edit router: http.Router<Text>) {
  router.with(whole_list, group => {
    group.read("GET /warnings", list_accepted)
    group.read("GET /changes/:id", show)
    group.write("POST /changes/:id/adopt", adopt)
    group.write("POST /changes/:id/merge", merge)
  })
}

type PageSize = Int where 1 <= it <= 200
data Wanted is http.Query { from: Text = "", limit: PageSize = 50 }

data AcceptedPage { head: Name?, warnings: List<WarningView>, next: Text? }
AcceptedPage is Json { writes_null = true }

// A page has the warnings of up to `limit` files.
fn list_accepted(_: Builder, request: Request, wanted: Wanted) -> AcceptedPage {
  database.read(request, state => {
    page = state.accepted.all().page(wanted.from, wanted.limit, (_, entries) => {
      some(entries.map(entry => warning_view(entry)))
    })

    AcceptedPage {
      head: state.head,
      warnings: page.items.flat_map(views => views),
      next: page.next,
    }
  })
}

// Someone else's change gets 404, as if it didn't exist.
fn show(caller: SignedIn<Text>, request: Request, id: Name) -> ChangeView {
  now = Clock.now()
  database.read(request, state => {
    change = error.found(state.changes.get(id))
    if not access.may_see(caller.id, caller.role, change) { fail error.not_found() }
    change_view(state, id, change, now)
  })
}

fn adopt(caller: Maintainer, request: Request, id: Name) -> Response {
  database.write(request, caller, (state, _) => {
    review.adopt(edit state, id)
    http.empty(204)
  })
}

data Landing is Json { commit: Name }

fn merge(builder: Builder, request: Request, id: Name, landing: Landing) -> Response {
  database.write(request, builder.caller, (state, tx) => {
    review.merge(edit state, id, landing.commit, tx.now)
    http.empty(204)
  })
}
