// The routes that show the accepted list, and that change it.
import json { Json }
import server/http { Request, Response }
import server/verbs { Verbs }
import ./access { Builder, Maintainer }
import ./forgetting
import ./landing
import ./names { Name }
import ./state { database }
import ./views { warning_view, WarningView }

// These go through all of the codebase's warnings.
pub const whole_list = http.Options { cpu: 20s, memory: 2 << 30 }

// These also keep the warnings that they replace, for the earlier bases.
const two_lists = http.Options { cpu: 30s, memory: 3 << 30 }

pub fn add_routes(edit router: http.Router<Text>) {
  router.with(whole_list, group => {
    group.read("GET /warnings", list_accepted)
    group.write("POST /changes/:id/adopt", adopt)
  })

  router.with(two_lists, group => {
    group.write("POST /changes/:id/merge", merge)
    group.write("POST /platforms/:name/forget", forget)
  })
}

type PageSize = Int where 1 <= it <= 200
data Wanted is http.Query { from: Text = "", limit: PageSize = 50 }

data AcceptedPage { head: Name?, warnings: List<WarningView>, next: Text? }
AcceptedPage is Json { writes_null = true }

// A page has the warnings of up to `limit` files.
fn list_accepted(_: Builder, request: Request, wanted: Wanted) -> AcceptedPage {
  database.read(request, state => {
    page = state.accepted.all().page(wanted.from, wanted.limit, (_, entries) => {
      some(entries.map(entry => warning_view(entry)))
    })

    AcceptedPage {
      head: state.head,
      warnings: page.items.flat_map(views => views),
      next: page.next,
    }
  })
}

fn adopt(caller: Maintainer, request: Request, id: Name) -> Response {
  database.write(request, caller, (state, _) => {
    landing.adopt(edit state, id)
    http.empty(204)
  })
}

data Landing is Json { commit: Name }

fn merge(builder: Builder, request: Request, id: Name, merged: Landing) -> Response {
  database.write(request, builder.caller, (state, tx) => {
    landing.merge(edit state, id, merged.commit, tx.now)
    http.empty(204)
  })
}

data Forgotten is Json { removed: Int }

fn forget(caller: Maintainer, request: Request, name: Name) -> Response {
  database.write(request, caller, (state, tx) => {
    http.json_of(200, Forgotten { removed: forgetting.forget(edit state, name, tx.now) })
  })
}
