// The routes that show the accepted list and change it.
import json { Json }
import server/http { Request, Response }
import server/verbs { Verbs }
import ./access { Builder, Maintainer }
import ./comparison { Entry }
import ./names { Name }
import ./review
import ./state { database }

// These go through all of the codebase's warnings.
const whole_list = http.Options { cpu: 5s }

pub fn add_routes(edit router: http.Router<Text>) {
  router.with(whole_list, group => {
    group.read("GET /warnings", list_accepted)
    group.write("POST /changes/:id/adopt", adopt)
  })
}

data WarningView {
  file: Text,
  line: Int,
  column: Int?,
  message: Text,
  source: Text,
  platforms: List<Name>,
  charged_to: Name,
}

WarningView is Json { charged_to as "module" }

fn warning_view(entry: Entry) -> WarningView {
  Entry { warning, platforms, charged_to } = entry
  WarningView {
    file: warning.file,
    line: warning.line,
    column: warning.column,
    message: warning.message,
    source: warning.source,
    platforms,
    charged_to,
  }
}

type PageSize = Int where 1 <= it <= 200
data Wanted is http.Query { from: Text = "", limit: PageSize = 50 }

data AcceptedPage { head: Name?, warnings: List<WarningView>, next: Text? }
AcceptedPage is Json { writes_null = true }

// A page has the warnings of up to `limit` files.
fn list_accepted(_: Builder, request: Request, wanted: Wanted) -> AcceptedPage {
  database.read(request, state => {
    page = state.accepted.all().page(wanted.from, wanted.limit, (_, entries) => {
      some(entries.map(entry => warning_view(entry)))
    })

    AcceptedPage {
      head: state.head,
      warnings: page.items.flat_map(views => views),
      next: page.next,
    }
  })
}

fn adopt(caller: Maintainer, request: Request, id: Name) -> Response {
  database.write(request, caller, (state, _) => {
    review.adopt(edit state, id)
    http.empty(204)
  })
}
