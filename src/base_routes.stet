// The route that shows what can be built on, and what needs rebuilding.
import json { Json }
import server/http { Request }
import server/verbs { Verbs }
import ./access { Builder }
import ./names { Name }
import ./state { database }

pub fn add_routes(edit router: http.Router<Text>) { router.read("GET /bases", list) }

data BaseView is Json { commit: Name, platforms: List<Name>, open: List<Name> }
data BaseList is Json { bases: List<BaseView> }

fn list(_: Builder, request: Request) -> BaseList {
  database.read(request, state => {
    bases = state.kept_bases().map(((number, base)) => BaseView {
      commit: base.commit,
      platforms: base.platforms,
      open: state.open_changes_on(number),
    })

    BaseList { bases }
  })
}
