// Who is calling, and what they may do.
import codec
import error
import server/auth
import server/config
import server/http
import server/saved_state { Tx }
import server/verbs
import ./change { Change }
import ./entry { Entry }
import ./names { Name }
import ./state { database, maintainer_rank, Role }
import ./verdict { Verdict }

pub type Maintainer = http.Staff<Text>
pub type Builder = verbs.HasRole<Text, 1>  // A build machine or a maintainer.

// Maintainers' tokens come from a setting, and everyone else's were issued by a maintainer.
pub fn sign_in(maintainers: config.Tokens, request: http.SignInRequest) -> auth.SignIn<Text> {
  if auth.verify_token(request.bearer(), maintainers) is some(proof) {
    return auth.by_proof(proof, maintainer_rank)
  }

  auth.by_hash(request.bearer(), hash => {
    (name, token) =
      database.state().tokens.find(it => it.hash, codec.hex(hash)) else return :unknown
    :found(caller_id(token.role, name), token.role.rank)
  })
}

// The route has tested this already, but the proof of the saved rules only knows the change's role.
pub fn permit_waiver(tx: Tx) {
  if tx.role < maintainer_rank { fail error.forbidden() }
}

// Build machines and maintainers see every change, and a contributor sees only their own.
pub fn may_see(id: Str, rank: Int, change: Change) -> Bool {
  rank >= Role.builder.rank or id == caller_id(:contributor, change.author)
}

// A contributor isn't shown an introduced warning that may not be theirs.
pub fn may_see_warning(rank: Int, found: Verdict, entry: Entry) -> Bool {
  rank >= Role.builder.rank or not found.may_be_old(entry)
}

// The prefix keeps the holder of an issued token apart from a maintainer of the same name.
fn caller_id(role: Role, name: Name) -> Text { "{role.name}:{name}" }
