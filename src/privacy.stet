// Proves that a contributor learns nothing of other people's changes. Nothing calls this code.
import error
import ./change { Change }
import ./names { Name }
import ./state { Role, State }
import ./survey { Report }
import ./views { change_for, ChangeView }

type Outcome = shown(ChangeView) | refused(error.Error)

fn outcome_for(state: State, contributor: Name, id: Name, now: Moment) -> Outcome {
  view = change_for(
    state,
    "contributor:{contributor}",
    Role.contributor.rank,
    id,
    now,
  ) catch refusal {
    return :refused(refusal)
  }

  :shown(view)
}

// Adding, editing or removing someone else's change makes no difference to any reply or refusal.
pub fn others_change_is_hidden(
  edit state: State,
  contributor: Name,
  asked_id: Name,
  now: Moment,
  id: Name,
  replacement: Change?,
) -> ProofOnly<Bool> fails nothing {
  claim result

  if state.changes.get(id)?.author == contributor or replacement?.author == contributor {
    return proof_only(true)
  }

  before = outcome_for(state, contributor, asked_id, now)
  if replacement is some(change) { state.changes.put(id, change) } else { state.changes.remove(id) }
  after = outcome_for(state, contributor, asked_id, now)
  proof_only(identical(before, after))
}

// Nor does any report on it.
pub fn others_report_is_hidden(
  edit state: State,
  contributor: Name,
  asked_id: Name,
  now: Moment,
  id: Name,
  platform: Name,
  replacement: Report?,
) -> ProofOnly<Bool> fails nothing {
  claim result

  if state.changes.get(id)?.author == contributor { return proof_only(true) }
  before = outcome_for(state, contributor, asked_id, now)
  if replacement is some(report) {
    state.reports.put((id, platform), report)
  } else {
    state.reports.remove((id, platform))
  }

  after = outcome_for(state, contributor, asked_id, now)
  proof_only(identical(before, after))
}
