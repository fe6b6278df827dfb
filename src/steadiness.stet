// Proves that a merge alters no other change's warnings. Nothing calls this code.
part of landing

// While a change stays open, it introduces the same warnings, has the same ones withheld, and is
// credited with as many fixes in each module.
pub fn others_verdict_is_steady(
  edit state: State,
  id: Name,
  merged_id: Name,
  commit: Name,
  now: Moment,
) -> ProofOnly<Bool> fails nothing {
  claim result

  change = state.changes.get(id) else return proof_only(true)
  :open(renames) = change.stage else return proof_only(true)
  number = change.base_number
  if not (0 <= state.bases.head_number - number < max_bases) { return proof_only(true) }

  before = copy state
  merge(edit state, merged_id, commit, now) catch _ { return proof_only(identical(state, before)) }
  if state.changes.get(id)?.stage is not some(:open(_)) { return proof_only(true) }

  // It still has its base and its renames, so this is the verdict that it now gets.
  prove identical(state.changes.row(id), some(change))
  judge_both(before, state, id, number, renames, now)
}

spec fn have_same_warnings(one: Verdict?, other: Verdict?) -> Bool {
  was = one else return other is none
  now = other else return false
  now.introduced == was.introduced
    and every entry in now.introduced { now.may_be_old(entry) == was.may_be_old(entry) }
    and every name: Name {
      (now.charges.get(name)?.fixed else 0) == (was.charges.get(name)?.fixed else 0)
    }
}

fn judge_both(
  before: State,
  after: State,
  id: Name,
  number: Size,
  renames: Map<Text, Text>,
  now: Moment,
) -> ProofOnly<Bool> {
  proved require after.keeps_bases_of(before), after.bases.is_earlier(number)
  proved require is_untouched(before, after, id), identical(after.platforms, before.platforms)
  proved require paths_in(after.modules) == paths_in(before.modules)
  proved require before.changes.row(id)?.base_number == number
  claim result

  (one, other) =
    (verdict_on(before, id, number, renames, now), verdict_on(after, id, number, renames, now))

  // These calls repeat a verdict's steps, so that the proof can compare them one at a time.
  (survey_before, survey_after) = (survey_of(before, id), survey_of(after, id))
  (allowed_before, allowed_after) =
    (before.who_may_say_unchanged(id), after.who_may_say_unchanged(id))
  prove allowed_before == allowed_after
  prove identical(survey_before, survey_after)
  if survey_before is some(found) {
    (list_before, list_after) = (before.list_on(number), after.list_on(number))
    proof accepted.same_rows_make_one_list(list_before, list_after)
    (built_before, built_after) = (before.built(number), after.built(number))
    prove built_before == built_after  // So the same platforms are newly added.
    (owners_before, owners_after) =
      (Owners(before.modules.all().to_list()), Owners(after.modules.all().to_list()))
    prove identical(owners_before, owners_after)
    (compared_before, compared_after) =
      (compare(before, number, renames, found), compare(after, number, renames, found))
    prove compared_before == compared_after  // Even the fixed warnings are the same ones.
    prove one is some(was) and is_judged_from(was, compared_before, built_before)
    prove other is some(later) and is_judged_from(later, compared_after, built_after)
  }

  proof_only(have_same_warnings(one, other))
}
