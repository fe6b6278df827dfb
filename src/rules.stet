// The rules that every change to the stored data has to follow, which `State.rules` applies.
part of state

fn allowance_rules(before: State, after: State, edit tx: Tx) {
  is_maintainer = tx.role >= maintainer_rank
  only_by_waiver = after.modules.all_changes(before.modules, (_, was, now) => {
    rises_only_by_waiver(budget_of(was), budget_of(now), is_maintainer, tx.now)
  })

  kept_only_by_waiver =
    tx.keeps_rule("an allowance rises only by a maintainer's waiver", only_by_waiver)
  proved require kept_only_by_waiver

  within_allowance = after.modules.all_changes(before.modules, (_, was, now) => {
    budget_of(now).warnings <= max(budget_of(was).warnings, budget_of(now).allowance(tx.now))
  })

  kept_within_allowance =
    tx.keeps_rule("warnings are added only within the allowance", within_allowance)
  proved require kept_within_allowance

  no_room_from_fixes = after.modules.all_changes(before.modules, (_, was, now) => {
    budget_of(now).warnings >= budget_of(was).warnings
      or budget_of(now).gains_no_room(budget_of(was), tx.now)
  })

  kept_no_room = tx.keeps_rule("a fix never makes room for a new warning", no_room_from_fixes)
  proved require kept_no_room
}

fn rises_only_by_waiver(was: Budget, now: Budget, is_maintainer: Bool, time: Moment) -> Bool {
  now.limit <= was.limit and (is_maintainer or now.stays_within(was, time))
}

fn settling_rules(before: State, after: State, edit tx: Tx) {
  all_settled = after.changes.all_changes(before.changes, (_, _, change) => {
    some(:merged(found)) = change?.stage else return true
    found.charges.all((name, charge) => {
      (was, now) = (budget_of(before.modules.get(name)), budget_of(after.modules.get(name)))
      follows_charge(was, now, charge, tx.now)
    })
  })

  kept_settled =
    tx.keeps_rule("a merge fits each module's room, and its fixes lower the allowance", all_settled)
  proved require kept_settled

  // The prover can't follow this check's running totals, so it's given the rule in other words.
  all_charged = charges_follow_list(before, after)
  tx.guard_rule("each module is charged with its accepted warnings", all_charged)
  proved require tx.skips_proof
    or every name: Name { after.uncharged(name) == before.uncharged(name) }
}

// A fix that clears an overdue warning lowers nothing, since that warning's place is already gone.
fn follows_charge(was: Budget, now: Budget, charge: Charge, time: Moment) -> Bool {
  charge.introduced <= was.room(time)
    and now.warnings == was.warnings - charge.fixed + charge.introduced
    and now.allowance(time) == was.allowance(time) - max(charge.fixed - was.overdue(time), 0)
    and now.stays_within(was, time)
}

// Each module's count of warnings has moved by as much as its share of the list.
fn charges_follow_list(before: State, after: State) -> Bool {
  var uncharged = Map<Name, Int>()
  _ = after.accepted.all_changes(before.accepted, (_, was, now) => {
    for entry in was else [] { uncharged.get_or_insert(entry.charged_to, 0) -= 1 }
    for entry in now else [] { uncharged.get_or_insert(entry.charged_to, 0) += 1 }
    true
  })

  _ = after.modules.all_changes(before.modules, (name, was, now) => {
    uncharged.get_or_insert(name, 0) -= budget_of(now).warnings - budget_of(was).warnings
    true
  })

  uncharged.all((_, count) => count == 0)
}

fn landing_rules(before: State, after: State, edit tx: Tx) {
  all_built = after.changes.all_changes(before.changes, (id, _, change) => {
    not has_landed(change) or before.is_reported_everywhere(id)
  })

  kept_all_built = tx.keeps_rule(
    "a change lands only once every platform has built it, or built its base and is unchanged",
    all_built,
  )
  proved require kept_all_built

  only_on_head = after.changes.all_changes(before.changes, (_, was, now) => {
    now?.stage is not some(:merged(_))
      or (was?.stage is some(:open(_))
        and was?.base_number == before.bases.head_number
        and after.bases.head_number == before.bases.head_number + 1)
  })

  kept_only_on_head =
    tx.keeps_rule("only a change on the head is merged, and that makes a new base", only_on_head)
  proved require kept_only_on_head

  same_bases = after.changes.all_changes(before.changes, (_, was, now) => {
    was is none or now?.stage is not some(:open(_)) or was?.base_number == now?.base_number
  })

  kept_same_bases = tx.keeps_rule("an open change keeps its base", same_bases)
  proved require kept_same_bases

  none_left_open = after.changes.all_changes(before.changes, (_, _, change) => {
    change?.stage is not some(:adopted) or after.open_changes().is_empty()
  })

  kept_none_open = tx.keeps_rule("the adoption leaves no other change open", none_left_open)
  proved require kept_none_open
}

fn has_landed(change: Change?) -> Bool { change?.stage is some(:adopted | :merged(_)) }

fn State.is_reported_everywhere(self, id: Name) -> Bool {
  @platforms.size() > 0 and @platforms.all().keys().all(platform => {
    @reports.read((id, platform), report => report is :built(_)) == true
      or (@reports.get((id, platform)) is some(:unchanged)
        and @who_may_say_unchanged(id).has(platform))
  })
}

fn list_rules(before: State, after: State, edit tx: Tx) {
  // This check works out which change or platform it was, so again the prover has other words.
  tx.guard_rule(
    "the accepted list changes only when a change lands, or by forgetting",
    explains_list(before, after),
  )

  proved require tx.skips_proof
    or identical(after.accepted, before.accepted)
    or any id: Name { before.is_open(id) and has_landed(after.changes.row(id)) }
    or any platform: Name {
      before.may_forget(platform)
        and is_permutation(listed(after.accepted), survivors(listed(before.accepted), platform))
    }

  // This one is only proved, since a check would have to work out every base's list.
  proved require tx.skips_proof or after.keeps_bases_of(before)
}

fn explains_list(before: State, after: State) -> Bool {
  is_unchanged = after.accepted.all_changes(before.accepted, (_, was, now) => was == now)
  none_landed = after.changes.all_changes(before.changes, (_, was, now) => {
    was?.stage is not some(:open(_)) or not has_landed(now)
  })

  is_unchanged or not none_landed or is_forgetting(before, after)
}

// One platform is gone from the list, it could be forgotten, and nothing else has changed there.
fn is_forgetting(before: State, after: State) -> Bool {
  (was, now) = (accepted.load(before.accepted), accepted.load(after.accepted))
  [gone] = platforms_of(was).difference(platforms_of(now)).keys() else return false
  before.may_forget(gone) and now == take_off(was, gone).0
}

fn platforms_of(entries: [Entry]) -> Set<Name> {
  var platforms = Set<Name>()
  for entry in entries { platforms.extend(entry.platforms) }
  platforms
}
