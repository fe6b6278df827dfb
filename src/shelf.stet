// Finds the warning that is closest to a given one, without comparing it with all of its copies.
import ./clues { Agreement, agreement, Clue, ClueKey, shares, Trace }

// Old and current warnings, in groups that share a clue.
pub type Shelf { clue: Clue, olds: Side, currents: Side }

// The two were put in the same group.
pub spec fn Shelf.groups(self, current_at: Int, old_at: Int) -> Bool {
  @currents.pile_for.get(current_at) is some(some(pile_at))
    and @olds.piles.get(pile_at) is some(pile)
    and any at in pile.members { at == old_at }
}

pub spec fn Shelf.is_filed(self, clue: Clue, olds: [Trace], currents: [Trace]) -> Bool {
  every at: Int, old_at: Int {
    if @groups(at, old_at) {
      0 <= at < currents.size
        and 0 <= old_at < olds.size
        and shares(clue, olds[old_at], currents[at])
    }
  }
}

// A search for this current warning would consider that old one.
pub spec fn Shelf.offers(self, current_at: Int, old_at: Int) -> Bool {
  @currents.pile_for.get(current_at) is some(some(pile_at)) and @olds.offers(pile_at, old_at)
}

// The searches since `earlier` have only dropped old warnings that are taken.
pub spec fn Shelf.keeps(self, earlier: Shelf, taken_by: [Size?]) -> Bool {
  every at: Int, old_at: Int {
    @groups(at, old_at) == earlier.groups(at, old_at)
      and (@offers(at, old_at)
        or not earlier.offers(at, old_at)
        or taken_by.get(old_at) is not some(none))
  }
}

// `pile_for` says which of the other side's piles has a warning's possible partners.
type Side { traces: [Trace], pile_for: List<Size?>, piles: List<Pile> }

// An old warning that only retired platforms gave can't excuse a current one that only established
// platforms give. Call both kinds *choosy*, since each needs a partner that isn't. Each group has a
// pile of all its warnings, and in the double layout, the next pile has just those that aren't
// choosy. That takes twice the memory, and most changes don't need it.
type Layout = single | double

fn Layout.pile_of(self, group: Size, for_choosy: Bool) -> Int {
  if self is :double { 2 * group + Int(for_choosy) } else { group }
}

spec fn Side.offers(self, pile_at: Int, at: Int) -> Bool {
  @piles.get(pile_at) is some(pile) and pile.offers(at)
}

// Shelves the warnings at these positions, unless they can't move. Of two that are equally close,
// the earlier one here wins.
pub fn Shelf.new(
  clue: Clue,
  olds: [Trace],
  old_ats: [Size],
  currents: [Trace],
  current_ats: [Size],
) -> Shelf {
  from olds, currents
  claim result.is_filed(clue, olds, currents)
  claim every at in current_ats {
    every old_at in old_ats {
      if at < currents.size and old_at < olds.size and shares(clue, olds[old_at], currents[at]) {
        result.offers(at, old_at)
      }
    }
  }

  layout = if olds.any(was => was.is_only_retired) { Layout.double } else { Layout.single }
  var groups = Map<ClueKey, ()>(), old_side = Side(olds), current_side = Side(currents)
  for done, at in old_ats {
    invariant old_side.piles.size == layout.pile_of(groups.size, false)
    invariant every pile_at, pile in old_side.piles {
      pile.start == 0 and every member in pile.members {
        member < olds.size
          and olds[member].anchor.may_move()
          and groups.position(clue.key(olds[member])) is some(group)
          and (pile_at == layout.pile_of(group, false)
            or pile_at == layout.pile_of(group, not olds[member].is_only_retired))
      }
    }

    invariant every old_at in old_ats[..done] {
      old_at < olds.size
        and if olds[old_at].anchor.may_move() {
          groups.position(clue.key(olds[old_at])) is some(group)
            and old_side.offers(layout.pile_of(group, false), old_at)
            and old_side.offers(layout.pile_of(group, not olds[old_at].is_only_retired), old_at)
        }
    }

    if not olds[at].anchor.may_move() { continue }
    group = groups.position_or_insert(clue.key(olds[at]), ())
    old_side.add(at, olds[at].is_only_retired, group, layout)
  }

  for done, at in current_ats {
    // Each current warning so far is in the group that has its key, if there is one.
    invariant every current_at, pile_at in current_side.pile_for {
      if pile_at is not none or current_ats[..done].has(current_at) {
        match groups.position(clue.key(currents[current_at])) {
          none => pile_at is none
          some(group) => pile_at is some(found)
            and found == layout.pile_of(group, currents[current_at].is_only_established)
        }
      }
    }

    if groups.position(clue.key(currents[at])) is some(group) {
      current_side.add(at, currents[at].is_only_established, group, layout)
    }
  }

  Shelf { clue, olds: old_side, currents: current_side }
}

// These pass over a warning that `taken_by` has a value for, and may never look at it again.
pub fn Shelf.closest_old(edit self, current_at: Size, taken_by: [Size?]) -> Size? {
  claim @keeps(old self, taken_by)
  claim if result is some(old_at) { @groups(current_at, old_at) }
  claim every old_at, taker in taken_by {
    if taker is none and (old self).offers(current_at, old_at) { result is not none }
  }

  pile_at = try @currents.pile_for[current_at]
  @olds.closest(pile_at, @currents.traces[current_at], taken_by)
}

pub fn Shelf.closest_current(edit self, old_at: Size, taken_by: [Size?]) -> Size? {
  claim identical(@olds, old @olds) and @currents.pile_for == old @currents.pile_for
  claim if result is some(current_at) { taken_by.get(current_at) is some(none) }

  pile_at = try @olds.pile_for[old_at]
  @currents.closest(pile_at, @olds.traces[old_at], taken_by)
}

fn Side.new(traces: [Trace]) -> Side {
  Side { traces, pile_for: List.filled(traces.size, none), piles: [] }
}

fn Side.add(edit self, at: Size, is_choosy: Bool, group: Size, layout: Layout) {
  (all, for_choosy) = (layout.pile_of(group, false), layout.pile_of(group, true))
  @piles.grow_to(for_choosy + 1, Pile {})
  @piles[all].members.push(at)
  if layout is :double and not is_choosy { @piles[for_choosy].members.push(at) }
  @pile_for[at] = if is_choosy { for_choosy } else { all }
}

fn Side.closest(edit self, pile_at: Size, wanted: Trace, taken_by: [Size?]) -> Size? {
  edit pile = @piles.get(pile_at) else return none
  pile.closest(Search { wanted, traces: @traces, taken_by }, Agreement {})
}

type Search { wanted: read Trace, traces: [Trace], taken_by: [Size?] }

// Warnings that share a clue, and agree with each other for some distance. The members before
// `start` are all taken. A large pile is split by what comes next, when a search first needs that.
type Pile { members: List<Size> = [], start: Size = 0, splits: List<Split> = [] }
  claim every split in @splits { split.is_within(@members) }

type Split { step: Step, parts: Map<u64, Pile> }

spec fn Split.is_within(self, members: [Size]) -> Bool {
  every _, part in @parts {
    every at in part.members { members.has(at) }
  }
}

spec fn Pile.offers(self, at: Int) -> Bool {
  any i in @start..@members.size { @members[i] == at }
}

// A pile of this size is quicker to go through than to split.
const small_pile = 16

// The whole pile agrees with the wanted warning as far as `so_far`.
fn Pile.closest(edit self, search: Search, so_far: Agreement) -> Size? {
  claim @members == old @members
  claim if result is some(at) { @members.has(at) and search.taken_by.get(at) is some(none) }
  claim every at, taker in search.taken_by {
    if taker is none and (old self).offers(at) { @offers(at) and result is not none }
  }

  while @members.get(@start) is some(at) and search.taken_by[at] is not none { @start += 1 }
  if @members.size - @start <= small_pile {
    left = @members[@start..].filter(at => search.taken_by[at] is none)
    return left.max_by(at => agreement(search.wanted, search.traces[at]))
  }

  for step in Step.all {
    further = step.after(so_far) else continue
    mark = step.mark(search.wanted, so_far) else continue
    split_at = @splits.find_where(split => split.step == step) else {
      @splits.push(split_by(step, so_far, @members[@start..], search.traces))
      @splits.size - 1
    }

    edit part = @splits[split_at].parts.get(mark) else continue

    // allow(may-not-terminate): each step uses up one more part of the wanted warning.
    if part.closest(search, further) is some(at) { return at }
  }

  @members[@start]
}

fn split_by(step: Step, so_far: Agreement, members: [Size], traces: [Trace]) -> Split {
  claim result.is_within(members)

  var parts = Map<u64, Pile>()
  for at in members {
    parts.get_or_insert(step.mark(traces[at], so_far) else continue, Pile {}).members.push(at)
  }

  Split { step, parts }
}

// The ways to agree a little further, with the best first.
type Step = line_above | line_below | line_number | wording

// Returns none if the search has gone on to a later step, which it only does once this one fails.
fn Step.after(self, so_far: Agreement) -> Agreement? {
  if so_far.is_worded_alike { return none }
  match self {
    :wording => Agreement { ..so_far, is_worded_alike: true }
    _ if so_far.is_unmoved => none
    :line_above if so_far.below == 0 => Agreement { ..so_far, above: so_far.above + 1 }
    :line_below => Agreement { ..so_far, below: so_far.below + 1 }
    :line_number => Agreement { ..so_far, is_unmoved: true }
    else => none
  }
}

// What two warnings need in common to take this step, or none if this one's lines have run out.
fn Step.mark(self, trace: Trace, so_far: Agreement) -> u64? {
  match self {
    :line_above => trace.lines_above.get(so_far.above)
    :line_below => trace.lines_below.get(so_far.below)
    :line_number => u64(trace.line)
    :wording => trace.wording
  }
}
