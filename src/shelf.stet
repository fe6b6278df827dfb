// Finds the warning that is closest to a given one, without comparing it with all of its copies.
import ./clues { Agreement, Clue, ClueKey, shares, Trace }

// Old and current warnings, in groups that share a clue.
pub type Shelf { pub readonly clue: Clue, olds: Side, currents: Side }

// A group's number is the position of its pile, on both sides.
type Side { traces: [Trace], group_of: List<Size?>, piles: List<Pile> }

// Shelves the warnings at these positions. Of two that are equally close, the earlier one here
// wins.
pub fn Shelf.new(
  clue: Clue,
  olds: [Trace],
  old_ats: [Size],
  currents: [Trace],
  current_ats: [Size],
) -> Shelf {
  from olds, currents

  var groups = Map<ClueKey, ()>(), old_side = Side(olds), current_side = Side(currents)
  for at in old_ats {
    old_side.add(at, groups.position_or_insert(clue.key(olds[at]), ()))
  }

  for at in current_ats {
    if groups.position(clue.key(currents[at])) is some(group) { current_side.add(at, group) }
  }

  Shelf { clue, olds: old_side, currents: current_side }
}

// These pass over a warning that `taken_by` has a value for, and may never look at it again.
pub fn Shelf.closest_old(edit self, current_at: Size, taken_by: [Size?]) -> Size? {
  group = try @currents.group_of[current_at]
  @olds.closest(group, @clue, @currents.traces[current_at], taken_by)
}

pub fn Shelf.closest_current(edit self, old_at: Size, taken_by: [Size?]) -> Size? {
  group = try @olds.group_of[old_at]
  @currents.closest(group, @clue, @olds.traces[old_at], taken_by)
}

fn Side.new(traces: [Trace]) -> Side {
  Side { traces, group_of: List.filled(traces.size, none), piles: [] }
}

fn Side.add(edit self, at: Size, group: Size) {
  @piles.grow_to(group + 1, Pile {})
  @piles[group].members.push(at)
  @group_of[at] = group
}

fn Side.closest(edit self, group: Size, clue: Clue, wanted: Trace, taken_by: [Size?]) -> Size? {
  edit pile = @piles.get(group) else return none
  pile.closest(Search { clue, wanted, traces: @traces, taken_by }, Agreement {})
}

type Search { clue: Clue, wanted: read Trace, traces: [Trace], taken_by: [Size?] }

// Warnings that share a clue, and agree with each other for some distance. The members before
// `start` are all taken. A large pile is split by what comes next, when a search first needs that.
type Pile { members: List<Size> = [], start: Size = 0, splits: List<Split> = [] }
type Split { step: Step, parts: Map<u64, Pile> }

// A pile of this size is quicker to go through than to split.
const small_pile = 16

// The whole pile agrees with the wanted warning as far as `so_far`.
fn Pile.closest(edit self, search: Search, so_far: Agreement) -> Size? {
  while @members.get(@start) is some(at) and search.taken_by[at] is not none { @start += 1 }
  if @members.size - @start <= small_pile {
    left = @members[@start..].filter(at => search.taken_by[at] is none)
    return left.max_by(at => search.clue.agreement(search.wanted, search.traces[at]))
  }

  for step in Step.all {
    further = step.after(so_far, search.clue) else continue
    mark = step.mark(search.wanted, so_far) else continue
    split_at = @splits.find_where(split => split.step == step) else {
      @splits.push(split_by(step, so_far, @members[@start..], search.traces))
      @splits.size - 1
    }

    edit part = @splits[split_at].parts.get(mark) else continue
    if part.closest(search, further) is some(at) { return at }
  }

  @members[@start]
}

fn split_by(step: Step, so_far: Agreement, members: [Size], traces: [Trace]) -> Split {
  var parts = Map<u64, Pile>()
  for at in members {
    parts.get_or_insert(step.mark(traces[at], so_far) else continue, Pile {}).members.push(at)
  }

  Split { step, parts }
}

// The ways to agree a little further, with the best first.
type Step = line_above | line_below | line_number

// Returns none if the search has gone on to a later step, which it only does once this one fails.
fn Step.after(self, so_far: Agreement, clue: Clue) -> Agreement? {
  if so_far.is_unmoved { return none }
  match self {
    :line_above if so_far.below == 0 => Agreement { ..so_far, above: so_far.above + 1 }
    :line_below => Agreement { ..so_far, below: so_far.below + 1 }
    :line_number if clue.counts_line() => Agreement { ..so_far, is_unmoved: true }
    else => none
  }
}

// What two warnings need in common to take this step, or none if this one's lines have run out.
fn Step.mark(self, trace: Trace, so_far: Agreement) -> u64? {
  match self {
    :line_above => trace.lines_above.get(so_far.above)
    :line_below => trace.lines_below.get(so_far.below)
    :line_number => u64(trace.line)
  }
}
