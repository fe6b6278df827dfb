// Finds the warning that is closest to a given one, without comparing it with all of its copies.
import ./clues { Agreement, Clue, ClueKey, shares, Trace }

// Some of the warnings in `traces`, by their positions there.
pub type Shelf {
  pub readonly clues: List<Clue>,
  pub readonly traces: [Trace],
  pub readonly is_left: List<Bool>,
  piles: Map<ClueKey, Pile>,
}

pub fn Shelf.new(take clues: List<Clue>, traces: [Trace]) -> Shelf {
  Shelf { clues, traces, is_left: List.filled(traces.size, false), piles: Map() }
}

pub fn Shelf.add(edit self, at: Size) {
  for clue in @clues { @piles.get_or_insert(clue.key(@traces[at]), Pile {}).add(at) }
  @is_left[at] = true
}

pub fn Shelf.remove(edit self, at: Size) { @is_left[at] = false }

// Goes by the first of the shelf's clues that any warning shares, then by agreement, and then by
// which was added first.
pub fn Shelf.closest_to(edit self, wanted: Trace) -> Size? {
  for clue in @clues {
    edit pile = @piles.get(clue.key(wanted)) else continue
    search = Search { clue, wanted, traces: @traces, is_left: @is_left }
    if pile.closest(search, Agreement {}) is some(at) { return at }
  }

  none
}

pub fn Shelf.take_closest(edit self, wanted: Trace) -> Size? {
  at = try @closest_to(wanted)
  @remove(at)
  at
}

type Search { clue: Clue, wanted: read Trace, traces: [Trace], is_left: [Bool] }

// Warnings that share a clue, and agree with each other for some distance. None is left of the
// members before `start`. A large pile is split by what comes next, the first time that a search
// asks.
type Pile { members: List<Size> = [], start: Size = 0, splits: List<Split> = [] }
type Split { step: Step, parts: Map<u64, Pile> }

fn Pile.add(edit self, at: Size) {
  @members.push(at)
  @splits.clear()
}

// A pile of this size is quicker to go through than to split.
const small_pile = 16

// The whole pile agrees with the wanted warning as far as `so_far`.
fn Pile.closest(edit self, search: Search, so_far: Agreement) -> Size? {
  while @members.get(@start) is some(at) and not search.is_left[at] { @start += 1 }
  if @members.size - @start <= small_pile {
    left = @members[@start..].filter(at => search.is_left[at])
    return left.max_by(at => search.clue.agreement(search.wanted, search.traces[at]))
  }

  for step in Step.all {
    further = step.after(so_far, search.clue) else continue
    mark = step.mark(search.wanted, so_far) else continue
    split_at = @splits.find_where(split => split.step == step) else {
      @splits.push(split_by(step, so_far, @members[@start..], search.traces))
      @splits.size - 1
    }

    edit part = @splits[split_at].parts.get(mark) else continue
    if part.closest(search, further) is some(at) { return at }
  }

  @members[@start]
}

fn split_by(step: Step, so_far: Agreement, members: [Size], traces: [Trace]) -> Split {
  var parts = Map<u64, Pile>()
  for at in members {
    parts.get_or_insert(step.mark(traces[at], so_far) else continue, Pile {}).add(at)
  }

  Split { step, parts }
}

// The ways to agree a little further, with the best first.
type Step = line_above | line_below | line_number

// Returns none if the search has gone on to a later step, which it only does once this one fails.
fn Step.after(self, so_far: Agreement, clue: Clue) -> Agreement? {
  if so_far.is_unmoved { return none }
  match self {
    :line_above if so_far.below == 0 => Agreement { ..so_far, above: so_far.above + 1 }
    :line_below => Agreement { ..so_far, below: so_far.below + 1 }
    :line_number if clue.counts_line() => Agreement { ..so_far, is_unmoved: true }
    else => none
  }
}

// What two warnings need in common to take this step, or none if this one's lines have run out.
fn Step.mark(self, trace: Trace, so_far: Agreement) -> u64? {
  match self {
    :line_above => trace.lines_above.get(so_far.above)
    :line_below => trace.lines_below.get(so_far.below)
    :line_number => u64(trace.line)
  }
}
