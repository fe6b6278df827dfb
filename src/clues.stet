// What a warning is recognized by, and what two warnings may have in common.
import ./anchors { Anchor }
import ./warning { LineHash, Warning }

// `above` and `below` are the nearest lines, which say whether a warning may have moved. The lists
// have all the lines, going outward. They and the wording only choose among moves.
pub data Trace {
  signature: Text,
  file: Text,
  line: Int,
  above: Text,
  below: Text,
  lines_above: List<LineHash>,
  lines_below: List<LineHash>,
  wording: u64,
  is_only_retired: Bool = false,      // An accepted warning that only retired platforms gave.
  is_only_established: Bool = false,  // A current one that no newly added platform gives.
  loses_ties: Bool = false,           // A current warning that's just as close is excused first.
  anchor: Anchor = :loose,
}

pub fn trace_of(warning: Warning) -> Trace {
  Trace {
    signature: warning.signature(),
    file: warning.file,
    line: warning.line,
    above: warning.above,
    below: warning.below,
    lines_above: warning.lines_above(),
    lines_below: warning.lines_below(),
    wording: warning.wording_hash(),
  }
}

// What two warnings have in common besides their signature, with the strongest evidence first. The
// order decides which of several alike warnings is shown as the new one.
pub table Clue   | file: Bool | above: Bool | below: Bool {
  file_and_both  | true       | true        | true
  file_and_above | true       | true        | false
  file_and_below | true       | false       | true
  both_sides     | false      | true        | true
  file_only      | true       | false       | false
  above_only     | false      | true        | false
  below_only     | false      | false       | true
}

pub spec fn shares(clue: Clue, was: Trace, now: Trace) -> Bool {
  was.signature == now.signature
    and was.anchor.may_move()
    and not (was.is_only_retired and now.is_only_established)
    and (not clue.file or was.file == now.file)
    and (not clue.above or was.above == now.above)
    and (not clue.below or was.below == now.below)
}

// Two warnings share a clue if they have the same key for it, unless their platforms forbid it.
pub data ClueKey { clue: Clue, signature: Str, file: Str, above: Str, below: Str }

pub fn Clue.key(self, trace: Trace) -> ClueKey {
  ClueKey {
    clue: self,
    signature: trace.signature,
    file: if @file { trace.file } else { "" },
    above: if @above { trace.above } else { "" },
    below: if @below { trace.below } else { "" },
  }
}

// What decides between pairs that share a clue: how many lines agree above, then how many below,
// then the line number, and then the wording. The greater is the closer pair.
pub data Agreement {
  above: Size = 0,
  below: Size = 0,
  is_unmoved: Bool = false,
  is_worded_alike: Bool = false,
}

pub Agreement is Ordered

pub fn agreement(one: Trace, other: Trace) -> Agreement {
  Agreement {
    above: one.lines_above.common_prefix(other.lines_above).size,
    below: one.lines_below.common_prefix(other.lines_below).size,
    is_unmoved: one.line == other.line,
    is_worded_alike: one.wording == other.wording,
  }
}

pub fn strongest_clue(was: Trace, now: Trace) -> Clue? {
  if was.is_only_retired and now.is_only_established { return none }
  Clue.all.first_where(clue => clue.key(was) == clue.key(now))
}

// Scores a move, by its strongest clue and then by its agreement. The greater is the closer pair.
pub fn closeness(was: Trace, now: Trace) -> (Int, Agreement) {
  clue = strongest_clue(was, now) else panic("only moves are scored")
  (-Int(clue), agreement(was, now))
}
