// Finds the old warnings among the current ones, wherever they have moved.
import ./pairing { Pairing }
import ./warning { Warning }

// What a warning is recognized by.
pub data Trace { signature: Text, file: Text, line: Int, above: Text, below: Text }

pub fn trace_of(warning: Warning) -> Trace {
  Trace {
    signature: warning.signature(),
    file: warning.file,
    line: warning.line,
    above: warning.above,
    below: warning.below,
  }
}

// Within a file, a warning may move anywhere. In another file it needs the same code above it or
// below it, or else fixing one `int i;` would excuse adding another anywhere in the codebase.
pub spec fn may_have_moved(was: Trace, now: Trace) -> Bool {
  was.signature == now.signature
    and (was.file == now.file or was.above == now.above or was.below == now.below)
}

// What two warnings have in common besides their signature, with the strongest evidence first. The
// order decides which of several alike warnings is shown as the new one.
table Clue       | file: Bool | above: Bool | below: Bool | line: Bool {
  unmoved        | true       | true        | true        | true
  shifted        | true       | true        | true        | false
  file_and_above | true       | true        | false       | false
  file_and_below | true       | false       | true        | false
  both_sides     | false      | true        | true        | false
  file_only      | true       | false       | false       | false
  above_only     | false      | true        | false       | false
  below_only     | false      | false       | true        | false
}

// Two warnings share a clue if they have the same key for it.
fn Clue.key(self, trace: Trace) -> Trace {
  Trace {
    signature: trace.signature,
    file: if @file { trace.file } else { "" },
    line: if @line { trace.line } else { 0 },
    above: if @above { trace.above } else { "" },
    below: if @below { trace.below } else { "" },
  }
}

pub fn pair(olds: [Trace], currents: [Trace]) -> Pairing {
  var pairing = Pairing(olds.size, currents.size)
  for clue in Clue.all { pair_by(clue, olds, currents, edit pairing) }
  pairing
}

// Pairs up the leftover warnings that share this clue, in the order of their lists.
fn pair_by(clue: Clue, olds: [Trace], currents: [Trace], edit pairing: Pairing) {
  var waiting = Map<Trace, List<Size>>()
  for old_at in reverse 0..olds.size {
    if pairing.current_of[old_at] is none {
      waiting.get_or_insert(clue.key(olds[old_at]), []).push(old_at)
    }
  }

  for current_at, current in currents {
    if pairing.old_of[current_at] is not none { continue }
    edit alike = waiting.get(clue.key(current)) else continue
    pairing.link(current_at, alike.pop() else continue)
  }
}
