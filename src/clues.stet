// What a warning is recognized by, and what two warnings may have in common.
import ./warning { Warning }

pub data Trace { signature: Text, file: Text, line: Int, above: Text, below: Text }

pub fn trace_of(warning: Warning) -> Trace {
  Trace {
    signature: warning.signature(),
    file: warning.file,
    line: warning.line,
    above: warning.above,
    below: warning.below,
  }
}

// What two warnings have in common besides their signature, with the strongest evidence first. The
// order decides which of several alike warnings is shown as the new one.
pub table Clue   | file: Bool | above: Bool | below: Bool | line: Bool {
  unmoved        | true       | true        | true        | true
  shifted        | true       | true        | true        | false
  file_and_above | true       | true        | false       | false
  file_and_below | true       | false       | true        | false
  both_sides     | false      | true        | true        | false
  file_only      | true       | false       | false       | false
  above_only     | false      | true        | false       | false
  below_only     | false      | false       | true        | false
}

pub spec fn shares(clue: Clue, was: Trace, now: Trace) -> Bool {
  was.signature == now.signature
    and (not clue.file or was.file == now.file)
    and (not clue.above or was.above == now.above)
    and (not clue.below or was.below == now.below)
    and (not clue.line or was.line == now.line)
}

// Two warnings share a clue if they have the same key for it.
pub fn Clue.key(self, trace: Trace) -> Trace {
  Trace {
    signature: trace.signature,
    file: if @file { trace.file } else { "" },
    line: if @line { trace.line } else { 0 },
    above: if @above { trace.above } else { "" },
    below: if @below { trace.below } else { "" },
  }
}
