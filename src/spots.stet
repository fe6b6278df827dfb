// Where a warning is, and what it says there.
part of warning

// A header's warning is repeated for each file that includes it, and on each platform. Those with
// the same spot are one warning, with one fix, unless a report's columns tell them apart.
pub data Spot { file: Text, line: Int, code: Text, wording: Text }

// The signature won't do here, since it takes the fields `p.c` and `p.h` for files, and blanks
// both.
pub fn Warning.spot(self) -> Spot {
  claim result.file == @file and result.line == @line
  claim if not @message.has('/')
      and not @message.has('\\')
      and not @message.bytes.any(b => b.is_digit()) {
    result.wording == @message
  }

  Spot { file: @file, line: @line, code: without_spaces(@source), wording: @wording() }
}

fn Warning.wording(self) -> Text { without_columns(without_folders(@message)) }

// Tells apart the warnings on one line that have the same signature.
pub fn Warning.wording_hash(self) -> u64 { xxh.xxh64(@wording()) }
