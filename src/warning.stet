// A compiler's warning, and the parts of it that stay the same when its code moves.
part spots

import json { Json }
import xxh
import ./places { without_columns, without_folders, without_places }

pub type Filled = Text where not it.is_empty(), "can't be empty"
pub type FilePath = Text where it.size <= 4096 and not plain_path(it).is_empty(), "must be a path"
pub type Position = Int where it >= 0

// A warning as a build machine sends it. `source` is the line that it points at, and `before` and
// `after` are the lines around that one, in the file's order.
pub data Reported is Json {
  file: FilePath,
  line: Position,
  column: Position? = none,
  message: Filled,
  source: Text,
  before: List<Text> = [],
  after: List<Text> = [],
}

// Stands for a line of code in eight bytes, however long it is. These are saved, so the hash
// mustn't change.
pub type LineHash = u64

fn hash_of(code: Str) -> LineHash { xxh.xxh64(code) }

// `above` and `below` are the nearest lines of code on each side, without their spacing. The
// further lines go on outward from those.
pub data Warning {
  file: Text,
  line: Position,
  column: Position?,
  message: Text,
  source: Text,
  above: Text,
  below: Text,
  further_above: List<LineHash> = [],
  further_below: List<LineHash> = [],
}

// One line is too often just a brace, and more than two are too often edited.
const nearest_lines = 2

// How many lines count on each side, including the nearest.
const counted_lines = 10

pub fn Reported.to_warning(self) -> Warning {
  (before, after) = (code_lines(@before), code_lines(@after))
  Warning {
    file: plain_path(@file),
    line: @line,
    column: @column,
    message: @message,
    source: @source.trim(),
    above: before.last_items(nearest_lines).join("\n"),
    below: after.first_items(nearest_lines).join("\n"),
    further_above: further_lines(before.last_items(counted_lines).reversed()),
    further_below: further_lines(after.first_items(counted_lines)),
  }
}

fn further_lines(outward: [Text]) -> List<LineHash> {
  if outward.size <= nearest_lines { return [] }
  outward[nearest_lines..].map(line => hash_of(line))
}

// All the lines that count on that side, going outward from the warning.
pub fn Warning.lines_above(self) -> List<LineHash> {
  @above.words().map(line => hash_of(line)).reversed() + @further_above
}

pub fn Warning.lines_below(self) -> List<LineHash> {
  @below.words().map(line => hash_of(line)) + @further_below
}

pub fn Warning.has_lines(self) -> Bool { not @above.is_empty() or not @below.is_empty() }

pub fn Warning.has_same_lines(self, other: Warning) -> Bool {
  @above == other.above
    and @further_above == other.further_above
    and @below == other.below
    and @further_below == other.further_below
}

// Both have surrounding lines, and the nearest ones differ on each side.
pub fn Warning.is_among_other_code(self, other: Warning) -> Bool {
  @has_lines() and other.has_lines() and @above != other.above and @below != other.below
}

// On each side, takes the other's lines if they agree with these, counting outward, and go further.
pub fn Warning.widen(edit self, other: Warning) {
  claim @shares(:core, old self) and @spot() == (old self).spot()
  claim every part: Part { @shares(part, old self) or @shares(part, other) }

  if goes_further(other.lines_above(), @lines_above()) {
    @above = other.above
    @further_above = other.further_above
  }

  if goes_further(other.lines_below(), @lines_below()) {
    @below = other.below
    @further_below = other.further_below
  }
}

fn goes_further(lines: [LineHash], so_far: [LineHash]) -> Bool {
  lines.size > so_far.size and lines.starts_with(so_far)
}

// Each of these may come from a different report. The core is all but the surrounding lines.
pub type Part = core | lines_above | lines_below

pub spec fn Warning.shares(self, part: Part, other: Warning) -> Bool {
  match part {
    :core => @file == other.file
      and @line == other.line
      and @column == other.column
      and @message == other.message
      and @source == other.source
    :lines_above => @above == other.above and @further_above == other.further_above
    :lines_below => @below == other.below and @further_below == other.further_below
  }
}

pub spec fn Warning.has_part_from(self, part: Part, reported: [Warning]) -> Bool {
  any sent in reported { sent.spot() == @spot() and @shares(part, sent) }
}

// What the warning says, and about which code, with nothing that depends on where that code is.
pub fn Warning.signature(self) -> Text {
  code = without_spaces(@source)
  "{code}\n{without_places(@message, code)}"
}

// The further lines aren't kept as text, so the limit on how many warnings there are bounds them.
pub fn Warning.text_size(self) -> Int {
  @file.size + @message.size + @source.size + @above.size + @below.size
}

// Spells a path one way, so that `.\src\old\..\a.c` is the same file as `src/a.c`.
pub fn plain_path(path: Str) -> Text {
  slashed = path.replace("\\", "/")
  var parts = List<Str>()
  for part in slashed.split('/') {
    if part == "" or part == "." { continue }
    if part == ".." and parts.last() is some(last) and last != ".." {
      _ = parts.pop()
    } else {
      parts.push(part)
    }
  }

  if slashed.starts_with("/") { "/{parts.join("/")}" } else { parts.join("/") }
}

fn code_lines(lines: [Text]) -> List<Text> {
  lines.map(line => without_spaces(line)).filter(line => not line.is_empty())
}

fn without_spaces(line: Str) -> Text {
  var code = ""
  for word in line.words() { code.add(word) }
  code
}
