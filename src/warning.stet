// A compiler's warning, and the parts of it that stay the same when its code moves.
import json { Json }
import xxh

pub type Filled = Text where not it.is_empty(), "can't be empty"
pub type FilePath = Text where it.size <= 4096 and not plain_path(it).is_empty(), "must be a path"
pub type Position = Int where it >= 0

// A warning as a build machine sends it. `source` is the line that it points at, and `before` and
// `after` are the lines around that one, in the file's order.
pub data Reported is Json {
  file: FilePath,
  line: Position,
  column: Position? = none,
  message: Filled,
  source: Text,
  before: List<Text> = [],
  after: List<Text> = [],
}

// Stands for a line of code in eight bytes, however long it is. These are saved, so the hash
// mustn't change.
pub type LineHash = u64

fn hash_of(code: Str) -> LineHash { xxh.xxh64(code) }

// `above` and `below` are the nearest lines of code on each side, without their spacing. The
// further lines go on outward from those.
pub data Warning {
  file: Text,
  line: Position,
  column: Position?,
  message: Text,
  source: Text,
  above: Text,
  below: Text,
  further_above: List<LineHash> = [],
  further_below: List<LineHash> = [],
}

// One line is too often just a brace, and more than two are too often edited.
const nearest_lines = 2

// How many lines count on each side, including the nearest.
const counted_lines = 10

pub fn Reported.to_warning(self) -> Warning {
  (before, after) = (code_lines(@before), code_lines(@after))
  Warning {
    file: plain_path(@file),
    line: @line,
    column: @column,
    message: @message,
    source: @source.trim(),
    above: before.last_items(nearest_lines).join("\n"),
    below: after.first_items(nearest_lines).join("\n"),
    further_above: further_lines(before.last_items(counted_lines).reversed()),
    further_below: further_lines(after.first_items(counted_lines)),
  }
}

fn further_lines(outward: [Text]) -> List<LineHash> {
  if outward.size <= nearest_lines { return [] }
  outward[nearest_lines..].map(line => hash_of(line))
}

// All the lines that count on that side, going outward from the warning.
pub fn Warning.lines_above(self) -> List<LineHash> {
  @above.words().map(line => hash_of(line)).reversed() + @further_above
}

pub fn Warning.lines_below(self) -> List<LineHash> {
  @below.words().map(line => hash_of(line)) + @further_below
}

// What the warning says, and about which code, with nothing that depends on where that code is.
pub fn Warning.signature(self) -> Text { "{without_spaces(@source)}\n{without_places(@message)}" }

// A header's warning is repeated for each file that includes it, and on each platform. Those with
// the same spot are one warning, with one fix.
pub data Spot { file: Text, line: Int, column: Int?, code: Text, wording: Text }

// The signature won't do here, since it takes the fields `p.c` and `p.h` for files, and blanks
// both.
pub fn Warning.spot(self) -> Spot {
  claim result.file == @file and result.line == @line and result.column == @column
  claim if not @message.has('/') and not @message.has('\\') { result.wording == @message }

  Spot {
    file: @file,
    line: @line,
    column: @column,
    code: without_spaces(@source),
    wording: without_folders(@message),
  }
}

// Tells apart the warnings at one spot that have the same signature.
pub fn Warning.wording_hash(self) -> u64 { xxh.xxh64(without_folders(@message)) }

// The further lines aren't kept as text, so the limit on how many warnings there are bounds them.
pub fn Warning.text_size(self) -> Int {
  @file.size + @message.size + @source.size + @above.size + @below.size
}

// Spells a path one way, so that `.\src\old\..\a.c` is the same file as `src/a.c`.
pub fn plain_path(path: Str) -> Text {
  slashed = path.replace("\\", "/")
  var parts = List<Str>()
  for part in slashed.split('/') {
    if part == "" or part == "." { continue }
    if part == ".." and parts.last() is some(last) and last != ".." {
      _ = parts.pop()
    } else {
      parts.push(part)
    }
  }

  if slashed.starts_with("/") { "/{parts.join("/")}" } else { parts.join("/") }
}

fn code_lines(lines: [Text]) -> List<Text> {
  lines.map(line => without_spaces(line)).filter(line => not line.is_empty())
}

fn without_spaces(line: Str) -> Text {
  var code = ""
  for word in line.words() { code.add(word) }
  code
}

// Blanks out the files and line numbers in a message such as "shadows 'n' at lu.c:12:5".
fn without_places(message: Str) -> Text {
  var masked = "", rest = message, expects_number = false
  while not rest.is_empty() {
    (gap, word, after) = next_word(rest)
    masked.add(gap)
    rest = after
    if names_file(word, rest) {
      masked.add("<file>")
      rest = skip_position(rest)
    } else {
      masked.add(if expects_number and starts_with_digit(word) { "<number>" } else { word })
    }

    expects_number = position_words.any(known => word.equals_no_case_ascii(known))
  }

  masked
}

// Shortens each file in a message to its name, since each build spells the folders its own way.
fn without_folders(message: Str) -> Text {
  if not message.has('/') and not message.has('\\') { return message }
  var shortened = "", rest = message
  while not rest.is_empty() {
    (gap, word, after) = next_word(rest)
    shortened.add(gap)
    rest = after
    shortened.add(if names_file(word, rest) { file_name(word) } else { word })
  }

  shortened
}

fn file_name(path: Str) -> Str {
  slash = path.bytes.find_last_where(b => b is '/' | '\\') else return path
  path[slash + 1..]
}

// Returns what comes before the first word, that word, and what follows it.
fn next_word(text: Str) -> (Str, Str, Str) {
  start = text.find_in(word_bytes) else text.size
  end = text.skip(start, word_bytes)
  (text[..start], text[start..end], text[end..])
}

fn names_file(word: Str, after: Str) -> Bool {
  is_source_file(word) or (word.has('.') and skip_position(after).size < after.size)
}

const digits = ascii_set("0123456789")

const word_bytes = ascii_set_where(b => {
  b.is_letter() or b.is_digit() or b is '_' | '.' | '/' | '\\' | '-' | '+'
})

const position_words: List<Text> = ["line", "lines", "column"]

const source_endings: List<Text> = [
  "c", "h", "cc", "hh", "cpp", "hpp", "cxx", "hxx", "inc", "inl", "ipp", "tcc", "cu", "cuh",
  "f", "for", "f77", "f90", "f95", "f03", "f08", "py", "pyx", "rs",
]

fn is_source_file(word: Str) -> Bool {
  ending = word.trim_suffix(".").cut_last('.').1 else return false
  source_endings.any(known => ending.equals_no_case_ascii(known))
}

fn starts_with_digit(text: Str) -> Bool { text.skip(0, digits) > 0 }

// Returns what follows a leading `:12:5` or `(12,5`.
fn skip_position(text: Str) -> Str {
  var rest = text
  while rest.get(0) is some(':' | '(' | ',') and starts_with_digit(rest[1..]) {
    rest = rest[rest.skip(1, digits)..]
  }

  rest
}
