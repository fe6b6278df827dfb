// Finds the files and positions that a compiler's message names.
import unicode

// Blanks out the files and line numbers in a message such as "shadows 'n' at lu.c:12:5".
// `code` is the line that it's about, without its spacing.
pub fn without_places(message: Str, code: Str) -> Text {
  var masked = "", rest = message, expected = Numbers.no_more
  while not rest.is_empty() {
    (gap, word, after) = next_word(rest)
    masked.add(gap)
    rest = after
    if names_file(word, rest) and not names_field(word, rest, code) {
      masked.add("<file>")
      rest = skip_position(rest)
    } else if expected is not :no_more and starts_with_digit(word) {
      masked.add("<number>")
      rest = skip_position(rest)
    } else {
      masked.add(word)
    }

    expected = expected.after(word)
  }

  masked
}

// Shortens each file in a message to its name, since each build spells the folders its own way.
pub fn without_folders(message: Str) -> Text {
  if not has_slash(message) { return message }
  var shortened = "", rest = message
  while not rest.is_empty() {
    (gap, word, after) = next_word(rest)
    shortened.add(gap)
    rest = after
    shortened.add(if names_file(word, rest) { file_name(word) } else { word })
  }

  shortened
}

// Leaves the columns out of a message's positions, and keeps the line that each starts on.
pub fn without_columns(message: Str) -> Text {
  if not has_number(message) { return message }
  var kept = "", rest = message, columns = Numbers.no_more
  while not rest.is_empty() {
    (gap, word, after) = next_word(rest)
    kept.add(gap)
    rest = after
    if columns is not :no_more and starts_with_digit(word) {
      rest = skip_position(rest)
    } else {
      kept.add(word)
      if line_with_column(word, rest) is some(line) {
        kept.add(line)
        rest = skip_position(rest[line.size..])
      }
    }

    columns = if is_one_of(word, ["line", "lines"]) { :no_more } else { columns.after(word) }
  }

  kept
}

// Returns the `:12` of `lu.c:12:5`, or the ` 12` of `line 12:5`. It takes a source file's ending,
// since `1.5,2,3` could pass for a file and a position.
fn line_with_column(word: Str, after: Str) -> Str? {
  from after

  names_line =
    is_one_of(word, ["line"]) and after.starts_with(" ") and starts_with_digit(after[1..])
  if not names_line and not (starts_with_position(after) and is_source_file(word)) { return none }

  end = after.skip(1, digits)
  if starts_with_position(after[end..]) and after[end] != '-' { after[..end] } else { none }
}

// Digits in a name don't count.
fn has_number(text: Str) -> Bool {
  for at in 1..text.size {
    if text[at].is_digit() and not name_bytes.has(text[at - 1]) { return true }
  }

  false
}

// How many line or column numbers may come next, as in "line 3" or "lines 3, 5 and 9".
type Numbers = no_more | one | several

fn Numbers.after(self, word: Str) -> Numbers {
  if is_one_of(word, ["line", "column", "col"]) { return :one }
  if is_one_of(word, ["lines", "columns"]) { return :several }
  if self is not :several { return :no_more }
  if is_one_of(word, ["and", "to"]) { return :one }
  if word.to_u64() is none { :no_more } else { :several }
}

fn is_one_of(word: Str, choices: [Str]) -> Bool {
  choices.any(choice => word.equals_no_case_ascii(choice))
}

fn has_slash(text: Str) -> Bool { text.has('/') or text.has('\\') }

fn file_name(path: Str) -> Str {
  slash = path.bytes.find_last_where(b => b is '/' | '\\') else return path
  path[slash + 1..]
}

// Returns what comes before the first word, that word, and what follows it. A path is one word.
fn next_word(text: Str) -> (Str, Str, Str) {
  (gap, start) = unicode.split_prefix_where(text, c => not is_in_word(c))
  (plain, rest) = unicode.split_prefix_where(skip_drive(start), is_in_word)
  after = if has_slash(plain) { unicode.split_prefix_where(rest, is_in_path).1 } else { rest }
  (gap, start[..start.size - after.size], after)
}

fn is_in_word(c: Char) -> Bool {
  if c.utf8_size() > 1 {
    return unicode.is_letter(c) or unicode.category(c) is :nonspacing_mark | :spacing_mark
  }

  c is 'a'..='z' | 'A'..='Z' | '0'..='9' | '_' | '.' | '/' | '\\' | '-' | '+' | '~'
}

fn is_in_path(c: Char) -> Bool { is_in_word(c) or c is '@' | '%' | '=' | '#' | '$' }

fn skip_drive(text: Str) -> Str {
  if text.bytes is [letter, ':', '/' | '\\', ..] and letter.is_letter() { text[2..] } else { text }
}

fn names_file(word: Str, after: Str) -> Bool {
  is_source_file(word) or (word.has('.') and starts_with_position(after))
}

// A generated line can be megabytes long, and this is asked of each file in its message.
const searched_bytes = 500

// `p.c` looks like a file, but it's a field if the warning's own line uses it.
fn names_field(word: Str, after: Str, code: Str) -> Bool {
  searched = code.first_bytes(searched_bytes)
  if has_slash(word) or starts_with_position(after) or not searched.contains(word) { return false }
  before_any_prose(searched).split_text(word)[1..].any(next => next.skip(0, name_bytes) == 0)
}

const name_bytes = ascii_set_where(b => b.is_letter() or b.is_digit() or b == '_')

// A string, a comment or an #include may well name a file. Fortran's comments start with a `!`.
fn before_any_prose(code: Str) -> Text {
  var kept: Text = code
  for operator in ["(!", "&!", "|!", "!="] { kept = kept.replace(operator, " ") }
  for opener in ["\"", "'", "#", "//", "/*", "!"] { kept.truncate(kept.cut_text(opener).0.size) }
  kept
}

fn is_source_file(word: Str) -> Bool {
  ending = word.trim_suffix(".").cut_last('.').1 else return false
  is_one_of(ending, [
    "c", "h", "cc", "hh", "cpp", "hpp", "cxx", "hxx", "c++", "h++", "inc", "inl", "ipp", "tcc",
    "tpp", "txx", "cu", "cuh", "hip", "f", "for", "ftn", "fpp", "fypp", "f77", "f90", "f95", "f03",
    "f08", "f18", "py", "pyx", "pxd", "pxi", "rs",
  ])
}

const digits = ascii_set("0123456789")

fn starts_with_digit(text: Str) -> Bool { text.skip(0, digits) > 0 }

fn starts_with_position(text: Str) -> Bool {
  text.get(0) is some(':' | '(' | ',' | '.' | '-') and starts_with_digit(text[1..])
}

// Returns what follows a leading `:12:5` or `(12,5`, or a range such as `:12.5-9` or `:12:5: 12:9`.
fn skip_position(text: Str) -> Str {
  rest = skip_numbers(text)
  if not starts_with_position(text)
      or not rest.starts_with(": ")
      or not starts_with_digit(rest[2..]) {
    return rest
  }

  // A range ends with a line and a column, and a number by itself starts a sentence.
  column = rest[rest.skip(2, digits)..]
  if column.starts_with(":") and starts_with_digit(column[1..]) {
    skip_numbers(column)
  } else {
    rest
  }
}

fn skip_numbers(text: Str) -> Str {
  var rest = text
  while starts_with_position(rest) { rest = rest[rest.skip(1, digits)..] }

  rest
}
