// The table of old files, by base and path.
import server/store
import ./old_file { OldEntry, OldFile }

// The store limits a row to 64 MiB, and an old file may take a few bytes more for each warning than
// it did on the accepted list. It's kept in halves, so that whatever fitted there fits here.
pub type OldFiles {
  first_halves: store.Table<(Int, Text), OldFile> = store.Table(),
  second_halves: store.Table<(Int, Text), List<OldEntry>> = store.Table(),
}

pub OldFiles is store.Tables { may edit }

pub fn OldFiles.new() -> OldFiles { OldFiles {} }

pub spec fn OldFiles.has(self, base_number: Int, path: Text) -> Bool {
  @first_halves.row((base_number, path)) is not none
}

pub spec fn OldFiles.entries(self, base_number: Int, path: Text) -> [OldEntry]? {
  first = try @first_halves.row((base_number, path))
  (try first.entries) + (@second_halves.row((base_number, path)) else [])
}

pub spec fn OldFiles.agrees(self, other: OldFiles, base_number: Int, path: Text) -> Bool {
  @has(base_number, path) == other.has(base_number, path)
    and @entries(base_number, path) == other.entries(base_number, path)
}

pub fn OldFiles.paths(self, base_number: Int) -> List<Text> {
  claim every path: Text { result.has(path) == @has(base_number, path) }
  claim every j in 0..result.size {
    every i in 0..j { result[i] != result[j] }
  }

  @first_halves.keys_in(:under(base_number)).map(key => key.1)
}

pub fn OldFiles.get(self, base_number: Int, path: Text) -> OldFile? {
  claim (result is not none) == @has(base_number, path)
  claim if result is some(found) { found.entries == @entries(base_number, path) }

  var file = try @first_halves.get((base_number, path))
  if edit file.entries is some(entries) {
    entries.append(@second_halves.get((base_number, path)) else [])
  }

  file
}

pub fn OldFiles.put(edit self, base_number: Int, path: Text, take file: OldFile) {
  claim @has(base_number, path) and @entries(base_number, path) == (old file).entries
  claim every number: Size, other: Text {
    (number == base_number and other == path) or @agrees(old self, number, other)
  }

  key = (base_number, path)
  var rest = List<OldEntry>()
  if edit file.entries is some(entries) { rest = entries.split_off(entries.size.ceil_div(2)) }
  @first_halves.put(key, file)
  if rest.is_empty() { @second_halves.remove(key) } else { @second_halves.put(key, rest) }
}

pub fn OldFiles.remove_base(edit self, base_number: Int) {
  claim every number: Size, path: Text { number == base_number or @agrees(old self, number, path) }

  for key in @first_halves.keys_in(:under(base_number)) {
    @first_halves.remove(key)
    @second_halves.remove(key)
  }
}

test "a file reads back whole, even if it has shrunk, and leaves nothing behind" {
  var files = OldFiles()
  for count in [5, each(0..4)] {
    file = OldFile { entries: List.filled_by(count, at => OldEntry.shared(line: at, next_at: at)) }
    files.put(1, "a.c", file)
    expect files.get(1, "a.c") == file and files.paths(1) == ["a.c"]
  }

  files.remove_base(1)
  expect files.first_halves.size() == 0 and files.second_halves.size() == 0
}
