// The accepted list, which is stored by file.
import server/store
import ./entry { Entry }

pub type ByFile = store.Table<Text, List<Entry>>

pub spec fn listed(by_file: ByFile) -> [Entry] { joined(by_file.entries()) }

spec fn joined(rows: [(Text, List<Entry>)]) -> [Entry] { rows.flat_map(row => row.1) }

pub fn load(by_file: ByFile) -> List<Entry> {
  claim result == listed(by_file)

  var entries = List<Entry>()
  for done, group in by_file.all().values() {
    invariant entries == joined(by_file.entries()[..done])

    entries.append(group)
  }

  entries
}

// Writes only the files whose warnings have changed, and returns their paths.
pub fn save(edit by_file: ByFile, take entries: List<Entry>) -> Set<Text> {
  claim is_permutation(listed(by_file), old entries)
  claim every file: Text {
    result.has(file) or by_file.row(file) == (old by_file).row(file)
  }

  entries.sort_by_int(entry => entry.warning.line)
  spec sorted = entries
  groups = group_by_file(entries)
  var changed = Set.of(by_file.all().keys().filter(file => not groups.has(file)))
  for file in changed { by_file.remove(file) }

  prove every file: Text { by_file.row(file) is none or groups.has(file) }
  for file, group in groups {
    if by_file.get(file) == some(group) { continue }
    by_file.put(file, group)
    changed.add(file)
  }

  prove every file: Text { by_file.row(file) == groups.get(file) }
  proof groups_make_the_whole(by_file.entries(), sorted)
  changed
}

// Unlike `group_by`, this moves the entries.
fn group_by_file(take entries: List<Entry>) -> Map<Text, List<Entry>> {
  claim every file, group in result { group == in_file(old entries, file) }
  claim every entry in old entries { result.has(entry.warning.file) }

  var groups = Map<Text, List<Entry>>()
  for at, entry in take entries {
    invariant every file: Text {
      (groups.get(file) else []) == in_file((old entries)[..at], file)
    }

    invariant every earlier in (old entries)[..at] { groups.has(earlier.warning.file) }

    groups.get_or_insert(copy entry.warning.file, []).push(entry)
  }

  groups
}

pub proof fn same_rows_make_one_list(one: ByFile, other: ByFile) {
  require every file: Text { one.row(file) == other.row(file) }
  claim listed(one) == listed(other)

  same_members_sorted(one.entries(), other.entries(), (a, b) => a.0 < b.0)
}

spec fn in_file(entries: [Entry], file: Str) -> [Entry] {
  entries.filter(entry => entry.warning.file == file)
}

spec fn are_groups_of(rows: [(Text, List<Entry>)], entries: [Entry]) -> Bool {
  every j, row in rows {
    row.1 == in_file(entries, row.0) and every i in 0..j { rows[i].0 != row.0 }
  }
}

proof fn groups_make_the_whole(rows: [(Text, List<Entry>)], entries: [Entry]) {
  require are_groups_of(rows, entries)
  require every entry in entries {
    any row in rows { row.0 == entry.warning.file }
  }

  claim is_permutation(joined(rows), entries)

  prove every entry in joined(rows) + entries {
    joined(rows).count_of(entry) == entries.count_of(entry)
  } by {
    count_in_groups(rows, entries, entry)
  }
}

proof fn count_in_groups(rows: [(Text, List<Entry>)], entries: [Entry], entry: Entry) {
  require are_groups_of(rows, entries)
  claim joined(rows).count_of(entry)
    == if any row in rows { row.0 == entry.warning.file } { entries.count_of(entry) } else { 0 }

  if rows.last() is some(last) { count_in_groups(rows[..rows.size - 1], entries, entry) }
}
