// The commits that were the head before this one, on which changes may still be built.
import server/store
import ./accepted { ByFile, listed }
import ./entry { Entry }
import ./names { Name }
import ./old_file {
  OldFile, put_together, Placed, restored, row_of, taken_apart, Version, version_of,
}
import ./old_files { OldFiles }

pub const max_bases = 20    // Including the head.
pub const max_behind = 100  // How many changes may be open on earlier bases.

// `platforms` are those that built it.
pub data Base { commit: Name, platforms: List<Name> }

// Bases may share a commit's name, so they're known by number. Each merge makes the next one.
pub type Bases {
  pub readonly head_number: Size = 0,
  pub readonly earlier: store.Table<Int, Base> = store.Table(),

  // A base has only the files that changed after it. Any other is as it is on the next base.
  old_files: OldFiles = OldFiles(),
}

pub Bases is store.Tables { may edit }

pub fn Bases.new() -> Bases { Bases {} }

// A file's warnings on a kept base, given those that it has on the head.
pub spec fn Bases.file_on(self, number: Size, file: Text, on_head: [Entry]?) -> [Placed]? {
  decreases @head_number - number

  if number >= @head_number { return taken_apart(on_head) }
  next = @file_on(number + 1, file, on_head)
  if @old_files.has(number, file) { restored(@old_files.entries(number, file), next) } else { next }
}

pub spec fn Bases.is_earlier(self, number: Int) -> Bool {
  @head_number - max_bases < number < @head_number
}

// Makes the head an earlier base, and drops the oldest if there would be too many.
pub fn Bases.push(edit self, head: Base) {
  claim @head_number == old @head_number + 1 and @earlier.row(old @head_number) == head
  claim every number: Size {
    if @is_earlier(number) and number < old @head_number {
      @earlier.row(number) == (old @earlier).row(number)
    }
  }

  claim every number: Size, file: Text, on_head: List<Entry>? {
    if @is_earlier(number) {
      @file_on(number, file, on_head) == (old self).file_on(number, file, on_head)
    }
  }

  if not @old_files.paths(@head_number).is_empty() { panic("the head has no old files") }
  @earlier.insert(@head_number, head)
  @head_number += 1
  @earlier.remove(@head_number - max_bases)
  @old_files.remove_base(@head_number - max_bases)
}

// Replaces the head's list, and leaves each earlier base's as it was.
pub fn Bases.save_head(edit self, edit head: ByFile, take entries: List<Entry>) {
  claim is_permutation(listed(head), old entries)
  claim @head_number == old @head_number and identical(@earlier, old @earlier)
  claim every number: Size, file: Text {
    if number < @head_number {
      @file_on(number, file, head.row(file))
        == (old self).file_on(number, file, (old head).row(file))
    }
  }

  spec before = self
  was = copy head
  changed = accepted.save(edit head, entries)
  if @head_number == 0 { return }
  last = @head_number - 1
  for file in changed {
    invariant every number: Size, path: Text {
      if number == last and changed.has(path) and not _rest.has(path) {
        @old_files.has(last, path)
          and restored(@old_files.entries(last, path), taken_apart(head.row(path)))
            == before.file_on(last, path, was.row(path))
      } else {
        @old_files.agrees(before.old_files, number, path)
      }
    }

    var earlier = version_of(was.get(file))
    if @old_files.get(last, file) is some(stored) { earlier = stored.restore(earlier) }
    @old_files.put(last, file, OldFile(earlier, version_of(head.get(file))))
  }

  prove every file: Text {
    @file_on(last, file, head.row(file)) == before.file_on(last, file, was.row(file))
  }

  prove every number: Size, file: Text {
    if number < @head_number {
      @file_on(number, file, head.row(file)) == before.file_on(number, file, was.row(file))
    }
  } by {
    agreement_goes_back(self, head.row(file), before, was.row(file), file, number, last)
  }
}

// Works out a kept base's list from the head's.
pub fn Bases.list_on(self, number: Size, head: ByFile) -> ByFile {
  claim every file: Text {
    result.row(file) == put_together(@file_on(number, file, head.row(file)))
  }

  claim if number == @head_number { identical(result, head) }

  var by_file = copy head
  if number == @head_number { return by_file }
  for file, version in @files_changed_since(number, head) {
    if row_of(version) is some(entries) { by_file.put(file, entries) } else { by_file.remove(file) }
  }

  by_file
}

// Returns each as it was on that base.
fn Bases.files_changed_since(self, number: Size, head: ByFile) -> Map<Text, Version> {
  claim every file: Text {
    looked_up(result, head, file) == @file_on(number, file, head.row(file))
  }

  var versions = Map<Text, Version>()
  for later in reverse number..@head_number {
    invariant every path: Text {
      looked_up(versions, head, path) == @file_on(later, path, head.row(path))
    }

    paths = @old_files.paths(later)
    for done, file in paths {
      invariant every path: Text {
        looked_up(versions, head, path)
          == @file_on(if paths[..done].has(path) { later } else { later + 1 }, path, head.row(path))
      }

      stored = @old_files.get(later, file) else panic("it was just listed")
      edit version = versions.get_or_insert_by(file, () => version_of(head.get(file)))
      version = stored.restore(version)
    }
  }

  versions
}

spec fn looked_up(versions: Map<Text, Version>, head: ByFile, file: Text) -> [Placed]? {
  if versions.get(file) is some(version) { version } else { taken_apart(head.row(file)) }
}

// If a file is the same on base `later`, and so are its old versions before that, it's the same on
// base `number`.
proof fn agreement_goes_back(
  one: Bases,
  one_head: [Entry]?,
  other: Bases,
  other_head: [Entry]?,
  file: Text,
  number: Size,
  later: Size,
) {
  decreases later - number
  claim if number <= later <= min(one.head_number, other.head_number)
      and one.file_on(later, file, one_head) == other.file_on(later, file, other_head)
      and every between in number..later { one.old_files.agrees(other.old_files, between, file) } {
    one.file_on(number, file, one_head) == other.file_on(number, file, other_head)
  }

  if number < later {
    agreement_goes_back(one, one_head, other, other_head, file, number + 1, later)
  }
}
