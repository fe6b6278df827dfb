// The commits that were the head before this one, on which changes may still be built.
import server/store
import ./accepted { ByFile }
import ./comparison { Entry }
import ./names { Name }
import ./old_file { OldFile, row_of, Version, version_of }
import ./old_files { OldFiles }

pub const max_bases = 20    // Including the head.
pub const max_behind = 100  // How many changes may be open on earlier bases.

// `platforms` are those that built it.
pub data Base { commit: Name, platforms: List<Name> }

// Bases may share a commit's name, so they're known by number. Each merge makes the next one.
pub type Bases {
  pub readonly head_number: Size = 0,
  pub readonly earlier: store.Table<Int, Base> = store.Table(),

  // A base has only the files that changed after it. Any other is as it is on the next base.
  old_files: OldFiles = OldFiles(),
}

pub Bases is store.Tables { may edit }

pub fn Bases.new() -> Bases { Bases {} }

// Makes the head an earlier base, and drops the oldest if there would be too many.
pub fn Bases.push(edit self, head: Base) {
  @earlier.insert(@head_number, head)
  @head_number += 1
  @earlier.remove(@head_number - max_bases)
  @old_files.remove_base(@head_number - max_bases)
}

// Replaces the head's list, and leaves each earlier base's as it was.
pub fn Bases.save_head(edit self, edit head: ByFile, take entries: List<Entry>) {
  was = copy head
  changed = accepted.save(edit head, entries)
  if @head_number == 0 { return }
  last = @head_number - 1
  for file in changed {
    var earlier = version_of(was.get(file))
    if @old_files.get(last, file) is some(stored) { earlier = stored.restore(earlier) }
    @old_files.put(last, file, OldFile(earlier, version_of(head.get(file))))
  }
}

// Works out a kept base's list from the head's.
pub fn Bases.list_on(self, number: Int, head: ByFile) -> ByFile {
  var versions = Map<Text, Version>()
  for later in reverse number..@head_number {
    for file in @old_files.paths(later) {
      stored = @old_files.get(later, file) else panic("it was just listed")
      edit version = versions.get_or_insert_by(file, () => version_of(head.get(file)))
      version = stored.restore(version)
    }
  }

  var by_file = copy head
  for file, version in versions {
    if row_of(version) is some(entries) { by_file.put(file, entries) } else { by_file.remove(file) }
  }

  by_file
}
