// The commits that were the head before this one, on which changes may still be built.
import server/store
import ./accepted { ByFile }
import ./comparison { Entry }
import ./names { Name }
import ./old_file { OldFile, row_of, Version, version_of }

pub const max_bases = 20    // Including the head.
pub const max_behind = 100  // How many changes may be open on earlier bases.

// `platforms` are those that built it.
pub data Base { commit: Name, platforms: List<Name> }

// Bases may share a commit's name, so they're known by number. Each merge makes the next one.
pub type Bases {
  pub readonly head_number: Size = 0,
  pub readonly earlier: store.Table<Int, Base> = store.Table(),

  // By base and file. A file that has no row is as it was on the next base, so a base only takes
  // room for the files that changed after it.
  old_files: store.Table<(Int, Text), OldFile> = store.Table(),
}

pub Bases is store.Tables { may edit }

pub fn Bases.new() -> Bases { Bases {} }

// Makes the head an earlier base, and drops the oldest if there would be too many.
pub fn Bases.push(edit self, head: Base) {
  @earlier.insert(@head_number, head)
  @head_number += 1
  @earlier.remove(@head_number - max_bases)
  for key in @old_files.keys_in(:under(@head_number - max_bases)) { @old_files.remove(key) }
}

// Replaces the head's list, and leaves each earlier base's as it was.
pub fn Bases.save_head(edit self, edit head: ByFile, take entries: List<Entry>) {
  was = copy head
  changed = accepted.save(edit head, entries)
  if @head_number == 0 { return }
  for file in changed {
    key = (@head_number - 1, file)
    var earlier = version_of(was.get(file))
    if @old_files.get(key) is some(stored) { earlier = stored.restore(earlier) }
    @old_files.put(key, OldFile(earlier, version_of(head.get(file))))
  }
}

// Works out a kept base's list from the head's.
pub fn Bases.list_on(self, number: Int, head: ByFile) -> ByFile {
  var versions = Map<Text, Version>()
  for later in reverse number..@head_number {
    for ((_, file), stored) in @old_files.all().under(later).to_list() {
      edit version = versions.get_or_insert_by(file, () => version_of(head.get(file)))
      version = stored.restore(version)
    }
  }

  var by_file = copy head
  for file, version in versions {
    if row_of(version) is some(entries) { by_file.put(file, entries) } else { by_file.remove(file) }
  }

  by_file
}
