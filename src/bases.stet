// The commits that were the head before this one, on which changes may still be built.
import server/store
import ./names { Name }

pub const max_bases = 20  // Including the head.

// `platforms` are those that built it.
pub data Base { commit: Name, platforms: List<Name> }

// Bases may share a commit's name, so they're known by number. Each merge makes the next one.
pub type Bases {
  pub readonly head_number: Size = 0,
  pub readonly earlier: store.Table<Int, Base> = store.Table(),
}

pub Bases is store.Tables { may edit }

pub fn Bases.new() -> Bases { Bases {} }

// Makes the head an earlier base, and drops the oldest if there would be too many.
pub fn Bases.push(edit self, head: Base) {
  @earlier.insert(@head_number, head)
  @head_number += 1
  @earlier.remove(@head_number - max_bases)
}
