// Compares the bases, which share their files, with a whole copy of each list.
import random
import ./warning { Warning }

// Replaces the warnings of a few files, perhaps with none, or with those that they had earlier.
fn edited(edit rng: random.Rng, take entries: List<Entry>) -> List<Entry> {
  for _ in 0..rng.below(3) {
    file = "{rng.below(6)}.c"
    entries.retain(entry => entry.warning.file != file)
    for _ in 0..rng.below(4) {
      (line, column) = (rng.below(3), rng.below(3))
      warning = Warning { file, line, column, message: "m", source: "", above: "", below: "" }
      entries.push(Entry { warning, platforms: ["linux"], charged_to: "other" })
    }
  }

  entries
}

test "each kept base has the list that it last had as the head, and no other takes room" (
  seed: u64,
) {
  var rng = random.new(seed), bases = Bases(), head: ByFile = store.Table()
  var copies = List<List<Entry>>()
  for _ in 0..40 {
    // Forgetting edits the list without making a base.
    if rng.below(4) > 0 {
      copies.push(accepted.load(head))
      bases.push(Base { commit: "c", platforms: ["linux"] })
    }

    bases.save_head(edit head, edited(edit rng, accepted.load(head)))
    oldest = max(copies.size - 19, 0)
    for number in oldest..copies.size {
      expect accepted.load(bases.list_on(number, head)) == copies[number]
    }

    for number in -1..oldest { expect bases.old_files.paths(number).is_empty() }
  }
}
