fn at(file: Str, line: Int, above: Str, below: Str) -> Trace {
  Trace { signature: "unused i", file, line, above, below }
}

// The positions of the current warnings that nothing excuses.
fn new_ones(olds: [Trace], currents: [Trace]) -> List<Int> {
  pairing = pair(olds, currents)
  var found = List<Int>()
  for current_at, partner in pairing.old_of {
    if partner is none { found.push(current_at) }
  }

  found
}

test "a warning that moved isn't new" {
  moved = each(
    at("a.c", 900, "up", "down"),
    at("a.c", 900, "edited", "edited"),
    at("b.c", 3, "up", "down"),
    at("b.c", 3, "up", "edited"),
    at("b.c", 3, "edited", "down"),
  )

  expect new_ones([at("a.c", 10, "up", "down")], [moved]) == []
}

test "the same words in other code are new, and so are other words in the same place" {
  was = at("a.c", 10, "up", "down")
  expect new_ones([was], [at("b.c", 10, "other", "other")]) == [0]
  expect new_ones([was], [Trace { ..was, signature: "unused j" }]) == [0]
}

test "of a warning and its copy, the copy is new" {
  was = at("a.c", 10, "up", "down")
  shifted = at("a.c", 30, "up", "down")
  pasted =
    each(at("a.c", 10, "other", "down"), at("a.c", 10, "x", "y"), at("b.c", 10, "up", "down"))
  expect new_ones([was], [pasted, shifted]) == [0]
  expect new_ones([was], [shifted, pasted]) == [1]
  expect new_ones([was], [at("a.c", 2, "up", "down"), was]) == [0]
}
