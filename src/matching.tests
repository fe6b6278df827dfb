import random

fn at(file: Str, line: Int, above: Str, below: Str) -> Trace {
  Trace {
    signature: "unused i",
    file,
    line,
    above,
    below,
    lines_above: [],
    lines_below: [],
    wording: 0,
  }
}

// The positions of the current warnings that nothing excuses.
fn new_ones(olds: [Trace], currents: [Trace]) -> List<Int> {
  pairing = pair(olds, currents)
  var found = List<Int>()
  for current_at, partner in pairing.old_of {
    if partner is none { found.push(current_at) }
  }

  found
}

test "a warning that moved isn't new" {
  moved = each(
    at("a.c", 900, "up", "down"),
    at("a.c", 900, "edited", "edited"),
    at("b.c", 3, "up", "down"),
    at("b.c", 3, "up", "edited"),
    at("b.c", 3, "edited", "down"),
  )

  expect new_ones([at("a.c", 10, "up", "down")], [moved]) == []
}

test "the same words in other code are new, and so are other words in the same place" {
  was = at("a.c", 10, "up", "down")
  expect new_ones([was], [at("b.c", 10, "other", "other")]) == [0]
  expect new_ones([was], [Trace { ..was, signature: "unused j" }]) == [0]
}

test "of a warning and its copy, the copy is new" {
  was = at("a.c", 10, "up", "down")
  shifted = at("a.c", 30, "up", "down")
  pasted =
    each(at("a.c", 10, "other", "down"), at("a.c", 10, "x", "y"), at("b.c", 10, "up", "down"))
  expect new_ones([was], [pasted, shifted]) == [0]
  expect new_ones([was], [shifted, pasted]) == [1]
  expect new_ones([was], [at("a.c", 2, "up", "down"), was]) == [0]
}

test "an early choice doesn't make a moved warning new" {
  // The first stays in a.c among edited lines, and the second moves to c.c.
  olds = [at("a.c", 1, "up", "down"), at("b.c", 1, "up", "down")]
  expect new_ones(olds, [at("a.c", 1, "x", "y"), at("c.c", 1, "up", "down")]) == []
}

test "thousands of alike warnings are untangled at once" {
  olds =
    List.filled(3000, at("a.c", 1, "up", "down")) + List.filled(3000, at("b.c", 1, "up", "down"))
  stayed = List.filled(3000, at("a.c", 1, "x", "y"))
  expect new_ones(olds, stayed + List.filled(3001, at("c.c", 1, "up", "down"))).size == 1
}

test "one more copy is found among tens of thousands that differ only in their tenth line" {
  copies = List.filled_by(30_001, number => Trace {
    ..at("a.c", 1, "up", "down"),
    lines_above: List.filled(9, u64(0)) + [u64(number)],
  })

  expect new_ones(copies[1..].reversed(), copies) == [0]
}

// Each has one of `variety` files, and of as many contexts on each side.
fn scattered(edit rng: random.Rng, count: Size, variety: Int) -> List<Trace> {
  List.filled_by(count, _ => {
    at("{rng.below(variety)}.c", 1, "{rng.below(variety)}", "{rng.below(variety)}")
  })
}

// The count comes from a plain depth-first search, which takes far longer.
test "120,000 alike warnings with a few rivals each are untangled in time" {
  set_time_limit(60s)
  var rng = random.new(1)
  olds = scattered(edit rng, 120_000, variety: 96_000)
  expect new_ones(olds, scattered(edit rng, 120_000, variety: 96_000)).size == 4644
}

test "chains of trades are found in time, however many and however long they are" {
  set_time_limit(60s)
  lengths: List<Int> = each([40_000], List.filled(20_000, 2), List.filled_by(280, i => i))
  var olds = List<Trace>(), currents = List<Trace>()
  for chain, length in lengths {
    // Each keeps the lines above it, and moves to the next one's file, which is the stronger clue.
    for i in 0..length {
      olds.push(at("{chain}/{i}.c", 1, "{chain} {i}", "was"))
      currents.push(at("{chain}/{i + 1}.c", 1, "{chain} {i}", "now"))
    }
  }

  expect new_ones(olds, currents) == []
}

// A plain model, from the README's words.
fn is_same_warning(was: Trace, now: Trace) -> Bool {
  if was.signature != now.signature { return false }
  was.file == now.file or was.above == now.above or was.below == now.below
}

// Tries every way to hand out the old warnings.
fn most_excused(olds: [Trace], currents: [Trace]) -> Int {
  first = currents.first() else return 0
  var best = most_excused(olds, currents[1..])
  for old_at, was in olds {
    if not is_same_warning(was, first) { continue }
    var others = copy olds
    _ = others.remove(old_at)
    best = max(best, 1 + most_excused(others, currents[1..]))
  }

  best
}

fn random_traces(edit rng: random.Rng) -> List<Trace> {
  var traces = List<Trace>()
  for _ in 0..rng.below(7) {
    trace = at("{rng.below(5)}.c", rng.below(2), "{rng.below(5)}", "{rng.below(5)}")
    traces.push(Trace { ..trace, signature: if rng.below(8) == 0 { "rare" } else { "common" } })
  }

  traces
}

test "no other pairing excuses more warnings, and each pair is a move" (seed: u64) {
  var rng = random.new(seed)
  for _ in 0..10 {
    (olds, currents) = (random_traces(edit rng), random_traces(edit rng))
    var used = Set<Size>()
    for current_at, partner in pair(olds, currents).old_of {
      old_at = partner else continue
      expect is_same_warning(olds[old_at], currents[current_at]) and not used.has(old_at)
      used.add(old_at)
    }

    expect used.size == most_excused(olds, currents)
  }
}

test "a pinned warning excuses only the one at its spot" {
  (was, copied) = (at("a.c", 10, "up", "down"), at("a.c", 30, "up", "down"))
  expect new_ones([Trace { ..was, anchor: :pinned(none) }], [copied]) == [0]
  expect new_ones([Trace { ..was, anchor: :pinned(1) }], [copied, at("a.c", 10, "x", "y")]) == [0]
}

test "a warning may move onto a pinned copy's spot, if it's the closer match" {
  olds = [at("a.c", 10, "up", "down"), Trace { ..at("a.c", 20, "x", "y"), anchor: :pinned(0) }]
  expect pair(olds, [at("a.c", 20, "up", "down")]).old_of[0] == 0
  expect pair(olds, [at("a.c", 20, each("x", "edited"), "edited")]).old_of[0] == 1

  reworded = Trace { ..olds[1], signature: "other" }
  expect pair([olds[0], reworded], [at("a.c", 20, "x", "y")]).old_of[0] == 0
}

test "each warning at a pinned one's spot is excused, and as many others as can be" (seed: u64) {
  var rng = random.new(seed)
  for _ in 0..10 {
    (loose, currents) = (random_traces(edit rng), random_traces(edit rng))
    var pinned = random_traces(edit rng).map(was => Trace { ..was, anchor: :pinned(none) })
    var others = List<Trace>()
    for current_at, now in currents {
      if rng.below(3) == 0 {
        pinned.push(Trace {
          ..now,
          above: "{rng.below(5)}",
          below: "edited",
          anchor: :pinned(current_at),
        })
      } else {
        others.push(now)
      }
    }

    expect new_ones(pinned + loose, currents).size == others.size - most_excused(loose, others)
  }
}

// A pairing excuses as many as any other exactly when it has no such chain.
test "no chain of trades is left, however many rivals each warning has" (seed: u64) {
  var rng = random.new(seed)
  variety = 1 + rng.below(150)
  (olds, currents) = (scattered(edit rng, 100, variety), scattered(edit rng, 100, variety))
  pairing = pair(olds, currents)
  var waiting = new_ones(olds, currents), reached = Set<Int>()
  while waiting.pop() is some(current_at) {
    for old_at, was in olds {
      if reached.has(old_at) or not is_same_warning(was, currents[current_at]) { continue }
      reached.add(old_at)
      expect pairing.current_of[old_at] is not none
      if pairing.current_of[old_at] is some(holder) { waiting.push(holder) }
    }
  }
}

test "a retired platform's warnings are handed to a newcomer's in time, though all are alike" {
  set_time_limit(60s)
  var rng = random.new(1), olds = scattered(edit rng, 40_000, variety: 3)
  var currents = scattered(edit rng, 40_000, variety: 3)
  for at in 0..20_000 {
    olds[at].is_only_retired = true
    currents[2 * at].is_only_established = true
  }

  expect new_ones(olds.reversed(), currents) == []
}
