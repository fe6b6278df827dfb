import random
import ./budget { Budget }
import ./modules { Module }
import ./samples { warning_about }
import ./survey { Report }
import ./warning { Reported, Warning }

fn in_blas(warning: Warning, platforms: [Name] = ["linux"]) -> Entry {
  Entry { warning, platforms, charged_to: "blas" }
}

// Only linux builds.
fn compare_with(
  accepted: [Entry],
  current: [Warning],
  renames: [(Text, Text)] = [],
  unchanged: [Name] = [],
) -> Comparison {
  var reports = Map<Name, Report>(), all = Map<Name, Module>()
  reports["linux"] = :built(current)
  for platform in unchanged { reports[platform] = :unchanged }
  all["blas"] = Module { paths: ["blas"], budget: Budget { limit: 0 } }
  all["lu"] = Module { paths: ["lu"], budget: Budget { limit: 0 } }
  gathered = survey.gather(reports.keys(), reports) else panic("linux has reported")
  compare(
    accepted,
    Map.of_pairs(renames),
    gathered,
    built_base: ["linux"],
    Owners(all.map((name, entry) => (name, entry))),
  )
}

test "warnings are sorted into kept, fixed and introduced" {
  (stays, goes) = (warning_about("i", "blas/dot.c", 5), warning_about("j", "blas/dot.c", 6))
  (shifted, added) = (warning_about("i", "blas/dot.c", 50), warning_about("k", "lu/solve.c", 1))
  expect compare_with([in_blas(stays), in_blas(goes)], [shifted, added]) == Comparison {
    kept: [in_blas(shifted)],
    fixed: [in_blas(goes)],
    introduced: [Entry { warning: added, platforms: ["linux"], charged_to: "lu" }],
  }
}

test "a warning that moves to another module stays charged to its first" {
  moved = warning_about("i", "lu/dot.c", 70)
  expect compare_with([in_blas(warning_about("i", "blas/dot.c", 5))], [moved])
    == Comparison { kept: [in_blas(moved)], fixed: [], introduced: [] }
}

test "a declared rename is followed even if the lines around a warning were edited" {
  accepted = [
    in_blas(warning_about("i", "blas/a.c", 5)),
    in_blas(warning_about("j", "blas/b.c", 5)),
  ]
  swapped = [
    warning_about("i", "blas/b.c", 5, "edited"),
    warning_about("j", "blas/a.c", 5, "edited"),
  ]
  renames: List<(Text, Text)> = [("blas/a.c", "blas/b.c"), ("blas/b.c", "blas/a.c")]
  expect compare_with(accepted, swapped, renames).introduced == []
  expect compare_with(accepted, swapped).introduced.size == 2
}

test "a warning on a platform that no longer reports isn't fixed" {
  was = warning_about("i", "blas/dot.c", 5)
  accepted = [in_blas(was, ["linux", "vax"])]
  expect compare_with(accepted, [was]).kept == accepted
  expect compare_with(accepted, [])
    == Comparison { kept: [in_blas(was, ["vax"])], fixed: [], introduced: [] }
}

test "a warning that an unchanged platform shares isn't new when it moves, or fixed when it goes" {
  (was, shifted) = (warning_about("i", "blas/dot.c", 5), warning_about("i", "blas/dot.c", 9))
  accepted = [in_blas(was, ["aix", "linux", "hpux"])]
  expect compare_with(accepted, [shifted], unchanged: ["aix"])
    == Comparison { kept: [in_blas(shifted, ["aix", "linux", "hpux"])], fixed: [], introduced: [] }
  expect compare_with(accepted, [], unchanged: ["aix"])
    == Comparison { kept: [in_blas(was, ["aix", "hpux"])], fixed: [], introduced: [] }
  expect compare_with(accepted, [was, shifted], unchanged: ["aix"])
    == Comparison { kept: accepted, fixed: [], introduced: [in_blas(shifted)] }
}

test "a warning that only an unchanged platform gave excuses the same one, but not a copy" {
  accepted = [in_blas(warning_about("i", "blas/a.c", 5), ["mac"])]
  renames: List<(Text, Text)> = [("blas/a.c", "blas/b.c")]
  (same, copied) = (warning_about("i", "blas/b.c", 5), warning_about("i", "blas/b.c", 9))
  expect compare_with(accepted, [same], renames, unchanged: ["mac"])
    == Comparison { kept: [in_blas(same, ["linux", "mac"])], fixed: [], introduced: [] }
  expect compare_with(accepted, [copied], renames, unchanged: ["mac"])
    == Comparison { kept: [in_blas(same, ["mac"])], fixed: [], introduced: [in_blas(copied)] }
}

test "a warning isn't fixed by shifting onto the line of an unchanged platform's copy" {
  on_mac = in_blas(warning_about("i", "blas/a.c", 9, "#else"), ["mac"])
  shifted = warning_about("i", "blas/a.c", 9, "#if")
  accepted = [in_blas(warning_about("i", "blas/a.c", each(5, 9), "#if")), on_mac]
  expect compare_with(accepted, [shifted], unchanged: ["mac"])
    == Comparison { kept: [in_blas(shifted), on_mac], fixed: [], introduced: [] }
}

test "an unchanged platform keeps both of two warnings that a rename puts at one spot" {
  accepted = ["blas/a.c", "blas/b.c"].map(file => in_blas(warning_about("i", file, 5), ["mac"]))
  expect compare_with(accepted, [], [("blas/a.c", "blas/b.c")], unchanged: ["mac"])
    == Comparison { kept: [accepted[1], accepted[1]], fixed: [], introduced: [] }
}

test "an unchanged platform's lines tell a warning from its copy, if no other sends any" {
  accepted = [in_blas(warning_about("i", "blas/a.c", 5), ["linux", "mac"])]
  (same, copied) =
    (warning_about("i", "blas/a.c", 5, ""), warning_about("i", "blas/a.c", each(1, 9), ""))
  expect compare_with(accepted, [same, copied], unchanged: ["mac"])
    == Comparison { kept: accepted, fixed: [], introduced: [in_blas(copied)] }
}

test "tens of thousands of warnings at an unchanged platform's spot are compared in time" {
  set_time_limit(60s)
  accepted = List.filled_by(30_000, column => {
    in_blas(Warning { ..warning_about("i", "blas/a.c", 5, "{column}"), column }, ["mac"])
  })

  current = List.filled_by(30_000, column => {
    Warning { ..warning_about("i", "blas/a.c", 5, "{50_000 - column}"), column }
  })

  expect compare_with(accepted, current, unchanged: ["mac"]).introduced.size == 20_001
}

// The rest of this file checks which warning is blamed, against a plain model of the README's rule
// that reads the lines as a builder sends them.

// How well two warnings match. The first part that differs decides, and more is better.
data Likeness { by_nearest: Int, above: Int, below: Int, is_unmoved: Bool, is_worded_alike: Bool }
Likeness is Ordered

// Zero means that it can't be a move.
table likeness_by_nearest(same_file: Bool, same_above: Bool, same_below: Bool) -> Int {
  true  | true  | true  => 7
  true  | true  | false => 6
  true  | false | true  => 5
  false | true  | true  => 4
  true  | false | false => 3
  false | true  | false => 2
  false | false | true  => 1
  false | false | false => 0
}

fn likeness(was: Reported, now: Reported) -> Likeness {
  by_nearest = likeness_by_nearest(
    was.file == now.file,
    was.before.last_items(2) == now.before.last_items(2),
    was.after.first_items(2) == now.after.first_items(2),
  )

  Likeness {
    by_nearest,
    above: min(was.before.common_suffix(now.before).size, 10),
    below: min(was.after.common_prefix(now.after).size, 10),
    is_unmoved: was.line == now.line,
    is_worded_alike: was.message == now.message,
  }
}

// A drawn warning's column is its position in its list, and these name it by that.
data Move { from: Int, to: Int }

// Takes the best pair that is left until there is none, and never trades.
fn best_first(olds: [Reported], currents: [Reported]) -> List<Move> {
  var possible = List<(Likeness, Move)>()
  for to, now in reverse currents {
    for from, was in reverse olds { possible.push((likeness(was, now), Move { from, to })) }
  }

  possible.sort_by(each => each.0)
  var taken = List<Move>()
  for (alike, move) in reverse possible {
    is_free = taken.all(other => other.from != move.from and other.to != move.to)
    if alike.by_nearest > 0 and is_free { taken.push(move) }
  }

  taken.sorted_by(move => move.from)
}

// Each accepted warning is charged to a module of its own, which shows where it went.
fn moves_found(olds: [Reported], currents: [Reported]) -> List<Move> {
  accepted = List.filled_by(olds.size, at => {
    Entry { warning: olds[at].to_warning(), platforms: ["linux"], charged_to: "{at}" }
  })

  compare_with(accepted, currents.map(now => now.to_warning())).kept.map(entry => Move {
    from: entry.charged_to.to_int() else panic("it's a position"),
    to: entry.warning.column else panic("it's a position"),
  })
}

// Going outward from a warning, these are one routine's lines with a few edits. They may run out
// early, or go on past the ten that count.
fn copied_lines(edit rng: random.Rng, near_variety: Int) -> List<Text> {
  var lines = List<Text>()
  for at in 0..(if rng.below(4) == 0 { rng.below(12) } else { 12 }) {
    version = if at < 2 { rng.below(near_variety) } else { rng.below(6) / 5 }
    lines.push("f{at}({version});")
  }

  lines
}

// They're in the order of their files and lines, as a survey has them.
fn copies(edit rng: random.Rng, most: Int, files: Int, near_variety: Int) -> List<Reported> {
  var drawn = List<Reported>()
  for _ in 0..most - rng.below(3) {
    drawn.push(Reported {
      file: "{rng.below(files)}.c",
      line: rng.below(3),
      message: if rng.below(4) == 0 { "unused p.h" } else { "unused p.c" },
      source: "int j;",
      before: copied_lines(edit rng, near_variety).reversed(),
      after: copied_lines(edit rng, near_variety),
    })
  }

  drawn.sort_by(each => (each.file[..], each.line))
  for at in 0..drawn.size { drawn[at].column = at }
  drawn
}

// Draws accepted and current warnings. With little variety most are rivals for each other, and with
// more, pairs often have to be traded.
fn for_drawn_changes(seed: u64, try_change: fn([Reported], [Reported])) {
  var rng = random.new(seed)
  for most in [2, 4, 4, 6, 6, 12, 12, 60] {
    (files, near_variety) = (1 + rng.below(most), 1 + rng.below(most.isqrt() + 1))
    olds = copies(edit rng, most, files, near_variety)
    try_change(olds, copies(edit rng, most, files, near_variety))
  }
}

test "no warning is called new or fixed while a worse match takes its place" (seed: u64) {
  for_drawn_changes(seed, (olds, currents) => {
    moves = moves_found(olds, currents)
    introduced = currents.filter(now => moves.all(move => now.column != move.to))
    fixed = olds.filter(was => moves.all(move => was.column != move.from))
    for move in moves {
      (was, now) = (olds[move.from], currents[move.to])
      for other in introduced { expect likeness(was, other) <= likeness(was, now) }
      for other in fixed { expect likeness(other, now) <= likeness(was, now) }
    }
  })
}

test "the best matches are paired first, unless another pairing excuses more" (seed: u64) {
  for_drawn_changes(seed, (olds, currents) => {
    (found, expected) = (moves_found(olds, currents), best_first(olds, currents))
    if found.size <= expected.size { expect found == expected }
  })
}

fn nearest_only(warnings: [Reported]) -> List<Reported> {
  warnings.map(each => {
    Reported { ..each, before: each.before.last_items(2), after: each.after.first_items(2) }
  })
}

test "further lines never change how many warnings are excused" (seed: u64) {
  for_drawn_changes(seed, (olds, currents) => {
    expect moves_found(olds, currents).size
      == moves_found(nearest_only(olds), nearest_only(currents)).size
  })
}
