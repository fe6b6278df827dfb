import random
import ./samples { warning_about }
import ./warning { Reported }

fn at_column(file: Str, line: Size, column: Size) -> Warning {
  Warning { ..warning_about("i", file, line, context: ""), column }
}

fn reports(linux: Report, mac: Report?) -> Map<Name, Report> {
  var all = Map<Name, Report>()
  all["linux"] = linux
  if mac is some(report) { all["mac"] = report }
  all
}

test "there's no survey while a platform is missing or has failed" {
  expect gather(["linux", "mac"], reports(:built([]), none)) is none
  expect gather(["linux", "mac"], reports(:built([]), Report.failed)) is none
  expect gather(["linux", "mac"], reports(:unchanged, Report.failed)) is none
  expect gather([], reports(:built([]), none)) is none
  expect gather(["linux", "mac"], reports(:built([]), Report.built([]))) is not none
}

test "a repeated warning counts once, and one in another spot counts again" {
  everywhere = at_column("lu.h", 3, 1)
  linux = Report.built([everywhere, at_column("lu.h", 3, 9), everywhere, at_column("a.c", 3, 1)])
  mac = Report.built([at_column("lu.h", 4, 1), everywhere])
  survey = gather(["linux", "mac"], reports(linux, mac)) else panic("both have reported")
  expect survey.sightings == [
    Sighting { warning: at_column("a.c", 3, 1), platforms: ["linux"] },
    Sighting { warning: everywhere, platforms: ["linux", "mac"] },
    Sighting { warning: at_column("lu.h", 3, 9), platforms: ["linux"], ordinal: 1 },
    Sighting { warning: at_column("lu.h", 4, 1), platforms: ["mac"] },
  ]
}

fn saying(message: Str) -> Warning { Warning { ..at_column("lu.h", 3, 1), message } }

fn messages_found(linux: [Warning], mac: [Warning]) -> List<Text> {
  survey = gather(["linux", "mac"], reports(:built(linux), Report.built(mac)))
    else panic("both have reported")
  survey.sightings.map(sighting => sighting.warning.message)
}

test "different messages at one spot are different warnings, even if they look like places" {
  (one, other) = each(
    ("'p.c' is used uninitialized", "'p.h' is used uninitialized"),
    ("shadows 'n' at src/lu.c:12", "shadows 'n' at src/qr.c:12"),
    ("shadows 'n' at lu.c:12", "shadows 'n' at lu.c:40"),
    ("overlaps line 3", "overlaps line 4"),
    ("'a/n' is always 0", "'b/n' is always 0"),
  )

  expect messages_found([saying(one), saying(other)], []) == [one, other]
  expect messages_found([saying(one)], [saying(other)]) == [one, other]
}

test "a column in a message tells warnings apart only within one report" {
  (one, other) = ("shadows 'n' at lu.c:12:5", "shadows 'n' at lu.c:12:9")
  expect messages_found([saying(one), saying(other)], []) == [one, other]
  expect messages_found([saying(one)], [saying(other)]) == [one]
}

test "a warning counts once wherever each platform keeps the file that its message names" {
  first = "shadows 'n' at src/lu.c:12"
  folder = each("", "../src/", "/build/mac/src/", `.\src\`)
  expect messages_found([saying(first)], [saying("shadows 'n' at {folder}lu.c:12")]) == [first]
}

// The lines that a platform sends on each side of a warning, both going outward.
data Sides { above: List<Text>, below: List<Text> }

fn Sides.warning(self) -> Warning {
  sent = Reported { file: "a.c", line: 20, message: "unused", source: "int i;" }
  Reported { ..sent, before: @above.reversed(), after: @below }.to_warning()
}

// Joins one report from each platform, in the order of their names.
fn joined(sent: [Sides]) -> List<Warning> {
  var all = Map<Name, Report>()
  for at, sides in sent { all["p{at}"] = :built([sides.warning()]) }
  survey = gather(all.keys(), all) else panic("all have reported")
  survey.sightings.map(sighting => sighting.warning)
}

// Each line has this many versions, and platforms often stop within the nearest two.
fn drawn_lines(edit rng: random.Rng, versions: Int) -> List<Text> {
  count = rng.below(if rng.below(2) == 0 { 4 } else { 13 })
  List.filled_by(count, at => "x{at}" + "0".repeat(rng.below(versions)))
}

fn drawn_sides(seed: u64, versions: Int) -> List<Sides> {
  var rng = random.new(seed)
  List.filled_by(2 + rng.below(4), _ => Sides {
    above: drawn_lines(edit rng, versions),
    below: drawn_lines(edit rng, versions),
  })
}

test "a warning has all the lines that platforms agree on, whichever sent them" (seed: u64) {
  sent = drawn_sides(seed, versions: 1)
  above = sent.map(sides => sides.above).max_by(lines => lines.size) else panic("there are some")
  below = sent.map(sides => sides.below).max_by(lines => lines.size) else panic("there are some")
  expect joined(sent) == [Sides { above, below }.warning()]
}

test "a later platform's lines replace only those that they agree with" (seed: u64) {
  sent = drawn_sides(seed, versions: 2)
  var expected = Sides { above: [], below: [] }
  for sides in sent {
    if sides.above.starts_with(expected.above) { expected.above = sides.above }
    if sides.below.starts_with(expected.below) { expected.below = sides.below }
  }

  expect joined(sent) == [expected.warning()]
}

test "a line has as many alike warnings as any one platform gives, joined in order" (seed: u64) {
  var rng = random.new(seed), all = Map<Name, Report>(), expected = List<(Int?, List<Name>)>()
  in_order: List<Size?> = [none, 0, 6, 13]
  for at in 0..3 {
    platform: Name = "p{at}"
    sent = List.filled_by(rng.below(5), _ => in_order[rng.below(4)])
    all[platform] = :built(sent.map(column => Warning { ..at_column("a.c", 3, 0), column }))
    for ordinal, column in in_order.filter(each => sent.has(each)) {
      if ordinal == expected.size { expected.push((column, [])) }
      expected[ordinal].1.push(platform)
    }
  }

  survey = gather(all.keys(), all) else panic("all have reported")
  expect survey.sightings.size == expected.size
  for (column, platforms) in expected {
    expect survey.sightings.any(
      each => each.warning.column == column and each.platforms == platforms
    )
  }
}
