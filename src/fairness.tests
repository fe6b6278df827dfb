// Draws changes to alike warnings, and checks that what shouldn't matter to a verdict doesn't.
import random
import ./budget { Budget }
import ./comparison { compare, Comparison }
import ./entry { count_by_module, Entry }
import ./modules { Module, Owners }
import ./names { Name }
import ./survey { gather, Report }
import ./warning { Reported, Warning }

const platform_names: List<Name> = ["linux", "mac", "win"]
const files: List<Name> = ["a.c", "b.c"]  // Each is a module.

// `offset` is where it is in its line's code. `above` and `below` name the code on each side.
data Flaw { file: Name, line: Size, offset: Size, above: Int, below: Int, platforms: List<Name> }

fn some_of(edit rng: random.Rng, names: [Name]) -> List<Name> {
  names.filter(_ => rng.below(2) == 0)
}

fn drawn_flaws(edit rng: random.Rng) -> List<Flaw> {
  var flaws = List<Flaw>()
  for file in files {
    for line in 0..3 {
      (above, below) = (rng.below(3), rng.below(3))
      for offset in 0..rng.below(3) {
        platforms = some_of(edit rng, platform_names)
        flaws.push(Flaw { file, line, offset: 7 * offset, above, below, platforms })
      }
    }
  }

  rng.shuffle(edit flaws)
  flaws
}

// One with no tab width gives no columns. It sends `line_count` lines on each side.
data Compiler { platform: Name, tab_width: Size?, line_count: Size }

fn drawn_compilers(edit rng: random.Rng) -> List<Compiler> {
  tab_widths: List<Size?> = [none, 1, 8]
  line_counts: List<Size> = [0, 0, 1, 2, 10]
  platform_names.map(platform => {
    Compiler {
      platform,
      tab_width: tab_widths[rng.below(3)],
      line_count: line_counts[rng.below(5)],
    }
  })
}

type Indentation = spaces | tab

fn Compiler.report(self, flaws: [Flaw], indentation: Indentation) -> Report {
  :built(flaws.filter(flaw => flaw.platforms.has(@platform)).map(flaw => {
    column = @tab_width.map(width => flaw.offset + if indentation is :tab { width } else { 4 })
    place = if column is some(number) { "lu.h:9:{number}" } else { "lu.h:9" }
    Reported {
      file: "{flaw.file}",
      line: flaw.line,
      column,
      message: "shadows i at {place}",
      source: "int i;",
      before: List.filled_by(@line_count, at => "f{flaw.above}({at});").reversed(),
      after: List.filled_by(@line_count, at => "g{flaw.below}({at});"),
    }.to_warning()
  }))
}

fn compared(
  accepted: [Entry],
  compilers: [Compiler],
  flaws: [Flaw],
  unchanged: [Name] = [],
  indentation: Indentation = :tab,
) -> Comparison {
  var reports = Map.of(compilers, each => (each.platform, each.report(flaws, indentation)))
  for platform in unchanged { reports[platform] = :unchanged }
  survey = gather(platform_names, reports) else panic("all have reported")
  owners = Owners(files.map(file => (file, Module { paths: [file], budget: Budget { limit: 0 } })))
  compare(accepted, Map(), survey, built_base: platform_names, owners)
}

fn charges(found: Comparison) -> (Map<Name, Size>, Map<Name, Size>) {
  (count_by_module(found.introduced), count_by_module(found.fixed))
}

// A codebase with its accepted list, and the platforms that skip the next change.
data Project {
  compilers: List<Compiler>,
  flaws: List<Flaw>,
  accepted: List<Entry>,
  unchanged: List<Name>,
}

fn for_drawn_projects(seed: u64, try_change: fn(edit random.Rng, Project)) {
  var rng = random.new(seed)
  for _ in 0..10 {
    (compilers, flaws) = (drawn_compilers(edit rng), drawn_flaws(edit rng))
    accepted = compared([], compilers, flaws).introduced
    project = Project { compilers, flaws, accepted, unchanged: some_of(edit rng, platform_names) }
    try_change(edit rng, project)
  }
}

test "indentation never alters what a change is charged or credited" (seed: u64) {
  for_drawn_projects(seed, (rng, project) => {
    Project { compilers, flaws, accepted, unchanged } = project
    for current in [flaws, drawn_flaws(edit rng)] {
      expect charges(compared(accepted, compilers, current, unchanged, :spaces))
        == charges(compared(accepted, compilers, current, unchanged, :tab))
    }
  })
}

fn may_be_same(was: Warning, now: Warning) -> Bool {
  has_no_lines = [was, now].any(each => each.above == "" and each.below == "")
  (was.file, was.line) == (now.file, now.line)
    and (has_no_lines or was.above == now.above or was.below == now.below)
}

test "what only skipping platforms gave does nothing but excuse new warnings at its spot" (
  seed: u64,
) {
  for_drawn_projects(seed, (rng, project) => {
    Project { compilers, flaws: _, accepted, unchanged } = project
    others = accepted.filter(was => was.platforms.any(each => not unchanged.has(each)))
    theirs = accepted.filter(was => not others.has(was))
    current = drawn_flaws(edit rng)
    found = compared(accepted, compilers, current, unchanged)
    without = compared(others, compilers, current, unchanged)
    expect found.fixed == without.fixed and without.kept.all(entry => found.kept.has(entry))
    for now in without.introduced {
      expect found.introduced.has(now) or theirs.any(was => may_be_same(was.warning, now.warning))
    }

    // One that has excused a warning is kept with that one's platforms too.
    unused = theirs.filter(was => found.kept.has(was) and not without.kept.has(was))
    for now in found.introduced {
      expect without.introduced.has(now)
      expect not unused.any(was => may_be_same(was.warning, now.warning))
    }
  })
}

test "a change that only takes warnings away has the same charges whoever skips it" (seed: u64) {
  for_drawn_projects(seed, (rng, project) => {
    Project { compilers, flaws, accepted, unchanged } = project
    left = flaws.map(flaw => Flaw {
      ..flaw,
      platforms: flaw.platforms.filter(each => unchanged.has(each) or rng.below(3) > 0),
    })

    expect charges(compared(accepted, compilers, left, unchanged))
      == charges(compared(accepted, compilers, left))
  })
}
