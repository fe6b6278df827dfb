// Edits a small codebase at random, builds it with a toy compiler, and merges each edit.
import random
import ./change { Change }
import ./entry { Entry }
import ./state { Platform, Role }
import ./views { ChangeView }
import ./warning { Reported, Warning }

type Pick = Int where 0 <= it < 12

type Edit =
  | add_plain_line(Pick, Pick)
  | add_warning(Pick, Pick)
  | delete_line(Pick, Pick)
  | move_line_to_top(Pick, Pick)
  | rename(Pick, Bool)  // The Bool says whether the change declares it.

data File { path: Text, lines: List<Text> }

// Every warning is alike, which is the hardest case for matching.
const careless = "int i;"

fn compile(files: [File]) -> List<Warning> {
  var found = List<Warning>()
  for file in files {
    for at, source in file.lines {
      if source != careless { continue }
      reported = Reported {
        file: file.path,
        line: at + 1,
        message: "unused 'i' at {file.path}:{at + 1}",
        source,
        before: file.lines[..at],
        after: file.lines[at + 1..],
      }

      found.push(reported.to_warning())
    }
  }

  found
}

// Returns the renames that the change declares.
fn apply(edit files: List<File>, step: Edit, number: Int) -> Map<Text, Text> {
  var renames = Map<Text, Text>()
  match step {
    :add_plain_line(which, at) => files[which % 3].insert_line(at, "f({number % 2});")
    :add_warning(which, at) => files[which % 3].insert_line(at, careless)
    :delete_line(which, at) => _ = files[which % 3].remove_line(at)
    :move_line_to_top(which, at) => if files[which % 3].remove_line(at) is some(line) {
      files[which % 3].insert_line(0, line)
    }
    :rename(which, is_declared) => {
      path = "{if number % 2 == 0 { "blas" } else { "lu" }}/{number}.c"
      if is_declared { renames[files[which % 3].path] = path }
      files[which % 3].path = path
    }
  }

  renames
}

fn File.insert_line(edit self, at: Pick, line: Str) { @lines.insert(at % (@lines.size + 1), line) }

fn File.remove_line(edit self, at: Pick) -> Text? {
  if @lines.is_empty() { none } else { @lines.remove(at % @lines.size) }
}

fn submit(edit state: State, id: Name, files: [File], renames: Map<Text, Text>) {
  state.changes.insert(id, Change {
    author: "ann",
    base: state.head,
    base_number: state.bases.head_number,
    commit: id,
    stage: :open(renames),
  })

  state.reports.put((id, "linux"), :built(compile(files)))
}

fn total_allowance(state: State) -> Int {
  state.modules.all().values().sum(entry => entry.budget.allowance(Moment.epoch()))
}

// A platform may also have had copies of those warnings, in any files, and then been retired.
test "only an added warning is new, and only a deleted one lowers the allowance" (
  steps: List<Edit>,
) {
  set_time_limit(120s)
  var state = State {}, files = List<File>()
  state.platforms.put("linux", Platform {})
  for name in ["blas", "lu", "other"] {
    files.push(File { path: "{name}/first.c", lines: [careless, "f(0);", careless, careless] })
    state.modules.put(name, Module { paths: [name], budget: Budget { limit: steps.size } })
  }

  retired = each(List<Text>(), ["blas/vax.c", "lu/first.c"]).flat_map(path => {
    compile([File { path, lines: List<Text>.filled(4, "f(0);") + files[0].lines }])
  })

  state.platforms.put("vax", Platform {})
  submit(edit state, "first", files, Map())
  state.reports.put(("first", "vax"), :built(retired))
  adopt(edit state, "first")
  state.platforms.remove("vax")

  for number, step in steps {
    (count_before, allowance_before) = (compile(files).size, total_allowance(state))
    renames = apply(edit files, step, number)
    growth = compile(files).size - count_before
    id: Name = "c{number}"
    submit(edit state, id, files, renames)
    expect verdict_on(state, id, number, renames, Moment.epoch())?.introduced.size == max(growth, 0)

    merge(edit state, id, id, Moment.epoch())
    expect total_allowance(state) == allowance_before + min(growth, 0)
    listed = state.accepted.all().values().flat_map(entries => entries)
    expect listed.size == compile(files).size + retired.size
    expect listed.count(entry => entry.platforms == ["vax"]) == retired.size
    for (name, entry) in state.modules.all().to_list() {
      expect entry.budget.warnings == listed.count(each => each.charged_to == name)
    }
  }
}

// A line of code, and the platforms that compile it.
data Line { source: Text, platforms: List<Name> }

fn compile_on(platform: Name, lines: [Line]) -> List<Warning> {
  compile([File { path: "a.c", lines: lines.map(line => line.source) }])
    .filter(warning => lines[warning.line - 1].platforms.has(platform))
    .map(warning => Warning { ..warning, message: "unused 'i'" })
}

// All routines are as long, so a shifted warning often lands on another's old line.
fn routine(number: Int, has_warning: Bool, platforms: List<Name>) -> List<Line> {
  List.filled_by(5, at => {
    Line { source: if at == 2 and has_warning { careless } else { "f{number}({at});" }, platforms }
  })
}

test "while mac skips edits of linux's code, nothing that shifts is new or fixed" (seed: u64) {
  var rng = random.new(seed), state = State {}
  choices: List<List<Name>> = [["linux"], ["mac"], ["linux", "mac"]]
  var routines = List.filled_by(8, number => routine(number, true, choices[rng.below(3)]))
  for platform in choices[2] { state.platforms.put(platform, Platform {}) }
  for number in 0..8 {
    at = rng.below(routines.size)
    if routines[at][0].platforms == ["linux"] {
      _ = routines.remove(at)
    } else {
      routines.insert(at, routine(8 + number, false, ["linux"]))
    }

    id: Name = "c{number}"
    lines = routines.flat_map(each => each)
    submit(edit state, id, [], Map())
    for platform in choices[2] {
      state.reports.put((id, platform), :built(compile_on(platform, lines)))
    }

    if number == 0 {
      adopt(edit state, id)
    } else {
      if rng.below(4) > 0 { state.reports.put((id, "mac"), :unchanged) }
      merge(edit state, id, id, Moment.epoch())  // There's no room, so a new warning would fail.
    }

    expect total_allowance(state) == lines.count(line => line.source == careless)
  }
}

// The rest of this file draws alike warnings on three platforms. linux built the head, vax is
// retired, and aix is newly added.

// Each message names a line of its own, so that no two are at one spot.
fn drawn_entries(edit rng: random.Rng, most: Int, one: Name, other: Name) -> List<Entry> {
  choices: List<List<Name>> = [[one], [other], [one, other]]
  List.filled_by(rng.below(most), number => Entry {
    warning: Warning {
      file: "{rng.below(4)}.c",
      line: rng.below(2),
      column: none,
      message: "unused 'i' at lu.h:{number}",
      source: careless,
      above: "{rng.below(4)}",
      below: "{rng.below(4)}",
    },
    platforms: choices[rng.below(3)],
    charged_to: "other",
  })
}

fn shown_with_aix(role: Role, olds: [Entry], currents: [Entry]) -> ChangeView {
  var state = State { head: "v1", built_head: ["linux"] }
  state.modules.put("other", Module { paths: [], budget: Budget { limit: 0 } })
  state.bases.save_head(edit state.accepted, copy olds)
  for platform in [Name("aix"), Name("linux")] {
    state.platforms.put(platform, Platform {})
    given = currents.filter(now => now.platforms.has(platform))
    state.reports.put(("v2", platform), :built(given.map(now => now.warning)))
  }

  state.changes.insert("v2", Change {
    author: "ann",
    base: "v1",
    commit: "v2",
    stage: :open(Map()),
  })

  views.change_for(state, "{role.name}:ann", role.rank, "v2", Moment.epoch())
}

// Tries every way to hand out the accepted warnings that the README allows.
fn most_excused(olds: [Entry], currents: [Entry]) -> Int {
  now = currents.first() else return 0
  var best = most_excused(olds, currents[1..])
  for at, was in olds {
    if was.platforms == ["vax"] and not now.platforms.has("aix") { continue }
    (from, to) = (was.warning, now.warning)
    if from.file != to.file and from.above != to.above and from.below != to.below { continue }
    best = max(best, 1 + most_excused(olds[..at] + olds[at + 1..], currents[1..]))
  }

  best
}

test "retired platforms' warnings excuse all they can of a new one's, and no others" (seed: u64) {
  var rng = random.new(seed)
  for _ in 0..10 {
    olds = drawn_entries(edit rng, 7, "linux", "vax")
    currents = drawn_entries(edit rng, 7, "aix", "linux")
    expect shown_with_aix(:builder, olds, currents).introduced?.size
      == currents.size - most_excused(olds, currents)
  }
}

test "a change that edits nothing shows its author nothing, whatever a new platform gives" (
  seed: u64,
) {
  var rng = random.new(seed)
  for _ in 0..10 {
    olds = drawn_entries(edit rng, 12, "linux", "linux")
    var currents = olds + drawn_entries(edit rng, 12, "aix", "aix")

    // Both platforms build the same code, so they have the same lines around one spot.
    for edit now in currents {
      if olds.first_where(was => was.warning.spot() == now.warning.spot()) is some(same) {
        now.warning = same.warning
      }
    }

    // A copy on its original's own line ties with it in everything else.
    for was in olds.filter(_ => rng.below(2) == 0) {
      for column in [9, 1] {
        currents.push(Entry {
          ..was,
          warning: Warning { ..was.warning, column },
          platforms: ["aix"],
        })
      }
    }

    expect shown_with_aix(:contributor, olds, currents).introduced?.size == 0
  }
}
