// A short way to write the scenes that have one module. That's m, whose folder is src.
//
// What a platform gives is written as "unchanged", or else as words of two kinds:
// - In "ABC", each letter is a warning with a message, a source and lines of its own.
// - "a.c:10:9(L)" is at line 10 and column 9 of src/a.c, with L's ten lines on each side. All such
//   warnings have the same message and source, and different letters share no lines. The column and
//   the letter may be left out, and a path with a folder is given whole.
import json
import ./scenes {
  Folder, maintainer, merge, open_change, Outcome, outcome_of, Project, report, set_up,
  say_unchanged, with_server,
}
import ./warning { Reported }

pub fn warnings(written: Str) -> List<Reported> {
  written.words().list().flat_map(word => {
    if word.has(':') { [at_place(word)] } else { word.char_list().map(letter => lettered(letter)) }
  })
}

fn lettered(letter: Char) -> Reported {
  Reported {
    file: "src/a.c",
    line: 10 * Int(letter),
    message: "{letter}",
    source: "int {letter};",
    before: ["first({letter});", "second({letter});"],
    after: ["third({letter});", "fourth({letter});"],
  }
}

pub fn at_place(place: Str) -> Reported {
  (position, letter) = place.trim_suffix(")").cut('(')
  parts = position.split(':').list()
  numbers = parts[1..].map(part => part.to_int() else panic("it's a line or a column"))
  var lines = List<Text>()
  if letter is some(name) { lines = List.filled_by(20, at => "{name}({at});") }
  Reported {
    file: if parts[0].has('/') { "{parts[0]}" } else { "src/{parts[0]}" },
    line: numbers[0],
    column: numbers.get(1),
    message: "unused i",
    source: "int i;",
    before: lines.first_items(10),
    after: lines.last_items(10),
  }
}

// `spare` is m's spare places.
pub fn project(given: [(Str, Str)], spare: Size = 0) -> Project {
  Project {
    modules: [Folder { name: "m", path: "src", spare }],
    reports: given.map(((platform, written)) => ("{platform}", warnings(written))),
  }
}

// Stops short of the adoption.
pub fn with_platforms(platforms: [Str], scene: fn()) {
  with_server(() => {
    set_up(project(platforms.map(platform => (platform, ""[..]))))
    scene()
  })
}

// Opens a change of ann's, and sends what each platform gives.
pub fn build(id: Str, base: Text?, given: [(Str, Str)]) {
  expect open_change(maintainer(), id, base).status() == 201
  for (platform, written) in given {
    reply = if written == "unchanged" {
      say_unchanged(maintainer(), id, platform)
    } else {
      report(maintainer(), id, platform, warnings(written))
    }

    expect reply.status() == 204
  }
}

pub fn land(id: Str, base: Text, given: [(Str, Str)]) {
  build(id, base, given)
  expect merge(maintainer(), id).status() == 204
}

// Builds a change on the head.
pub fn judged(id: Str, given: [(Str, Str)]) -> Outcome {
  build(id, base: json.decode<Text?>(maintainer().get("/warnings").json_at("head")), given)
  outcome_of(id)
}

pub fn without_mac(id: Str, linux: Str) -> Outcome {
  judged(id, [("linux", linux), ("mac", "unchanged")])
}
