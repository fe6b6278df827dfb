import random
import ./columns { Columns }
import ./samples { pick }

fn signature_of(message: Filled, source: Str) -> Text {
  Reported { file: "a.c", line: 1, message, source }.to_warning().signature()
}

test "each path has one spelling" {
  expect plain_path(each("src/a.c", "./src//a.c", `src\a.c`, `.\src\old\..\a.c`)) == "src/a.c"
  expect plain_path("../../a.c") == "../../a.c"
  expect plain_path("/usr/include/math.h") == "/usr/include/math.h"
}

test "a plain path stays as it is" (path: Text) {
  expect plain_path(plain_path(path)) == plain_path(path)
}

test "the context is the two nearest lines of code on each side" {
  warning = Reported {
    file: "a.c",
    line: 9,
    message: "unused",
    source: "  int i;\r",
    before: ["far;", "a = 1;", "", "\tb = 2;\r"],
    after: [" ", "c = 3;", "d = 4;", "far;"],
  }.to_warning()

  expect (warning.above, warning.source, warning.below) == ("a=1;\nb=2;", "int i;", "c=3;\nd=4;")
}

test "the further lines are the third to the tenth lines of code, and don't count as text" {
  outward = List.filled_by(12, at => "  f( {at + 1} );\r").flat_map(line => [line, " "])
  near = Reported { file: "a.c", line: 9, message: "unused", source: "int i;" }
  warning = Reported { ..near, before: outward.reversed(), after: outward }.to_warning()
  expected = List.filled_by(8, at => hash_of("f({at + 3});"))
  expect warning.further_above == expected and warning.further_below == expected

  short = Reported { ..near, before: outward[..4].reversed(), after: outward[..4] }.to_warning()
  expect short == Warning { ..warning, further_above: [], further_below: [] }
  expect short.text_size() == warning.text_size()
}

test "a message's files and line numbers aren't part of the signature" {
  (was, now) = each(
    ("shadows 'n' at lu.c:12:5", "shadows 'n' at dense/solve.cpp:140:17"),
    (`see declaration at src\lu.h(12,5)`, `see declaration at src\qr.h(99,1)`),
    ("‘x’ was declared on line 12.", "‘x’ was declared on line 1200."),
    ("included from 'lu.F90'", "included from 'qr.f90'"),
    ("(lambda at gen.m4:3)", "(lambda at made.m4:44)"),
  )

  expect signature_of(was, "x") == signature_of(now, "x")
}

test "nor is any part of an unusual path or position" {
  (was, now) = each(
    // This is how rustc names a closure.
    ("returns `&\{closure@a.rs:1:20: 1:22}`", "returns `&\{closure@a.rs:2:20: 2:22}`"),
    ("shadows 'n' at /work/job@2/lu.c:3", "shadows 'n' at /work/job/lu.c:3"),
    (`see declaration at C:\build\lu.h(3)`, `see declaration at D:\build\lu.h(3)`),
    ("shadows ‘n’ at lösen.c:3", "shadows ‘n’ at solve.c:3"),
    ("included from 'lu.tpp'", "included from 'qr.tpp'"),
    ("repeats lu.c:3-5", "repeats lu.c:4-6"),
    ("set on lines 3 and 5", "set on lines 4 and 6"),
  )

  expect signature_of(was, "x") == signature_of(now, "x")
}

// Each # stands for a number.
fn with_numbers(edit rng: random.Rng, pattern: Str) -> Text {
  var text: Text = pattern
  while text.has('#') { text = text.replace_first("#", "{rng.below(200)}") }
  text
}

fn drawn_folders(edit rng: random.Rng) -> Text {
  var path = pick(edit rng, ["", "./", "../", "/", "~/", "C:/", "d:/"])
  if path.is_empty() { return pick(edit rng, ["", "src/", "größe/"]) }
  for _ in 0..rng.below(3) {
    path += pick(edit rng, ["src/", "job@2/", "RUNNER~1/", "a%2Fb/", "os=mac/", "v1.2/", "線形/"])
  }

  if rng.below(2) == 0 { path } else { path.replace("/", "\\") }
}

fn drawn_file(edit rng: random.Rng) -> Text {
  pick(edit rng, ["lu", "qr-2", "lösen", "lo\u{308}sen", "行列"])
    + pick(edit rng, [".c", ".hpp", ".tpp", ".c++", ".F90", ".fpp", ".rs"])
}

fn drawn_position(edit rng: random.Rng) -> Text {
  pattern = pick(edit rng, [":#", ":#:#", ":#-#", ":#:#-#", ":#.#-#.#", ":#:#: #:#"])
  with_numbers(edit rng, pattern)
}

// The count and the name stand on each side of the place, and aren't part of it.
fn saying(name: Str, place: Str, count: Int) -> Warning {
  message: Filled = "‘{name}’ at {place}, {count} bytes"
  Reported { file: "a.c", line: 1, message, source: "x" }.to_warning()
}

fn expect_only_place_is_ignored(was: Str, now: Str) {
  expect saying("ö", was, 4).signature() == saying("ö", now, 4).signature()
  expect saying("ö", was, 4).signature() != saying("ü", now, 4).signature()
  expect saying("ö", was, 4).signature() != saying("ö", now, 8).signature()
}

test "a signature ignores any file and position, and nothing beside them" (seed: u64) {
  var rng = random.new(seed)
  places = List.filled_by(2, _ => {
    drawn_folders(edit rng) + drawn_file(edit rng) + pick(edit rng, ["", drawn_position(edit rng)])
  })

  expect_only_place_is_ignored(places[0], places[1])
}

test "a signature ignores any line numbers, and nothing beside them" (seed: u64) {
  var rng = random.new(seed)
  pattern = pick(edit rng, [
    "line #", "line #:#", "line #, col #", "lines #-#", "lines # to #", "lines #, # and #",
  ])
  expect_only_place_is_ignored(with_numbers(edit rng, pattern), with_numbers(edit rng, pattern))
}

test "a spot ignores a file's folders, and nothing beside them" (seed: u64) {
  var rng = random.new(seed)
  place = drawn_file(edit rng) + drawn_position(edit rng)
  (here, there) = (drawn_folders(edit rng), drawn_folders(edit rng))
  spot = saying("ö", here + place, 4).spot()
  expect spot == saying("ö", there + place, 4).spot()
  expect spot != saying("ü", there + place, 4).spot()
  expect spot != saying("ö", "{there}x{place}", 4).spot()

  // The last number may be a line or a column.
  other = saying("ö", "{there}{place}0", 4)
  expect (spot, Columns(saying("ö", here + place, 4))) != (other.spot(), Columns(other))
}

test "a spot ignores the columns in a message, but not the line" (seed: u64) {
  var rng = random.new(seed)
  pattern = pick(edit rng, [
    "lu.c:3:#",
    "lu.c:3:#-#",
    "lu.c:3.#-3.#",
    "lu.rs:3:#: 3:#",
    "lu.h(3,#)",
    "line 3:#",
    "line 3, col #",
    "line 3, columns # to #",
  ])

  spot = saying("ö", with_numbers(edit rng, pattern), 4).spot()
  expect spot == saying("ö", with_numbers(edit rng, pattern), 4).spot()
  expect spot != saying("ö", with_numbers(edit rng, pattern), 8).spot()
  expect spot != saying("ö", with_numbers(edit rng, pattern.replace("3", "4")), 4).spot()
}

test "the rest of a message is part of the signature" {
  (one, other) = each(
    ("unused variable 'x1'", "unused variable 'x2'"),
    ("index 4 is past the end", "index 5 is past the end"),
    ("'p.x' is uninitialized", "'p.y' is uninitialized"),
    ("unused ‘α’", "unused ‘β’"),
  )

  expect signature_of(one, "x") != signature_of(other, "x")
}

test "a line's code is part of the signature, and its spacing isn't" (message: Filled) {
  expect signature_of(message, "a=b+c;") == signature_of(message, "\ta = b + c;\r")
  expect signature_of(message, "a=b+c;") != signature_of(message, "a=b-c;")
}

test "a name that the line uses as code is no file, but one that it only mentions may be" {
  name = each("p", "grid.step", "q->p", "a[i]") + each(".c", ".h", ".F", ".inc")
  (message, other): (Filled, Filled) = ("‘{name}’ is unset", "‘{name.cut_last('.').0}.cc’ is unset")
  for code in ["return {name};", "x=-{name}/2+y; // why", "if (!{name}) f(\"a\");"] {
    expect signature_of(message, code) != signature_of(other, code)
    expect signature_of(message, code) == signature_of(message, code.replace(".", " . "))
    expect signature_of("see {name}:12", code) == signature_of("see {name}:40", code)
  }

  for mention in [
    "#include <{name}>",
    "f(\"{name}\");",
    "x; // {name}",
    "/* {name} */",
    "x ! {name}",
    "x = {name}_size;",
  ] {
    expect signature_of(message, mention) == signature_of(other, mention)
  }
}

test "a long message is read in time, whatever it repeats" {
  part = each("1", "1.1", "p.c", "a/", "lines") + each(",", ":", ": ", "(", "@", "-")
  message: Filled = "a/b is one of " + part.repeat(200_000)
  warning = Reported { file: "a.c", line: 1, message, source: "p.c" }.to_warning()
  expect warning.spot().wording == message and warning.signature().starts_with("p.c\na/b is one of")
}
