fn unused(file: Str, line: Size, column: Size) -> Warning {
  Warning { file, line, column, message: "unused", source: "int i;", above: "", below: "" }
}

fn reports(linux: Report, mac: Report?) -> Map<Name, Report> {
  var all = Map<Name, Report>()
  all["linux"] = linux
  if mac is some(report) { all["mac"] = report }
  all
}

test "there's no survey while a platform is missing or has failed" {
  expect gather(["linux", "mac"], reports(:built([]), none)) is none
  expect gather(["linux", "mac"], reports(:built([]), Report.failed)) is none
  expect gather([], reports(:built([]), none)) is none
  expect gather(["linux", "mac"], reports(:built([]), Report.built([]))) is not none
}

test "a repeated warning counts once, and one in another spot counts again" {
  everywhere = unused("lu.h", 3, 1)
  linux = Report.built([everywhere, unused("lu.h", 3, 9), everywhere, unused("a.c", 3, 1)])
  mac = Report.built([unused("lu.h", 4, 1), everywhere])
  survey = gather(["linux", "mac"], reports(linux, mac)) else panic("both have reported")
  expect survey.sightings == [
    Sighting { warning: unused("a.c", 3, 1), platforms: ["linux"] },
    Sighting { warning: everywhere, platforms: ["linux", "mac"] },
    Sighting { warning: unused("lu.h", 3, 9), platforms: ["linux"] },
    Sighting { warning: unused("lu.h", 4, 1), platforms: ["mac"] },
  ]
}

fn saying(message: Str) -> Warning { Warning { ..unused("lu.h", 3, 1), message } }

fn messages_found(linux: [Warning], mac: [Warning]) -> List<Text> {
  survey = gather(["linux", "mac"], reports(:built(linux), Report.built(mac)))
    else panic("both have reported")
  survey.sightings.map(sighting => sighting.warning.message)
}

test "different messages at one spot are different warnings, even if they look like places" {
  (one, other) = each(
    ("'p.c' is used uninitialized", "'p.h' is used uninitialized"),
    ("shadows 'n' at src/lu.c:12", "shadows 'n' at src/qr.c:12"),
    ("shadows 'n' at lu.c:12", "shadows 'n' at lu.c:40"),
    ("overlaps line 3", "overlaps line 4"),
    ("'a/n' is always 0", "'b/n' is always 0"),
  )

  expect messages_found([saying(one), saying(other)], []) == [one, other]
  expect messages_found([saying(one)], [saying(other)]) == [one, other]
}

test "a warning counts once wherever each platform keeps the file that its message names" {
  first = "shadows 'n' at src/lu.c:12"
  folder = each("", "../src/", "/build/mac/src/", `.\src\`)
  expect messages_found([saying(first)], [saying("shadows 'n' at {folder}lu.c:12")]) == [first]
}
