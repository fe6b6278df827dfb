fn unused(file: Str, line: Size, column: Size) -> Warning {
  Warning { file, line, column, message: "unused", source: "int i;", above: "", below: "" }
}

fn reports(linux: Report, mac: Report?) -> Map<Name, Report> {
  var all = Map<Name, Report>()
  all["linux"] = linux
  if mac is some(report) { all["mac"] = report }
  all
}

test "there's no survey while a platform is missing or has failed" {
  expect gather(["linux", "mac"], reports(:built([]), none)) is none
  expect gather(["linux", "mac"], reports(:built([]), Report.failed)) is none
  expect gather([], reports(:built([]), none)) is none
  expect gather(["linux", "mac"], reports(:built([]), Report.built([]))) is not none
}

test "a repeated warning counts once, and one in another spot counts again" {
  everywhere = unused("lu.h", 3, 1)
  linux = Report.built([everywhere, unused("lu.h", 3, 9), everywhere, unused("a.c", 3, 1)])
  mac = Report.built([unused("lu.h", 4, 1), everywhere])
  survey = gather(["linux", "mac"], reports(linux, mac)) else panic("both have reported")
  expect survey.sightings == [
    Sighting { warning: unused("a.c", 3, 1), platforms: ["linux"] },
    Sighting { warning: everywhere, platforms: ["linux", "mac"] },
    Sighting { warning: unused("lu.h", 3, 9), platforms: ["linux"] },
    Sighting { warning: unused("lu.h", 4, 1), platforms: ["mac"] },
  ]
}
