import ./budget { Budget }
import ./modules { Module }
import ./survey { Report }

fn unused(variable: Str, file: Str, line: Size, context: Str = "same") -> Warning {
  Warning {
    file,
    line,
    column: none,
    message: "unused '{variable}'",
    source: "int {variable};",
    above: context,
    below: context,
  }
}

fn in_blas(warning: Warning, platforms: [Name] = ["linux"]) -> Entry {
  Entry { warning, platforms, charged_to: "blas" }
}

// Only linux reports.
fn compare_with(accepted: [Entry], current: [Warning], renames: [(Text, Text)] = []) -> Comparison {
  var reports = Map<Name, Report>(), all = Map<Name, Module>()
  reports["linux"] = :built(current)
  all["blas"] = Module { paths: ["blas"], budget: Budget { limit: 0 } }
  all["lu"] = Module { paths: ["lu"], budget: Budget { limit: 0 } }
  gathered = survey.gather(["linux"], reports) else panic("linux has reported")
  compare(accepted, Map.of_pairs(renames), gathered, Owners(all))
}

test "warnings are sorted into kept, fixed and introduced" {
  (stays, goes) = (unused("i", "blas/dot.c", 5), unused("j", "blas/dot.c", 6))
  (shifted, added) = (unused("i", "blas/dot.c", 50), unused("k", "lu/solve.c", 1))
  expect compare_with([in_blas(stays), in_blas(goes)], [shifted, added]) == Comparison {
    kept: [in_blas(shifted)],
    fixed: [in_blas(goes)],
    introduced: [Entry { warning: added, platforms: ["linux"], charged_to: "lu" }],
  }
}

test "a warning that moves to another module stays charged to its first" {
  moved = unused("i", "lu/dot.c", 70)
  expect compare_with([in_blas(unused("i", "blas/dot.c", 5))], [moved])
    == Comparison { kept: [in_blas(moved)], fixed: [], introduced: [] }
}

test "a declared rename is followed even if the lines around a warning were edited" {
  accepted = [in_blas(unused("i", "blas/a.c", 5)), in_blas(unused("j", "blas/b.c", 5))]
  swapped = [unused("i", "blas/b.c", 5, "edited"), unused("j", "blas/a.c", 5, "edited")]
  renames: List<(Text, Text)> = [("blas/a.c", "blas/b.c"), ("blas/b.c", "blas/a.c")]
  expect compare_with(accepted, swapped, renames).introduced == []
  expect compare_with(accepted, swapped).introduced.size == 2
}

test "a warning on a platform that no longer reports isn't fixed" {
  was = unused("i", "blas/dot.c", 5)
  accepted = [in_blas(was, ["linux", "vax"])]
  expect compare_with(accepted, [was]).kept == accepted
  expect compare_with(accepted, [])
    == Comparison { kept: [in_blas(was, ["vax"])], fixed: [], introduced: [] }
}
