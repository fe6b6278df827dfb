// Routines that were copied from one another, so that their warnings are alike in the two nearest
// lines on each side.
import ./scenes { Folder, maintainer, Outcome, outcome_of, Project, propose }
import ./warning { FilePath, Reported }

pub fn routine(name: Str, file: FilePath, line: Size) -> Reported {
  Reported {
    file,
    line,
    message: "unused j",
    source: "int j;",
    before: ["double {name}(int n)", "\{", "int i;"],
    after: ["double s = 0;", "i = 0;"],
  }
}

// It shares only its file with the other routines.
pub fn unrelated(name: Str, file: FilePath, line: Size) -> Reported {
  Reported { ..routine(name, file, line), before: ["void {name}()", "\{"], after: ["{name}();"] }
}

// The only platform is linux. Module blas has no spare place, and lu has one.
pub fn on_linux(warnings: List<Reported>) -> Project {
  Project {
    modules: [Folder { name: "blas", path: "blas" }, Folder { name: "lu", path: "lu", spare: 1 }],
    reports: [("linux", warnings)],
  }
}

pub fn judged_on_linux(id: Str, base: Text, warnings: List<Reported>) -> Outcome {
  propose(maintainer(), id, base, warnings, platforms: ["linux"])
  outcome_of(id)
}
