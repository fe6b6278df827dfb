// A small library for the scenes, with the platforms linux and mac. Its module blas has one spare
// place, and lu has none.
import server/scenarios { TestClient }
import ./scenes { adopt, Folder, issue_token, Project, set_up }
import ./warning { FilePath, Reported }

pub fn unused(variable: Str, file: FilePath, line: Size) -> Reported {
  Reported {
    file,
    line,
    message: "unused variable '{variable}'",
    source: "int {variable};",
    before: ["void f() \{"],
    after: ["}"],
  }
}

pub fn old_warnings() -> List<Reported> {
  [unused("i", "blas/dot.c", 5), unused("j", "blas/dot.c", 9), unused("k", "lu/solve.c", 7)]
}

pub fn library() -> Project {
  Project {
    modules: [Folder { name: "blas", path: "blas", spare: 1 }, Folder { name: "lu", path: "lu" }],
    reports: [("linux", old_warnings()), ("mac", old_warnings())],
  }
}

// Returns a build machine.
pub fn set_up_library() -> TestClient {
  set_up(library())
  issue_token("ci", "builder")
}

// Like `set_up_library`, and then the commit v1 is adopted with `old_warnings`.
pub fn adopt_library() -> TestClient {
  builder = set_up_library()
  adopt(library())
  builder
}
