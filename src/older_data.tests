// Runs the server on data folders that older releases wrote. Each is kept without its padding.
import server/scenarios { kill, start }
import ./notation { judged, land, without_mac }
import ./routines { judged_on_linux, routine, unrelated }
import ./scenes {
  bases, expect_conflict, field_of, issue_token, maintainer, merge, no_charges, open_change,
  Outcome, outcome_of, refused_for, run_on, say_unchanged, standing,
}

with scenarios

// This release kept only two lines on each side. It was set up as `on_linux` says, with ddot at
// blas/dot.c:4.
const two_line_store = embed "../test/two_line_store/"

test "a list that was saved without further lines can tell a copy after its next merge" {
  run_on(two_line_store, () => {
    expect standing("blas") == (1, 1, 0, 0)
    expect judged_on_linux("v2", base: "v1", [routine("ddot", "blas/dot.c", 4)]) == no_charges
    expect merge(maintainer(), "v2").status() == 204
    kill()
    start([])
    current = [routine("sdot", "blas/dot.c", 4), routine("ddot", "blas/dot.c", 14)]
    expect judged_on_linux("v3", base: "v2", current) == refused_for("blas/dot.c:4")
  })
}

test "data that can't say who built a change's base needs a build, until its next merge" {
  run_on(two_line_store, () => {
    _ = judged_on_linux("v2", base: "v1", [routine("ddot", "blas/dot.c", 4)])
    expect say_unchanged(maintainer(), "v2", "linux").text_at("error") == "needs_build"
    expect merge(maintainer(), "v2").status() == 204
    _ = judged_on_linux("v3", base: "v2", [])
    expect say_unchanged(maintainer(), "v3", "linux").status() == 204
  })
}

test "data that can't say who built a change's base withholds nothing, even after the merge" {
  run_on(two_line_store, () => {
    ann = issue_token("ann", "contributor")
    for id in ["v2", "x"] {
      _ = judged_on_linux(id, base: "v1", [
        routine("ddot", "blas/dot.c", 4),
        unrelated("scal", "lu/a.c", 4),
      ])
    }

    for is_merged in [false, true] {
      if is_merged { expect merge(maintainer(), "v2").status() == 204 }
      for id in ["v2", "x"] {
        shown = outcome_of(id, ann)
        expect shown.introduced == "lu/a.c:4" and shown.withheld == 0
      }
    }
  })
}

// This one kept only the head. It adopted A and B as v1, and merged v2, which gives B and made the
// change `lost` stale. Then x gave B and C on v2.
const one_base_store = embed "../test/one_base_store/"

test "older data opens with its head as the only base, and its open changes on that" {
  run_on(one_base_store, () => {
    ann = issue_token("ann", "contributor")
    expect bases() == `[{"commit":"v2","platforms":["linux"],"open":["x"]}]`
    expect outcome_of("x", ann) == Outcome { status: "passed", introduced: "C" }
    expect_conflict(open_change(maintainer(), "y", base: "v1"), "wrong_base")
    land("v3", base: "v2", [("linux", "")])
    kill()
    start([])
    expect outcome_of("x", ann) == Outcome { status: "behind", introduced: "C", behind_by: 1 }
      and field_of("lost", "status") == "stale"
    expect say_unchanged(maintainer(), "x", "linux").status() == 204
    expect outcome_of("x", ann) == Outcome { status: "behind", behind_by: 1 }
  })
}

// This one compared columns across platforms. It adopted a.c:3:13(A) from linux, and a.c:3:6(A)
// from mac.
const two_column_store = embed "../test/two_column_store/"

test "a warning that older data has twice is fixed once, when both of its platforms build" {
  run_on(two_column_store, () => {
    expect standing("m") == (2, 2, 0, 0)
    expect without_mac("x", "a.c:3:13(A)") == no_charges
    expect judged("y", [("linux", "a.c:3:13(A)"), ("mac", "a.c:3:6(A)")])
      == Outcome { status: "passed", fixed: 1 }
    expect merge(maintainer(), "y").status() == 204 and standing("m") == (1, 1, 0, 0)
  })
}
