// Compilers count a tab's columns differently, so only the order of a report's columns matters.
import ./warning { Columns, Spot, Warning }

// The report gives just this many different columns at the warning's spot before the warning's own.
pub spec fn has_rank(warning: Warning, rank: Int, report: [Warning]) -> Bool {
  opaque

  any columns: List<Columns> {
    are_columns_at(columns, warning.file, warning.line, warning.spot(), report)
      and is_rising(columns)
      and columns.get(rank) == warning.columns()
  }
}

spec fn are_columns_at(
  columns: [Columns],
  file: Str,
  line: Int,
  spot: Spot,
  report: [Warning],
) -> Bool {
  every column in columns {
    any each in report { is_at(each, file, line, spot) and each.columns() == column }
  }
    and every each in report {
      not is_at(each, file, line, spot) or columns.has(each.columns())
    }
}

// A spot has the file and the line, but the prover only knows that of one that the code works out.
spec fn is_at(warning: Warning, file: Str, line: Int, spot: Spot) -> Bool {
  warning.file == file and warning.line == line and warning.spot() == spot
}

spec fn is_rising(columns: [Columns]) -> Bool {
  every j in 0..columns.size {
    every i in 0..j { columns[i] < columns[j] }
  }
}

pub fn ranks_in(report: [Warning]) -> List<Size> {
  claim result.size == report.size
  claim every at, warning in report { has_rank(warning, result[at], report) }

  // Spots are slow to work out, and most warnings have their line to themselves.
  is_crowded = share_lines(report)
  by_spot = columns_by_spot(report, is_crowded)
  var ranks = List<Size>()
  for at, warning in report {
    invariant ranks.size == at and every i in 0..at { has_rank(report[i], ranks[i], report) }

    if is_crowded[at] {
      ranks.push(rank_among(by_spot[warning.spot()], warning.columns()))
    } else {
      proof alone_comes_first(report, at)
      ranks.push(0)
    }
  }

  ranks
}

proof fn alone_comes_first(report: [Warning], at: Size) {
  require at < report.size, is_alone(report, at)
  claim has_rank(report[at], 0, report)

  columns = [report[at].columns()]
  prove are_columns_at(columns, report[at].file, report[at].line, report[at].spot(), report)
    and is_rising(columns)
}

fn rank_among(columns: [Columns], own: Columns) -> Size {
  claim if is_rising(columns) and columns.has(own) { columns.get(result) == own }

  columns.partition_point(each => each < own)
}

fn columns_by_spot(report: [Warning], is_crowded: [Bool]) -> Map<Spot, List<Columns>> {
  proved require marks_crowded(is_crowded, report)
  claim every spot, columns in result {
    are_columns_at(columns, spot.file, spot.line, spot, report) and is_rising(columns)
  }

  var by_spot = Map<Spot, List<Columns>>()
  for at, warning in report {
    invariant every spot, columns in by_spot {
      any i in 0..at {
        is_crowded[i] and is_at(report[i], spot.file, spot.line, spot)
      }
        and every column in columns {
          any each in report {
            is_at(each, spot.file, spot.line, spot) and each.columns() == column
          }
        }
    }

    invariant every i in 0..at {
      if is_crowded[i] {
        by_spot.get(report[i].spot()) is some(columns) and columns.has(report[i].columns())
      }
    }

    if is_crowded[at] {
      by_spot.get_or_insert(warning.spot(), []).push(warning.columns())
    }
  }

  for _, edit columns in by_spot {
    invariant every spot, each in by_spot {
      are_columns_at(each, spot.file, spot.line, spot, report)
        and (_rest.has(spot) or is_rising(each))
    }

    columns.sort()
    columns.dedup()
  }

  by_spot
}

spec fn is_alone(report: [Warning], at: Int) -> Bool {
  own = report.get(at) else return true
  every i, other in report { i == at or other.file != own.file or other.line != own.line }
}

spec fn marks_crowded(marks: [Bool], report: [Warning]) -> Bool {
  marks.size == report.size and every at, mark in marks { mark != is_alone(report, at) }
}

// Says of each warning whether another is on its line.
fn share_lines(report: [Warning]) -> List<Bool> {
  claim marks_crowded(result, report)

  var first_on = Map<(Str, Int), Size>(), found = List<Bool>()
  for at, warning in report {
    invariant every key, i in first_on {
      i < at and report[i].file == key.0 and report[i].line == key.1
    }

    invariant every each in report[..at] { first_on.has((each.file[..], each.line)) }

    first = first_on.get_or_insert((warning.file[..], warning.line), at)
    found.push(first != at)
    if first != at { found[first] = true }
  }

  found
}
