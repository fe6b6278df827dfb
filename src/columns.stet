// Compilers count a tab's columns differently, so only the order of a report's columns matters.
import ./warning { Columns, Spot, Warning }

// The report gives just this many different columns at the warning's spot before the warning's own.
pub spec fn has_rank(warning: Warning, rank: Int, report: [Warning]) -> Bool {
  opaque

  any columns: List<Columns> {
    are_columns_at(columns, warning.spot(), report)
      and every j in 0..columns.size {
        every i in 0..j { columns[i] < columns[j] }
      }
      and columns.get(rank) == warning.columns()
  }
}

spec fn are_columns_at(columns: [Columns], spot: Spot, report: [Warning]) -> Bool {
  every column in columns {
    any each in report { each.spot() == spot and each.columns() == column }
  } and every each in report { each.spot() != spot or columns.has(each.columns()) }
}

pub fn ranks_in(report: [Warning]) -> List<Size> {
  claim result.size == report.size
  claim every at, warning in report { has_rank(warning, result[at], report) }

  // Spots are slow to work out, and most warnings have their line to themselves.
  is_crowded = share_lines(report)
  var by_spot = Map<Spot, List<Columns>>()
  for at, warning in report {
    if is_crowded[at] {
      by_spot.get_or_insert(warning.spot(), []).push(warning.columns())
    }
  }

  for _, edit columns in by_spot {
    columns.sort()
    columns.dedup()
  }

  var ranks = List<Size>()
  for at, warning in report {
    if is_crowded[at] {
      own = warning.columns()
      ranks.push(by_spot[warning.spot()].partition_point(each => each < own))
    } else {
      ranks.push(0)
    }
  }

  ranks
}

// Says of each warning whether another is on its line.
fn share_lines(report: [Warning]) -> List<Bool> {
  var first_on = Map<(Str, Int), Size>(), found = List.filled(report.size, false)
  for at, warning in report {
    first = first_on.get_or_insert((warning.file[..], warning.line), at)
    if first != at {
      found[first] = true
      found[at] = true
    }
  }

  found
}
