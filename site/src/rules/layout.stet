// Which cells of a symmetric matrix, and of its factor, may be other than zero, and the order in
// which its unknowns are solved for.
//
// Solving for an unknown links all those that were linked to it, and each link is a cell. So the
// order changes an answer only in its last digits, but it decides how much work that takes.

pub type SolvingOrder = as_given | least_linked_first

// Column k has the cells from `starts[k]` up to `starts[k + 1]`, with the diagonal's first. `rows`
// has the unknown that each cell is in the row of.
pub type Layout {
  pub readonly size: Size,
  pub readonly starts: List<i32>,
  pub readonly rows: List<i32>,
  // For each unknown, its cell with each of the others.
  pub readonly cells: List<List<i32>>,
}

// The unknowns in each group are linked to one another.
pub fn Layout.new(size: Size, groups: [List<Size>], order: SolvingOrder) -> Layout {
  var links = Links {
    is_linked: List.filled(size, List.filled(size, false)),
    counts: List.filled(size, 0),
  }

  for group in groups { links.join(group) }

  var layout = Layout {
    size,
    starts: [0],
    rows: [],
    cells: List.filled(size, List.filled(size, i32(-1))),
  }

  var left = List.filled_by(size, unknown => Size(unknown))
  while left.min_by(it => if order == :as_given { 0 } else { links.counts[it] }) is some(next) {
    left.retain(other => other != next)
    below = left.filter(other => links.is_linked[next][other])
    for row in [next] + below {
      layout.cells[next][row] = i32(layout.rows.size)
      layout.cells[row][next] = i32(layout.rows.size)
      layout.rows.push(i32(row))
      links.counts[row] -= 1
    }

    layout.starts.push(i32(layout.rows.size))
    links.join(below)
  }

  layout
}

// `counts` says how many links each unknown has to those that are still to be solved for.
data Links { is_linked: List<List<Bool>>, counts: List<Int> }

fn Links.join(edit self, group: [Size]) {
  for one in group {
    edit row = @is_linked[one]
    for other in group {
      if other != one and not row[other] {
        row[other] = true
        @counts[one] += 1
      }
    }
  }
}

test "an unknown that's linked to all the others costs least if it comes last" {
  spokes = List.filled_by(99, i => [Size(0), Size(i + 1)].map(it => it))
  expect Layout(100, spokes, :as_given).rows.size == 100 * 101 / 2
  expect Layout(100, spokes, :least_linked_first).rows.size == 100 + 99
}
