// The rows under Suggestions: the ranked dividers, and the starred one.
import ./accuracy
import ./checks { is_accepted }
import ./divider { Divider }
import ./drain
import ./shortlist { Shortlist, Suggestion }

// Ranks count from 1.
pub data Row { suggestion: Suggestion, rank: Int?, is_starred: Bool }

pub fn rows(list: Shortlist, star: Divider?) -> List<Row> {
  // A star changes no ranked row, and the only row that it can add is its own.
  claim list.entries.size <= result.size <= list.entries.size + 1
  claim every i, row in result {
    if i < list.entries.size {
      row.suggestion == list.entries[i] and row.rank == i + 1
    } else {
      row.suggestion.divider == star and row.rank is none
    }
  }

  // Just the starred divider has the star. It's listed whenever it's accepted, and never both with
  // a rank and without one.
  claim every row in result {
    row.is_starred == (star is some(starred) and row.suggestion.divider.is_same_as(starred))
  }

  claim if star is some(starred) and is_accepted(starred, list.drawer, list.circuit) {
    any row in result { row.is_starred }
  }

  claim if result.size > list.entries.size {
    every row in result { row.is_starred == (row.rank is none) }
  }

  // Starred or not, no row uses more than the drawer holds, fails a check or has stale figures.
  claim every row in result { list.drawer.can_build(row.suggestion.divider) }
  claim every row in result {
    is_accepted(row.suggestion.divider, list.drawer, list.circuit)
  }

  claim every row in result {
    row.suggestion.score.parts == row.suggestion.divider.resistors().size
      and row.suggestion.score.nanoamps == drain.nanoamps(row.suggestion.divider, list.circuit)
      and row.suggestion.score.error_ppm == accuracy.error_ppm(row.suggestion.divider, list.circuit)
  }

  var listed = List.filled_by(list.entries.size, i => Row {
    suggestion: list.entries[i],
    rank: i + 1,
    is_starred: is_starred(list.entries[i].divider, star),
  })

  if star is some(starred)
      and not listed.any(row => row.is_starred)
      and is_accepted(starred, list.drawer, list.circuit) {
    listed.push(Row {
      suggestion: Suggestion.of(starred, list.circuit),
      rank: none,
      is_starred: true,
    })
  }

  listed
}

pub fn is_starred(divider: Divider, star: Divider?) -> Bool {
  star is some(starred) and starred.is_same_as(divider)
}
