// Whom the staff file's damaged rows unlist. There's no telling which column a piece of such a row
// was meant for, so each of its lines is searched for the people whom the other rows name.
import ./names
import ./raw_rows { pieces }
import ./staff_rows { Employee, Identity, Row }

// The lines on which each extension, or each name, stands whole. Everyone may share an extension
// and half of the rows may be damaged, so trying each person against each line would be too slow.
type Index = Map<Text, Set<Size>>

fn index_of_pieces(lines: [Text]) -> Index {
  var index = Index()
  for at, line in lines {
    for piece in pieces(line) { index.get_or_insert(piece, Set()).add(at) }
  }

  index
}

// A name may hold commas, so its key may be that of several pieces in a row.
fn index_of_names(lines: [Text], sorted_keys: [Text]) -> Index {
  var index = Index()
  for at, line in lines {
    parts = pieces(line).map(piece => names.key_of(piece)).filter(key => not key.is_empty())
    for first in 0..parts.size {
      var joined = ""
      for part in parts[first..] {
        joined.add(part)
        nearest = sorted_keys.get(sorted_keys.partition_point(key => key < joined)) else break
        if not nearest.starts_with(joined) { break }
        if nearest == joined { index.get_or_insert(joined, Set()).add(at) }
      }
    }
  }

  index
}

fn have_a_line_in_common(sets: [read Set<Size>]) -> Bool {
  smallest = sets.min_by(set => set.size) else return false
  smallest.any(at => sets.all(set => set.has(at)))
}

// Returns a row that says no for each person in `rows` whose extension and names all stand on one
// of the damaged lines. These rows are made up so that there's just one way to be unlisted. Then
// all that roster.stet proves of someone with a `no` row holds for these people too.
pub fn unlistings(damaged_lines: [Text], rows: [Row]) -> List<Row> {
  claim every row in result { row.employee.listed is :no }

  by_piece = index_of_pieces(damaged_lines)
  var suspects = Map<Identity, read Row>(), all_keys = List<Text>()
  for row in rows {
    if not by_piece.has(row.employee.extension) { continue }
    person = row.identity()

    // A row with no name is nobody's, and is logged for that.
    if person is :extension_and_names(_, keys) and not keys.is_empty() {
      all_keys += keys
      suspects[person] = row
    }
  }

  by_name = index_of_names(damaged_lines, all_keys.sorted())
  suspects.filter_map((person, row) => {
    :extension_and_names(extension, keys) = person else return none
    var places: List<read Set<Size>> = [try by_piece.get(extension)]
    for key in keys { places.push(try by_name.get(key)) }
    if not have_a_line_in_common(places) { return none }
    some(Row { line: row.line, employee: Employee { ..row.employee, listed: :no } })
  })
}
