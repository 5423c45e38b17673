// The order in which a file's rows are taken.
part of importing

fn in_order(rows: [Row]) -> List<Row> {
  claim (every row in result { rows.has(row) }) and (every row in rows { result.has(row) })
  claim every at, row in result {
    if row.is_new() {
      every sooner in result[..at] { sooner.is_new() }
    }
  }

  rows.filter(row => row.is_new()) + rows.filter(row => not row.is_new()).sorted_by(place_of)
}

// A row that can't be placed goes last.
fn place_of(row: Row) -> (Int, Int) {
  (Int(row.read_date().day_number()), Int(row.read_type())) catch _ { (Int.max_value(), 0) }
}
