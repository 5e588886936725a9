pub type Side = rows | columns

// The two outlines. Each lists levels by their position in the dataset, outermost first.
pub type Arrangement { pub readonly rows: List<Int>, pub readonly columns: List<Int> }
  // Every level is in one outline or the other, just once.
  claim has_each_once(@rows + @columns)

pub spec fn has_each_once(levels: [Int]) -> Bool {
  is_permutation(levels, range_list(0, levels.size))
}

// Returns none unless the outlines have each of a table's levels between them, just once.
pub fn Arrangement.of(rows: [Int], columns: [Int], level_count: Size) -> Arrangement? {
  claim if result is some(made) {
    made.rows == rows and made.columns == columns and made.level_count() == level_count
  }

  if (rows + columns).sorted() != List.filled_by(level_count, level => level) { return none }
  Arrangement { rows, columns }
}

pub fn Arrangement.level_count(self) -> Int { @rows.size + @columns.size }

pub fn Arrangement.outline(self, side: Side) -> [Int] {
  match side {
    :rows => @rows
    :columns => @columns
  }
}

pub fn Arrangement.side_of(self, level: Int) -> Side {
  if @rows.has(level) { :rows } else { :columns }
}

// Takes a level out of its outline, and puts it in this one at `index`, or last if that's too far.
pub fn Arrangement.moved(self, level: Int, side: Side, index: Size) -> Arrangement {
  require 0 <= level < @level_count()
  claim result.level_count() == @level_count()
  claim result.outline(side).get(min(index, result.outline(side).size - 1)) == level

  var rows = @rows, columns = @columns
  if rows.find(level) is some(at) {
    rows.remove(at)
  } else {
    columns.remove(columns.find(level) else panic("a level is in one outline or the other"))
  }

  match side {
    :rows => rows.insert(min(index, rows.size), level)
    :columns => columns.insert(min(index, columns.size), level)
  }

  Arrangement { rows, columns }
}

pub fn Arrangement.transposed(self) -> Arrangement {
  claim result.rows == @columns and result.columns == @rows

  Arrangement { rows: @columns, columns: @rows }
}
