import ../table/arrangement { arranged }
import ../table/grid { dataset_of }

// "Trade and transport" is 7831 wide, "1900" is 2000, and each figure is 1000.
fn trades(rows: [Int], columns: [Int], measure: Size) -> Frame {
  dataset = dataset_of(["Trade_and_transport 1900 12", "Mining 1900 34"])
  Frame(dataset, arranged(rows, columns), measure)
}

test "the stub wraps only when the measure is tight, and no further than seven ems" {
  trade = Line { row: 0, depth: 0 }
  expect trades([0], [1], 7831 + gutter + 2000).label_lines(trade) == ["Trade and transport"]
  tight = trades([0], [1], 7830 + gutter + 2000)
  expect tight.label_lines(trade) == ["Trade and", "transport"]
  expect tight.least_width == 7000 + gutter + 2000
}

test "a table that's too wide keeps its least width" { expect trades([0], [1], 1000).width == 9800 }

test "a column heading wraps to the width that its columns end up with" {
  expect trades([1], [0], 0).tiers[0][0].lines == ["Trade", "and", "transport"]
  expect trades([1], [0], 40 * em).tiers[0][0].lines == ["Trade and", "transport"]
}

test "with no row levels there's no stub" {
  frame = trades([], [0, 1], 0)
  expect frame.columns_start == 0 and frame.label_lines(Line { row: 0, depth: 0 }) == []
}

test "a wrapped label's later lines leave room for their hanging indent" {
  // The last three words would fit on one line of this stub, if they didn't hang.
  dataset = dataset_of(["Quarrying,_Mining_and_trade 1"])
  frame = Frame(dataset, arranged([0], []), 0)
  expect width_of("Mining and trade") <= 7000 < width_of("Mining and trade") + indent
  expect frame.label_lines(Line { row: 0, depth: 0 }) == ["Quarrying,", "Mining and", "trade"]
}

test "a narrow table is wide enough for a heading to say that it's continued" {
  frame = Frame(dataset_of(["Northumberland a 1"]), arranged([0, 1], []), 0)
  expect frame.width == width_of("Northumberland", :bold) + width_of(" (continued)", :italic)
}

test "a heading that's carried over says so, and has the room for it" {
  dataset = dataset_of(["Ely Men a 1", "Ely Men b 2", "Ely Women a 3"])
  arrangement = arranged([0], [1, 2])
  tight = Frame(dataset, arrangement, 0, carried: 1)
  expect tight.tiers.map(tier => tier.map(it => it.lines))
    == [[["Men", "(continued)"], ["Women"]], [["a"], ["b"], ["a"]]]
  expect tight.columns[1].right == width_of(continued, :italic)
  expect Frame(dataset, arrangement, 40 * em, carried: 1).tiers[0][0].lines == ["Men (continued)"]
}

expect width_of(" {continued}") == continued_width()
