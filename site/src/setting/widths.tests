fn demand(first: Size, end: Size, width: Size) -> Demand {
  require first < end

  Demand { span: Span { first, end }, width }
}

test "a column is as wide as the widest thing in it" {
  expect least_widths(2, [demand(0, 1, 900), demand(1, 2, 300), demand(0, 1, 700)]) == [900, 300]
}

test "a spanning heading counts the gutters, and shares only what's missing" {
  singles = [demand(0, 1, 1000), demand(1, 2, 2000), demand(2, 3, 500)]
  expect least_widths(3, singles + [demand(0, 2, 3000 + gutter)]) == [1000, 2000, 500]
  expect least_widths(3, singles + [demand(0, 2, 3101 + gutter)]) == [1050, 2051, 500]
}

test "spare room goes to the narrowest columns, up to a limit" {
  expect spread([1000, 3000, 1500], 1500, 9000) == [2000, 3000, 2000]
  expect spread([1000, 3000, 1500], 90_000, 2500) == [2500, 3000, 2500]
  expect spread([1000, 3000], 0, 9000) == [1000, 3000]
}
