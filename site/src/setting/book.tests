test "a measure of 120 mm is 340,16 points, which is 37,795 ems of 9 point type" {
  expect Book {}.type_area() == Extent { width: 120, height: 190 }
  expect Book {}.room() == Extent { width: 37_795, height: 59_842 }
  expect Book { type_size: 12 }.room().width == 56_692
}

test "turning the page swaps its sides and its margins" {
  turned = Book { is_turned: true }
  expect turned.paper() == Extent { width: 234, height: 156 }
  expect turned.type_area() == Extent { width: 190, height: 120 }
}

test "a table is shown as wider than the measure just when it is" (book: Book) {
  measure = book.type_area().width
  expect book.millimeters(book.room().width) == "{measure},0 mm"
  expect book.millimeters(book.room().width + 1) == "{measure},1 mm"
}

test "a format is known by its size" (book: Book, format: Format) {
  expect book.in_format(format).format() == format
  expect Book { width: 157 }.format() is none
}

expect points(18) == "9 pt" and points(17) == "8,5 pt"
