const sex = Level { name: "Sex", labels: ["Men", "Women"] }
const year = Level { name: "Year", labels: ["1900", "1910"] }

fn fact(labels: List<Int>) -> Fact { Fact { labels, figure: Figure.read("1", :comma) } }

test "a value's labels are given in words, and it's found by them" {
  dataset = Dataset([sex, year], [fact([0, 1]), fact([1, 0])])
  expect dataset.labels_of(0) == ["Men", "1910"]
  expect dataset.labels_of(1) == ["Women", "1900"]
  expect dataset.find(["Women", "1900"]) == 1
  expect dataset.find(["Women", "1910"]) is none and dataset.find(["Women"]) is none
}

test "two values with the same labels are refused" {
  expect Dataset(
    [sex, year],
    [fact([0, 0]), fact([0, 1]), fact([1, 0]), fact([0, 1])],
  ) fails SameLabels { earlier: 1, later: 3 }
}

test "unused labels are given level by level" {
  expect Dataset([sex, year], [fact([0, 1])]).unused_labels() == ["Women", "1900"]
  expect Dataset([sex, year], [fact([0, 1]), fact([1, 0])]).unused_labels() == []
}
