fn summary(sample: Sample) -> Text {
  dataset = sample.source().read().dataset
  levels = dataset.levels.map(level => "{level.labels.size} {level.name else "unnamed"}")
  "{levels.join(", ")}: {dataset.facts.size}"
}

test "each sample is read in the shape that it was written" {
  expect summary(:occupations) == "8 Region, 4 Year, 2 Sex, 6 Occupation: 384"
  expect summary(:grain) == "5 Market, 4 Grain, 10 Year, 2 Season: 360"
  expect summary(:estimates) == "2 Outcome, 3 Cohort, 3 Model, 3 Term: 54"
  expect Sample.all.map(sample => sample.source().mark) == [:comma, :point, :point]
}
