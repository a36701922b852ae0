fn table_of(style: Style, pairs: [(Number, Number)]) -> Table {
  Table { style, points: pairs.map(((key, value)) => Point { key, value }) }
}

test "a linear table draws straight lines, and stops at its ends" {
  levels = table_of(:linear, [(0, 100), (30, 110), (40, 90)])
  expect levels.at(0) == 100 and levels.at(30) == 110 and levels.at(40) == 90
  expect levels.at(20) == 106.666667 and levels.at(35) == 100
  expect levels.at(each(-0.000001, 40.000001)) is none
}

test "a value halfway between two numbers goes away from 0" {
  slope = table_of(:linear, [(-2, -0.000001), (2, 0.000001)])
  expect slope.at(-1) == -0.000001 and slope.at(1) == 0.000001
}

test "a step table holds each value until the next key" {
  bands = table_of(:step, [(0, 5), (30, 9)])
  expect bands.at(29.999999) == 5 and bands.at(30) == 9 and bands.at(1000) == 9
  expect bands.at(-1) is none
}

test "points as far apart as can be" {
  lowest = Number.units(Int.min_value())
  highest = Number.units(Int.max_value())
  expect table_of(:linear, [(lowest, lowest), (highest, highest)]).at(-7) == -7
  expect table_of(:linear, [(lowest, lowest), (highest, lowest)]).at(7) == lowest
}
