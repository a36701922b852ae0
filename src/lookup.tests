import server/scenarios { run_command, write_file }
import ./helpers { days_of, releases }
import ./main { refused, with_tool }
import ./simulation { Stop }

fn table_of(style: Style, pairs: [(Number, Number)]) -> Table {
  Table { style, points: pairs.map(((key, value)) => Point { key, value }) }
}

test "a linear table draws straight lines, and stops at its ends" {
  levels = table_of(:linear, [(0, 100), (30, 110), (40, 90)])
  expect levels.at(0) == 100 and levels.at(30) == 110 and levels.at(40) == 90
  expect levels.at(20) == 106.666667 and levels.at(35) == 100
  expect levels.at(each(-0.000001, 40.000001)) is none
}

test "a value halfway between two numbers goes away from 0" {
  slope = table_of(:linear, [(-2, -0.000001), (2, 0.000001)])
  expect slope.at(-1) == -0.000001 and slope.at(1) == 0.000001
}

test "a step table holds each value until the next key" {
  bands = table_of(:step, [(0, 5), (30, 9)])
  expect bands.at(29.999999) == 5 and bands.at(30) == 9 and bands.at(1000) == 9
  expect bands.at(-1) is none
}

test "points as far apart as can be" {
  lowest = Number.units(Int.min_value())
  highest = Number.units(Int.max_value())
  expect table_of(:linear, [(lowest, lowest), (highest, highest)]).at(-7) == -7
  expect table_of(:linear, [(lowest, lowest), (highest, lowest)]).at(7) == lowest
}

test "rules can look values up" {
  statements = `
    table level { 0: 100, 400: 120, 1000: 126 }
    table gate step { -1: 0  121: 50 }
    prefer gate(level(storage)) + level(inflow) / 100
    `
  expect releases(statements, [0, 10]) == "51 1.005"
}

test "a table's key is rounded before it's looked up, and its value after" {
  thirds = `table t { 0: 0, 3: 1 } `
  expect releases(thirds + "prefer t(3 + 0.000001 / 3)", [0]) == "1"
  expect releases(thirds + "prefer t(1) * 3", [0]) == "0.999999"
}

test "a key outside its table stops the run" {
  statements = `table t { 1: 0, 5: 0 } prefer t(inflow)`
  expect days_of(statements, [0]) fails Stop { message: "0 is below the table's first key, 1", .. }
  expect days_of(statements, [6]) fails Stop { message: "6 is above the table's last key, 5", .. }
}

test "a storage that rises past its table stops the run on that day" with scenarios {
  statements = `
    reservoir { capacity = 1000  start_storage = 500  volume_per_flow = 1 }
    table level { 0: 100, 520: 120 }
    let pool = level(storage)
    `
  readings = """
    date,inflow
    2027-03-01,20
    2027-03-02,1
    2027-03-03,0
    """
  message = """
    rules:3:12: on 2027-03-03, 521 is above the table's last key, 520
      let pool = level(storage)
                 ^
    """
  with_tool(() => {
    write_file("rules", statements)
    write_file("flows", readings)
    expect run_command("run rules flows") == refused(message)
  })
}
