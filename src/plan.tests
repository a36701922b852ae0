import server/scenarios { run_command, write_file }
import ./helpers { draws, releases }
import ./main { printed, with_tool }

test "a reservoir is required" {
  expect compile("prefer 1") fails Mistake { at: 0, message: "there's no 'reservoir' statement" }
}

test "named values can be used before they're defined" {
  statements = "prefer if wet then half else 0  let wet = half > 10  let half = inflow / 2"
  expect releases(statements, [20, 30]) == "0 15"
}

test "values are worked out between each stage of a day and the next" {
  statements = `
    let all = release + d  prefer d  let d = c + 1
    withdrawal c priority 1 { take b + 1 }  let b = a + 1
    loss a = first  let first = all[-1] + 1  before all = 0
    `
  expect draws(statements, [0, 0]) == "1 3, 9 11" and releases(statements, [0, 0]) == "4 12"
}

test "each stage's values are shown, though they're written in the opposite order" with scenarios {
  statements = `
    reservoir { capacity = 1000  start_storage = 500  volume_per_flow = 2 }
    let all = release + city + seepage
    prefer aim
    let aim = city + 1
    withdrawal city priority 1 { take order }
    let order = seepage * 2
    loss seepage = leak
    let leak = all[-1] / 10
    before all = 50
    `
  readings = """
    date,inflow
    2027-08-01,0
    2027-08-02,0
    """
  expected = """
    date,inflow,release,decided_by,start_storage,inflow_volume,release_volume,seepage_volume,city_volume,end_storage,conflicts,leak,order,aim,all
    2027-08-01,0,11,(preferred),500,0,22,10,20,448,,5,10,11,26
    2027-08-02,0,6.2,(preferred),448,0,12.4,5.2,10.4,420,,2.6,5.2,6.2,14
    """
  with_tool(() => {
    write_file("rules", statements)
    write_file("flows", readings)
    expect run_command("run rules flows --csv --show leak --show order --show aim --show all")
      == printed(expected)
  })
}
