import time { Date }
import server/scenarios { run_command, write_file }
import ./helpers { days_of, draws, new_year, releases, run_rules }
import ./inflows { Row }
import ./main { printed, with_tool, write_flows }
import ./priority { at_least, at_most }
import ./simulation { Stop }

fn asking(flow: Number, above: Number = 0, higher_rules: Size = 0) -> Request {
  Request { flow, below_intake: above, higher_rules }
}

// Shares out a flow of 100.
fn shares(demands: [Demand], requests: [Request]) -> List<(Number, Shortage?)> {
  var water: Number = 100
  supplies = take_from(edit water, demands, requests)
  expect water + Number.units(supplies.sum(supply => supply.got.units)) == 100
  supplies.map(supply => (supply.got, supply.shortage))
}

test "the higher withdrawal is served first, and one that asks for nothing is never short" {
  expect shares([], [asking(70), asking(70), asking(1), asking(0)])
    == [(70, none), (30, :empty), (0, :empty), (0, none)]
}

test "a lower withdrawal can have the water below a higher one's intake" {
  expect shares([], [asking(70, above: 60), asking(50, above: 10), asking(1, above: 500)])
    == [(40, :too_low), (50, none), (0, :too_low)]
}

test "a withdrawal leaves water for the rules above it, and for no others" {
  (higher_rules, got, shortage): (Size, Number, Shortage?) =
    each((0, 90, none), (1, 80, :release(:rule(0))), (2, 50, :release(:rule(1))))
  expect shares([at_least(0, 20), at_least(1, 50)], [asking(90, higher_rules: higher_rules)])
    == [(got, shortage)]
}

test "a rule that's out of reach keeps only what it would be given" {
  expect shares([at_most(0, 15), at_least(1, 25)], [asking(90, higher_rules: 2)])
    == [(85, :release(:rule(1)))]
  expect shares([at_least(0, 50)], [asking(70), asking(5, higher_rules: 1)])
    == [(70, none), (0, :release(:rule(0)))]
}

test "a rule is blamed only if the withdrawal could have reached the water" {
  expect shares([at_least(0, 20)], [asking(5, above: 99.999999, higher_rules: 1)])
    == [(0, :release(:rule(0)))]
  expect shares([at_least(0, 20)], [asking(5, above: 100, higher_rules: 1)]) == [(0, :too_low)]
}

test "a withdrawal's 'take' is worked out only when it applies, and can't be negative" {
  expect draws(`withdrawal w priority 1 { when inflow > 0  take 8 / inflow }`, [0, 2, -2])
    == "0, 4, 0"
  expect days_of(`withdrawal w priority 1 { take inflow }`, [0, -2]) fails Stop {
    date: Date { year: 2027, month: 1, day: 2 },
    at: 31,
    message: "a take can't be negative, but this is -2",
  }
}

test "the words of a loss and a withdrawal can be names" {
  statements = `
    let take = loss  loss loss = above  let above = 3
    withdrawal withdrawal priority 1 { when 0 < take take above above 1 }
    prefer withdrawal
    `
  expect draws(statements, [0]) == "3 3" and releases(statements, [0]) == "3"
}

test "at its intake, a withdrawal gets just the inflow, whatever the units" {
  text = """
    reservoir \{ capacity = 1e9  start_storage = 20_000  volume_per_flow = {each("0.0864", "1.983471", "86_400")} }
    withdrawal city priority 1 \{ take 45  above 20_000 }
    """
  day = run_rules(text, [Row { date: new_year, inflow: 7.654321 }]).run.days[0]
  expect day.draws == [7.654321] and day.account.end == 20_000
}

test "the lowest withdrawal lessens an overflow" with scenarios {
  statements = `
    reservoir { capacity = 1000  start_storage = 1000  volume_per_flow = 1 }
    before release = 40
    rule town priority 1 { at most 100 }
    rule banks priority 2 { ramp down 10 }
    withdrawal recharge priority 9 { when inflow > 20  take 60  above 950 }
    prefer (inflow - recharge) / 2
    `
  inflows = """
    date,inflow
    2027-08-01,150
    2027-08-02,200
    2027-08-03,30
    2027-08-04,10
    """
  expected = """
    date,inflow,release,decided_by,start_storage,inflow_volume,release_volume,recharge_volume,end_storage,conflicts,spill,recharge
    2027-08-01,150,90,(full),1000,150,90,60,1000,,45,60
    2027-08-02,200,140,(full),1000,200,140,60,1000,town asked for at most 100 but got 140 because the reservoir is full,70,60
    2027-08-03,30,60,banks,1000,30,60,20,950,recharge asked for 60 but got 20 because of banks,0,20
    2027-08-04,10,50,banks,950,10,50,0,910,,0,0
    """
  with_tool(() => {
    write_file("rules", statements)
    write_file("flows", inflows)
    expect run_command("run rules flows --csv --show spill --show recharge") == printed(expected)
  })
}

test "shortages are listed among the rules' conflicts, by priority" with scenarios {
  statements = `
    reservoir { capacity = 1000  start_storage = 150  volume_per_flow = 1 }
    before city = 20
    let take = city[-1] + 10
    withdrawal city priority 1 { take take }
    rule outlets priority 2 { at most 15 }
    rule fish priority 3 { at least 25 }
    withdrawal canal priority 4 { take 100  above 10 }
    `
  inflows = """
    date,inflow
    2027-08-01,0
    2027-08-02,40
    2027-08-03,20
    2027-08-04,100
    """
  expected = """
    date,inflow,release,decided_by,start_storage,inflow_volume,release_volume,city_volume,canal_volume,end_storage,conflicts,city
    2027-08-01,0,15,outlets,150,0,15,30,95,10,fish asked for at least 25 but got 15 because of outlets; canal asked for 100 but got 95 because of fish,30
    2027-08-02,40,10,(empty),10,40,10,40,0,0,fish asked for at least 25 but got 10 because the reservoir is empty; canal asked for 100 but got 0 because the water is too low,40
    2027-08-03,20,0,(empty),0,20,0,20,0,0,city asked for 50 but got 20 because the reservoir is empty; fish asked for at least 25 but got 0 because the reservoir is empty; canal asked for 100 but got 0 because the water is too low,20
    2027-08-04,100,15,outlets,0,100,15,30,45,10,fish asked for at least 25 but got 15 because of outlets; canal asked for 100 but got 45 because of fish,30
    """
  with_tool(() => {
    write_file("rules", statements)
    write_file("flows", inflows)
    expect run_command("run rules flows --csv --show city") == printed(expected)
  })
}

test "a day with a loss and a withdrawal explained" with scenarios {
  statements = `
    reservoir { capacity = 1000  start_storage = 100  volume_per_flow = 2 }
    withdrawal city priority 2 { take 40  above 30 }
    let lake_use = evaporation + city
    loss evaporation = 4
    rule fish priority 1 { at least 20 }
    rule boats priority 3 { at least 50 }
    `
  inflows = """
    date,inflow
    2027-08-01,10
    """
  expected = """
    On 2027-08-01 the release is 35, decided by (empty).

    inflow       10
    storage      100
    end_storage  0
    city         21
    lake_use     25
    evaporation  4

    priority  rule         asks for     leaves
              (reservoir)               0 to 35
           1  fish         at least 20  20 to 35
           3  boats        at least 50  35        conflict
              (preferred)  0            35

    Conflicts
    city asked for 40 but got 21 because of fish
    boats asked for at least 50 but got 35 because the reservoir is empty
    """
  with_tool(() => {
    write_file("rules", statements)
    write_file("flows", inflows)
    expect run_command("explain rules flows 2027-08-01") == printed(expected)
  })
}

test "a drought with a loss and two withdrawals, as a report" with scenarios {
  statements = `
    reservoir { capacity = 1000  start_storage = 440  volume_per_flow = 2 }
    withdrawal canal priority 4 { take 25  above 200 }
    withdrawal city priority 2 { take 30 }
    loss evaporation = 5
    rule fish priority 1 { at least 20 }
    rule boats priority 3 { at least 30 }
    `
  inflows = """
    date,inflow
    2027-08-01,10
    2027-08-02,10
    2027-08-03,10
    2027-08-04,10
    2027-08-05,10
    """
  expected = """
    date        inflow  release  evaporation   city  canal  end storage  decided by  unmet
    2027-08-01   10.00    30.00         5.00  30.00  25.00       280.00  boats
    2027-08-02   10.00    30.00         5.00  30.00   0.00       170.00  boats       canal
    2027-08-03   10.00    30.00         5.00  30.00   0.00        60.00  boats       canal
    2027-08-04   10.00    20.00         5.00  15.00   0.00         0.00  (empty)     city, boats, canal
    2027-08-05   10.00     5.00         5.00   0.00   0.00         0.00  (empty)     fish, city, boats, canal

    Conflicts
    2027-08-02  canal asked for 25 but got 0 because of boats
    2027-08-03  canal asked for 25 but got 0 because the water is too low
    2027-08-04  city asked for 30 but got 15 because of fish
    2027-08-04  boats asked for at least 30 but got 20 because the reservoir is empty
    2027-08-04  canal asked for 25 but got 0 because the water is too low
    2027-08-05  fish asked for at least 20 but got 5 because the reservoir is empty
    2027-08-05  city asked for 30 but got 0 because of fish
    2027-08-05  boats asked for at least 30 but got 5 because the reservoir is empty
    2027-08-05  canal asked for 25 but got 0 because the water is too low

    Days decided
    fish     0
    boats    3
    (empty)  2

    Withdrawals, in volumes
    name   asked  got  days short
    city     300  210           2
    canal    250   50           4

    Water account, in volumes
      start storage  440
    + inflow         100
    - release        230
    - evaporation     50
    - city           210
    - canal           50
    = end storage      0
    """
  with_tool(() => {
    write_file("rules", statements)
    write_file("flows", inflows)
    expect run_command("run rules flows") == printed(expected)
  })
}

test "the volume asked for is the one got unless a day was short, and may be vast" with scenarios {
  (volume_per_flow, asked, line) = each(
    ("0.1", "0.000005", "city 0.000003 0.000003 0"),
    ("0.1", "0.000004", "city 0.000003 0.000003 0"),
    ("3", "5", "city 45 9.999997 3"),
    ("86_400", "9e12", "city 2332800000000000000 9.9136 3"),
  )
  with_tool(() => {
    write_file(
      "rules",
      """
        reservoir \{ capacity = 10  start_storage = 10  volume_per_flow = {volume_per_flow} }
        loss seepage = 0.000001
        withdrawal city priority 1 \{ take {asked} }
        """,
    )
    write_flows([0, 0, 0])
    lines = run_command("run rules flows").stdout.lines().map(row => row.words().list().join(" "))
    expect lines.filter(row => row.starts_with("city")) == [line]
  })
}

test "a rule limits the release, so a lower withdrawal can take the storage that it guards" {
  (guarded, end): (Int, Number) = each((50, 40), (60, 50))
  statements = """
    rule reserve priority 1 \{ at most max(0, storage + inflow - {guarded}) }
    withdrawal city priority 2 \{ take 10  above 50 }
    rule fish priority 3 \{ at least 10 }
    """
  lake = `reservoir { capacity = 100  start_storage = 60  volume_per_flow = 1 }`
  day = days_of(statements, [0], lake)[0]
  expect day.draws == [10] and day.account.end == end
  expect day.decision.conflicts.is_empty() == (guarded == 50)
}
