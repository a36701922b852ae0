import server/scenarios { run_command, write_file }
import ./helpers { site }
import ./main { refused, with_tool }

fn refusal(text: Str, input_names: [Text] = []) -> Text {
  _ = read(text, input_names) catch e { return "{e.line}: {e.message}" }
  "accepted"
}

// No longer run of nines fits in a number.
fn is_mark(value: Number) -> Bool {
  [3, 4, 5, 6, 7, 8, 9, 10, 11, 12].any(n => value == Number(1 - 10.pow(n)))
}

test "columns are found by name, as a spreadsheet would save them" {
  inflows = read(
    "\u{feff}Note, Inflow ,Date,,\r\n\"wet, cold\",12.5,2028-02-28,,\r\n\r\n,-1, 2028-02-29,,\r\n"
  )
  expect inflows.rows.map(row => "{row.date} {number.show(row.inflow)}")
    == ["2028-02-28 12.5", "2028-02-29 -1"]
  expect inflows.rounded_count == 0
}

test "every number is read as it's written, from its own column" (
  first: (Number, Number, Number),
  more: List<(Number, Number, Number)>,
) {
  var text = "Order,date,rain,inflow\n", expected = List<Row>()
  for offset, (inflow, rain, order) in [first] + more {
    date = Date { year: 2028, month: 2, day: 27 }.plus_days(offset) else panic("a file is short")
    text.add("{order},{date},{rain},{inflow}\n")
    expected.push(Row { date, inflow, inputs: [rain, order] })
  }

  if expected.any(row => is_mark(row.inflow) or row.inputs.any(is_mark)) {
    expect refusal(text, ["rain", "order"]).contains("looks missing")
  } else {
    expect read(text, ["rain", "order"]) == Inflows { rows: expected, rounded_count: 0 }
  }
}

test "long fractions are rounded, and counted" {
  inflows = read("date,inflow\n2027-01-01,12.300000000000001\n2027-01-02,1.5\n")
  expect inflows.rows[0].inflow == 12.3 and inflows.rounded_count == 1
}

test "an exponent may have four digits, as some programs write it" {
  inflows = read("date,inflow\n2027-01-01,1.50000000000000E+0003\n")
  expect inflows.rows[0].inflow == 1500 and inflows.rounded_count == 0
}

type Zeros = Int where 0 <= it <= 1200

// Each zero that's added to the digits is made up for in the exponent.
fn spelled(
  sign: Str,
  millionths: Str,
  leading: Zeros,
  trailing: Zeros,
  exponent_width: Zeros,
) -> Text {
  digits = "{"0".repeat(leading)}{millionths}{"0".repeat(trailing)}"
  point = each(0, digits.size / 2, digits.size)
  power = digits.size - point - trailing - 6
  exponent = "{if power < 0 { "-" } else { "+" }}{power.abs().zero_pad(exponent_width)}"
  "{sign}{digits[..point]}.{digits[point..]}{each("e", "E")}{exponent}"
}

test "any number but a mark is read exactly if it can be held, however it's spelled" (
  drawn: Number,
  leading: Zeros,
  trailing: Zeros,
  exponent_width: Zeros,
) {
  value: Number = each(drawn, -999)
  sign = if value < 0 { "-" } else { each("", "+") }
  cell = spelled(sign, "{i128(value.units).abs()}", leading, trailing, exponent_width)
  expect number.read(cell) == value

  text = "date,inflow\n2027-01-01,{cell}"
  if is_mark(value) {
    expect refusal(text).contains("looks missing")
  } else {
    inflows = read(text)
    expect inflows.rows[0].inflow == value and inflows.rounded_count == 0
  }
}

type Nines = Int where 3 <= it <= 40

test "no run of nines is taken as water, however it's spelled and whichever column it's in" (
  nines: Nines,
  leading: Zeros,
  trailing: Zeros,
  exponent_width: Zeros,
) {
  cell = spelled("-", "{"9".repeat(nines)}000000", leading, trailing, exponent_width)
  (name, cells) = each(("inflow", "{cell},1"), ("rain", "1,{cell}"))
  expect refusal("date,inflow,rain\n2027-01-01,1,1\n2027-01-02,{cells}", ["rain"])
    .starts_with("3: the {name} reading looks missing")
}

test "a number that's rounded to a mark is refused too" {
  cell = each("-998.9999995", "-999.0000004", "-9999.000000000001")
  expect refusal("date,inflow\n2027-01-01,{cell}")
    .starts_with("2: the inflow reading looks missing")
}

test "what's only near a mark is taken as it is, and a column that isn't used may have one" {
  nines = "9".repeat(each(3..=11))
  cell =
    each("-9", "-99", "-99.9", nines, "-{nines}0", "-{nines}.9", "-{nines}.000001", "-{nines}8")
  inflows = read("date,inflow,stage\n2027-01-01,{cell},-999")
  expect number.show(inflows.rows[0].inflow) == cell
}

test "a day that's skipped, repeated or out of order is refused" {
  date = each("2027-01-04", "2027-01-02", "2027-01-01")
  expect refusal("date,inflow\n2027-01-02,1\n{date},1\n")
    == "3: {date} isn't the day after 2027-01-02; every day needs one row, in order"
}

test "a file without its header or its days is refused" {
  expect refusal("") == "1: the file is empty"
  expect refusal("date,inflow\n") == "1: there are no days after the header"
  expect refusal("date,flow\n") == "1: the header has no column named 'inflow'"
  expect refusal("date,inflow,Inflow\n") == "1: two columns are named 'inflow'"
}

test "a bad cell is refused with its line" {
  expect refusal("date,inflow\n2027-02-29,1") == "2: '2027-02-29' isn't a date such as 2027-01-31"
  expect refusal("date,inflow\n2027-01-01,") == "2: the inflow is missing"
  expect refusal("date,inflow\n2027-01-01,NaN") == "2: the inflow 'NaN' isn't a number"
  expect refusal("date,inflow\n2027-01-01,1e20") == "2: the inflow '1e20' is too large"
  expect refusal("date,inflow\n2027-01-01,1,200")
    == "2: expected 2 cells, as in the header, but found 3"
  expect refusal("date,inflow\n2027-01-01,\"1") == "2: a quote isn't closed"
}

test "a bad inflow is refused, and a rounded one is noted" with scenarios {
  with_tool(() => {
    write_file("flows", "date,inflow\n2027-01-01,\n")
    expect run_command("run rules flows") == refused("flows:2: the inflow is missing")
    write_file("flows", "date,inflow\n2027-01-01,0.30000000000000004\n")
    result = run_command("run rules flows")
    expect result.exit_code == 0
    expect result.stderr == "sluice: flows: rounded 1 number to 6 decimal places\n"
  })
}

test "a gauge's mark for a missing reading is refused" with scenarios {
  statements = `
    reservoir { capacity = 120  start_storage = 100  volume_per_flow = 0.0864 }
    input tributary
    rule town priority 1 { at most 150 - tributary }
    `
  (cells, name, mark) =
    each(("-999,20", "inflow", "-999"), ("10,-9999.00", "tributary", "-9999.00"))
  with_tool(() => {
    write_file("rules", statements)
    write_file("flows", "date,inflow,tributary\n2027-03-01,10,20\n2027-03-02,{cells}\n")
    expect run_command("run rules flows")
      == refused("flows:3: the {name} reading looks missing, since '{mark}' is a mark for that")
  })
}

test "rules can use other columns of the file of inflows" with scenarios {
  with_tool(() => {
    write_file("rules", site + "input order  input rain  prefer order - rain")
    expect run_command("run rules flows")
      == refused("flows:1: the header has no column named 'order'")
    write_file("flows", "rain,date,inflow,order\n2,2027-01-01,0,\n")
    expect run_command("run rules flows") == refused("flows:2: the order is missing")
    write_file("flows", "rain,date,inflow,order\n2,2027-01-01,0,9\n")
    expect run_command("run rules flows --csv").stdout.lines()[1].starts_with("2027-01-01,0,7,")
  })
}
