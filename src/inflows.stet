// Reads the file of inflows, which is CSV with a header and a row for each day.
import csv
import decimal
import time { Date }
import ./number { Number, Unreadable }

pub data Row { date: Date, inflow: Number, inputs: List<Number> = [] }

pub data Inflows {
  rows: List<Row> = [],
  rounded_count: Size = 0,  // How many numbers had more decimal places than are kept.
}

pub data BadLine { line: Int, message: Text }

// `input_names` are other columns to read, in the order that each row's `inputs` will have.
pub fn read(text: Str, input_names: [Text] = []) -> Inflows {
  read_rows(text, input_names) catch csv.ParseError(e) {
    fail BadLine { line: e.line, message: "{e.kind.message()}" }
  }
}

fn read_rows(text: Str, input_names: [Text]) -> Inflows {
  var reader = csv.reader(text, ','), inflows = Inflows {}
  if not reader.next() { fail BadLine { line: 1, message: "the file is empty" } }

  column_count = reader.row.size
  date_column = find_column(reader, "date")
  inflow_column = find_column(reader, "inflow")
  input_columns = input_names.map(name => find_column(reader, name))
  while reader.next() {
    if reader.row.size != column_count {
      fail bad_line(
        reader,
        "expected {column_count} cells, as in the header, but found {reader.row.size}",
      )
    }

    date = read_date(reader, date_column, inflows.rows.last()?.date)
    inflow = read_number(reader, inflow_column, "inflow", edit inflows.rounded_count)
    var inputs = List<Number>()
    for i, name in input_names {
      inputs.push(read_number(reader, input_columns[i], name, edit inflows.rounded_count))
    }

    inflows.rows.push(Row { date, inflow, inputs })
  }

  if inflows.rows.is_empty() {
    fail BadLine { line: 1, message: "there are no days after the header" }
  }

  inflows
}

fn bad_line(reader: csv.Reader, message: Str) -> BadLine { BadLine { line: reader.line, message } }

fn find_column(header: csv.Reader, name: Str) -> Int {
  matches = header.row.map(cell => cell.trim().equals_no_case_ascii(name))
  if matches.count(is_match => is_match) > 1 {
    fail bad_line(header, "two columns are named '{name}'")
  }

  matches.find(true) else fail bad_line(header, "the header has no column named '{name}'")
}

// A gap or a repeat would lose or invent a day's water, so each date has to follow the last.
fn read_date(reader: csv.Reader, column: Int, previous: Date?) -> Date {
  cell = reader.row[column].trim()
  date = Date.parse(cell) else fail bad_line(reader, "'{cell}' isn't a date such as 2027-01-31")
  if previous is some(last) and time.days_between(last, date) != 1 {
    fail bad_line(reader, "{date} isn't the day after {last}; every day needs one row, in order")
  }

  date
}

fn read_number(reader: csv.Reader, column: Int, name: Str, edit rounded_count: Size) -> Number {
  cell = reader.row[column].trim()
  if cell.is_empty() { fail bad_line(reader, "the {name} is missing") }

  reading = Reading.of(cell, edit rounded_count)
  if reading.is_missing_mark() {
    fail bad_line(reader, "the {name} reading looks missing, since '{cell}' is a mark for that")
  }

  match reading {
    :number(value) => value
    :unreadable(_, why) => fail bad_line(reader, "the {name} '{cell}' {why.message}")
  }
}

type Reading = number(Number) | unreadable(cell: Str, Unreadable)

// Other programs often export numbers such as 12.300000000000001, so those are rounded and counted.
fn Reading.of(cell: Str, edit rounded_count: Size) -> Reading {
  value = {
    number.read(cell) catch :too_precise {
      rounded_count += 1
      number.read_rounded(cell)
    }
  } catch why {
    return :unreadable(cell, why)
  }

  :number(value)
}

// Gauges write this, or a longer run of nines, when they have no reading.
const shortest_mark: Number = -999

fn Reading.is_missing_mark(self) -> Bool {
  text: Text = match self {
    :number(value) if value > shortest_mark => return false  // So most are never written out.
    :number(value) => number.show(value)                     // It may have been rounded to a mark.
    :unreadable(cell, _) => cell                             // It may be too long to hold.
  }

  written = decimal.split(text) else return false
  (digits, last_digit_power) = written.significant()
  written.is_negative
    and last_digit_power == 0
    and digits.size >= 3
    and digits.bytes.all(digit => digit == '9')
}
