import server/scenarios { run_command, write_file }
import ./helpers { site }
import ./main { with_tool }

fn texts(text: Str) -> Text { split(text).list.map(token => token.text).join("|") }

fn refusal(text: Str) -> Text {
  _ = split(text) catch e { return "{e.at}: {e.message}" }
  "accepted"
}

test "space and comments separate tokens" {
  expect texts("at most pool_2<=1.5 # why\r\n\t-max(1,2)")
    == "at|most|pool_2|<=|1.5|-|max|(|1|,|2|)|"
  expect texts("") == ""
}

test "a comment may end the file, or have stray line breaks that hide nothing" {
  expect texts("a # why") == "a|"
  expect texts("a # why{each("\r\r", "\u{c} ", "\u{2028}")}\nb") == "a|b|"
}

test "a number may have separators or an exponent" {
  expect split(each("1_500", "1500.0", "1.5e3", "15000e-1")).peek().kind == :number(1500)
}

test "what isn't a token is refused" {
  expect refusal("a € b") == "2: unexpected character '€'"
  expect refusal("a 10cfs") == "2: '10cfs' isn't a number"
  expect refusal("0.0000001") == "0: '0.0000001' has more than 6 decimal places"
  expect refusal("max(1,500, x)") == "4: write thousands as 1_500, or put a space after the comma"
}

// Unicode's mandatory line breaks. Some editor starts a new line at each of them.
table Ending          | text: Str {
  lf                  | "\n"
  cr_lf               | "\r\n"
  cr                  | "\r"
  vertical_tab        | "\u{b}"
  form_feed           | "\u{c}"
  next_line           | "\u{85}"
  line_separator      | "\u{2028}"
  paragraph_separator | "\u{2029}"
}

data Line { has_word: Bool, comment: Text?, ending: Ending }

fn on_one_line(take text: Text) -> Text {
  for ending in Ending.all { text = text.replace(ending.text, "") }
  text
}

test "no word outside a comment is lost, however the lines end" (lines: List<Line>) {
  var text = "", words = ""
  for i, line in lines {
    if line.has_word {
      text.add("w{i} ")
      words.add("w{i}|")
    }

    if line.comment is some(comment) { text.add("#{on_one_line(comment)}") }
    text.add(line.ending.text)
  }

  is_ordinary = lines.all(line => line.ending is :lf | :cr_lf)
  if is_ordinary or refusal(text) == "accepted" { expect texts(text) == words }
}

test "rules aren't lost in a comment when the lines end with CR alone" with scenarios {
  with_tool(() => {
    write_file("rules", "# Fish\rrule fish priority 1 \{ at least 10 }\n{site}")
    result = run_command(each("check rules", "run rules flows"))
    expect result.exit_code == 1 and result.stdout == ""
    expect result.stderr.lines()[0]
      == "sluice: rules:1:7: this line break would hide what follows it in the comment; end lines with LF or CR LF"
  })
}
