// Splits a rules file into words, numbers and symbols. Line breaks are just space.
import scan
import ./number { Number }

// Something wrong in a rules file. `at` is a byte offset into it.
pub data Mistake { at: Size, message: Text }

pub type Kind = word | number(Number) | symbol | end
pub data Token { kind: Kind, text: Text, at: Size }

// A position in a list of tokens, whose last one marks the end of the file.
pub type Tokens { list: List<Token>, position: Size = 0 }

const digits = ascii_set("0123456789_")
const word_characters = ascii_set_where(c => c is 'a'..='z' | 'A'..='Z' | '0'..='9' | '_')

// A symbol comes before any that it starts with.
const symbols: List<Text> =
  `<= >= == != < > = + - * / ( ) [ ] { } , : ..`.words().map(word => Text(word))

pub fn split(text: Str) -> Tokens {
  var input = scan.new(text), list = List<Token>()
  while input.skip_to_token() is some(first) {
    if first == '#' {
      skip_comment(edit input)
      continue
    }

    at = input.offset()
    kind: Kind = if first.is_digit() {
      :number(scan_number(edit input))
    } else if not input.eat_while(word_characters).is_empty() {
      :word
    } else {
      scan_symbol(edit input)
      :symbol
    }

    list.push(Token { kind, text: input.text_since(at), at })
  }

  list.push(Token { kind: :end, text: "", at: text.trim_end().size })
  Tokens { list }
}

// Editors disagree on where a line ends, unless it's at an LF. So what follows any other line break
// may be meant as a rule or as more of the comment, and is refused.
fn skip_comment(edit input: scan.Scanner) {
  _ = input.eat_chars_while(c => not is_line_break(c))
  at = input.offset()
  if input.eat_until('\n').chars.any(c => not (c.is_space() or is_line_break(c))) {
    message = "this line break would hide what follows it in the comment"
    fail Mistake { at, message: "{message}; end lines with LF or CR LF" }
  }
}

fn is_line_break(c: Char) -> Bool {
  c is '\n' | '\r' | '\u{b}' | '\u{c}' | '\u{85}' | '\u{2028}' | '\u{2029}'
}

fn scan_symbol(edit input: scan.Scanner) {
  for symbol in symbols {
    if input.eat(symbol) { return }
  }

  character = input.peek() else panic("a token starts here")
  fail Mistake { at: input.offset(), message: "unexpected character '{character}'" }
}

fn scan_number(edit input: scan.Scanner) -> Number {
  at = input.offset()
  input.skip_while(digits)
  if eat_before_digit(edit input, ".") { input.skip_while(digits) }
  if eat_before_digit(edit input, "e-") { input.skip_while(digits) }
  input.skip_while(word_characters)

  // Otherwise max(1,500, x) would quietly be the largest of three numbers.
  if input.rest.starts_with(",") and input.rest.skip(1, digits) == 4 {
    fail Mistake { at, message: "write thousands as 1_500, or put a space after the comma" }
  }

  written = input.text_since(at)
  number.read(written.replace("_", "")) catch e {
    fail Mistake { at, message: "'{written}' {e.message}" }
  }
}

fn eat_before_digit(edit input: scan.Scanner, mark: Str) -> Bool {
  input.rest.get(mark.size) is some(next) and next.is_digit() and input.eat(mark)
}

pub fn Tokens.peek(self) -> read Token { @list[@position] }

pub fn Tokens.is_at_end(self) -> Bool { @peek().kind is :end }

pub fn Tokens.advance(edit self) {
  require not @is_at_end()

  @position += 1
}

// Moves past the next token if it's this word or symbol.
pub fn Tokens.eat(edit self, text: Str) -> Bool {
  if @peek().text != text { return false }
  @advance()
  true
}

pub fn Tokens.mistake(self, message: Str) -> Mistake { Mistake { at: @peek().at, message } }

pub fn Tokens.need(edit self, text: Str) {
  if not @eat(text) { fail @expected("'{text}'") }
}

pub fn Tokens.need_count(edit self) -> Size {
  if @peek().kind is :number(value) and value >= 1 and value % 1 == 0 {
    @advance()
    return value.to_int(:down)
  }

  fail @expected("a whole number from 1 up")
}

pub fn Tokens.expected(self, what: Str) -> Mistake {
  found = if @is_at_end() { "the end of the file" } else { "'{@peek().text}'" }
  @mistake("expected {what}, but found {found}")
}
