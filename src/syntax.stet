// The tokens that the three kinds of input share. Each has one statement to a line, and `#` begins
// a comment.
import scan { Scanner }
import unicode

const name_bytes = ascii_set_where(c => c.is_letter() or c.is_digit() or c == '_')
const digits = ascii_set("0123456789")

// Calls `parse` on each line that isn't blank, with its number. It has to use up the line.
pub fn each_line(text: Str, parse: fn(edit Scanner, Int) fails scan.ParseError) {
  for index, line in text.trim_prefix("\u{feff}").lines() {
    var input = scan.new(line, scan.Comments { line: "#" })
    {
      if find_line_break(line) is some(at) {
        fail input.error_at(at, "a line has to end with LF or CR LF")
      }

      if input.skip_to_token() is not none { parse(edit input, index + 1) }
      if input.skip_to_token() is not none { fail input.error("expected the end of the line") }
    } catch e {
      fail scan.ParseError { ..e, line: index + 1 }
    }
  }
}

// Where an editor might start a new line inside this one. A comment would swallow what it showed
// there.
fn find_line_break(line: Str) -> Size? {
  indent = line.size - line.trim_start().size
  for (at, c) in unicode.char_indices(line.trim()) {
    if c is '\r' | '\u{b}' | '\u{c}' | '\u{85}' | '\u{2028}' | '\u{2029}' { return indent + at }
  }

  none
}

// Skips to the next token and returns its offset, for pointing at it in an error.
pub fn token_start(edit input: Scanner) -> Size {
  _ = input.skip_to_token()
  input.offset()
}

pub fn eat_keyword(edit input: Scanner, keyword: Str) -> Bool {
  input.eat_keyword(keyword, name_bytes)
}

pub fn expect_keyword(edit input: Scanner, keyword: Str) {
  if not eat_keyword(edit input, keyword) { fail input.error("expected `{keyword}`") }
}

// `what` describes the name in an error.
pub fn name(edit input: Scanner, what: Str) -> Text {
  start = token_start(edit input)
  word = input.eat_word(name_bytes)
  if word.is_empty() or word[0].is_digit() { fail input.error_at(start, "expected {what}") }
  word
}

pub fn is_name_next(edit input: Scanner) -> Bool {
  input.skip_to_token() is some(c) and name_bytes.has(c) and not c.is_digit()
}

// Reads items with commas between them, up to and including the `close` bracket.
pub fn items<T: Owned>(
  edit input: Scanner,
  close: Str,
  item: fn(edit Scanner) -> T fails scan.ParseError,
) -> List<T> {
  var found = List<T>()
  while not input.eat_token(close) {
    if found.size > 0 and not input.eat_token(",") {
      fail input.error("expected a comma or {close}")
    }

    found.push(item(edit input))
  }

  found
}

// Reads a whole number, if one comes next.
pub fn eat_number(edit input: Scanner) -> Int? {
  start = token_start(edit input)
  if not (try input.rest.trim_prefix("-").get(0)).is_digit() { return none }
  _ = input.eat("-")
  input.skip_while(digits)
  number = input.text_since(start).to_int()
    else fail input.error_at(start, "this number doesn't fit in 64 bits")

  number
}

// Reads a text in quotes, if one comes next.
pub fn eat_quoted(edit input: Scanner) -> Text? {
  start = token_start(edit input)
  if not input.eat("\"") { return none }
  var text = ""
  loop {
    text.add(input.eat_chars_while(c => c != '"' and c != '\\' and not c.is_unsafe_to_print()))
    if input.eat("\"") { return text }
    if input.is_at_end() { fail input.error_at(start, "this text has no closing quote") }
    if input.eat("\\\"") {
      text.push('"')
    } else if input.eat("\\\\") {
      text.push('\\')
    } else {
      fail input.error(`a text can't have control characters, or escapes other than \" and \\`)
    }
  }
}

// The reverse of `eat_quoted`.
pub fn quoted(text: Str) -> Text {
  "\"" + text.replace("\\", "\\\\").replace("\"", "\\\"") + "\""
}
