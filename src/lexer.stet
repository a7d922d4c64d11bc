// Splits a report or a catalog into tokens, each of which knows exactly where it was written.

// The bytes from `start` up to, but not including, `end`.
pub data Span { start: Size, end: Size } where start <= end

// Something that's wrong with a report or a catalog, at this byte.
pub data Mistake { at: Size, message: Text }

pub type Kind = word | number | string | metric | symbol | end

// `text` is the token's one standard spelling, so `0.30` and `.3` have the same, and so do "paid"
// and 'paid'. A metric's is its name without the brackets.
pub data Token { kind: Kind, text: Text, span: Span }

// What a string says, without its quotes.
pub fn Token.contents(self) -> Text { @text[1..@text.size - 1].replace("''", "'") }

const byte_order_mark = "\u{feff}"
const blanks = ascii_set(" \t\r\n")
const line_breaks = ascii_set("\r\n")
const digits = ascii_set("0123456789")
pub const word_bytes = ascii_set_where(c => c is 'a'..='z' | 'A'..='Z' | '0'..='9' | '_' | '.')

// A symbol comes before any shorter one that it starts with.
const symbols: List<Text> = [
  "<=", ">=", "!=", "<>", "<", ">", "=", "+", "-", "*", "/", "(", ")", ",",
]

pub spec fn is_in_order(tokens: [Token]) -> Bool {
  every j in 0..tokens.size {
    every i in 0..j { tokens[i].span.end <= tokens[j].span.start }
  }
}

// The last token is always of the kind `end`.
pub fn tokenize(source: Str) -> List<Token> {
  claim if succeeds { is_in_order(result) }

  var tokens = List<Token>()
  var at: Size = if source.starts_with(byte_order_mark) { byte_order_mark.size } else { 0 }
  loop {
    token = read_token(source, skip_blanks_and_comments(source, at))
    at = token.span.end
    is_last = token.kind is :end
    tokens.push(token)
    if is_last { return tokens }
  }
}

// Returns each stretch between two tokens that has a comment in it, in order.
pub fn commented_gaps(source: Str, tokens: [Token]) -> List<Span> {
  claim every i in 1..tokens.size {
    gap = Span { start: tokens[i - 1].span.end, end: tokens[i].span.start }
    result.has(gap) == source[gap.start..gap.end].has('#')
  }

  var gaps = List<Span>()
  for i in 1..tokens.size {
    gap = Span { start: tokens[i - 1].span.end, end: tokens[i].span.start }
    if source[gap.start..gap.end].has('#') { gaps.push(gap) }
  }

  gaps
}

fn skip_blanks_and_comments(source: Str, from: Size) -> Size {
  var at = source.bytes.skip(from, blanks)
  while source.get(at) == '#' {
    comment_size = source.bytes[at..].find_in(line_breaks) else return source.size
    at = source.bytes.skip(at + comment_size, blanks)
  }

  at
}

fn read_token(source: Str, start: Size) -> Token {
  rest = source[start..]
  first = rest.get(0) else return token_at(start, 0, :end, "")
  match first {
    '0'..='9' | '.' => read_number(rest, start)
    '\'' | '"' => read_string(rest, start)
    '[' => read_metric(rest, start)
    'a'..='z' | 'A'..='Z' | '_' => {
      word = leading_word(rest)
      token_at(start, word.size, :word, word)
    }
    else => {
      symbol = symbols.first_where(known => rest.starts_with(known))
        else fail Mistake { at: start, message: "unexpected character" }
      token_at(start, symbol.size, :symbol, symbol)
    }
  }
}

fn token_at(start: Size, size: Size, kind: Kind, take text: Text) -> Token {
  Token { kind, text, span: Span { start, end: start + size } }
}

fn leading_word(text: Str) -> Str { text[..text.bytes.skip(0, word_bytes)] }

// A number stays text, so that no two are ever rounded to the same value.
fn read_number(rest: Str, start: Size) -> Token {
  written = leading_word(rest)
  (before_point, after_point) = written.cut('.')
  var whole = before_point, fraction: Str = after_point else ""
  if written == "." or not is_digits(whole) or not is_digits(fraction) {
    fail Mistake { at: start, message: "`{written}` isn't a number" }
  }

  while whole.starts_with("0") { whole = whole[1..] }
  while fraction.ends_with("0") { fraction = fraction[..fraction.size - 1] }
  if whole.is_empty() { whole = "0" }

  text: Text = if fraction.is_empty() { whole } else { "{whole}.{fraction}" }
  token_at(start, written.size, :number, text)
}

fn is_digits(text: Str) -> Bool { text.bytes.skip(0, digits) == text.size }

// As in SQL, a quote is written twice to put it inside a string.
fn read_string(rest: Str, start: Size) -> Token {
  quote = rest[0]
  var at = 1
  while rest.get(at) is some(byte) and not line_breaks.has(byte) {
    if byte == quote and rest.get(at + 1) != quote {
      contents = rest[1..at].replace(rest[..1].repeat(2), rest[..1])
      return token_at(start, at + 1, :string, "'{contents.replace("'", "''")}'")
    }

    at += if byte == quote { 2 } else { 1 }
  }

  fail Mistake { at: start, message: "this string isn't closed on its line" }
}

fn read_metric(rest: Str, start: Size) -> Token {
  name = leading_word(rest[1..])
  if name.is_empty() or rest.get(name.size + 1) != ']' {
    fail Mistake { at: start, message: "expected a metric's name in brackets, as in [revenue]" }
  }

  token_at(start, name.size + 2, :metric, name)
}
