// Works out what well-formed reports compute, straight from their text. It's written from README.md
// and shares no code with the program, so that one slip can't change both.

// Arithmetic is exact modulo this prime. Every other operation scrambles all of its inputs, so a
// changed filter, window or function changes the value.
const prime = 2_147_483_647

// The value of each statement, in order.
pub fn values(source: Str) -> List<Int> {
  var reader = Reader { tokens: pieces(source).filter(piece => not piece.starts_with("#")) }
  var found = List<Int>()
  while reader.position < reader.tokens.size {
    keyword = reader.next().lower_ascii()
    name = reader.next()
    if keyword == "title" { continue }

    reader.skip("=")
    value = reader.conditions("or")
    reader.names[if keyword == "metric" { "[{name}]" } else { name }] = value
    found.push(value)
  }

  found
}

pub fn value(formula: Str) -> Int { values("let it = {formula}")[0] }

pub fn comments(source: Str) -> List<Text> {
  pieces(source).filter(piece => piece.starts_with("#"))
}

// The tokens and comments, as they were written.
pub fn pieces(source: Str) -> List<Text> {
  var found = List<Text>(), rest = source.trim_start()
  while not rest.is_empty() {
    size = first_piece_size(rest)
    found.push(rest[..size])
    rest = rest[size..].trim_start()
  }

  found
}

fn first_piece_size(text: Str) -> Int {
  first = text[0]
  var size = 1
  if first == '#' {
    while text.get(size) is some(byte) and byte != '\r' and byte != '\n' { size += 1 }
  } else if first is '\'' | '"' {
    while text[size] != first or text.get(size + 1) == first {
      size += if text[size] == first { 2 } else { 1 }
    }

    size += 1
  } else if first == '[' {
    while text[size - 1] != ']' { size += 1 }
  } else if is_in_word(first) {
    while text.get(size) is some(byte) and is_in_word(byte) { size += 1 }
  } else if ["<=", ">=", "!=", "<>"].any(symbol => text.starts_with(symbol)) {
    size = 2
  }

  size
}

pub fn is_in_word(byte: u8) -> Bool { byte.is_letter() or byte.is_digit() or byte is '_' | '.' }

// `joined` has the conditions that each `and` or `or` was made of, so that it can be regrouped.
type Reader {
  tokens: List<Text>,
  position: Int = 0,
  names: Map<Text, Int> = Map(),
  joined: Map<(Text, Int), List<Int>> = Map(),
}

fn Reader.next(edit self) -> Text {
  @position += 1
  @tokens[@position - 1]
}

fn Reader.eat(edit self, token: Str) -> Bool {
  is_next = @tokens.get(@position)?.lower_ascii() == token
  if is_next { @position += 1 }
  is_next
}

fn Reader.skip(edit self, token: Str) { expect @eat(token) }

fn Reader.conditions(edit self, word: Str) -> Int {
  var parts = List<Int>()
  loop {
    part = if word == "or" { @conditions("and") } else { @condition() }
    parts.extend(@joined.get((word, part)) else [part])
    if not @eat(word) { break }
  }

  [_, _, ..] = as_set(parts) else return parts[0]
  whole = scramble("{word} {as_set(parts)}")
  @joined[(word, whole)] = parts
  whole
}

fn Reader.condition(edit self) -> Int {
  if @eat("not") { return opposite(@condition()) }

  left = @sum()
  if @eat("<") { return scramble("{left} < {@sum()}") }
  if @eat(">") { return scramble("{@sum()} < {left}") }
  if @eat("<=") { return scramble("{left} <= {@sum()}") }
  if @eat(">=") { return scramble("{@sum()} <= {left}") }
  if @eat("=") { return scramble("same {as_set([left, @sum()])}") }
  if @eat("!=") or @eat("<>") { return scramble("different {as_set([left, @sum()])}") }

  is_null_test = @eat("is")
  is_opposite = @eat("not")
  tested = if is_null_test {
    @skip("null")
    scramble("{left} is null")
  } else if @eat("in") {
    @skip("(")
    choices = as_set(@list())
    @skip(")")
    scramble("{left} in {choices}")
  } else {
    left
  }

  if is_opposite { opposite(tested) } else { tested }
}

fn Reader.sum(edit self) -> Int {
  var total = @product()
  loop {
    sign = if @eat("+") { 1 } else if @eat("-") { -1 } else { return total }
    total = (total + sign * @product()).floor_mod(prime)
  }
}

fn Reader.product(edit self) -> Int {
  var total = @factor()
  loop {
    factor = if @eat("*") { @factor() } else if @eat("/") { inverse(@factor()) } else { break }
    total = total * factor % prime
  }

  total
}

fn Reader.factor(edit self) -> Int {
  if @eat("-") { return (-@factor()).floor_mod(prime) }
  if @eat("(") {
    inner = @conditions("or")
    @skip(")")
    return inner
  }

  for word in ["true", "false", "null"] {
    if @eat(word) { return scramble(word) }
  }

  token = @next()
  quote = token[..1]
  match token[0] {
    '0'..='9' | '.' => number(token)
    '\'' | '"' => scramble("text {token[1..token.size - 1].replace(quote.repeat(2), quote)}")
    '[' => @names[token]
    else => if @eat("(") { @call(token) } else { @names.get(token) else scramble("column {token}") }
  }
}

fn Reader.call(edit self, function: Str) -> Int {
  has_arguments = @tokens[@position].lower_ascii() is not ")" | "where" | "over"
  arguments = if has_arguments { @list() } else { [] }
  filter = if @eat("where") { "{@conditions("or")}" } else { "" }
  var window = ""
  if @eat("over") {
    count = if @eat("last") { "{number(@next())}" } else { @next().lower_ascii() }
    window = "{count} {@next().lower_ascii().trim_suffix("s")}"
  }

  @skip(")")
  scramble("{function.lower_ascii()} {arguments} where {filter} over {window}")
}

fn Reader.list(edit self) -> List<Int> {
  var items: List<Int> = [@conditions("or")]
  while @eat(",") { items.push(@conditions("or")) }
  items
}

fn as_set(items: [Int]) -> List<Int> { Set.of(items).keys().sorted() }

fn opposite(condition: Int) -> Int { scramble("not {condition}") }

fn number(text: Str) -> Int {
  var digits = 0, scale = 1, is_past_point = false
  for byte in text.bytes {
    if is_past_point { scale = scale * 10 % prime }
    if byte == '.' { is_past_point = true } else { digits = (digits * 10 + byte - '0') % prime }
  }

  if scale == 1 { digits } else { digits * inverse(scale) % prime }
}

fn scramble(text: Str) -> Int {
  var mixed = 1
  for byte in text.bytes { mixed = (mixed * mixed + 48_271 * Int(byte)) % prime }
  mixed
}

fn inverse(divisor: Int) -> Int {
  var result = 1
  for bit in reverse 0..31 {
    result = result * result % prime
    if (((prime - 2) >> bit) & 1) == 1 { result = result * divisor % prime }
  }

  result
}

test "the reference does arithmetic, and tells everything else apart" {
  expect value("2 + 3 * -4 - 10 / 4 / .5") == value("-15")
  expect values("metric m = 2  title 'T'  let a = [m] + 1 # + 1\n show 'b' = a * a") == [2, 3, 9]
  expect value("(p and q) and r or s") == value("s OR r and q and p")
  expect value("p and (q or r)") != value("p and q or r")
  expect comments("a '#1' #2 \r\n#3") == ["#2 ", "#3"]
}
