// Parses a report or a catalog into trees that follow the text as it was written.
import ./lexer { Mistake, Span, Token }

pub type Statement =
  | title(Text)
  | alias(Definition)
  | metric(Definition)
  | show(Definition)
  | accept(Accept)

// For `show`, the name is the label.
pub data Definition { name: Token, value: Expr }

// `at` is the byte where the statement starts. Without `in`, it has no titles.
pub data Accept { at: Size, reason: Text, titles: List<Text>, value: Expr }

pub type Expr { pub readonly span: Span, pub readonly shape: Shape }
  claim if @shape is :chain(_, terms) { is_in_order(terms) }

// Each term comes after all the earlier ones, and its operator is in between.
pub spec fn is_in_order(terms: [Term]) -> Bool {
  every j in 0..terms.size {
    every i in 0..j { terms[i].value.span.end <= start_of(terms[j]) }
      and (if terms[j].operator is some(operator) { operator.end <= terms[j].value.span.start })
  }
}

pub spec fn start_of(term: Term) -> Int { term.operator?.start else term.value.span.start }

pub type Shape =
  | literal(Text)
  | name(Text)  // an alias or a column
  | metric(Text)
  | chain(Chain, List<Term>)
  | operation(Operation, List<Expr>)
  | call(Call)

// Two or more terms in a row, whose order doesn't matter.
pub table Chain | operator: Str | inverse: Str? {
  any_of        | "or"          | none
  all_of        | "and"         | none
  sum           | "+"           | "-"
  product       | "*"           | "/"
}

pub fn Chain.is_filter(self) -> Bool { self is :any_of | :all_of }

// The first term of a chain has no operator. An inverted one is subtracted, or is a divisor.
pub data Term { operator: Span?, is_inverted: Bool, value: Expr }

pub type Operation =
  | parentheses
  | minus
  | logical_not
  | equal
  | unequal
  | less
  | at_most
  | greater
  | at_least
  | is_null
  | is_not_null
  | is_in  // The operands are the value and then the choices.
  | is_not_in

// `function` and `window` are in their standard spellings.
pub data Call { function: Text, arguments: List<Expr>, filter: Expr?, window: Text? }

const keywords: List<Text> = [
  "let", "show", "metric", "where", "over", "and", "or", "not", "in", "is",
]

const time_units: List<Text> = ["minute", "hour", "day", "week", "month", "quarter", "year"]

table comparison(symbol: Str) -> Operation? {
  "="          => :equal
  "!=" or "<>" => :unequal
  "<"          => :less
  "<="         => :at_most
  ">"          => :greater
  ">="         => :at_least
  else         => none
}

pub fn parse(tokens: [Token]) -> List<Statement> {
  proved require lexer.is_in_order(tokens)

  var parser = Parser { tokens }
  parser.statements() catch TooDeep {} {
    fail Mistake { at: parser.start(), message: "this formula is nested too deeply" }
  }
}

type Parser { tokens: [Token], position: Size = 0 }
  claim lexer.is_in_order(@tokens)

// The expression's span runs from the token at `first` to the last one that was read.
spec fn Parser.has_read(self, first: Int, expr: Expr) -> Bool {
  0 <= first < @position <= @tokens.size
    and expr.span.start == @tokens[first].span.start
    and expr.span.end == @tokens[@position - 1].span.end
}

fn Parser.statements(edit self) -> List<Statement> {
  var statements = List<Statement>()
  while @peek().kind is not :end {
    if @eat("title") {
      statements.push(:title(@title()))
    } else if @is_before_string("accept") {
      statements.push(:accept(@accept()))
    } else if @eat("let") {
      statements.push(:alias(@definition(:word, "a name")))
    } else if @eat("metric") {
      statements.push(:metric(@definition(:word, "a name")))
    } else if @eat("show") {
      statements.push(:show(@definition(:string, "a label in quotes")))
    } else {
      fail @expected("`title`, `let`, `show` or `metric`")
    }
  }

  statements
}

fn Parser.definition(edit self, name_kind: lexer.Kind, what: Str) -> Definition {
  name = @expect_kind(name_kind, what)
  @expect_text("=")
  Definition { name, value: @chain(:any_of) }
}

fn Parser.title(edit self) -> Text { @expect_kind(:string, "a title in quotes").contents() }

fn Parser.accept(edit self) -> Accept {
  at = @advance().span.start
  reason = @advance().contents()
  var titles = List<Text>()
  if @eat("in") {
    titles.push(@title())
    while @eat(",") { titles.push(@title()) }
  }

  @expect_text("=")
  Accept { at, reason, titles, value: @chain(:any_of) }
}

// A lone term is returned as it is.
fn Parser.chain(edit self, chain: Chain) -> Expr {
  claim if succeeds { @has_read(old @position, result) }
  claim @tokens == old @tokens and @position >= old @position

  start = @start()
  first = @term(chain)
  if not @is_at_operator(chain) { return first }

  var terms: List<Term> = [Term { operator: none, is_inverted: false, value: first }]
  while @is_at_operator(chain) {
    invariant @tokens == old @tokens and old @position < @position <= @tokens.size
    invariant every term in terms { term.value.span.end <= @tokens[@position - 1].span.end }

    is_inverted = not @is_at(chain.operator)
    operator = @advance().span
    terms.push(Term { operator, is_inverted, value: @term(chain) })
  }

  @since(start, :chain(chain, terms))
}

fn Parser.is_at_operator(self, chain: Chain) -> Bool {
  @is_at(chain.operator) or (chain.inverse is some(inverse) and @is_at(inverse))
}

fn Parser.term(edit self, chain: Chain) -> Expr {
  max_depth 600  // Each pair of parentheses takes four levels.
  claim if succeeds { @has_read(old @position, result) }
  claim @tokens == old @tokens and @position >= old @position

  start = @start()
  match chain {
    :any_of => @chain(:all_of)
    :all_of => {
      if not @eat("not") { return @condition() }
      operand = @term(chain)
      @since(start, :operation(:logical_not, [operand]))
    }
    :sum => @chain(:product)
    :product => {
      if not @eat("-") { return @primary() }

      // One sign takes no depth, so writing `-[name]` can't push a report over the limit.
      operand = if @is_at("-") { @term(chain) } else { @primary() }
      @since(start, :operation(:minus, [operand]))
    }
  }
}

fn Parser.condition(edit self) -> Expr {
  claim if succeeds { @has_read(old @position, result) }
  claim @tokens == old @tokens and @position >= old @position

  start = @start()
  left = @chain(:sum)
  if @peek().kind is :symbol and comparison(@peek().text) is some(operation) {
    _ = @advance()
    right = @chain(:sum)
    return @since(start, :operation(operation, [left, right]))
  }

  if @eat("is") {
    operation: Operation = if @eat("not") { :is_not_null } else { :is_null }
    @expect_text("null")
    return @since(start, :operation(operation, [left]))
  }

  if @is_at("in") or @is_at("not") {
    operation: Operation = if @eat("not") { :is_not_in } else { :is_in }
    @expect_text("in")
    @expect_text("(")
    var operands = @comma_separated()
    @expect_text(")")
    operands.insert(0, left)
    return @since(start, :operation(operation, operands))
  }

  left
}

fn Parser.primary(edit self) -> Expr {
  claim if succeeds { @has_read(old @position, result) }
  claim @tokens == old @tokens and @position >= old @position

  start = @start()
  if @eat("(") {
    inner = @chain(:any_of)
    @expect_text(")")
    return @since(start, :operation(:parentheses, [inner]))
  }

  shape: Shape = match @peek().kind {
    :number | :string => :literal(@advance().text)
    :metric => :metric(@advance().text)
    :word if @is_at_literal_word() => :literal(@advance().text.lower_ascii())
    :word | :symbol | :end => {
      name = @expect_kind(:word, "a formula").text
      if @eat("(") { :call(@call(name)) } else { :name(name) }
    }
  }

  @since(start, shape)
}

fn Parser.call(edit self, function: Str) -> Call {
  claim @tokens == old @tokens and @position >= old @position

  var call = Call { function: function.lower_ascii(), arguments: [], filter: none, window: none }
  if not (@is_at(")") or @is_at("where") or @is_at("over")) { call.arguments = @comma_separated() }
  if @eat("where") { call.filter = @chain(:any_of) }
  if @eat("over") { call.window = @window() }
  @expect_text(")")
  call
}

// Units are never converted, since a calendar week needn't be the last 7 days.
fn Parser.window(edit self) -> Text {
  if @eat("this") { return "this {@time_unit()}" }
  if not @eat("last") {
    fail @expected("a time window, such as `last 30 days` or `this month`")
  }

  count = @expect_kind(:number, "a number").text
  plural = if count == "1" { "" } else { "s" }
  "last {count} {@time_unit()}{plural}"
}

fn Parser.time_unit(edit self) -> Text {
  for unit in time_units {
    if @eat(unit) or @eat("{unit}s") { return unit }
  }

  fail @expected("a unit of time, such as `days`")
}

fn Parser.comma_separated(edit self) -> List<Expr> {
  claim @tokens == old @tokens and @position >= old @position

  var items: List<Expr> = [@chain(:any_of)]
  while @eat(",") { items.push(@chain(:any_of)) }
  items
}

fn Parser.peek(self) -> read Token { @tokens[@position] }

fn Parser.start(self) -> Size { @peek().span.start }

fn Parser.advance(edit self) -> Token {
  @position += 1
  @tokens[@position - 1]
}

// Makes the expression that runs from `start` to the last token that was read.
fn Parser.since(self, start: Size, take shape: Shape) -> Expr {
  proved require if shape is :chain(_, terms) { is_in_order(terms) }

  Expr { span: Span { start, end: @tokens[@position - 1].span.end }, shape }
}

fn Parser.is_at(self, text: Str) -> Bool {
  (@peek().kind is :word | :symbol) and @peek().text.equals_no_case_ascii(text)
}

fn Parser.is_at_literal_word(self) -> Bool { @is_at("true") or @is_at("false") or @is_at("null") }

// That's where `title` and `accept` begin statements. Anywhere else, they're ordinary names.
fn Parser.is_before_string(self, word: Str) -> Bool {
  @is_at(word) and @tokens[@position + 1].kind is :string
}

fn Parser.eat(edit self, text: Str) -> Bool {
  if not @is_at(text) { return false }
  @position += 1
  true
}

fn Parser.expect_text(edit self, text: Str) {
  if not @eat(text) { fail @expected("`{text}`") }
}

fn Parser.expect_kind(edit self, kind: lexer.Kind, what: Str) -> Token {
  is_reserved = @is_at_literal_word() or keywords.any(keyword => @is_at(keyword))
  begins_statement = @is_before_string("title") or @is_before_string("accept")
  if @peek().kind != kind or is_reserved or begins_statement { fail @expected(what) }
  @advance()
}

fn Parser.expected(self, what: Str) -> Mistake {
  Mistake { at: @start(), message: "expected {what}" }
}
