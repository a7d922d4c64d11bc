fn parsed(source: Str) -> List<Statement> { parse(lexer.tokenize(source)) }

// Writes a formula's tree with its structure made plain.
fn outline(formula: Str) -> Text {
  [:alias(definition)] = parsed("let x = {formula}") else panic("expected one alias")
  definition.value.outline()
}

fn Expr.outline(self) -> Text {
  match @shape {
    :literal(text) | :name(text) => text
    :metric(name) => "[{name}]"
    :chain(chain, terms) => {
      parts = terms.map(term => "{if term.is_inverted { "~" } else { "" }}{term.value.outline()}")
      "{chain.name}({parts.join(" ")})"
    }
    :operation(operation, operands) =>
      "{operation.name}({operands.map(operand => operand.outline()).join(" ")})"
    :call(call) => {
      arguments = call.arguments.map(argument => argument.outline()).join(" ")
      "{call.function}({arguments}|{call.filter?.outline() else ""}|{call.window else ""})"
    }
  }
}

test "operators bind as they do in SQL" {
  expect outline("a - b * -c / (d + [e])") == "sum(a ~product(b minus(c) ~parentheses(sum(d [e]))))"
  expect outline("a or not b + 1 > 2 AND c")
    == "any_of(a all_of(logical_not(greater(sum(b 1) 2)) c))"
  expect outline("a not in (1, 2) and b is not null and c <> TRUE")
    == "all_of(is_not_in(a 1 2) is_not_null(b) unequal(c true))"
}

test "a call may have arguments, a filter and a time window" {
  expect outline("SUM(a where b over last 30 Day)") == "sum(a|b|last 30 days)"
  expect outline("count(over this month)") == "count(||this month)"
  expect outline("div(a, b)") == "div(a b||)"
}

test "a statement runs until the next one begins" {
  [:title("T"), :alias(first), :show(second)] = parsed(
    "title 'T'\nlet a = 1\n  + 2 # sum\nshow 'A' = a"
  ) else panic("expected three statements")
  expect first.value.span == Span { start: 18, end: 25 }
  expect second.name.text == "'A'"
}

test "a mistake says what was expected, and where" {
  expect parsed("let a = 1 +") fails Mistake { at: 11, message: "expected a formula" }
  expect parsed("let a = (1 let b = 2") fails Mistake { at: 11, message: "expected `)`" }
  expect parsed("let null = 1") fails Mistake { at: 4, message: "expected a name" }
  expect parsed("show a = 1") fails Mistake { at: 5, message: "expected a label in quotes" }
  expect parsed("let a = f(over last 3 moons)") fails Mistake { at: 22, .. }
  expect parsed("let a = sum(x) where y") fails Mistake { at: 15, .. }
  expect parsed("let a = 1 < 2 < 3") fails Mistake { at: 14, .. }
}

test "endless nesting is a mistake, and doesn't overflow the stack" {
  opening = each("(", "-", "not ", "f(")
  expect parsed("let a = {opening.repeat(5000)}") fails Mistake {
    message: "this formula is nested too deeply",
    ..,
  }
}

// README.md lists these.
const reserved = "let show metric where over and or not in is true false null"

test "each word of the language is a name like any other, unless it's reserved" {
  words =
    "{reserved} title titles accept last this day days month sum div safe_divide".words().list()
  word = words[each(0..words.size)]
  name = each("{word}", word.upper_ascii())
  uses: List<Text> = [
    "_",
    "-_",
    "(_)",
    "a * _",
    "_ - a",
    "_ = 'a'",
    "'a' = _",
    "not _",
    "_ or a and _",
    "_ is null",
    "_ not in ('a', _)",
    "_('a')",
    "f(_, 'a', _ where _ over this day)",
  ]

  for use in uses {
    for next in [
      "",
      "title 'T'",
      "TITLE # of the report\n\"T\"",
      "let b = _",
      "show 'b' = _",
      "accept 'r' = _",
    ] {
      for keyword in ["let", "metric"] {
        source = "title 'T' {keyword} _ = {use}\n{next}"
        if reserved.words().has(word) {
          expect parsed(source.replace("_", name)) fails Mistake { message: "expected a name", .. }
        } else {
          expect outlines(source.replace("_", name)).lower_ascii()
            == outlines(source.replace("_", "zz")).replace("zz", word)
        }
      }
    }
  }
}

fn outlines(source: Str) -> Text {
  lines = parsed(source).map(statement => match statement {
    :alias(each) | :metric(each) | :show(each) => "{each.name.text} = {each.value.outline()}"
    :title(_) => "a heading"
    :accept(each) => "{each.reason} = {each.value.outline()}"
  })

  lines.join("\n")
}

test "`title` or `accept` before quoted text is never a name" {
  start = each("let ", "metric ", "let a = ", "let a = -", "let a = b and ", "let a = f(where ")
  statement = each(
    "title 'T'",
    "Title\"T\"",
    "title # of the report\n'T'",
    "accept 'r' = 1",
    "ACCEPT\n\"r\" = 1",
  )
  expect parsed("{start}{statement}") fails Mistake { at: start.size, .. }
}

test "an `accept` has a reason, any titles and a formula" {
  [:accept(first), :accept(second)] = parsed(
    `accept "It's 25%" = a * 2 Accept '' IN 'QA', "a ""b""" = a in (1)`
  ) else panic("expected two statements")
  expect first.at == 0 and first.reason == "It's 25%" and first.titles == []
  expect first.value.outline() == "product(a 2)"
  expect second.at == 26 and second.reason == "" and second.titles == ["QA", `a "b"`]
  expect second.value.outline() == "is_in(a 1)"
}

test "an unfinished `accept` is a mistake" {
  expect parsed("accept 'r' a") fails Mistake { at: 11, message: "expected `=`" }
  expect parsed("accept 'r' in = a") fails Mistake { at: 14, message: "expected a title in quotes" }
  expect parsed("accept 'r' in 'a', = a") fails Mistake { at: 19, .. }
  expect parsed(each("accept", "accept = a", "accept r = a")) fails Mistake { at: 0, .. }
}
