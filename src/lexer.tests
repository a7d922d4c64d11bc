fn spelled(source: Str) -> Text { tokenize(source).map(token => token.text).join(" ").trim() }

test "tokens need no spaces between them" {
  expect spelled("sum(sales.amount)/[players]<=2") == "sum ( sales.amount ) / players <= 2"
}

test "a number has one spelling, and is never rounded" {
  expect spelled("0.30 .3 007 100 1.0 0 0.0 5.") == "0.3 0.3 7 100 1 0 0 5"
  expect spelled("99999999999999999999.000000000000000000001")
    == "99999999999999999999.000000000000000000001"
}

test "a string has one spelling" {
  expect spelled(`"paid" 'paid' "it's" 'it''s' "a""b" '' 'é # 1'`)
    == `'paid' 'paid' 'it''s' 'it''s' 'a"b' '' 'é # 1'`
}

test "comments and a byte-order mark are skipped" {
  source = "\u{feff}a # one\r\n  # two\r\nb '#' # last"
  expect spelled(source) == "a b '#'"
  expect commented_gaps(source, tokenize(source))
    == [Span { start: 4, end: 21 }, Span { start: 26, end: 33 }]
}

test "a bad token is reported where it starts" {
  bad = each("1e5", "1.2.3", ".", "'open", "'two\nlines'", "[]", "[a", "[a b]", "é", "%")
  expect tokenize("x {bad}") fails Mistake { at: 2, .. }
}
