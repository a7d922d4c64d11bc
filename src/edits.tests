// Replaces the first place where each pair's first text appears.
fn edited(source: Str, pairs: [(Str, Str)]) -> Text {
  edits = pairs.map(((before, after)) => {
    start = source.find_bytes(before) else panic("the text to replace is in the source")
    Edit { span: Span { start, end: start + before.size }, text: after }
  })

  apply(source, lexer.commented_gaps(source, lexer.tokenize(source)), edits)
}

test "edits may come in any order, and the rest stays exact" {
  expect edited("a\t+  b # é\r\n+ c", [("c", "[y]"), ("a", "[x]")]) == "[x]\t+  b # é\r\n+ [y]"
}

test "comments inside a replaced stretch are kept" {
  expect edited("a # 1\n + b # 2\n + c\nd", [("a # 1\n + b # 2\n + c", "[x]")])
    == "[x] # 1\n  # 2\nd"
  expect edited("a # 1\r\n + b\r\nd", [("a # 1\r\n + b", "[x]")]) == "[x] # 1\r\nd"
}

test "a kept comment never swallows what follows it" {
  expect edited("a # 1\n + b + c", [("a # 1\n + b", "[x]")]) == "[x] # 1\n  + c"
  expect edited("a # 1\n+ b\n+ c + d", [(" # 1\n+ b", ""), ("\n+ c", "")]) == "a # 1\n + d"
}

test "each byte of the new text is traced to where it came from" {
  source = "x-a#\n-b+y"
  changes = [
    Edit { span: Span { start: 3, end: 7 }, text: "" },
    Edit { span: Span { start: 1, end: 2 }, text: "+" },
    Edit { span: Span { start: 2, end: 3 }, text: "[m]" },
  ]
  gaps = lexer.commented_gaps(source, lexer.tokenize(source))
  expect apply(source, gaps, changes) == "x+[m]#\n+y"
  expect origins(source, gaps, changes) == [0, 1, 2, 2, 2, 7, 7, 7, 8, 9]
}
