// Changes stretches of a text, and leaves the rest of it exact.
import ./lexer { Span }

pub data Edit { span: Span, text: Text }

// Makes the edits, which mustn't overlap. A comment in a replaced stretch follows the new text.
pub fn apply(source: Str, commented_gaps: [Span], edits: [Edit]) -> Text {
  final = merged(edits)
    .map(change => Edit { span: change.span, text: full_text(source, commented_gaps, change) })

  splice(source, final).into_text() else panic("an edit starts and ends between tokens")
}

// Sorts the edits, and joins those that touch.
fn merged(edits: [Edit]) -> List<Edit> {
  var joined = List<Edit>()
  for change in edits.sorted_by(each => each.span.start) {
    if edit joined.last() is some(last) and last.span.end == change.span.start {
      last.span = Span { start: last.span.start, end: change.span.end }
      last.text += change.text
    } else {
      joined.push(change)
    }
  }

  joined
}

// Adds any comments, or a space where a deletion would make one word out of two.
fn full_text(source: Str, commented_gaps: [Span], change: Edit) -> Text {
  text = change.text + comments_in(source, commented_gaps, change.span)
  neighbors = [source.get(change.span.start - 1), source.get(change.span.end)]
  is_between_words =
    neighbors.all(neighbor => neighbor is some(byte) and lexer.word_bytes.has(byte))
  if text.is_empty() and is_between_words { " " } else { text }
}

// Each comment comes with the line break that ends it, unless the span already ends its line.
fn comments_in(source: Str, gaps: [Span], span: Span) -> Text {
  first = gaps.partition_point(gap => gap.start < span.start)
  end = gaps.partition_point(gap => gap.start < span.end)
  comments = gaps[first..end].map(gap => source[gap.start..gap.end]).join("")
  ends_line = source.get(span.end) is none | some('\r' | '\n')
  if ends_line { comments.trim_end() } else { comments }
}

// Where the text that's kept before edit `n` starts. After the last edit, that's the tail.
spec fn kept_from(edits: [Edit], n: Int) -> Int {
  if n == 0 { 0 } else { edits[n - 1].span.end }
}

// How far the first `n` edits move the text that follows them.
spec fn shift(edits: [Edit], n: Int) -> Int {
  edits[..n].sum(change => change.text.size - (change.span.end - change.span.start))
}

// The output has the text that was kept before edit `n`, and then that edit's text.
spec fn shows_edit(output: [u8], source: [u8], edits: [Edit], n: Int) -> Bool {
  from = kept_from(edits, n)
  appears_at(
    output,
    source[from..edits[n].span.start] + edits[n].text.bytes,
    from + shift(edits, n),
  )
}

fn splice(source: [u8], edits: [Edit]) -> List<u8> {
  require every change in edits { change.span.end <= source.size }
  require every n in 1..edits.size { edits[n - 1].span.end <= edits[n].span.start }

  // Every byte outside the edits is kept, in order, and nothing but their texts is added.
  claim every n in 0..edits.size { shows_edit(result, source, edits, n) }
  claim result.ends_with(source[kept_from(edits, edits.size)..])
  claim result.size == source.size + shift(edits, edits.size)

  var output = List<u8>(), from: Size = 0
  for done, change in edits {
    invariant from == kept_from(edits, done) and output.size == from + shift(edits, done)
    invariant every n in 0..done { shows_edit(output, source, edits, n) }

    output.extend(source[from..change.span.start])
    output.extend(change.text)
    from = change.span.end
  }

  output.extend(source[from..])
  output
}
