// Changes stretches of a text, and leaves the rest of it exact.
import ./lexer { Span }

pub data Edit { span: Span, text: Text }

// Makes the edits, which mustn't overlap. A comment in a replaced stretch follows the new text.
pub fn apply(source: Str, commented_gaps: [Span], edits: [Edit]) -> Text {
  require every i in 1..commented_gaps.size {
    commented_gaps[i - 1].start <= commented_gaps[i].start
  }

  claim is_spliced(result.bytes, source.bytes, planned(source, commented_gaps, edits))
  claim if edits.size == 0 { result == source }

  final = planned(source, commented_gaps, edits)
  splice(source, final).into_text() else panic("an edit starts and ends between tokens")
}

// Returns where in the source each byte of `apply`'s text came from, and then where the source
// ends. An edit's text comes from the edit's start, and the comments that follow it from its end.
pub fn origins(source: Str, commented_gaps: [Span], edits: [Edit]) -> List<Size> {
  require every i in 1..commented_gaps.size {
    commented_gaps[i - 1].start <= commented_gaps[i].start
  }

  additions = merged(edits).map(change => Edit {
    span: Span { start: change.span.end, end: change.span.end },
    text: full_text(source, commented_gaps, change)[change.text.size..],
  })

  var found = List<Size>(), from: Size = 0
  for change in in_text_order(edits + additions) {
    for at in from..change.span.start { found.push(at) }
    found.grow_by(change.text.size, change.span.start)
    from = change.span.end
  }

  for at in from..=source.size { found.push(at) }
  found
}

// The edits as they're spliced in.
fn planned(source: Str, commented_gaps: [Span], edits: [Edit]) -> List<Edit> {
  proved require is_in_order(commented_gaps)

  // They replace exactly the bytes that were asked for, and keep the comments among those.
  claim every at: Int { touches(result, at) == touches(edits, at) }
  claim result.size == merged(edits).size
  claim every n, change in merged(edits) {
    result[n].span == change.span
      and has_comments(
        result[n].text.bytes,
        change.text.bytes,
        comments_of(source.bytes, commented_gaps, change.span),
      )
  }

  merged(edits)
    .map(change => Edit { span: change.span, text: full_text(source, commented_gaps, change) })
}

fn in_text_order(edits: [Edit]) -> List<Edit> {
  claim is_permutation(result, edits)
  claim every n in 1..result.size { result[n - 1].span.start <= result[n].span.start }

  edits.sorted_by(change => change.span.start)
}

// Sorts the edits, and joins those that touch.
fn merged(edits: [Edit]) -> List<Edit> {
  claim every at: Int { touches(result, at) == touches(edits, at) }
  claim new_text(result) == new_text(in_text_order(edits))
  claim result.size <= edits.size

  var joined = List<Edit>()
  sorted = in_text_order(edits)
  for done, change in sorted {
    invariant every at: Int { touches(joined, at) == touches(sorted[..done], at) }
    invariant new_text(joined) == new_text(sorted[..done])

    if edit joined.last() is some(last) and last.span.end == change.span.start {
      last.span = Span { start: last.span.start, end: change.span.end }
      last.text += change.text
    } else {
      joined.push(change)
    }
  }

  joined
}

// Adds any comments, or a space where a deletion would make one word out of two.
fn full_text(source: Str, commented_gaps: [Span], change: Edit) -> Text {
  proved require is_in_order(commented_gaps)
  claim has_comments(
    result.bytes,
    change.text.bytes,
    comments_of(source.bytes, commented_gaps, change.span),
  )

  text = change.text + comments_in(source, commented_gaps, change.span)
  neighbors = [source.get(change.span.start - 1), source.get(change.span.end)]
  is_between_words =
    neighbors.all(neighbor => neighbor is some(byte) and lexer.word_bytes.has(byte))
  if text.is_empty() and is_between_words { " " } else { text }
}

// Each comment comes with the line break that ends it, unless the span already ends its line.
fn comments_in(source: Str, gaps: [Span], span: Span) -> Text {
  proved require is_in_order(gaps)
  claim is_trimmed_from(result.bytes, comments_of(source.bytes, gaps, span))

  first = gaps.partition_point(gap => gap.start < span.start)
  end = gaps.partition_point(gap => gap.start < span.end)
  inside = gaps[first..end]
  prove inside == gaps.filter(gap => starts_in(gap, span))

  var comments = ""
  for done, gap in inside {
    invariant comments.bytes == text_of(source.bytes, inside[..done])

    comments.add(source[gap.start..gap.end])
  }

  ends_line = source.get(span.end) is none | some('\r' | '\n')
  if ends_line { comments.trim_end() } else { comments }
}

fn splice(source: [u8], edits: [Edit]) -> List<u8> {
  require every change in edits { change.span.end <= source.size }
  require every n in 1..edits.size { edits[n - 1].span.end <= edits[n].span.start }
  claim is_spliced(result, source, edits)

  var output = List<u8>(), from: Size = 0
  for done, change in edits {
    invariant from == kept_from(edits, done) and output.size == from + shift(edits, done)
    invariant every n in 0..done { shows_edit(output, source, edits, n) }

    output.extend(source[from..change.span.start])
    output.extend(change.text)
    from = change.span.end
  }

  output.extend(source[from..])
  output
}

// The rest defines the terms that the claims use.

spec fn touches(edits: [Edit], at: Int) -> Bool {
  any change in edits { change.span.start <= at < change.span.end }
}

spec fn starts_in(gap: Span, span: Span) -> Bool { span.start <= gap.start < span.end }

spec fn is_in_order(gaps: [Span]) -> Bool {
  every j in 0..gaps.size {
    every i in 0..j { gaps[i].start <= gaps[j].start }
  }
}

spec fn text_of(source: [u8], gaps: [Span]) -> [u8] {
  gaps.flat_map(gap => source.slice(gap.start, gap.end) else [])
}

spec fn comments_of(source: [u8], gaps: [Span], span: Span) -> [u8] {
  text_of(source, gaps.filter(gap => starts_in(gap, span)))
}

spec fn is_blank(bytes: [u8]) -> Bool {
  every byte in bytes { byte.is_space() }
}

// `part` is all of `whole`, but for any blanks at the very end.
spec fn is_trimmed_from(part: [u8], whole: [u8]) -> Bool {
  part.is_prefix_of(whole) and is_blank(whole[part.size..])
}

// `written` is `text` and then `comments`, or one space if there's nothing to write.
spec fn has_comments(written: [u8], text: [u8], comments: [u8]) -> Bool {
  (text.is_prefix_of(written) and is_trimmed_from(written[text.size..], comments))
    or (written == " " and text.size == 0 and is_blank(comments))
}

spec fn new_text(edits: [Edit]) -> [u8] { edits.flat_map(change => change.text.bytes) }

// Where the text that's kept before edit `n` starts. After the last edit, that's the tail.
spec fn kept_from(edits: [Edit], n: Int) -> Int {
  if n == 0 { 0 } else { edits[n - 1].span.end }
}

// How far the first `n` edits move the text that follows them.
spec fn shift(edits: [Edit], n: Int) -> Int {
  edits[..n].sum(change => change.text.size - (change.span.end - change.span.start))
}

// The output has the text that was kept before edit `n`, and then that edit's text.
spec fn shows_edit(output: [u8], source: [u8], edits: [Edit], n: Int) -> Bool {
  from = kept_from(edits, n)
  appears_at(
    output,
    source[from..edits[n].span.start] + edits[n].text.bytes,
    from + shift(edits, n),
  )
}

// Every byte outside the edits is kept, in order, and nothing but their texts is added.
spec fn is_spliced(output: [u8], source: [u8], edits: [Edit]) -> Bool {
  (every change in edits { change.span.end <= source.size })
    and (every n in 1..edits.size { edits[n - 1].span.end <= edits[n].span.start })
    and (every n in 0..edits.size { shows_edit(output, source, edits, n) })
    and output.ends_with(source[kept_from(edits, edits.size)..])
    and output.size == source.size + shift(edits, edits.size)
}
