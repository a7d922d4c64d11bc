// Minus signs and subtracted terms: what they match, and which operator a name gets.
import random { Rng }
import server/scenarios { CommandResult, read_file, run_command, write_file }
import /src/catalog
import /src/lexer
import /src/main { checked, run_on, with_tool }
import /src/rewrite { Rewritten }
import /src/testing/drawn { acceptances, samples_per_seed }
import /src/testing/reference
import /src/testing/runs { usual }
import /src/testing/samples { pick }

test "the name gets the operator that its terms need" {
  expect usual.run("x - refunds + gross").text == "x + [net]"
  expect usual.run("x - fees - taxes").text == "x - [costs]"
  expect usual.run("x + refunds - gross").text == "x - [net]"
  expect usual.run("refunds + x - gross").text == "-[net] + x"
  expect usual.run("2 / [players] * [revenue]").text == "2 * [revenue_per_player]"
  expect usual.run("-[revenue] / [players]").text == "-[revenue_per_player]"
}

test "a metric that's a negated sum is found among a sum's terms" {
  loss = "metric loss = -(fees + taxes)"
  expect usual.run("-fees + x - taxes", loss).text == "[loss] + x"
  expect usual.run("x + a + b", "metric debt = -(a + b)").text == "x - [debt]"
  expect usual.run("-fees - taxes", loss).text == "-fees - taxes"
}

test "a subtracted term's sign goes into a name that has one" {
  more = "metric back = -f(a) metric fee = -0.3 * g metric loss = -[costs]"
  (formula, expected) = each(
    ("x-f(a)-(f(a))", "x+[back]+[back]"),
    ("x - f(a) / 100", "x + [back] / 100"),
    ("x - g * 0.3", "x + [fee]"),
    ("x - g * y * 0.3", "x + [fee] * y"),
    ("x - (taxes + fees) - [costs]", "x + [loss] + [loss]"),
    ("x - -f(a)", "x - [back]"),
    ("x + f(a) - y * f(a)", "x + f(a) - y * f(a)"),
    ("gross - f(a) - refunds", "[net] + [back]"),
    ("x - [revenue] * y / [players]", "x - [revenue_per_player] * y"),
    ("1 let r = f(a) let y = x - r", "1 let r = f(a) let y = x + [back]"),
  )
  expect usual.run(formula, more).text == expected
}

test "a subtracted product keeps the notes that it has without its sign" {
  (formula, more, note) = each(
    ("f(a) / b", "safe_divide(f(a), b)", "it divides with `/` instead of `safe_divide`"),
    ("f(a) / b * 100", "div(f(a), b)", "it divides with `/` instead of `div`"),
    ("f(a) / b", "100 * f(a) / b", "it lacks the constant `100`"),
    ("(100 * f(a)) / b * y", "f(a) / b", "it has the extra constant `100`"),
  )
  expect usual.run("x - {formula}", "metric back = -f(a) metric m = {more}").notes()
    == ["m: {note}"]
}

test "a copy that's an alternative in a subtracted term gets its name" {
  expect usual.run("x - (x - c or c)", "metric m = x - c").text == "x - ([m] or c)"
}

test "a copy with a minus sign isn't a near miss of another metric" {
  more = "metric sales = sum(amount where paid)  metric returns = -sum(amount where refunded)"
  expect usual.run("-sum(amount where paid)", more).text == "-[sales]"
  expect usual.run("-[sales]", more).notes() == []
}

test "a formula at the nesting limit can still gain a minus sign" {
  opening = "(".repeat(149)
  closing = ")".repeat(149)
  expect usual.run("{opening}refunds + x - gross{closing}").text == "{opening}-[net] + x{closing}"
  expect usual.run("({opening}x{closing})") fails lexer.Mistake { .. }
}

test "a name takes the sign and the operator that its terms had" with scenarios {
  with_tool(() => {
    metrics = """
      metric costs = fees + taxes
      metric net = gross - refunds
      metric fee = -0.3 * sales
      """
    report = """
      show "Left" = cash - fees - taxes
      show "Back" = refunds + tips - gross
      show "Kept" = cash - sales * fx * 0.3
      show "Split" = gross  # in
        + tips - refunds  # out

      """
    stdout = """
      a:1:22: replaced with [costs]
      a:2:15: replaced with [net]
      a:3:22: replaced with [fee]
      a:4:16: replaced with [net]
      --- a
      +++ a
      @@ -1,5 +1,5 @@
      -show "Left" = cash - fees - taxes
      -show "Back" = refunds + tips - gross
      -show "Kept" = cash - sales * fx * 0.3
      -show "Split" = gross  # in
      -  + tips - refunds  # out
      +show "Left" = cash - [costs]
      +show "Back" = -[net] + tips
      +show "Kept" = cash + [fee] * fx
      +show "Split" = [net]  # in
      +  + tips  # out

      4 replacements and 0 notes in 1 report (dry run: nothing was written)

      """
    expect run_on(metrics, report, "-n") == CommandResult { stdout }
  })
}

test "a subtracted term is a copy or a near miss of a metric with a minus sign" with scenarios {
  with_tool(() => {
    write_file("metrics", "metric refunds = -sum(refund)\n")
    report = """
      show "Net" = sum(amount) - sum(refund)  # after refunds
      show "EU" = sum(amount) - sum(refund where eu)
      show "Moved" = sum(amount) + sum(refund)

      """
    write_file("a", report)
    stdout = """
      a:1:28: replaced with [refunds]
      a:2:27: note: this is almost [refunds], but it has the extra filter `eu`
      --- a
      +++ a
      @@ -1,2 +1,2 @@
      -show "Net" = sum(amount) - sum(refund)  # after refunds
      +show "Net" = sum(amount) + [refunds]  # after refunds
       show "EU" = sum(amount) - sum(refund where eu)

      1 replacement and 1 note in 1 report (dry run: nothing was written)

      """
    expect run_command("-c metrics -n a") == CommandResult { stdout }
    expect read_file("a") == report
  })
}

test "a subtracted term is noted or accepted, at the place after its `-`" with scenarios {
  with_tool(() => {
    metrics = """
      metric rate = safe_divide(wins, games)
      metric fee = -0.3 * gross
      accept "Steam takes 25%" = -0.25 * gross
      """
    report = """
      show "Lost" = 1 - wins / games
      show "Steam" = cash - 0.25 * gross
      show "Gap" = target - gross
      """
    stdout = """
      a:1:19: note: this is almost [rate], but it divides with `/` instead of `safe_divide`
      a:2:23: accepted: Steam takes 25%
      a:3:23: note: this is almost [fee], but it lacks the constant `0.3`
      0 replacements and 2 notes in 1 report{checked}
      """
    expect run_on(metrics, report, "--check --list-accepted")
      == CommandResult { exit_code: 3, stdout }
  })
}

// Each finding and each `accepted` line, with how far into the term it points.
fn Rewritten.within(self, start: Size) -> List<Text> {
  @findings.map(each => {
    verdict: Text = if each.verdict is :near(why) { why } else { "replaced" }
    "{max(each.at - start, 0)} {each.metric} {verdict}"
  }) + @applied.map(each => "{max(each.at - start, 0)} accepted {each.statement}")
}

fn invent_term(edit rng: Rng) -> Text {
  factors: List<Text> = [
    "a", "b", "-a", "f(a)", "f(a where p)", "f(2)", "f(3)", "(f(a))", "(a + f(2))", "(a * f(3))",
  ]
  List.filled_by(rng.between(1, 3), _ => pick(edit rng, factors)).join(" * ")
}

// These terms have no division and no constant factor, so none loses a note by going to the front.
test "a subtracted term gets what it would get at the front with its minus sign" (seed: u64) {
  var rng = random.new(seed), metrics = ""
  for n in 0..5 {
    metrics.add("metric m{n} = {pick(edit rng, ["", "-", "-"])}{invent_term(edit rng)}\n")
  }

  accepted = List.filled_by(rng.below(2), _ => "-{invent_term(edit rng)}")
  official = catalog.parse(metrics + acceptances(metrics, accepted))
  for _ in 0..samples_per_seed {
    term = invent_term(edit rng)
    before = "show 'y' = x{pick(edit rng, ["-", " - ", " # 1\n- # 2\n"])}"
    source = "{before}{term} + z"
    subtracted = rewrite.rewrite(official, source)
    at_front = rewrite.rewrite(official, "show 'y' = -{term} + x + z")
    expect subtracted.within(before.size) == at_front.within("show 'y' = -".size)
    expect subtracted.findings.all(finding => finding.at >= before.size)
    expect subtracted.applied.all(place => place.at >= before.size)

    // Just the operator and the term change, and no sign is written twice.
    named = at_front.text.trim_prefix("show 'y' = ").trim_suffix(" + x + z")
    expect subtracted.text
      == if named.strip_prefix("-") is some(rest) {
        "{before}{rest} + z"
      } else {
        "{before.replace("-", "+")}{named} + z"
      }

    expect reference.values(metrics + subtracted.text) == reference.values(metrics + source)
  }
}
