// Rewrites a report for a test, and describes what came of it.
import /src/catalog
import /src/rewrite
import /src/search { Finding }

// The start of a catalog, which each run may add to.
pub data Metrics { source: Text }

pub const no_metrics = Metrics { source: "" }

pub const usual = Metrics {
  source: """
    metric is_real = status = 'paid' and not is_test
    metric revenue = sum(amount where [is_real] over last 30 days)
    metric players = count_distinct(player over last 30 days)
    metric revenue_per_player = [revenue] / [players]
    metric net = gross - refunds
    metric costs = fees + taxes
    """,
}

// Two copies of the usual metrics, and a near miss.
pub const revenue = "sum(amount where not is_test and 'paid' = status over last 30 days)"
pub const players = "COUNT_DISTINCT(player over last 30 days)"
pub const eu_revenue = "sum(amount where [is_real] and region = 'EU' over last 30 days)"

// `text` is what became of `source`. `listed` is the source, with the reason for each `accepted`
// line put in where that points.
pub data Run { source: Text, text: Text, listed: Text, findings: List<Finding> }

// `more` is the rest of the catalog. Every run also tests rule 7, that a second one changes
// nothing.
pub fn Metrics.run_report(self, report: Str, more: Str = "", only: [Text] = []) -> Run {
  official = catalog.parse("{@source} {more}")
  once = rewrite.rewrite(official, report, only)
  expect once.text == report or rewrite.rewrite(official, once.text, only).text == once.text

  reasons = once.applied.map(each => (each.at, official.acceptances[each.statement].reason))
  Run { source: report, text: once.text, listed: marked(report, reasons), findings: once.findings }
}

// The same for a report that shows one formula. The texts and places are then that formula's.
pub fn Metrics.run(self, formula: Str, more: Str = "", only: [Text] = []) -> Run {
  start = "show 'x' = "
  whole = @run_report("{start}{formula}", more, only)
  Run {
    source: formula,
    text: whole.text.strip_prefix(start) else panic("the label is kept"),
    listed: whole.listed.trim_prefix(start),
    findings: whole.findings.map(finding => Finding { ..finding, at: finding.at - start.size }),
  }
}

// Expects that nothing was replaced, and returns each note after its metric's name.
pub fn Run.notes(self) -> List<Text> {
  expect @text == @source
  @findings.map(finding => {
    :near(why) = finding.verdict else panic("a replacement changes the text")
    "{finding.metric}: {why}"
  })
}

// The new text, and then the metric of each note, as in "2 * gross ~cut".
pub fn Run.outcome(self) -> Text {
  @text + @findings.filter(finding => finding.is_note()).map(note => " ~{note.metric}").join("")
}

// Puts each label in at its place, as in "1 + <costs>fees + taxes". They have to be in order.
pub fn marked(source: Str, labels: [(Size, Text)]) -> Text {
  var text = "{source}"
  for (at, label) in reverse labels { text.insert(at, "<{label}>") }
  text
}
