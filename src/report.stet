// The text that the auditor reads.
import csv
import unicode
import ./judgment { Judgment, error_in }
import ./ledger { Ledger }
import ./money { Cents }
import ./patterns { Pattern }
import ./plans { Plan }
import ./recommender { RateLimits, Rate }
import ./rehearsal { ByPattern, Results, Score, Setup, Trials }

pub type Percent = Decimal(2)
type Average = Decimal(1)

pub fn heading(book: Ledger, setup: Setup) -> Text {
  invoices = counted(book.amounts.size, "invoice", "invoices")
  var text = "Ledger: {invoices}, {money.with_commas(book.total)} in all\n"
  if book.left_out > 0 {
    rows = counted(book.left_out, "credit or zero row", "credit or zero rows")
    text.add("Left out, to test separately: {rows}, {money.with_commas(-book.credits)} in all\n")
  }

  text.add(
    "Rehearsal: {counted(setup.trials, "trial", "trials")} of each pattern, seed {setup.seed}\n"
  )
  text
}

pub fn figures(book: Ledger, results: Results, setup: Setup, limits: RateLimits) -> Text {
  (tolerable, harmless) = (money.with_commas(setup.tolerable), money.with_commas(setup.harmless))
  [
    "\nError patterns",
    pattern_table(book, results, setup),
    "Missed misstatements: a ledger overstated by {tolerable} was accepted",
    rate_table(results.scores, setup.trials, score => score.misses),
    "False alarms: a ledger overstated by only {harmless} was rejected",
    rate_table(results.scores, setup.trials, score => score.false_alarms),
    "Workload in invoices, and standing against {limits_text(limits)}",
    plan_table(results.scores, setup.trials, limits),
    "",
  ].join("\n")
}

pub fn recommendation(score: Score, trials: Trials) -> Text {
  misses = rate(rehearsal.worst(score.misses), trials)
  false_alarms = rate(rehearsal.worst(score.false_alarms), trials)
  name = score.plan.name
  "Recommended: {name}, with at worst {misses} misses and {false_alarms} false alarms\n"
}

pub fn no_recommendation(scores: [Score], trials: Trials, limits: RateLimits) -> Text {
  standings = scores.map(score => recommender.standing(score, trials, limits))
  advice = if standings.has(:unsure) {
    "More --trials may settle one that's too close to call."
  } else if standings.has(:alarming) {
    "For fewer false alarms, try a higher accept_up_to with a shorter interval."
  } else {
    "Try a shorter interval, or a lower accept_up_to."
  }

  "No plan is shown to meet the limit under every pattern, so no sample was drawn.\n{advice}\n"
}

// Gives what a reviewer needs to repeat the walk by hand, where the first cent is at 0.01.
pub fn sample_heading(book: Ledger, plan: Plan, start: Int, selected: [Int]) -> Text {
  invoices = counted(selected.size, "invoice", "invoices")
  value = money.with_commas(selected.sum(invoice => book.amounts[invoice]))
  first = money.with_commas(start + 1)
  step = money.with_commas(plan.interval)
  "\nSample: {invoices} worth {value}, at {first} in the running total and then every {step}\n"
}

pub spec fn is_sample(book: Ledger, selected: [Int]) -> Bool {
  book.has_no_repeats() and every later in 0..selected.size {
    every earlier in 0..later { selected[earlier] < selected[later] }
  }
}

spec fn starts_row(row: [Text], book: Ledger, invoice: Int) -> Bool {
  row.size > 0 and book.labels.entries.get(invoice) is some(entry) and row[0].bytes == entry.id
}

pub fn sample_table(book: Ledger, plan: Plan, selected: [Int]) -> Text {
  proved require is_sample(book, selected)

  unicode.format_table(sample_rows(book, plan, selected), [:left, :right, :right])
}

pub fn sample_csv(book: Ledger, plan: Plan, selected: [Int]) -> Text {
  proved require is_sample(book, selected)

  var writer = csv.Writer.for_people(',', line_ending: :lf), text = ""
  for row in sample_rows(book, plan, selected) {
    writer.write_row(row)
    text.add(without_second_mark(writer.take_text(), row[0]))
  }

  // Excel needs a byte-order mark to take a file for UTF-8.
  if text.is_ascii() { text } else { "\u{feff}{text}" }
}

// The writer puts a ' before what could run as a formula. It also adds one to some cells that start
// with their own, which stops no formula. It always quotes such a cell.
fn without_second_mark(take line: Text, number: Str) -> Text {
  if not number.starts_with("'") { return line }

  own_marks = number[..number.skip(0, "'")]
  if line.strip_prefix("\"'{own_marks}") is some(rest) { "\"{own_marks}{rest}" } else { line }
}

fn sample_rows(book: Ledger, plan: Plan, selected: [Int]) -> List<List<Text>> {
  proved require is_sample(book, selected)

  // Below the headings, each selected invoice has a row that starts with its own number.
  claim result.size == selected.size + 1
  claim every at, invoice in selected { starts_row(result[at + 1], book, invoice) }

  // No number is listed twice.
  claim every later in 1..result.size {
    every earlier in 1..later { result[earlier][0] != result[later][0] }
  }

  var rows: List<List<Text>> = [["invoice", "amount", "line", "selected"]]
  for at, invoice in selected {
    invariant rows.size == at + 1

    label = book.labels.get(invoice)
    amount = book.amounts[invoice]
    reason = if amount >= plan.interval { "always" } else { "by chance" }
    rows.push([label.id, money.plain(amount), "{label.line}", reason])
  }

  rows
}

pub fn errors_found(plan: Plan, judged: Judgment) -> Text {
  counts = judged.counts
  var text = "\nFindings: {counts.overstated.with_commas()} overstated, "
  text.add("{counts.understated.with_commas()} understated, ")
  if judged.trivial is some(amount) {
    text.add("{counts.trivial.with_commas()} trivial ({money.with_commas(amount)} or less), ")
  }

  text.add("{counts.right.with_commas()} right\n")
  if judged.listed.is_empty() { return text }

  rows = error_rows(plan, judged)
  text + unicode.format_table(rows, [:left, :right, :right, :right, :right])
}

fn error_rows(plan: Plan, judged: Judgment) -> List<List<Text>> {
  // Below the headings, each listed invoice has a row that starts with its number, and nothing else
  // has one.
  claim result.size == judged.listed.size + 1
  claim every at, invoice in judged.listed { result[at + 1].first() == invoice.id }

  var rows: List<List<Text>> = [["invoice", "amount", "audited", "error", "projected"]]
  for invoice in judged.listed {
    rows.push([
      invoice.id,
      money.plain(invoice.amount),
      money.plain(invoice.audited),
      money.plain(error_in(invoice)),
      money.plain(judgment.projection(plan, invoice)),
    ])
  }

  rows
}

pub fn conclusion(plan: Plan, judged: Judgment) -> Text {
  totals = judged.totals
  var projected = money.with_commas(totals.projected)
  var lines: List<Text> = [
    "\nOverstated by {money.with_commas(totals.overstated)}, which projects to {projected}",
    "Understated by {money.with_commas(totals.understated)}, which isn't offset",
  ]

  if judged.verdict == :rejected_by_trivial {
    more = money.with_commas(totals.projected_with_trivial - totals.projected)
    lines.push(
      "Trivial overstatements project to {more} more, which counts because it decides the verdict"
    )
    projected = money.with_commas(totals.projected_with_trivial)
  }

  (answer, place) = if judged.is_accepted() {
    ("Accepted", "within")
  } else {
    ("Rejected", "above")
  }

  limit = money.with_commas(plan.accept_up_to)
  lines.push("{answer}: {projected} is {place} the {limit} that {plan.name} accepts\n")
  lines.join("\n")
}

fn pattern_table(book: Ledger, results: Results, setup: Setup) -> Text {
  var rows: List<List<Text>> = [["pattern", "errors", "where they're planted"]]
  for at, pattern in Pattern.all {
    errors = average(results.wrong_invoices[at], setup.trials)
    rows.push([pattern.title, errors, description(pattern, book, setup.tolerable)])
  }

  unicode.format_table(rows, [:left, :right])
}

// Describes a pattern's errors, if this ledger is overstated by this much.
fn description(pattern: Pattern, book: Ledger, misstatement: Cents) -> Str {
  claim (result == usual_description(pattern))
    == (pattern != :many_small or patterns.many_small_is_slight(book, misstatement))

  if pattern == :many_small and not patterns.many_small_is_slight(book, misstatement) {
    return "not slight here: an invoice can be false by over a quarter"
  }

  usual_description(pattern)
}

table usual_description(pattern: Pattern) -> Str {
  :few_large   => "some of the largest invoices are wholly false"
  :scattered   => "invoices of any size are wholly false"
  :cut_off     => "some of the last invoices are wholly false"
  :padded      => "invoices of any size are false by a quarter or more"
  :under_radar => "some of the smallest invoices are wholly false"
  :many_small  => "about half of all invoices are slightly false"
}

fn rate_table(scores: [Score], trials: Trials, counts: fn(Score) -> ByPattern) -> Text {
  var rows: List<List<Text>> = [["plan"]]
  for pattern in Pattern.all { rows[0].push(pattern.title) }
  for score in scores {
    rows.push([score.plan.name] + counts(score).map(n => rate(n, trials)))
  }

  var alignments = List.filled(rows[0].size, unicode.Align.right)
  alignments[0] = :left
  unicode.format_table(rows, alignments)
}

fn plan_table(scores: [Score], trials: Trials, limits: RateLimits) -> Text {
  var rows: List<List<Text>> = [["plan", "interval", "accept up to", "average", "most", "standing"]]
  for score in scores {
    rows.push([
      score.plan.name,
      money.with_commas(score.plan.interval),
      money.with_commas(score.plan.accept_up_to),
      average(score.invoices_checked, trials),
      score.largest_sample.with_commas(),
      recommender.standing(score, trials, limits).label,
    ])
  }

  unicode.format_table(rows, [:left, :right, :right, :right, :right])
}

// Rounds up, so that a rate above the limit never looks equal to it, and only none shows as 0.
fn rate(count: Int, trials: Trials) -> Text {
  percent = Percent.from_ratio(100 * count, trials, :ceiling) else panic("a rate is at most 100%")
  "{percent}%"
}

fn limits_text(limits: RateLimits) -> Text {
  var text = "a miss-rate limit of {percent_text(limits.misses)}"
  if limits.false_alarms < 10_000 {
    text.add(", and {percent_text(limits.false_alarms)} for false alarms")
  }

  text
}

fn percent_text(limit: Rate) -> Text { "{Percent.units(limit).text().without_trailing_zeros()}%" }

fn average(total: Int, trials: Trials) -> Text {
  mean = Average.from_ratio(total, trials, :half_up) else panic("an average count fits")
  mean.text().with_commas()
}

fn counted(count: Int, one: Str, many: Str) -> Text {
  "{count.with_commas()} {if count == 1 { one } else { many }}"
}

expect rate(0, 7) == "0.00%"
expect rate(1, 1_000_000) == "0.01%"
expect rate(7, 7) == "100.00%"
expect average(12_345, 10) == "1,234.5"
