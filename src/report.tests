import ./findings { Audited }
import ./inputs { Small }
import ./judgment { Totals, Trivial }
import ./money { Amount }
import ./plain

// No two figures are alike, so that each has to come from its own count.
const score = Score {
  plan: Plan { name: "a", interval: 5000, accept_up_to: 700 },
  misses: [1, 2, 6, 4, 5, 3],
  false_alarms: [11, 12, 13, 16, 15, 14],
  invoices_checked: 4500,
  largest_sample: 9,
}

fn cells_after(text: Str, heading: Str, rows: Size) -> List<Text> {
  (_, some(rest)) = text.cut_text(heading) else panic("the heading is there")
  rest.lines()[2..2 + rows].map(line => line.words().list().join(" "))
}

test "each figure is printed under its own heading" {
  results = Results { scores: [score], wrong_invoices: [100, 200, 300, 400, 500, 600] }
  setup = Setup { tolerable: 900, harmless: 90, trials: 1000, seed: 1 }
  text = figures(inputs.ledger_of([900]), results, setup, RateLimits { misses: 500 })
  expect cells_after(text, "Error patterns", 6).map(row => row.words().list()[..2].join(" ")) == [
    "few-large 0.1", "scattered 0.2", "cut-off 0.3", "padded 0.4", "under-radar 0.5",
    "many-small 0.6",
  ]
  expect cells_after(text, "overstated by 9.00 was accepted", 1)
    == ["a 0.10% 0.20% 0.60% 0.40% 0.50% 0.30%"]
  expect cells_after(text, "by only 0.90 was rejected", 1)
    == ["a 1.10% 1.20% 1.30% 1.60% 1.50% 1.40%"]
  expect cells_after(text, "Workload", 1) == ["a 50.00 7.00 4.5 9 meets the limit"]
  expect recommendation(score, 1000)
    == "Recommended: a, with at worst 0.60% misses and 1.60% false alarms\n"
}

const slightly_false = "about half of all invoices are slightly false"
const not_slight = "not slight here: an invoice can be false by over a quarter"

fn many_small_description(amounts: [Amount], tolerable: Amount) -> Text {
  setup = Setup { tolerable, harmless: 0, trials: 1, seed: 1 }
  text =
    figures(inputs.ledger_of(amounts), Results { scores: [] }, setup, RateLimits { misses: 500 })
  cells_after(text, "Error patterns", 6)[Int(Pattern.many_small)].trim_prefix("many-small 0.0 ")
}

test "a quarter is still slight, and so is an error that's only rounded up to more" {
  amount = each(100, money.max_cents / 8)
  expect many_small_description(List.filled(8, Amount(amount)), amount) == slightly_false
  expect many_small_description(List.filled(8, Amount(amount)), amount + 1) == not_slight
  expect many_small_description(List.filled(8, Amount(100)) + [1], 100) == slightly_false

  // No error is more than the misstatement, however few invoices there are.
  expect many_small_description([400], 100) == slightly_false
  expect many_small_description([399], 100) == not_slight
}

test "errors are called slight just when none can be over a quarter of its invoice" (
  first: Small,
  others: List<Small>,
  size: u16,
) {
  amounts = inputs.amounts_of([first] + others)
  tolerable = 1 + Int(size) % amounts.sum() / each(1, 8, 20)

  // With every amount this many times as large, no error has to be rounded.
  scale = amounts.sum(amount => min(amount, tolerable))
  book = inputs.ledger_of(amounts.map(amount => Amount(scale * amount)))
  order = plain.planting_order(book)
  is_slight = plain.sites(:many_small, book, order, scale * tolerable)
    .all(site => 4 * site.room <= book.amounts[order.invoice_at[site.turn]])
  expect many_small_description(amounts, tolerable)
    == if is_slight { slightly_false } else { not_slight }
}

test "an invoice that's just as large as the interval is listed as always selected" {
  expect sample_csv(inputs.ledger_of([4999, 5000]), score.plan, [0, 1])
    == "invoice,amount,line,selected\nn0,49.99,2,by chance\nn1,50.00,3,always\n"
}

const marks_and_quotes = ascii_set("'\"")

// Returns the saved sample of a ledger with these numbers.
fn saved_sample(numbers: [Text]) -> Text {
  var text = "invoice,amount\n"
  for number in numbers { csv.add_exact_row(edit text, [number, "1"], ',') }
  sample_csv(ledger.parse(text), score.plan, List.filled_by(numbers.size, invoice => invoice))
}

// Whether this starts with a sign that can start a formula.
fn has_sign(text: Str) -> Bool {
  ["=", "@", "+", "-", "＝"].any(sign => text.starts_with(sign))
}

test "a saved number's marks go where NOTES.md says" {
  (number, saved) = each(
    ("'007", "'007"),
    ("'=1", "'=1"),
    ("''-R", "''-R"),
    ("'a;=b", "'a;'=b"),
    ("=1", "'=1"),
    ("A,-B", "A,'-B"),
    ("\"@a", "\"'@a"),
    ("a;'=b", "a;''=b"),
    ("-5", "-5"),
    ("+44 20 7946", "+44 20 7946"),
    ("007", "007"),
  )

  expect csv.rows(saved_sample(["first", number, "last"]), ',').map(row => row[0])
    == ["invoice", "first", saved, "last"]
}

test "a saved number is the printed one, with marks only where a formula could start" (
  picks: List<u8>,
) {
  parts = ["'", "''", "=", "@", "+", "-", "＝", ";", ",", "\"", "007", "R", "a b", "é"]
  for start in parts {
    number = start + picks.map(pick => parts[pick % 14]).join("")
    saved = csv.rows(saved_sample([number]), ',')[1][0]

    // Each added mark is at the start of a cell, for some separator, and a sign is still to come.
    var rest = number[..], before = ""
    for char in saved.chars {
      if rest.strip_prefix("{char}") is some(later) {
        rest = later
      } else {
        cell = before.cut_last(';').1 else before
        expect char == '\'' and has_sign(rest)
        expect (cell.cut_last(',').1 else cell).trim_chars(marks_and_quotes).is_empty()
      }

      before.push_char(char)
    }

    expect rest.is_empty()
    if number.starts_with("'") { expect saved.skip(0, "'") == number.skip(0, "'") }

    // No cell is left to run as a formula.
    for cell in saved.replace(",", ";").split(';') {
      expect not ["=", "@", "＝", "-R", "+R"].any(
        formula => cell.trim_chars("\"").starts_with(formula)
      )
    }
  }
}

test "a saved sample starts with a byte-order mark just when a number isn't ASCII" (
  endings: List<Text>,
) {
  text = saved_sample(List.filled_by(endings.size, at => "n{at}-{endings[at]}x"))
  rows = text.trim_prefix("\u{feff}")
  expect rows.starts_with("invoice,") and (rows == text) == rows.is_ascii()
}

fn errors_in(invoices: [Audited], trivial: Trivial?) -> Text {
  errors_found(score.plan, judgment.judge(score.plan, invoices, trivial))
}

test "only the invoices with an error are listed, and only the counts have commas" {
  right = List.filled(1000, Audited { id: "right", amount: 100, audited: 100 })
  wrong: List<Audited> = [
    Audited { id: "z", amount: 100, audited: 123_556 },
    Audited { id: "007", amount: 300, audited: 200 },
    Audited { id: "a", amount: 200_000, audited: 0 },
  ]

  expect errors_in(right, none) == "\nFindings: 0 overstated, 0 understated, 1,000 right\n"
  expect errors_in(right + wrong, none) == """

    Findings: 2 overstated, 1 understated, 1,000 right
    invoice   amount  audited     error  projected
    z           1.00  1235.56  -1234.56       0.00
    007         3.00     2.00      1.00      16.67
    a        2000.00     0.00   2000.00    2000.00

    """
  expect errors_in(List.filled_by(3000, at => wrong[at % 3]), none)
    .starts_with("\nFindings: 2,000 overstated, 1,000 understated, 0 right\n")
}

test "trivial differences are counted apart, and take no room in the table" {
  slight =
    List.filled(1000, Audited { id: "a long number", amount: 900_000_000, audited: 900_100_000 })
  large = Audited { id: "a", amount: 100_001, audited: 0 }
  expect errors_in(slight, 100_000)
    == "\nFindings: 0 overstated, 0 understated, 1,000 trivial (1,000.00 or less), 0 right\n"
  expect errors_in(slight + [large], 100_000) == """

    Findings: 1 overstated, 0 understated, 1,000 trivial (1,000.00 or less), 0 right
    invoice   amount  audited    error  projected
    a        1000.01     0.00  1000.01    1000.01

    """
  expect errors_in([], 0)
    == "\nFindings: 0 overstated, 0 understated, 0 trivial (0.00 or less), 0 right\n"
}

fn conclusion_from(totals: Totals, accept_up_to: Cents = 400_000) -> Text {
  plan = Plan { ..score.plan, accept_up_to }
  verdict = judgment.verdict_on(plan, totals)
  conclusion(plan, Judgment { ..judgment.judge(plan, [], none), totals, verdict })
}

test "the conclusion gives each total, and the plan's limit" {
  totals = Totals {
    overstated: 100_000,
    understated: 200_000,
    projected: 300_000,
    projected_with_trivial: 300_000,
  }

  expect conclusion_from(totals) == """

    Overstated by 1,000.00, which projects to 3,000.00
    Understated by 2,000.00, which isn't offset
    Accepted: 3,000.00 is within the 4,000.00 that a accepts

    """
  most = 2 * money.max_cents
  expect conclusion_from(Totals { ..totals, projected: most, projected_with_trivial: most })
    .ends_with("\nRejected: 20,000,000,000,000,000.00 is above the 4,000.00 that a accepts\n")
}

test "the conclusion only shows trivial overstatements if they decide the verdict" {
  totals = Totals {
    overstated: 100_000,
    understated: 0,
    projected: 400_000,
    projected_with_trivial: 550_000,
  }

  expect conclusion_from(totals) == """

    Overstated by 1,000.00, which projects to 4,000.00
    Understated by 0.00, which isn't offset
    Trivial overstatements project to 1,500.00 more, which counts because it decides the verdict
    Rejected: 5,500.00 is above the 4,000.00 that a accepts

    """
  expect conclusion_from(Totals { ..totals, projected: 400_001 })
    .ends_with("offset\nRejected: 4,000.01 is above the 4,000.00 that a accepts\n")
  expect conclusion_from(totals, accept_up_to: 550_000)
    .ends_with("offset\nAccepted: 4,000.00 is within the 5,500.00 that a accepts\n")
}
