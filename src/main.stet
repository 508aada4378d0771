// The command: it reads the files, and prints the report.
import cli
import io
import system
import ./findings { Audited, Finding }
import ./judgment { Trivial }
import ./ledger { Ledger }
import ./money
import ./pieces
import ./plans { Plan }
import ./recommender { RateLimits }
import ./rehearsal { Setup }
import ./report
import ./sample
import ./sheet

type Tolerable = money.Written where 0 < it.cents, "has to be above 0"
type NotNegative = money.Written where 0 <= it.cents, "can't be negative"
type MaxMiss = report.Percent where 0 < it < 100, "has to be above 0 and below 100"
type MaxFalseAlarms = report.Percent where 0 <= it <= 100, "has to be from 0 to 100"

// Tests invoice sampling plans against planted errors, and then draws the real sample.
data Options {
  ledger: cli.File,  // a CSV file with the columns invoice and amount
  plans: cli.File,  // a CSV file with the columns plan, interval and accept_up_to
  tolerable: Tolerable,  // an overstatement that a plan must not accept
  harmless: NotNegative?,  // one that it should accept (default: a tenth of --tolerable)
  max_miss: MaxMiss = 5,  // the miss-rate limit
  max_false_alarms: MaxFalseAlarms = 100,  // pass over a plan that has more false alarms
  trials: rehearsal.Trials = 10_000,  // how many ledgers to try for each pattern
  seed: u64?,  // repeat an earlier run (default: a fresh seed)
  out: cli.File?,  // save the sample in this new CSV file, instead of printing it
  // judge the sample by this CSV file, with the columns line, amount and audited
  findings: cli.File?,
  // with --findings, leave out differences of this much or less (the verdict still counts them)
  trivial: NotNegative?,
}
  where findings is none or out is none, "--findings can't be used with --out",
    findings is none or seed is not none, "--findings needs the --seed that drew the sample",
    trivial is none or findings is not none, "--trivial needs --findings"

Options is cli.Cli {
  ledger as "LEDGER",
  plans as "PLANS",
  tolerable as "--tolerable AMOUNT",
  harmless as "--harmless AMOUNT",
  max_miss as "--max-miss PERCENT",
  max_false_alarms as "--max-false-alarms PERCENT",
  findings as "--findings FILE",
  trivial as "--trivial AMOUNT"
}

table Exit     | code: u8 {
  success      | 0  // A sample was drawn, or the ledger was accepted.
  no_plan      | 1
  bad_input    | 2
  write_failed | 3
  rejected     | 4
}

type Failure = bad_input(Text) | write_failed(Text)

fn load<T: Owned>(file: cli.File, parse: fn(Str) -> T fails sheet.Invalid) -> T {
  text = io.read_text(file.path()) catch e { fail Failure.bad_input(e.unquoted()) }
  parse(text) catch e { fail bad_line(file, e) }
}

fn bad_line(file: cli.File, mistake: sheet.Invalid) -> Failure {
  :bad_input("{file.text()}: line {mistake.line}: {mistake.message}")
}

fn print(text: Str) {
  io.write_stdout(text) catch e { fail Failure.write_failed("the report is incomplete: {e}") }
}

fn setup_for(options: Options, book: Ledger) -> Setup {
  tolerable = options.tolerable.cents
  if tolerable > book.total {
    total = money.with_commas(book.total)
    fail Failure.bad_input("--tolerable is more than the ledger's total of {total}")
  }

  harmless = options.harmless?.cents else (tolerable / 10)
  if harmless >= tolerable {
    fail Failure.bad_input("--harmless has to be below --tolerable")
  }

  // The seed is fresh by default, so that whoever keeps the ledger can't foresee the sample.
  seed = options.seed else Random.bytes(8).load_le64(0)
  Setup { tolerable, harmless, trials: options.trials, seed }
}

// All that a rehearsal needs.
data Job { book: Ledger, candidates: List<Plan>, setup: Setup, limits: RateLimits }

fn load_job(options: Options) -> Job {
  claim if succeeds { result.book.has_no_repeats() }

  book = pieces.read_ledger(options.ledger.path()) else load(options.ledger, ledger.parse)
  candidates = load(options.plans, plans.parse)
  setup = setup_for(options, book)
  limits = RateLimits {
    misses: options.max_miss.units,
    false_alarms: options.max_false_alarms.units,
  }

  Job { book, candidates, setup, limits }
}

// The recommended plan, and the positions of the invoices that it selected.
data Draw { plan: Plan, selected: List<Int> }

// Returns the report from below its heading down to the line that starts "Sample:", and the draw.
// If no plan qualifies, there's no draw, and the report ends by saying so.
fn rehearse_and_draw(job: Job) -> (Text, Draw?) {
  Job { book, candidates, setup, limits } = job
  results = rehearsal.run(book, candidates, setup)
  var text = report.figures(book, results, setup, limits)
  best = recommender.recommend(results.scores, setup.trials, limits) else {
    text.add(report.no_recommendation(results.scores, setup.trials, limits))
    return (text, none)
  }

  plan = results.scores[best].plan
  start = rehearsal.real_start(setup.seed, plan.interval)
  selected = sample.draw(book.amounts, plan.interval, start)
  text.add(report.recommendation(results.scores[best], setup.trials))
  text.add(report.sample_heading(book, plan, start, selected))
  (text, Draw { plan, selected })
}

fn draw_sample(job: Job, out: cli.File?) -> Exit {
  proved require job.book.has_no_repeats()

  print(report.heading(job.book, job.setup))
  (text, draw) = rehearse_and_draw(job)
  print(text)
  Draw { plan, selected } = draw else return :no_plan
  list_sample(job.book, plan, selected, out)
  :success
}

// The save would refuse this too, but only after the whole rehearsal.
fn check_is_new(out: cli.File) {
  is_taken = io.exists(out.path()) catch e { fail Failure.bad_input(e.unquoted()) }
  if is_taken {
    fail Failure.bad_input("{out.text()} already exists, and won't be replaced")
  }
}

fn list_sample(book: Ledger, plan: Plan, selected: [Int], out: cli.File?) {
  proved require report.is_sample(book, selected)

  file = out else return print(report.sample_table(book, plan, selected))

  io.save_new(file.path(), report.sample_csv(book, plan, selected)) catch e {
    fail Failure.write_failed("the sample wasn't saved: {e.unquoted()}")
  }
}

// Findings can still be refused once the sample is drawn, so nothing is printed until the end.
fn judge_sample(job: Job, file: cli.File, trivial: Trivial?) -> Exit {
  found = load(file, findings.parse)
  heading = report.heading(job.book, job.setup)
  (text, draw) = rehearse_and_draw(job)
  Draw { plan, selected } = draw else {
    print(heading + text)
    return :no_plan
  }

  judged = judgment.judge(plan, match_findings(file, found, job.book, selected), trivial)
  print(heading + text + report.errors_found(plan, judged) + report.conclusion(plan, judged))
  if judged.is_accepted() { :success } else { :rejected }
}

fn match_findings(
  file: cli.File,
  found: [Finding],
  book: Ledger,
  selected: [Int],
) -> List<Audited> {
  proved require findings.lines_differ(found)

  findings.match_sample(found, book, selected) catch e {
    fail match e {
      sheet.Invalid(mistake) => bad_line(file, mistake)
      findings.Missing(missing) => Failure.bad_input(
        "{file.text()}: there's no row for invoice {missing.invoice.id}, which is in the sample"
      )
    }
  }
}

// These claims are about a whole run, so they cover the functions above too.
fn run(options: Options) -> Exit {
  // The report describes the ledger and amounts that were rehearsed, and the figures that came of
  // them.
  claim before report.figures(described, shown, stated, _) {
    any rehearsal.run(book, _, setup) returned results {
      identical(described, book) and shown == results and stated == setup
    }
  }

  // A plan is recommended from the rehearsal's own counts, and by the limits that were asked for.
  claim before recommender.recommend(scores, trials, limits) {
    any rehearsal.run(_, _, setup) returned results {
      scores == results.scores
        and trials == setup.trials
        and setup.tolerable == options.tolerable.cents
        and limits.misses == options.max_miss.units
        and limits.false_alarms == options.max_false_alarms.units
    }
  }

  // The report names that plan, and the sample is drawn with it, from the ledger that was
  // rehearsed.
  claim before report.recommendation(score, _) {
    any recommender.recommend(scores, _, _) returned some(best) { scores.get(best) == score }
  }

  claim before sample.draw(amounts, interval, _) {
    (any recommender.recommend(scores, _, _) returned some(best) {
      scores.get(best) is some(score) and score.plan.interval == interval
    }) and any rehearsal.run(book, _, _) returned _ { book.amounts == amounts }
  }

  // The seed in the report is the one that was given, or else 64 random bits, just as they came.
  claim before report.heading(_, setup) {
    if options.seed is some(given) {
      setup.seed == given
    } else {
      any Random.bytes(_) returned fresh { fresh.le64(0) == setup.seed }
    }
  }

  // The start comes from the seed in the report, and the report gives that start.
  claim before sample.draw(_, interval, start) {
    any report.heading(_, setup) returned _ {
      any rehearsal.real_start(seed, step) returned drawn {
        seed == setup.seed and step == interval and drawn == start
      }
    }
  }

  claim before report.sample_heading(_, plan, shown, _) {
    any sample.draw(_, interval, start) returned _ { plan.interval == interval and shown == start }
  }

  // What's listed is that draw, and there's never a second try.
  claim before report.sample_rows(book, plan, selected) {
    any sample.draw(amounts, interval, _) returned drawn {
      drawn == selected and amounts == book.amounts and interval == plan.interval
    }
  }

  // Findings are matched, just as they were read, to that draw from that ledger.
  claim before findings.match_sample(found, book, selected) {
    (any findings.parse(_) returned read { read == found })
      and (any sample.draw(_, _, _) returned drawn { drawn == selected })
      and any rehearsal.run(rehearsed, _, _) returned _ { identical(rehearsed, book) }
  }

  // There's no verdict unless they match, and it's reached with the recommended plan.
  claim before judgment.judge(plan, invoices, _) {
    (any findings.match_sample(_, _, _) returned matched { matched == invoices })
      and any recommender.recommend(scores, _, _) returned some(best) {
        scores.get(best) is some(score) and score.plan == plan
      }
  }

  // The report and the exit code give that verdict.
  claim before report.errors_found(plan, shown) {
    any judgment.judge(used, _, _) returned judged { used == plan and judged == shown }
  }

  claim before report.conclusion(plan, shown) {
    any judgment.judge(used, _, _) returned judged { used == plan and judged == shown }
  }

  // The totals, the counts and the table all go by the trivial amount that was given, if one was.
  claim before judgment.judge(_, _, trivial) { trivial == options.trivial?.cents }

  claim if succeeds {
    (result.code == 4)
      == any judgment.judge(_, _, _) returned judged { judged.verdict != :accepted }
  }

  claim if succeeds {
    (judgment.judge called) == (options.findings is not none and sample.draw called)
  }

  // A refusal prints no part of a report.
  claim if fails Failure.bad_input(_) { io.write_stdout never called }

  claim rehearsal.run.calls.size <= 1
  claim recommender.recommend.calls.size <= 1
  claim sample.draw.calls.size <= 1
  claim if succeeds {
    (result.code == 0 or result.code == 4) == (sample.draw called)
  }

  // No file is ever replaced, and judging writes none.
  claim never uses files except [files.read, io.save_new]
  claim if options.findings is not none { io.save_new never called }

  if options.out is some(out) { check_is_new(out) }
  job = load_job(options)
  if options.findings is some(file) {
    judge_sample(job, file, options.trivial?.cents)
  } else {
    draw_sample(job, options.out)
  }
}

fn report_error(exit: Exit, message: Str) -> u8 {
  io.report(exit.code, "rehearse: {system.unquoted_line(message)}")
}

fn main() -> u8 {
  options = cli.read<Options>("rehearse") catch e { return cli.report(e) }
  exit = run(options) catch failure {
    return match failure {
      :bad_input(message) => report_error(:bad_input, message)
      :write_failed(message) => report_error(:write_failed, message)
    }
  }

  exit.code
}
