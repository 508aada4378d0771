// These tests run the real main on a simulated machine.
import server/scenarios {
  CommandResult, check_concurrent, read_file, read_file_bytes, run_command, write_file,
}
import ./plain

const usual_invoices = "A-1,100\nA-2,100\nC-1,-30\nA-3,1000\nA-4,100\nA-5,100\n"
const usual_plans = "all,100,20\nhalf,200,0\nblind,1400,1400\n"
const ledger_text = "invoice,amount\n{usual_invoices}"
const plans_text = "plan,interval,accept_up_to\n{usual_plans}"

// Each of these writes a file with the usual headings above the rows.
fn write_ledger(rows: Str) { write_file("ledger", "invoice,amount\n{rows}") }
fn write_plans(rows: Str) { write_file("plans", "plan,interval,accept_up_to\n{rows}") }
fn write_findings(rows: Str) { write_file("found", "line,amount,audited\n{rows}") }

fn with_tool(scene: fn()) {
  files = [("ledger", ledger_text.bytes), ("plans", plans_text.bytes)]
  scenarios.run(main, autostart: false, files: files, scene)
}

fn rehearse(invoices: Str, candidates: Str, options: Str, seed: Int = 1) -> CommandResult {
  write_ledger(invoices)
  write_plans(candidates)
  run_command("ledger plans {options} --seed {seed}")
}

fn refused(message: Str) -> CommandResult {
  CommandResult { exit_code: 2, stderr: "rehearse: {message}\n" }
}

// With the whole ledger false and nothing harmless, only the real start depends on the random
// numbers.
const certain = "ledger plans --tolerable 1400 --harmless 0 --trials 80 --seed 1"

const certain_report = """
  Ledger: 5 invoices, 1,400.00 in all
  Left out, to test separately: 1 credit or zero row, -30.00 in all
  Rehearsal: 80 trials of each pattern, seed 1

  Error patterns
  pattern      errors  where they're planted
  few-large       5.0  some of the largest invoices are wholly false
  scattered       5.0  invoices of any size are wholly false
  cut-off         5.0  some of the last invoices are wholly false
  padded          5.0  invoices of any size are false by a quarter or more
  under-radar     5.0  some of the smallest invoices are wholly false
  many-small      5.0  not slight here: an invoice can be false by over a quarter

  Missed misstatements: a ledger overstated by 1,400.00 was accepted
  plan   few-large  scattered  cut-off   padded  under-radar  many-small
  all        0.00%      0.00%    0.00%    0.00%        0.00%       0.00%
  half       0.00%      0.00%    0.00%    0.00%        0.00%       0.00%
  blind    100.00%    100.00%  100.00%  100.00%      100.00%     100.00%

  False alarms: a ledger overstated by only 0.00 was rejected
  plan   few-large  scattered  cut-off  padded  under-radar  many-small
  all        0.00%      0.00%    0.00%   0.00%        0.00%       0.00%
  half       0.00%      0.00%    0.00%   0.00%        0.00%       0.00%
  blind      0.00%      0.00%    0.00%   0.00%        0.00%       0.00%

  Workload in invoices, and standing against a miss-rate limit of 5%
  plan   interval  accept up to  average  most  standing
  all      100.00         20.00      5.0     5  meets the limit
  half     200.00          0.00      3.0     3  meets the limit
  blind  1,400.00      1,400.00      1.0     1  misses too often

  Recommended: half, with at worst 0.00% misses and 0.00% false alarms

  Sample: 3 invoices worth 1,200.00, at 140.59 in the running total and then every 200.00

  """

const certain_table = """
  invoice   amount  line  selected
  A-2       100.00     3  by chance
  A-3      1000.00     5  always
  A-5       100.00     7  by chance

  """

const certain_csv = """
  invoice,amount,line,selected
  A-2,100.00,3,by chance
  A-3,1000.00,5,always
  A-5,100.00,7,by chance

  """

test "the report covers every plan, and recommends the cheapest safe one" with scenarios {
  with_tool(() => {
    expect run_command(certain) == CommandResult { stdout: "{certain_report}{certain_table}" }
  })
}

test "a sample is saved once, and replaces nothing" with scenarios {
  with_tool(() => {
    expect run_command("{certain} --out sample") == CommandResult { stdout: certain_report }
    for name in ["sample", "ledger"] {
      expect run_command("ledger plans --tolerable 1400 --out {name}")
        == refused("{name} already exists, and won't be replaced")
    }

    expect read_file("sample") == certain_csv
    expect read_file("ledger") == ledger_text
  })
}

test "of two runs that save under one name at once, only one does" with scenarios {
  with_tool(() => {
    command = "ledger plans --tolerable 1400 --trials 4 --max-miss 60 --out sample"
    check_concurrent("{command} --seed 1", "{command} --seed 2", busy: ["the sample wasn't saved"])
  })
}

test "a sample that can't be saved is reported" with scenarios {
  with_tool(() => {
    run = run_command("{certain} --out nowhere/sample")
    expect run.exit_code == 3
    expect run.stderr.starts_with("rehearse: the sample wasn't saved: ")
  })
}

test "an invoice number can't run as a formula or control the terminal" with scenarios {
  with_tool(() => {
    write_ledger("=1+1,1400\n\u{1b}[2J,1400\n")
    expect run_command("{certain} --out sample").exit_code == 0
    expect (read_file("sample") else "").contains("'=1+1")
    expect not run_command(certain).stdout.contains("\u{1b}")
  })
}

test "a plan that only catches errors in a huge invoice isn't recommended" with scenarios {
  with_tool(() => {
    // The errors can hide in the three invoices of 1.00, of which only one is checked.
    (invoices, plan) = ("a,1\nb,1\nc,1\nd,297\n", "third,3,0\n")
    run = rehearse(invoices, plan, "--tolerable 2 --trials 200 --out sample")
    expect run.exit_code == 1
    expect read_file("sample") is none
    expect run.stdout.contains("misses too often\n\nNo plan is shown to meet the limit")
    expect run.stdout.ends_with("Try a shorter interval, or a lower accept_up_to.\n")
    expect rehearse(invoices, plan, "--tolerable 2 --trials 200 --max-miss 50").exit_code == 0
  })
}

test "a plan that misses invoices padded by a quarter isn't recommended" with scenarios {
  with_tool(() => {
    // Two invoices are padded by 250.00, and the plan accepts unless it checks both. It checks 10
    // of the 11, so it misses 2 times in 11. It misses a single error only once in 11.
    invoices = List.filled_by(11, at => "{at},1000\n").join("")
    run = rehearse(invoices, "loose,1100,400\n", "--tolerable 500 --max-miss 14 --trials 1000")
    expect run.exit_code == 1
    expect run.stdout.contains("padded          2.0  invoices of any size are false by a quarter")
    expect run.stdout.contains("misses too often\n")
  })
}

test "a limit on false alarms is optional, and is shown when it's set" with scenarios {
  with_tool(() => {
    write_plans("jumpy,100,0\n")
    command = "ledger plans --tolerable 150 --trials 80"
    expect run_command(command).stdout.contains("0.00% misses and 100.00% false alarms")

    run = run_command("{command} --max-false-alarms 12.5")
    expect run.exit_code == 1
    expect run.stdout.contains("a miss-rate limit of 5%, and 12.5% for false alarms\n")
    expect run.stdout.contains("too many false alarms\n")
    expect run.stdout.ends_with("try a higher accept_up_to with a shorter interval.\n")
  })
}

test "too few trials recommend nothing, and ask for more" with scenarios {
  with_tool(() => {
    run = run_command("ledger plans --tolerable 1400 --trials 16")
    expect run.exit_code == 1
    expect run.stdout.ends_with("More --trials may settle one that's too close to call.\n")
  })
}

test "a run can be repeated from the fresh seed that it prints" with scenarios {
  with_tool(() => {
    command = "ledger plans --tolerable 150 --trials 80"
    first = run_command(command)
    (_, some(seed)) = first.stdout.lines()[2].cut_last(' ') else panic("the seed ends its line")
    expect first.stdout.contains("overstated by only 15.00 was")
    expect run_command("{command} --seed {seed}") == first
    expect run_command(command) != first
  })
}

test "fresh seeds all differ, and use all of their 64 bits" with scenarios {
  with_tool(() => {
    seeds = List.filled_by(200, _ => {
      heading = run_command("ledger plans --tolerable 150 --trials 1").stdout.lines()[2]
      heading.words().last()?.to_u64() else panic("the seed ends its line")
    })

    expect Set.of(seeds).size == 200
    for bit in 0..64 { expect 0 < seeds.count(seed => (seed >> bit) & 1 == 1) < 200 }
  })
}

test "wrong input is refused with the reason" with scenarios {
  with_tool(() => {
    expect run_command("x plans --tolerable 1") == refused("x: no such file or folder")
    expect run_command("ledger ledger --tolerable 1")
      == refused("ledger: line 1: there's no column named plan")
    expect run_command("ledger plans --tolerable 1400.01")
      == refused("--tolerable is more than the ledger's total of 1,400.00")
    expect run_command("ledger plans --tolerable 5 --harmless 5")
      == refused("--harmless has to be below --tolerable")
    for option in ["--max-miss 0", "--max-miss 100", "--trials 0", "--harmless -1", "--seed -1"] {
      expect run_command("ledger plans --tolerable 5 {option}").exit_code == 2
    }

    write_file("empty", "invoice,amount\n")
    expect run_command("empty plans --tolerable 1")
      == refused("--tolerable is more than the ledger's total of 0.00")
  })
}

test "a ledger that repeats an invoice's number gives no sample" with scenarios {
  with_tool(() => {
    // The numbers ascend up to the repeat, or they never do.
    write_ledger("b,700\n{each("c", "a")},700\nb,700\n")
    expect run_command("{certain} --out sample")
      == refused("ledger: line 4: invoice b is also on line 2")
    expect read_file("sample") is none
  })
}

test "nor does one whose repeat only differs in what can't be seen" with scenarios {
  with_tool(() => {
    twin = each("é-1\u{a0}", "\u{200e}é-1", "\u{feff}é-1", "e\u{301}-1")
    write_ledger("é-1,700\n{twin},700\n")
    expect run_command(certain) == refused("ledger: line 3: invoice é-1 is also on line 2")
  })
}

test "a ledger with a row of totals gives no report and no sample" with scenarios {
  with_tool(() => {
    invoices = "A-1,400\nA-2,200\nA-3,300\nA-4,500\n"
    command = "ledger plans --tolerable 600 --seed 1 --out sample"
    write_plans("loose,500,0\n")
    write_ledger("{invoices}Total,1400\n")
    expect run_command(command)
      == refused(`ledger: line 6: "Total" looks like a row of totals, so remove it`)

    write_ledger("A-1,400\nA-2,200\nC-1,-700\nAcme\u{a0}SUBTOTAL:,-100\nA-3,300\nA-4,500\n")
    expect run_command(command)
      == refused(`ledger: line 5: "Acme SUBTOTAL:" looks like a row of totals, so remove it`)

    write_ledger(invoices)
    run = run_command(command)
    expect run.exit_code == 1
    expect run.stdout.starts_with("Ledger: 4 invoices, 1,400.00 in all\n")
    expect run.stdout.contains(
      "loose     10.92%      3.97%    3.97%   2.48%        3.97%       2.48%\n"
    )
    expect read_file("sample") is none
  })
}

test "an amount that can be misread gives no report and no sample" with scenarios {
  with_tool(() => {
    command = "{certain} --out sample"
    expect run_command("ledger plans --tolerable 75.000 --out sample")
      == refused("--tolerable has to be a number with at most 2 decimal places (see --help)")

    write_plans("loose,500,0\ntight,15.000,0\n")
    expect run_command(command)
      == refused(`plans: line 3: expected an interval above 0, not "15.000"`)

    for amount in ["1.23457E+11", "-1.500"] {
      write_ledger("{usual_invoices}A-6,{amount}\n")
      expect run_command(command)
        == refused("ledger: line 8: expected an amount like 1234.50, not \"{amount}\"")
    }

    expect read_file("sample") is none
  })
}

// Everywhere that an amount is written.
type Place = invoice | credit | interval | accept_up_to | tolerable | harmless | trivial

fn run_with_amount(place: Place, amount: Str) -> CommandResult {
  var ledger_rows = Text(usual_invoices), plan_rows = Text(usual_plans)
  var options = "--tolerable 1400"
  match place {
    :invoice => ledger_rows.add("A-6,{amount}\n")
    :credit => ledger_rows.add("C-2,-{amount}\n")
    :interval => plan_rows.add("other,{amount},0\n")
    :accept_up_to => plan_rows.add("other,100,{amount}\n")
    :tolerable => options = "--tolerable {amount}"
    :harmless => options.add(" --harmless {amount}")
    :trivial => options.add(" --findings found --trivial {amount}")
  }

  write_findings("")
  write_ledger(ledger_rows)
  write_plans(plan_rows)
  run_command("ledger plans {options} --trials 1 --seed 1")
}

fn bad_amount(place: Place, amount: Str) -> CommandResult {
  refused(match place {
    :invoice => "ledger: line 8: expected an amount like 1234.50, not \"{amount}\""
    :credit => "ledger: line 8: expected an amount like 1234.50, not \"-{amount}\""
    :interval => "plans: line 5: expected an interval above 0, not \"{amount}\""
    :accept_up_to => "plans: line 5: expected to accept 0 or more, not \"{amount}\""
    :tolerable | :harmless | :trivial =>
      "--{place.name} has to be a number with at most 2 decimal places (see --help)"
  })
}

test "every column and option that takes an amount goes by the same rule" with scenarios {
  with_tool(() => {
    place = each(Place.all)
    for amount in ["120.000", "1.2e2", "12E+1"] {
      expect run_with_amount(place, amount) == bad_amount(place, amount)
    }

    usual = run_with_amount(place, "120.00")
    expect usual.stderr == ""
    for amount in ["120", "120.0", "120.0000"] { expect run_with_amount(place, amount) == usual }
  })
}

test "what only resembles a row of totals or such an amount is accepted" with scenarios {
  with_tool(() => {
    run = rehearse(
      "A-1,100\na-1,200.0\nTOTAL-7,300.00\nTotalgas 12,1234.5000\n007,65.5\n",
      "Total,65.5000,0\n",
      "--tolerable 600.0000 --max-miss 5.000 --max-false-alarms 1e2",
    )
    expect run.exit_code == 0
    expect run.stdout.contains("a ledger overstated by 600.00 was accepted\n")
    expect run.stdout.contains("standing against a miss-rate limit of 5%\n")
    expect run.stdout.ends_with("""
      Recommended: Total, with at worst 0.00% misses and 100.00% false alarms

      Sample: 5 invoices worth 1,900.00, at 46.05 in the running total and then every 65.50
      invoice       amount  line  selected
      A-1           100.00     2  always
      a-1           200.00     3  always
      TOTAL-7       300.00     4  always
      Totalgas 12  1234.50     5  always
      007            65.50     6  always

      """)
  })
}

test "the recommended plan draws the same sample, whatever other plans there are" with scenarios {
  with_tool(() => {
    (all, half, blind) = ("all,100,20\n", "half,200,0\n", "blind,1400,1400\n")
    rows = each(half, half + all + blind, blind + all + half)
    write_plans("{rows}")
    expect run_command("{certain} --out sample").stdout.contains("Recommended: half,")
    expect read_file("sample") == certain_csv
  })
}

// With seed 2, `balanced` samples the invoices on lines 2, 4, 6, 8, 10 and 12 of this ledger.
fn with_audit(scene: fn()) {
  with_tool(() => {
    write_ledger(
      "A-1,400\nA-2,90\n007,300\nC-1,-50\nA-4,2500\nA-5,120\nA-6,700\nA-7,60.50\n"
        + "A-8,450\nA-9,210\nA-10,1000\nA-11,169.50\n"
    )
    write_plans("quick,2000,0\nbalanced,500,250\nthorough,200,600\n")
    scene()
  })
}

const audit = "ledger plans --tolerable 2000"

// Judges findings whose rows have a line, an amount and an audited amount.
fn judge(rows: Str, options: Str) -> CommandResult {
  write_findings(rows)
  run_command("{audit} {options} --findings found")
}

// Judges findings that have their own headings.
fn judge_sheet(text: Str, options: Str = "--seed 2") -> CommandResult {
  write_file("found", text)
  run_command("{audit} {options} --findings found")
}

// The report that drew the sample, down to its line that starts "Sample:".
fn report_above_table(seed: Int) -> Text {
  run_command("{audit} --seed {seed}").stdout.cut_text("invoice   amount  line").0
}

const all_right = """
  invoice,amount,line,selected,audited
  "A-1","400.00","2","by chance",400.00
  "007","300.00","4","by chance",300.00
  "A-4","2500.00","6","always",2500.00
  "A-6","700.00","8","always",700.00
  "A-8","450.00","10","by chance",450.00
  "A-10","1000.00","12","always",1000.00

  """

const some_wrong = """
  Invoice,Amount,Line,Selected,Audited,Note
  A-4,2500,6,always,2300.01,"freight, billed twice"
  A-10,1000,12,always,1000,
  A-6,700,8,always,1000,one item not billed
  ,,,,,
  A-8,450,10,by chance,420,wrong price
  A-1,400,2,by chance,400.0000,
  7,300,4,by chance,290,wrong price

  """

test "a sample with no errors is accepted, with no table" with scenarios {
  with_audit(() => {
    above = report_above_table(2)
    expect above.ends_with("""
      Recommended: balanced, with at worst 0.00% misses and 35.54% false alarms

      Sample: 6 invoices worth 5,350.00, at 51.09 in the running total and then every 500.00

      """)
    expect judge_sheet(all_right) == CommandResult {
      stdout: above + """

        Findings: 0 overstated, 0 understated, 6 right

        Overstated by 0.00, which projects to 0.00
        Understated by 0.00, which isn't offset
        Accepted: 0.00 is within the 250.00 that balanced accepts

        """,
    }
  })
}

test "a ledger is accepted at the plan's limit, and rejected a cent above it" with scenarios {
  with_audit(() => {
    above = report_above_table(2)
    expect judge_sheet(some_wrong) == CommandResult {
      stdout: above + """

        Findings: 3 overstated, 1 understated, 2 right
        invoice   amount  audited    error  projected
        007       300.00   290.00    10.00      16.67
        A-4      2500.00  2300.01   199.99     199.99
        A-6       700.00  1000.00  -300.00       0.00
        A-8       450.00   420.00    30.00      33.34

        Overstated by 239.99, which projects to 250.00
        Understated by 300.00, which isn't offset
        Accepted: 250.00 is within the 250.00 that balanced accepts

        """,
    }

    expect judge_sheet(some_wrong.replace("2300.01", "2300")) == CommandResult {
      exit_code: 4,
      stdout: above + """

        Findings: 3 overstated, 1 understated, 2 right
        invoice   amount  audited    error  projected
        007       300.00   290.00    10.00      16.67
        A-4      2500.00  2300.00   200.00     200.00
        A-6       700.00  1000.00  -300.00       0.00
        A-8       450.00   420.00    30.00      33.34

        Overstated by 240.00, which projects to 250.01
        Understated by 300.00, which isn't offset
        Rejected: 250.01 is above the 250.00 that balanced accepts

        """,
    }
  })
}

test "a large invoice counts once, and an unsupported small one for an interval" with scenarios {
  with_audit(() => {
    rows = "2,400,400\n4,300,300\n6,2500,1000\n8,700,700\n9,60.5,0\n11,210,210\n12,1000,1000\n"
    expect judge(rows, "--seed 4") == CommandResult {
      exit_code: 4,
      stdout: report_above_table(4) + """

        Findings: 2 overstated, 0 understated, 5 right
        invoice   amount  audited    error  projected
        A-4      2500.00  1000.00  1500.00    1500.00
        A-7        60.50     0.00    60.50     500.00

        Overstated by 1,560.50, which projects to 2,000.00
        Understated by 0.00, which isn't offset
        Rejected: 2,000.00 is above the 250.00 that balanced accepts

        """,
    }
  })
}

test "findings that aren't those of the sample give no report" with scenarios {
  with_audit(() => {
    advice = "The files, options and seed have to be those that drew the sample"
    expect judge_sheet(all_right.replace("\"A-8\",\"450.00\",\"10\",\"by chance\",450.00\n", ""))
      == refused("found: there's no row for invoice A-8, which is in the sample")
    expect judge_sheet(all_right.replace("700.00", "650.00"))
      == refused("found: line 5: the ledger's line 8 has 700.00, not 650.00. {advice}")
    expect judge_sheet(all_right, "--seed 4")
      == refused("found: line 6: the ledger's line 10 isn't in the sample. {advice}")
  })
}

test "a mistake in the findings comes first, even if no plan qualifies" with scenarios {
  with_audit(() => {
    options = each("--seed 2", "--seed 2 --trials 1")
    blank = `expected an audited amount of 0 or more, like 1234.50, not ""`
    expect judge_sheet(all_right.replace(",300.00\n", ",\n"), options)
      == refused("found: line 3: {blank}")
    expect judge("3,90,90\n2,400,\n", options) == refused("found: line 3: {blank}")
    expect run_command("{audit} {options} --findings x") == refused("x: no such file or folder")
  })
}

test "if no plan qualifies, a run with findings ends as one without them does" with scenarios {
  with_audit(() => {
    run = judge_sheet(each(all_right, "line,amount,audited\n99,1,1\n"), "--seed 2 --trials 1")
    expect run.exit_code == 1 and run == run_command("{audit} --seed 2 --trials 1")
  })
}

test "findings need the seed, and save no sample" with scenarios {
  with_audit(() => {
    expect judge_sheet(all_right, "--trials 100")
      == refused("--findings needs the --seed that drew the sample (see --help)")
    expect judge_sheet(all_right, "--seed 2 --out {each("sample", "found")}")
      == refused("--findings can't be used with --out (see --help)")
    expect read_file("sample") is none and read_file("found") == all_right
  })
}

test "a sample that missed the whole ledger is judged by headings alone" with scenarios {
  with_audit(() => {
    // This plan seldom selects anything, but is within so loose a limit.
    write_plans("sparse,60000,0\n")
    run = judge("", "--seed 2 --max-miss 99")
    expect run.exit_code == 0 and run.stdout.contains("\nSample: 0 invoices worth 0.00,")
    expect run.stdout.contains("\nFindings: 0 overstated, 0 understated, 0 right\n\nOverstated")
  })
}

test "a difference up to the trivial amount is counted apart, and a cent more is listed"
    with scenarios {
  with_audit(() => {
    rows = "2,400,400\n4,300,290\n6,2500,2400\n8,700,710.01\n10,450,439.99\n12,1000,1000\n"
    expect judge(rows, "--seed 2 --trivial 10") == CommandResult {
      stdout: report_above_table(2) + """

        Findings: 2 overstated, 1 understated, 1 trivial (10.00 or less), 2 right
        invoice   amount  audited   error  projected
        A-4      2500.00  2400.00  100.00     100.00
        A-6       700.00   710.01  -10.01       0.00
        A-8       450.00   439.99   10.01      11.13

        Overstated by 110.01, which projects to 111.13
        Understated by 10.01, which isn't offset
        Accepted: 111.13 is within the 250.00 that balanced accepts

        """,
    }
  })
}

test "if every difference is trivial, there's no table" with scenarios {
  with_audit(() => {
    rows = "2,400,400.05\n4,300,299.98\n6,2500,2499.95\n8,700,700\n10,450,450\n12,1000,999.99\n"
    expect judge(rows, "--seed 2 --trivial 0.05") == CommandResult {
      stdout: report_above_table(2) + """

        Findings: 0 overstated, 0 understated, 4 trivial (0.05 or less), 2 right

        Overstated by 0.00, which projects to 0.00
        Understated by 0.00, which isn't offset
        Accepted: 0.00 is within the 250.00 that balanced accepts

        """,
    }
  })
}

test "a difference is trivial even if its projection isn't, and the rest can still reject"
    with scenarios {
  with_audit(() => {
    rows = "2,400,400\n4,300,300\n6,2500,1000\n8,700,700\n9,60.50,60\n11,210,189\n12,1000,1001\n"
    expect judge(rows, "--seed 4 --trivial 1") == CommandResult {
      exit_code: 4,
      stdout: report_above_table(4) + """

        Findings: 2 overstated, 0 understated, 2 trivial (1.00 or less), 3 right
        invoice   amount  audited    error  projected
        A-4      2500.00  1000.00  1500.00    1500.00
        A-9       210.00   189.00    21.00      50.00

        Overstated by 1,521.00, which projects to 1,550.00
        Understated by 0.00, which isn't offset
        Rejected: 1,550.00 is above the 250.00 that balanced accepts

        """,
    }
  })
}

test "with a trivial amount of 0, every difference is listed" with scenarios {
  with_audit(() => {
    rows = "2,400,400\n4,300,299.99\n6,2500,2500\n8,700,700.01\n10,450,450\n12,1000,1000\n"
    expect judge(rows, "--seed 2 --trivial 0") == CommandResult {
      stdout: report_above_table(2) + """

        Findings: 1 overstated, 1 understated, 0 trivial (0.00 or less), 4 right
        invoice  amount  audited  error  projected
        007      300.00   299.99   0.01       0.02
        A-6      700.00   700.01  -0.01       0.00

        Overstated by 0.01, which projects to 0.02
        Understated by 0.01, which isn't offset
        Accepted: 0.02 is within the 250.00 that balanced accepts

        """,
    }
  })
}

test "a large trivial amount has commas, and isn't taken off a larger difference" with scenarios {
  with_audit(() => {
    rows =
      "2,400,1400\n4,300,300\n6,2500,1499.99\n8,700,700\n9,60.50,60.50\n11,210,210\n12,1000,1000\n"
    expect judge(rows, "--seed 4 --trivial 1000") == CommandResult {
      exit_code: 4,
      stdout: report_above_table(4) + """

        Findings: 1 overstated, 0 understated, 1 trivial (1,000.00 or less), 5 right
        invoice   amount  audited    error  projected
        A-4      2500.00  1499.99  1000.01    1000.01

        Overstated by 1,000.01, which projects to 1,000.01
        Understated by 0.00, which isn't offset
        Rejected: 1,000.01 is above the 250.00 that balanced accepts

        """,
    }
  })
}

test "a ledger that only trivial overstatements take over the limit is still rejected"
    with scenarios {
  with_audit(() => {
    at_limit = judge_sheet(some_wrong, "--seed 2 --trivial 10")
    expect at_limit.exit_code == 0
    expect at_limit.stdout.ends_with(
      "offset\nAccepted: 233.33 is within the 250.00 that balanced accepts\n"
    )
    expect judge_sheet(some_wrong.replace("2300.01", "2300"), "--seed 2 --trivial 10")
      == CommandResult {
        exit_code: 4,
        stdout: report_above_table(2) + """

          Findings: 2 overstated, 1 understated, 1 trivial (10.00 or less), 2 right
          invoice   amount  audited    error  projected
          A-4      2500.00  2300.00   200.00     200.00
          A-6       700.00  1000.00  -300.00       0.00
          A-8       450.00   420.00    30.00      33.34

          Overstated by 230.00, which projects to 233.34
          Understated by 300.00, which isn't offset
          Trivial overstatements project to 16.67 more, which counts because it decides the verdict
          Rejected: 250.01 is above the 250.00 that balanced accepts

          """,
      }
  })
}

test "no trivial amount gets a wholly false sample accepted" with scenarios {
  with_audit(() => {
    rows = "2,400,0\n4,300,0\n6,2500,0\n8,700,0\n10,450,0\n12,1000,0\n"
    amount = each("2500", "92233720368547758.07")
    run = judge(rows, "--seed 2 --trivial {amount}")
    expect run.exit_code == 4 and run.stdout.contains("0 overstated, 0 understated, 6 trivial (")
    expect run.stdout.ends_with("Rejected: 5,700.00 is above the 250.00 that balanced accepts\n")
  })
}

test "a trivial amount needs findings, isn't negative, and excuses no missing row" with scenarios {
  with_audit(() => {
    expect run_command("{audit} --seed 2 --trivial {each("10", "0", "10 --out sample")}")
      == refused("--trivial needs --findings (see --help)")
    expect read_file("sample") is none
    expect judge_sheet(all_right, "--seed 2 --trivial -0.01")
      == refused("--trivial: can't be negative (see --help)")

    rows = "2,400,400\n4,300,300\n6,2500,2500\n8,700,700\n12,1000,1000\n"
    expect judge(rows, "--seed 2 --trivial 500")
      == refused("found: there's no row for invoice A-8, which is in the sample")
  })
}

// Rows whose numbers count up from 1 after the prefix.
fn numbered(prefix: Str, amounts: [Int]) -> Text {
  List.filled_by(amounts.size, at => "{prefix}{at + 1},{amounts[at]}\n").join("")
}

test "a plan that misses false fees isn't recommended for catching large invoices" with scenarios {
  with_tool(() => {
    invoices = numbered("F", List.filled(175, 100)) + numbered("T", List.filled(25, 2500))
    run = rehearse(invoices, "mid,2500,5000\nsafe,1000,2000\n", "--tolerable 10000")
    expect run.exit_code == 0
    expect run.stdout.contains("""
      under-radar   100.0  some of the smallest invoices are wholly false
      many-small     99.7  about half of all invoices are slightly false

      Missed misstatements: a ledger overstated by 10,000.00 was accepted
      plan  few-large  scattered  cut-off  padded  under-radar  many-small
      mid       0.00%      2.01%    0.00%   0.00%       12.27%       0.00%
      safe      0.00%      0.00%    0.00%   0.00%        0.01%       0.00%

      False alarms: a ledger overstated by only 1,000.00 was rejected
      plan  few-large  scattered  cut-off  padded  under-radar  many-small
      mid       0.00%      0.17%    0.00%   0.00%        0.43%       0.00%
      safe      0.00%      2.82%    0.00%   0.07%        6.87%       0.00%

      Workload in invoices, and standing against a miss-rate limit of 5%
      plan  interval  accept up to  average  most  standing
      mid   2,500.00      5,000.00     32.0    32  misses too often
      safe  1,000.00      2,000.00     42.5    43  meets the limit

      Recommended: safe, with at worst 0.01% misses and 6.87% false alarms

      Sample: 42 invoices worth 64,200.00, at 702.93 in the running total and then every 1,000.00

      """)
  })
}

test "adding a large invoice doesn't get a weak plan recommended" with scenarios {
  with_tool(() => {
    invoices = numbered("S", List.filled_by(300, at => 301 + at)) + "BIG,100000\n"
    run = rehearse(invoices, "loose,67500,0\n", "--tolerable 100000")
    expect run.exit_code == 1
    expect run.stdout.contains("under-radar   222.5  some of the smallest invoices")
    expect run.stdout.contains(
      "loose      0.00%      3.97%    0.00%   0.85%        6.35%       0.85%\n"
    )
  })
}

test "under-radar uses an invoice of twice what it needs, but not a cent more" with scenarios {
  with_tool(() => {
    fees = List.filled(5, 100)
    invoices = "E1,200.01\n{numbered("F", fees)}E2,200\n{numbered("G", fees)}E3,200\n"
    run = rehearse(invoices, "wide,600,0\nclose,250,0\n", "--tolerable 1000")
    expect run.exit_code == 0
    expect run.stdout.contains("under-radar     8.6  some of the smallest invoices")
    expect run.stdout.contains(
      "wide       5.35%      5.35%    5.35%   5.35%        4.86%       5.35%\n"
    )
  })
}

test "a ledger whose ditto marks would swallow an invoice gives no sample" with scenarios {
  with_tool(() => {
    write_file(
      "ledger",
      each(
        "invoice,amount,customer\nA1,100,Acme\nA2,200,\"\nA3,90000,\"\nA4,300,Bo\n",
        "invoice,customer,amount\r\nA1,Acme,100\r\nA2,\",200\r\nA3,\",90000\r\nA4,Bo,300\r\n",
      ),
    )
    expect run_command("ledger plans --tolerable 100 --seed 1 --out sample")
      == refused("ledger: line 3: {plain.ditto_advice}")
    expect read_file("sample") is none
  })
}

test "many-small isn't called slight if a huge invoice makes the rest almost wholly false"
    with scenarios {
  with_tool(() => {
    invoices = "BIG,10000000\n" + numbered("S", List.filled_by(200, at => 401 + at))
    run = rehearse(invoices, "p,60000,60000\n", "--tolerable 100000")
    expect run.exit_code == 1
    expect run.stdout.contains(
      "many-small    102.7  not slight here: an invoice can be false by over a quarter\n"
    )
    expect run.stdout.contains(
      "p        16.70%     16.70%   16.70%  16.68%       32.73%      16.68%\n"
    )
  })
}

test "a number that starts with a mark is saved with no second one" with scenarios {
  with_tool(() => {
    run = rehearse("'007,100\n1001;-R,200\n", "all,1,0\n", "--tolerable 100 --out sample")
    expect run.exit_code == 0
    expect read_file("sample") == """
      invoice,amount,line,selected
      "'007","100.00","2","always"
      "1001;'-R","200.00","3","always"

      """
  })
}

// No note here is taken for ditto marks, though each comes close.
const noted_ledger = """
  invoice,amount,note
  '007,100,"
  Acme, Inc
  "
  1001;-R,200,"Main St,
  Leeds,"
  Nº 1,300,",ok,"

  """

test "a saved sample tells Excel that it's UTF-8, and can be read back" with scenarios {
  with_tool(() => {
    write_file("ledger", noted_ledger)
    write_plans("all,1,0\n")
    run = run_command("ledger plans --tolerable 100 --seed 1 --out sample")
    expect run.exit_code == 0 and run.stdout.starts_with("Ledger: 3 invoices, 600.00 in all\n")
    expect (read_file_bytes("sample") else []).starts_with("\u{feff}invoice,amount,line,selected\n")

    expect run_command("sample plans --tolerable 100 --seed 1") == CommandResult {
      stdout: run.stdout + """
        invoice   amount  line  selected
        '007      100.00     2  always
        1001;'-R  200.00     3  always
        Nº 1      300.00     4  always

        """,
    }
  })
}

test "a sample has the mark just when it isn't all ASCII, and serves for findings either way"
    with scenarios {
  with_tool(() => {
    // The sample has A-2 and the last invoice. The plan's name is only in the report.
    (skipped, sampled) = (each("A-1", "É-1"), each("A-5", "Nº 5", "請5", "😀", "A\u{a0}5"))
    write_ledger(usual_invoices.replace("A-1", skipped).replace("A-5", sampled))
    write_plans("moitié,200,0\n")
    expect run_command("{certain} --out sample").stdout.starts_with("Ledger: ")

    shown = sampled.replace("\u{a0}", " ")
    mark = if shown.is_ascii() { "" } else { "\u{feff}" }
    saved = mark + certain_csv.replace("A-5", shown)
    expect read_file_bytes("sample") == saved.into_bytes()

    audited = ["audited", "100", "1000", "100"]
    write_file("found", List.filled_by(4, at => "{saved.lines()[at]},{audited[at]}\n").join(""))
    run = run_command("{certain} --findings found")
    expect run.exit_code == 0 and run.stdout.contains("0 overstated, 0 understated, 3 right\n")
    expect not run.stdout.contains("\u{feff}")
  })
}
