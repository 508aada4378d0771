// Judging an audited sample with --findings.
import server/scenarios { CommandResult, read_file, run_command, write_file }
import ../main {
  refused, rehearse, varied_invoices, with_tool, write_findings, write_ledger, write_plans,
  zero_error_plan,
}

pub const audit = "ledger plans --tolerable 2000"

pub const all_right = """
  invoice,amount,line,selected,audited
  "A-1","400.00","2","by chance",400.00
  "007","300.00","4","by chance",300.00
  "A-4","2500.00","6","always",2500.00
  "A-6","700.00","8","always",700.00
  "A-8","450.00","10","by chance",450.00
  "A-10","1000.00","12","always",1000.00

  """

pub const some_wrong = """
  Invoice,Amount,Line,Selected,Audited,Note
  A-4,2500,6,always,2300.01,"freight, billed twice"
  A-10,1000,12,always,1000,
  A-6,700,8,always,1000,one item not billed
  ,,,,,
  A-8,450,10,by chance,420,wrong price
  A-1,400,2,by chance,400.0000,
  7,300,4,by chance,290,wrong price

  """

// With seed 2, `balanced` samples the invoices on lines 2, 4, 6, 8, 10 and 12 of this ledger.
pub fn with_audit(scene: fn()) {
  with_tool(() => {
    write_ledger(
      "A-1,400\nA-2,90\n007,300\nC-1,-50\nA-4,2500\nA-5,120\nA-6,700\nA-7,60.50\n"
        + "A-8,450\nA-9,210\nA-10,1000\nA-11,169.50\n"
    )
    write_plans("quick,2000,0\nbalanced,500,250\nthorough,200,600\n")
    scene()
  })
}

// Judges findings whose rows have a line, an amount and an audited amount.
pub fn judge(rows: Str, options: Str) -> CommandResult {
  write_findings(rows)
  run_command("{audit} {options} --findings found")
}

// Judges findings that have their own headings.
pub fn judge_sheet(text: Str, options: Str = "--seed 2") -> CommandResult {
  write_file("found", text)
  run_command("{audit} {options} --findings found")
}

// The report that drew the sample, down to its line that starts "Sample:".
pub fn report_above_table(seed: Int) -> Text {
  run_command("{audit} --seed {seed}").stdout.cut_text("invoice   amount  line").0
}

test "a sample with no errors is accepted, with no table" with scenarios {
  with_audit(() => {
    above = report_above_table(2)
    expect above.ends_with("""
      Recommended: balanced, with at worst 0.00% misses and 35.54% false alarms

      Sample: 6 invoices worth 5,350.00, at 51.09 in the running total and then every 500.00

      """)
    expect judge_sheet(all_right) == CommandResult {
      stdout: above + """

        Findings: 0 overstated, 0 understated, 6 right

        Overstated by 0.00, which projects to 0.00
        Understated by 0.00, which isn't offset
        Accepted: 0.00 is within the 250.00 that balanced accepts

        """,
    }
  })
}

test "a ledger is accepted at the plan's limit, and rejected a cent above it" with scenarios {
  with_audit(() => {
    above = report_above_table(2)
    expect judge_sheet(some_wrong) == CommandResult {
      stdout: above + """

        Findings: 3 overstated, 1 understated, 2 right
        invoice   amount  audited    error  projected
        007       300.00   290.00    10.00      16.67
        A-4      2500.00  2300.01   199.99     199.99
        A-6       700.00  1000.00  -300.00       0.00
        A-8       450.00   420.00    30.00      33.34

        Overstated by 239.99, which projects to 250.00
        Understated by 300.00, which isn't offset
        Accepted: 250.00 is within the 250.00 that balanced accepts

        """,
    }

    expect judge_sheet(some_wrong.replace("2300.01", "2300")) == CommandResult {
      exit_code: 4,
      stdout: above + """

        Findings: 3 overstated, 1 understated, 2 right
        invoice   amount  audited    error  projected
        007       300.00   290.00    10.00      16.67
        A-4      2500.00  2300.00   200.00     200.00
        A-6       700.00  1000.00  -300.00       0.00
        A-8       450.00   420.00    30.00      33.34

        Overstated by 240.00, which projects to 250.01
        Understated by 300.00, which isn't offset
        Rejected: 250.01 is above the 250.00 that balanced accepts

        """,
    }
  })
}

test "a large invoice counts once, and an unsupported small one for an interval" with scenarios {
  with_audit(() => {
    rows = "2,400,400\n4,300,300\n6,2500,1000\n8,700,700\n9,60.5,0\n11,210,210\n12,1000,1000\n"
    expect judge(rows, "--seed 4") == CommandResult {
      exit_code: 4,
      stdout: report_above_table(4) + """

        Findings: 2 overstated, 0 understated, 5 right
        invoice   amount  audited    error  projected
        A-4      2500.00  1000.00  1500.00    1500.00
        A-7        60.50     0.00    60.50     500.00

        Overstated by 1,560.50, which projects to 2,000.00
        Understated by 0.00, which isn't offset
        Rejected: 2,000.00 is above the 250.00 that balanced accepts

        """,
    }
  })
}

test "a sample that missed the whole ledger is judged by headings alone" with scenarios {
  with_audit(() => {
    // This plan seldom selects anything, but is within so loose a limit.
    write_plans("sparse,60000,0\n")
    run = judge("", "--seed 2 --max-miss 99")
    expect run.exit_code == 0 and run.stdout.contains("\nSample: 0 invoices worth 0.00,")
    expect run.stdout.contains("\nFindings: 0 overstated, 0 understated, 0 right\n\nOverstated")
  })
}

test "if no plan qualifies, a run with findings ends as one without them does" with scenarios {
  with_audit(() => {
    run = judge_sheet(each(all_right, "line,amount,audited\n99,1,1\n"), "--seed 2 --trials 1")
    expect run.exit_code == 1 and run == run_command("{audit} --seed 2 --trials 1")
  })
}

test "findings that aren't those of the sample give no report" with scenarios {
  with_audit(() => {
    advice = "The files, options and seed have to be those that drew the sample"
    expect judge_sheet(all_right.replace("\"A-8\",\"450.00\",\"10\",\"by chance\",450.00\n", ""))
      == refused("found: there's no row for invoice A-8, which is in the sample")
    expect judge_sheet(all_right.replace("700.00", "650.00"))
      == refused("found: line 5: the ledger's line 8 has 700.00, not 650.00. {advice}")
    expect judge_sheet(all_right, "--seed 4")
      == refused("found: line 6: the ledger's line 10 isn't in the sample. {advice}")
  })
}

test "a mistake in the findings comes first, even if no plan qualifies" with scenarios {
  with_audit(() => {
    options = each("--seed 2", "--seed 2 --trials 1")
    blank = `expected an audited amount of 0 or more, like 1234.50, not ""`
    expect judge_sheet(all_right.replace(",300.00\n", ",\n"), options)
      == refused("found: line 3: {blank}")
    expect judge("3,90,90\n2,400,\n", options) == refused("found: line 3: {blank}")
    expect run_command("{audit} {options} --findings x") == refused("x: no such file or folder")
  })
}

test "a repeated finding is reported before an earlier one that isn't in the sample"
    with scenarios {
  with_tool(() => {
    write_findings("3,90,90\n2,400,400\n02,400,400\n")
    expect rehearse(varied_invoices, zero_error_plan, "--tolerable 2000 --findings found", seed: 2)
      == refused("found: line 4: the ledger's line 2 already has a finding, on line 3")
  })
}

test "findings need the seed, and save no sample" with scenarios {
  with_audit(() => {
    expect judge_sheet(all_right, "--trials 100")
      == refused("--findings needs the --seed that drew the sample (see --help)")
    expect judge_sheet(all_right, "--seed 2 --out {each("sample", "found")}")
      == refused("--findings can't be used with --out (see --help)")
    expect read_file("sample") is none and read_file("found") == all_right
  })
}
