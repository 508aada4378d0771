// Passing over small differences with --trivial.
import server/scenarios { CommandResult, read_file, run_command }
import ../main { refused, rehearse, varied_invoices, with_tool, write_findings, zero_error_plan }
import ./judging {
  all_right, audit, judge, judge_sheet, report_above_table, some_wrong, with_audit,
}

test "a difference up to the trivial amount is counted apart, and a cent more is listed"
    with scenarios {
  with_audit(() => {
    rows = "2,400,400\n4,300,290\n6,2500,2400\n8,700,710.01\n10,450,439.99\n12,1000,1000\n"
    expect judge(rows, "--seed 2 --trivial 10") == CommandResult {
      stdout: report_above_table(2) + """

        Findings: 2 overstated, 1 understated, 1 trivial (10.00 or less), 2 right
        invoice   amount  audited   error  projected
        A-4      2500.00  2400.00  100.00     100.00
        A-6       700.00   710.01  -10.01       0.00
        A-8       450.00   439.99   10.01      11.13

        Overstated by 110.01, which projects to 111.13
        Understated by 10.01, which isn't offset
        Accepted: 111.13 is within the 250.00 that balanced accepts

        """,
    }
  })
}

test "if every difference is trivial, there's no table" with scenarios {
  with_audit(() => {
    rows = "2,400,400.05\n4,300,299.98\n6,2500,2499.95\n8,700,700\n10,450,450\n12,1000,999.99\n"
    expect judge(rows, "--seed 2 --trivial 0.05") == CommandResult {
      stdout: report_above_table(2) + """

        Findings: 0 overstated, 0 understated, 4 trivial (0.05 or less), 2 right

        Overstated by 0.00, which projects to 0.00
        Understated by 0.00, which isn't offset
        Accepted: 0.00 is within the 250.00 that balanced accepts

        """,
    }
  })
}

test "a difference is trivial even if its projection isn't, and the rest can still reject"
    with scenarios {
  with_audit(() => {
    rows = "2,400,400\n4,300,300\n6,2500,1000\n8,700,700\n9,60.50,60\n11,210,189\n12,1000,1001\n"
    expect judge(rows, "--seed 4 --trivial 1") == CommandResult {
      exit_code: 4,
      stdout: report_above_table(4) + """

        Findings: 2 overstated, 0 understated, 2 trivial (1.00 or less), 3 right
        invoice   amount  audited    error  projected
        A-4      2500.00  1000.00  1500.00    1500.00
        A-9       210.00   189.00    21.00      50.00

        Overstated by 1,521.00, which projects to 1,550.00
        Understated by 0.00, which isn't offset
        Rejected: 1,550.00 is above the 250.00 that balanced accepts

        """,
    }
  })
}

test "with a trivial amount of 0, every difference is listed" with scenarios {
  with_audit(() => {
    rows = "2,400,400\n4,300,299.99\n6,2500,2500\n8,700,700.01\n10,450,450\n12,1000,1000\n"
    expect judge(rows, "--seed 2 --trivial 0") == CommandResult {
      stdout: report_above_table(2) + """

        Findings: 1 overstated, 1 understated, 0 trivial (0.00 or less), 4 right
        invoice  amount  audited  error  projected
        007      300.00   299.99   0.01       0.02
        A-6      700.00   700.01  -0.01       0.00

        Overstated by 0.01, which projects to 0.02
        Understated by 0.01, which isn't offset
        Accepted: 0.02 is within the 250.00 that balanced accepts

        """,
    }
  })
}

test "a large trivial amount has commas, and isn't taken off a larger difference" with scenarios {
  with_audit(() => {
    rows =
      "2,400,1400\n4,300,300\n6,2500,1499.99\n8,700,700\n9,60.50,60.50\n11,210,210\n12,1000,1000\n"
    expect judge(rows, "--seed 4 --trivial 1000") == CommandResult {
      exit_code: 4,
      stdout: report_above_table(4) + """

        Findings: 1 overstated, 0 understated, 1 trivial (1,000.00 or less), 5 right
        invoice   amount  audited    error  projected
        A-4      2500.00  1499.99  1000.01    1000.01

        Overstated by 1,000.01, which projects to 1,000.01
        Understated by 0.00, which isn't offset
        Rejected: 1,000.01 is above the 250.00 that balanced accepts

        """,
    }
  })
}

test "a ledger that only trivial overstatements take over the limit is still rejected"
    with scenarios {
  with_audit(() => {
    at_limit = judge_sheet(some_wrong, "--seed 2 --trivial 10")
    expect at_limit.exit_code == 0
    expect at_limit.stdout.ends_with(
      "offset\nAccepted: 233.33 is within the 250.00 that balanced accepts\n"
    )
    expect judge_sheet(some_wrong.replace("2300.01", "2300"), "--seed 2 --trivial 10")
      == CommandResult {
        exit_code: 4,
        stdout: report_above_table(2) + """

          Findings: 2 overstated, 1 understated, 1 trivial (10.00 or less), 2 right
          invoice   amount  audited    error  projected
          A-4      2500.00  2300.00   200.00     200.00
          A-6       700.00  1000.00  -300.00       0.00
          A-8       450.00   420.00    30.00      33.34

          Overstated by 230.00, which projects to 233.34
          Understated by 300.00, which isn't offset
          Trivial overstatements project to 16.67 more, which counts because it decides the verdict
          Rejected: 250.01 is above the 250.00 that balanced accepts

          """,
      }
  })
}

test "one trivial cent rejects the ledger under a plan that accepts no error" with scenarios {
  with_tool(() => {
    write_findings(
      "2,400.00,400.00\n4,300.00,299.99\n5,2500.00,2500.00\n7,700.00,700.00\n9,450.00,450.00\n"
        + "11,1000.00,1000.00\n"
    )
    options = "--tolerable 2000 --findings found --trivial 10"
    expect rehearse(varied_invoices, zero_error_plan, options, seed: 2) == CommandResult {
      exit_code: 4,
      stdout: """
        Ledger: 11 invoices, 6,000.00 in all
        Rehearsal: 10,000 trials of each pattern, seed 2

        Error patterns
        pattern      errors  where they're planted
        few-large       2.0  some of the largest invoices are wholly false
        scattered       4.3  invoices of any size are wholly false
        cut-off         3.6  some of the last invoices are wholly false
        padded          6.0  invoices of any size are false by a quarter or more
        under-radar     6.2  some of the smallest invoices are wholly false
        many-small      6.0  not slight here: an invoice can be false by over a quarter

        Missed misstatements: a ledger overstated by 2,000.00 was accepted
        plan        few-large  scattered  cut-off  padded  under-radar  many-small
        zero-error      0.00%      0.00%    0.00%   0.00%        0.00%       0.00%

        False alarms: a ledger overstated by only 200.00 was rejected
        plan        few-large  scattered  cut-off  padded  under-radar  many-small
        zero-error    100.00%     71.99%   74.70%  99.47%       45.21%     100.00%

        Workload in invoices, and standing against a miss-rate limit of 5%
        plan        interval  accept up to  average  most  standing
        zero-error    500.00          0.00      6.6     7  meets the limit

        Recommended: zero-error, with at worst 0.00% misses and 100.00% false alarms

        Sample: 6 invoices worth 5,350.00, at 51.09 in the running total and then every 500.00

        Findings: 0 overstated, 0 understated, 1 trivial (10.00 or less), 5 right

        Overstated by 0.00, which projects to 0.00
        Understated by 0.00, which isn't offset
        Trivial overstatements project to 0.02 more, which counts because it decides the verdict
        Rejected: 0.02 is above the 0.00 that zero-error accepts

        """,
    }
  })
}

test "no trivial amount gets a wholly false sample accepted" with scenarios {
  with_audit(() => {
    rows = "2,400,0\n4,300,0\n6,2500,0\n8,700,0\n10,450,0\n12,1000,0\n"
    amount = each("2500", "92233720368547758.07")
    run = judge(rows, "--seed 2 --trivial {amount}")
    expect run.exit_code == 4 and run.stdout.contains("0 overstated, 0 understated, 6 trivial (")
    expect run.stdout.ends_with("Rejected: 5,700.00 is above the 250.00 that balanced accepts\n")
  })
}

test "a trivial amount needs findings, isn't negative, and excuses no missing row" with scenarios {
  with_audit(() => {
    expect run_command("{audit} --seed 2 --trivial {each("10", "0", "10 --out sample")}")
      == refused("--trivial needs --findings (see --help)")
    expect read_file("sample") is none
    expect judge_sheet(all_right, "--seed 2 --trivial -0.01")
      == refused("--trivial: can't be negative (see --help)")

    rows = "2,400,400\n4,300,300\n6,2500,2500\n8,700,700\n12,1000,1000\n"
    expect judge(rows, "--seed 2 --trivial 500")
      == refused("found: there's no row for invoice A-8, which is in the sample")
  })
}
