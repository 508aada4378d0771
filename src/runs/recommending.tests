// Which plan the command recommends, and what it advises if none qualifies.
import server/scenarios { CommandResult, read_file, run_command }
import ../main { certain, certain_csv, rehearse, varied_invoices, with_tool, write_plans }

// Each of these checks all of `varied_invoices`.
const tied_plans = "strict,60.00,0.00\nfirst,60.00,200.00\nsecond,50.00,200.00\n"

test "a limit on false alarms is optional, and is shown when it's set" with scenarios {
  with_tool(() => {
    write_plans("jumpy,100,0\n")
    command = "ledger plans --tolerable 150 --trials 80"
    expect run_command(command).stdout.contains("0.00% misses and 100.00% false alarms")

    run = run_command("{command} --max-false-alarms 12.5")
    expect run.exit_code == 1
    expect run.stdout.contains("a miss-rate limit of 5%, and 12.5% for false alarms\n")
    expect run.stdout.contains("too many false alarms\n")
    expect run.stdout.ends_with("try a higher accept_up_to with a shorter interval.\n")
  })
}

test "a cheaper plan is passed over if it has too many false alarms" with scenarios {
  with_tool(() => {
    options = "--tolerable 2000 --harmless 150 --max-false-alarms 12.5"
    plans = "jumpy,500.00,0.00\ncalm,200.00,800.00\n"
    expect rehearse(varied_invoices, plans, options, seed: 3) == CommandResult {
      stdout: """
        Ledger: 11 invoices, 6,000.00 in all
        Rehearsal: 10,000 trials of each pattern, seed 3

        Error patterns
        pattern      errors  where they're planted
        few-large       2.0  some of the largest invoices are wholly false
        scattered       4.3  invoices of any size are wholly false
        cut-off         3.7  some of the last invoices are wholly false
        padded          6.0  invoices of any size are false by a quarter or more
        under-radar     6.2  some of the smallest invoices are wholly false
        many-small      6.0  not slight here: an invoice can be false by over a quarter

        Missed misstatements: a ledger overstated by 2,000.00 was accepted
        plan   few-large  scattered  cut-off  padded  under-radar  many-small
        jumpy      0.00%      0.00%    0.00%   0.00%        0.00%       0.00%
        calm       0.00%      0.00%    0.00%   0.00%        0.00%       0.00%

        False alarms: a ledger overstated by only 150.00 was rejected
        plan   few-large  scattered  cut-off  padded  under-radar  many-small
        jumpy    100.00%     68.37%   66.74%  95.73%       34.54%     100.00%
        calm       0.00%      0.00%    0.00%   0.00%        0.00%       0.00%

        Workload in invoices, and standing against a miss-rate limit of 5%, and 12.5% for false alarms
        plan   interval  accept up to  average  most  standing
        jumpy    500.00          0.00      6.6     7  too many false alarms
        calm     200.00        800.00      9.2    10  meets the limit

        Recommended: calm, with at worst 0.00% misses and 0.00% false alarms

        Sample: 10 invoices worth 5,910.00, at 138.13 in the running total and then every 200.00
        invoice   amount  line  selected
        B-1       400.00     2  always
        B-3       300.00     4  always
        B-4      2500.00     5  always
        B-5       120.00     6  by chance
        B-6       700.00     7  always
        B-7        60.50     8  by chance
        B-8       450.00     9  always
        B-9       210.00    10  always
        B-10     1000.00    11  always
        B-11      169.50    12  by chance

        """,
    }
  })
}

test "no sample is drawn if the only plan has too many false alarms" with scenarios {
  with_tool(() => {
    options = "--tolerable 2000 --harmless 150 --max-false-alarms 12.5"
    expect rehearse(varied_invoices, "jumpy,500.00,0.00\n", options, seed: 3) == CommandResult {
      exit_code: 1,
      stdout: """
        Ledger: 11 invoices, 6,000.00 in all
        Rehearsal: 10,000 trials of each pattern, seed 3

        Error patterns
        pattern      errors  where they're planted
        few-large       2.0  some of the largest invoices are wholly false
        scattered       4.3  invoices of any size are wholly false
        cut-off         3.7  some of the last invoices are wholly false
        padded          6.0  invoices of any size are false by a quarter or more
        under-radar     6.2  some of the smallest invoices are wholly false
        many-small      6.0  not slight here: an invoice can be false by over a quarter

        Missed misstatements: a ledger overstated by 2,000.00 was accepted
        plan   few-large  scattered  cut-off  padded  under-radar  many-small
        jumpy      0.00%      0.00%    0.00%   0.00%        0.00%       0.00%

        False alarms: a ledger overstated by only 150.00 was rejected
        plan   few-large  scattered  cut-off  padded  under-radar  many-small
        jumpy    100.00%     68.37%   66.74%  95.73%       34.54%     100.00%

        Workload in invoices, and standing against a miss-rate limit of 5%, and 12.5% for false alarms
        plan   interval  accept up to  average  most  standing
        jumpy    500.00          0.00      6.6     7  too many false alarms

        No plan is shown to meet the limit under every pattern, so no sample was drawn.
        For fewer false alarms, try a higher accept_up_to with a shorter interval.

        """,
    }
  })
}

test "too few trials recommend nothing, and ask for more" with scenarios {
  with_tool(() => {
    run = run_command("ledger plans --tolerable 1400 --trials 16")
    expect run.exit_code == 1
    expect run.stdout.ends_with("More --trials may settle one that's too close to call.\n")
  })
}

test "75 trials with no miss are too close to call" with scenarios {
  with_tool(() => {
    run = rehearse(varied_invoices, tied_plans, "--tolerable 2000 --trials 75", seed: 3)
    expect run == CommandResult {
      exit_code: 1,
      stdout: """
        Ledger: 11 invoices, 6,000.00 in all
        Rehearsal: 75 trials of each pattern, seed 3

        Error patterns
        pattern      errors  where they're planted
        few-large       1.9  some of the largest invoices are wholly false
        scattered       4.0  invoices of any size are wholly false
        cut-off         3.2  some of the last invoices are wholly false
        padded          5.7  invoices of any size are false by a quarter or more
        under-radar     6.2  some of the smallest invoices are wholly false
        many-small      5.7  not slight here: an invoice can be false by over a quarter

        Missed misstatements: a ledger overstated by 2,000.00 was accepted
        plan    few-large  scattered  cut-off  padded  under-radar  many-small
        strict      0.00%      0.00%    0.00%   0.00%        0.00%       0.00%
        first       0.00%      0.00%    0.00%   0.00%        0.00%       0.00%
        second      0.00%      0.00%    0.00%   0.00%        0.00%       0.00%

        False alarms: a ledger overstated by only 200.00 was rejected
        plan    few-large  scattered  cut-off   padded  under-radar  many-small
        strict    100.00%    100.00%  100.00%  100.00%      100.00%     100.00%
        first       0.00%      0.00%    0.00%    0.00%        0.00%       0.00%
        second      0.00%      0.00%    0.00%    0.00%        0.00%       0.00%

        Workload in invoices, and standing against a miss-rate limit of 5%
        plan    interval  accept up to  average  most  standing
        strict     60.00          0.00     11.0    11  too close to call
        first      60.00        200.00     11.0    11  too close to call
        second     50.00        200.00     11.0    11  too close to call

        No plan is shown to meet the limit under every pattern, so no sample was drawn.
        More --trials may settle one that's too close to call.

        """,
    }
  })
}

test "76 trials are enough, and a tie goes to fewer false alarms and then to the first plan"
    with scenarios {
  with_tool(() => {
    run = rehearse(varied_invoices, tied_plans, "--tolerable 2000 --trials 76", seed: 3)
    expect run == CommandResult {
      stdout: """
        Ledger: 11 invoices, 6,000.00 in all
        Rehearsal: 76 trials of each pattern, seed 3

        Error patterns
        pattern      errors  where they're planted
        few-large       1.9  some of the largest invoices are wholly false
        scattered       4.0  invoices of any size are wholly false
        cut-off         3.2  some of the last invoices are wholly false
        padded          5.7  invoices of any size are false by a quarter or more
        under-radar     6.2  some of the smallest invoices are wholly false
        many-small      5.7  not slight here: an invoice can be false by over a quarter

        Missed misstatements: a ledger overstated by 2,000.00 was accepted
        plan    few-large  scattered  cut-off  padded  under-radar  many-small
        strict      0.00%      0.00%    0.00%   0.00%        0.00%       0.00%
        first       0.00%      0.00%    0.00%   0.00%        0.00%       0.00%
        second      0.00%      0.00%    0.00%   0.00%        0.00%       0.00%

        False alarms: a ledger overstated by only 200.00 was rejected
        plan    few-large  scattered  cut-off   padded  under-radar  many-small
        strict    100.00%    100.00%  100.00%  100.00%      100.00%     100.00%
        first       0.00%      0.00%    0.00%    0.00%        0.00%       0.00%
        second      0.00%      0.00%    0.00%    0.00%        0.00%       0.00%

        Workload in invoices, and standing against a miss-rate limit of 5%
        plan    interval  accept up to  average  most  standing
        strict     60.00          0.00     11.0    11  meets the limit
        first      60.00        200.00     11.0    11  meets the limit
        second     50.00        200.00     11.0    11  meets the limit

        Recommended: first, with at worst 0.00% misses and 0.00% false alarms

        Sample: 11 invoices worth 6,000.00, at 41.44 in the running total and then every 60.00
        invoice   amount  line  selected
        B-1       400.00     2  always
        B-2        90.00     3  always
        B-3       300.00     4  always
        B-4      2500.00     5  always
        B-5       120.00     6  always
        B-6       700.00     7  always
        B-7        60.50     8  always
        B-8       450.00     9  always
        B-9       210.00    10  always
        B-10     1000.00    11  always
        B-11      169.50    12  always

        """,
    }
  })
}

test "the recommended plan draws the same sample, whatever other plans there are" with scenarios {
  with_tool(() => {
    (all, half, blind) = ("all,100,20\n", "half,200,0\n", "blind,1400,1400\n")
    rows = each(half, half + all + blind, blind + all + half)
    write_plans("{rows}")
    expect run_command("{certain} --out sample").stdout.contains("Recommended: half,")
    expect read_file("sample") == certain_csv
  })
}
