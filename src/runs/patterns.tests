// What each error pattern shows up in a whole run.
import server/scenarios { read_file }
import ../main { rehearse, with_tool }

// Rows whose numbers count up from 1 after the prefix.
fn numbered(prefix: Str, amounts: [Int]) -> Text {
  List.filled_by(amounts.size, at => "{prefix}{at + 1},{amounts[at]}\n").join("")
}

test "a plan that only catches errors in a huge invoice isn't recommended" with scenarios {
  with_tool(() => {
    // The errors can hide in the three invoices of 1.00, of which only one is checked.
    (invoices, plan) = ("a,1\nb,1\nc,1\nd,297\n", "third,3,0\n")
    run = rehearse(invoices, plan, "--tolerable 2 --trials 200 --out sample")
    expect run.exit_code == 1
    expect read_file("sample") is none
    expect run.stdout.contains("misses too often\n\nNo plan is shown to meet the limit")
    expect run.stdout.ends_with("Try a shorter interval, or a lower accept_up_to.\n")
    expect rehearse(invoices, plan, "--tolerable 2 --trials 200 --max-miss 50").exit_code == 0
  })
}

test "a plan that misses invoices padded by a quarter isn't recommended" with scenarios {
  with_tool(() => {
    // Two invoices are padded by 250.00, and the plan accepts unless it checks both. It checks 10
    // of the 11, so it misses 2 times in 11. It misses a single error only once in 11.
    invoices = List.filled_by(11, at => "{at},1000\n").join("")
    run = rehearse(invoices, "loose,1100,400\n", "--tolerable 500 --max-miss 14 --trials 1000")
    expect run.exit_code == 1
    expect run.stdout.contains("padded          2.0  invoices of any size are false by a quarter")
    expect run.stdout.contains("misses too often\n")
  })
}

test "a plan that misses false fees isn't recommended for catching large invoices" with scenarios {
  with_tool(() => {
    invoices = numbered("F", List.filled(175, 100)) + numbered("T", List.filled(25, 2500))
    run = rehearse(invoices, "mid,2500,5000\nsafe,1000,2000\n", "--tolerable 10000")
    expect run.exit_code == 0
    expect run.stdout.contains("""
      under-radar   100.0  some of the smallest invoices are wholly false
      many-small     99.7  about half of all invoices are slightly false

      Missed misstatements: a ledger overstated by 10,000.00 was accepted
      plan  few-large  scattered  cut-off  padded  under-radar  many-small
      mid       0.00%      2.01%    0.00%   0.00%       12.27%       0.00%
      safe      0.00%      0.00%    0.00%   0.00%        0.01%       0.00%

      False alarms: a ledger overstated by only 1,000.00 was rejected
      plan  few-large  scattered  cut-off  padded  under-radar  many-small
      mid       0.00%      0.17%    0.00%   0.00%        0.43%       0.00%
      safe      0.00%      2.82%    0.00%   0.07%        6.87%       0.00%

      Workload in invoices, and standing against a miss-rate limit of 5%
      plan  interval  accept up to  average  most  standing
      mid   2,500.00      5,000.00     32.0    32  misses too often
      safe  1,000.00      2,000.00     42.5    43  meets the limit

      Recommended: safe, with at worst 0.01% misses and 6.87% false alarms

      Sample: 42 invoices worth 64,200.00, at 702.93 in the running total and then every 1,000.00

      """)
  })
}

test "adding a large invoice doesn't get a weak plan recommended" with scenarios {
  with_tool(() => {
    invoices = numbered("S", List.filled_by(300, at => 301 + at)) + "BIG,100000\n"
    run = rehearse(invoices, "loose,67500,0\n", "--tolerable 100000")
    expect run.exit_code == 1
    expect run.stdout.contains("under-radar   222.5  some of the smallest invoices")
    expect run.stdout.contains(
      "loose      0.00%      3.97%    0.00%   0.85%        6.35%       0.85%\n"
    )
  })
}

test "under-radar uses an invoice of twice what it needs, but not a cent more" with scenarios {
  with_tool(() => {
    fees = List.filled(5, 100)
    invoices = "E1,200.01\n{numbered("F", fees)}E2,200\n{numbered("G", fees)}E3,200\n"
    run = rehearse(invoices, "wide,600,0\nclose,250,0\n", "--tolerable 1000")
    expect run.exit_code == 0
    expect run.stdout.contains("under-radar     8.6  some of the smallest invoices")
    expect run.stdout.contains(
      "wide       5.35%      5.35%    5.35%   5.35%        4.86%       5.35%\n"
    )
  })
}

test "many-small isn't called slight if a huge invoice makes the rest almost wholly false"
    with scenarios {
  with_tool(() => {
    invoices = "BIG,10000000\n" + numbered("S", List.filled_by(200, at => 401 + at))
    run = rehearse(invoices, "p,60000,60000\n", "--tolerable 100000")
    expect run.exit_code == 1
    expect run.stdout.contains(
      "many-small    102.7  not slight here: an invoice can be false by over a quarter\n"
    )
    expect run.stdout.contains(
      "p        16.70%     16.70%   16.70%  16.68%       32.73%      16.68%\n"
    )
  })
}
