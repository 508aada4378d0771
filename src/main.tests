// Runs the real main on a simulated machine. This file has the shared helpers, and tests the whole
// report and its seed. Each other topic has a file in runs/.
import server/scenarios { CommandResult, run_command, write_file }

pub const usual_invoices = "A-1,100\nA-2,100\nC-1,-30\nA-3,1000\nA-4,100\nA-5,100\n"
pub const usual_plans = "all,100,20\nhalf,200,0\nblind,1400,1400\n"
pub const ledger_text = "invoice,amount\n{usual_invoices}"
const plans_text = "plan,interval,accept_up_to\n{usual_plans}"

// Invoices that all differ in size, and add up to 6,000.00.
pub const varied_invoices = "B-1,400.00\nB-2,90.00\nB-3,300.00\nB-4,2500.00\nB-5,120.00\n"
  + "B-6,700.00\nB-7,60.50\nB-8,450.00\nB-9,210.00\nB-10,1000.00\nB-11,169.50\n"

pub const zero_error_plan = "zero-error,500.00,0.00\n"

// With the whole ledger false and nothing harmless, only the real start depends on the random
// numbers.
pub const certain = "ledger plans --tolerable 1400 --harmless 0 --trials 80 --seed 1"

pub const certain_report = """
  Ledger: 5 invoices, 1,400.00 in all
  Left out, to test separately: 1 credit or zero row, -30.00 in all
  Rehearsal: 80 trials of each pattern, seed 1

  Error patterns
  pattern      errors  where they're planted
  few-large       5.0  some of the largest invoices are wholly false
  scattered       5.0  invoices of any size are wholly false
  cut-off         5.0  some of the last invoices are wholly false
  padded          5.0  invoices of any size are false by a quarter or more
  under-radar     5.0  some of the smallest invoices are wholly false
  many-small      5.0  not slight here: an invoice can be false by over a quarter

  Missed misstatements: a ledger overstated by 1,400.00 was accepted
  plan   few-large  scattered  cut-off   padded  under-radar  many-small
  all        0.00%      0.00%    0.00%    0.00%        0.00%       0.00%
  half       0.00%      0.00%    0.00%    0.00%        0.00%       0.00%
  blind    100.00%    100.00%  100.00%  100.00%      100.00%     100.00%

  False alarms: a ledger overstated by only 0.00 was rejected
  plan   few-large  scattered  cut-off  padded  under-radar  many-small
  all        0.00%      0.00%    0.00%   0.00%        0.00%       0.00%
  half       0.00%      0.00%    0.00%   0.00%        0.00%       0.00%
  blind      0.00%      0.00%    0.00%   0.00%        0.00%       0.00%

  Workload in invoices, and standing against a miss-rate limit of 5%
  plan   interval  accept up to  average  most  standing
  all      100.00         20.00      5.0     5  meets the limit
  half     200.00          0.00      3.0     3  meets the limit
  blind  1,400.00      1,400.00      1.0     1  misses too often

  Recommended: half, with at worst 0.00% misses and 0.00% false alarms

  Sample: 3 invoices worth 1,200.00, at 140.59 in the running total and then every 200.00

  """

const certain_table = """
  invoice   amount  line  selected
  A-2       100.00     3  by chance
  A-3      1000.00     5  always
  A-5       100.00     7  by chance

  """

pub const certain_csv = """
  invoice,amount,line,selected
  A-2,100.00,3,by chance
  A-3,1000.00,5,always
  A-5,100.00,7,by chance

  """

pub fn with_tool(scene: fn()) {
  files = [("ledger", ledger_text.bytes), ("plans", plans_text.bytes)]
  scenarios.run(main, autostart: false, files: files, scene)
}

// Each of these writes a file with the usual headings above the rows.
pub fn write_ledger(rows: Str) { write_file("ledger", "invoice,amount\n{rows}") }
pub fn write_plans(rows: Str) { write_file("plans", "plan,interval,accept_up_to\n{rows}") }
pub fn write_findings(rows: Str) { write_file("found", "line,amount,audited\n{rows}") }

pub fn rehearse(invoices: Str, candidates: Str, options: Str, seed: Int = 1) -> CommandResult {
  write_ledger(invoices)
  write_plans(candidates)
  run_command("ledger plans {options} --seed {seed}")
}

pub fn refused(message: Str) -> CommandResult {
  CommandResult { exit_code: 2, stderr: "rehearse: {message}\n" }
}

test "the report covers every plan, and recommends the cheapest safe one" with scenarios {
  with_tool(() => {
    expect run_command(certain) == CommandResult { stdout: "{certain_report}{certain_table}" }
  })
}

test "a run can be repeated from the fresh seed that it prints" with scenarios {
  with_tool(() => {
    command = "ledger plans --tolerable 150 --trials 80"
    first = run_command(command)
    (_, some(seed)) = first.stdout.lines()[2].cut_last(' ') else panic("the seed ends its line")
    expect first.stdout.contains("overstated by only 15.00 was")
    expect run_command("{command} --seed {seed}") == first
    expect run_command(command) != first
  })
}

test "fresh seeds all differ, and use all of their 64 bits" with scenarios {
  with_tool(() => {
    seeds = List.filled_by(200, _ => {
      heading = run_command("ledger plans --tolerable 150 --trials 1").stdout.lines()[2]
      heading.words().last()?.to_u64() else panic("the seed ends its line")
    })

    expect Set.of(seeds).size == 200
    for bit in 0..64 { expect 0 < seeds.count(seed => (seed >> bit) & 1 == 1) < 200 }
  })
}
