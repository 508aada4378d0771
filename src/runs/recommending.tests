// Which plan the command recommends, and what it advises if none qualifies.
import server/scenarios { read_file, run_command }
import ../main { certain, certain_csv, with_tool, write_plans }

test "a limit on false alarms is optional, and is shown when it's set" with scenarios {
  with_tool(() => {
    write_plans("jumpy,100,0\n")
    command = "ledger plans --tolerable 150 --trials 80"
    expect run_command(command).stdout.contains("0.00% misses and 100.00% false alarms")

    run = run_command("{command} --max-false-alarms 12.5")
    expect run.exit_code == 1
    expect run.stdout.contains("a miss-rate limit of 5%, and 12.5% for false alarms\n")
    expect run.stdout.contains("too many false alarms\n")
    expect run.stdout.ends_with("try a higher accept_up_to with a shorter interval.\n")
  })
}

test "too few trials recommend nothing, and ask for more" with scenarios {
  with_tool(() => {
    run = run_command("ledger plans --tolerable 1400 --trials 16")
    expect run.exit_code == 1
    expect run.stdout.ends_with("More --trials may settle one that's too close to call.\n")
  })
}

test "the recommended plan draws the same sample, whatever other plans there are" with scenarios {
  with_tool(() => {
    (all, half, blind) = ("all,100,20\n", "half,200,0\n", "blind,1400,1400\n")
    rows = each(half, half + all + blind, blind + all + half)
    write_plans("{rows}")
    expect run_command("{certain} --out sample").stdout.contains("Recommended: half,")
    expect read_file("sample") == certain_csv
  })
}
