// The ledgers, plans and options that the command refuses. Refused findings are in judging.tests.
import server/scenarios { CommandResult, read_file, run_command, write_file }
import ../main {
  certain, refused, rehearse, usual_invoices, usual_plans, varied_invoices, with_tool,
  write_findings, write_ledger, write_plans, zero_error_plan,
}
import ../sheet

// Everywhere that an amount is written.
type Place = invoice | credit | interval | accept_up_to | tolerable | harmless | trivial

fn run_with_amount(place: Place, amount: Str) -> CommandResult {
  var ledger_rows = Text(usual_invoices), plan_rows = Text(usual_plans)
  var options = "--tolerable 1400"
  match place {
    :invoice => ledger_rows.add("A-6,{amount}\n")
    :credit => ledger_rows.add("C-2,-{amount}\n")
    :interval => plan_rows.add("other,{amount},0\n")
    :accept_up_to => plan_rows.add("other,100,{amount}\n")
    :tolerable => options = "--tolerable {amount}"
    :harmless => options.add(" --harmless {amount}")
    :trivial => options.add(" --findings found --trivial {amount}")
  }

  write_findings("")
  write_ledger(ledger_rows)
  write_plans(plan_rows)
  run_command("ledger plans {options} --trials 1 --seed 1")
}

fn bad_amount(place: Place, amount: Str) -> CommandResult {
  refused(match place {
    :invoice => "ledger: line 8: expected an amount like 1234.50, not \"{amount}\""
    :credit => "ledger: line 8: expected an amount like 1234.50, not \"-{amount}\""
    :interval => "plans: line 5: expected an interval above 0, not \"{amount}\""
    :accept_up_to => "plans: line 5: expected to accept 0 or more, not \"{amount}\""
    :tolerable | :harmless | :trivial =>
      "--{place.name} has to be a number with at most 2 decimal places (see --help)"
  })
}

test "wrong input is refused with the reason" with scenarios {
  with_tool(() => {
    expect run_command("x plans --tolerable 1") == refused("x: no such file or folder")
    expect run_command("ledger ledger --tolerable 1")
      == refused("ledger: line 1: there's no column named plan")
    expect run_command("ledger plans --tolerable 1400.01")
      == refused("--tolerable is more than the ledger's total of 1,400.00")
    expect run_command("ledger plans --tolerable 5 --harmless 5")
      == refused("--harmless has to be below --tolerable")
    for option in ["--max-miss 0", "--max-miss 100", "--trials 0", "--harmless -1", "--seed -1"] {
      expect run_command("ledger plans --tolerable 5 {option}").exit_code == 2
    }

    write_file("empty", "invoice,amount\n")
    expect run_command("empty plans --tolerable 1")
      == refused("--tolerable is more than the ledger's total of 0.00")
  })
}

test "a ledger that repeats an invoice's number gives no sample" with scenarios {
  with_tool(() => {
    // The numbers ascend up to the repeat, or they never do.
    write_ledger("b,700\n{each("c", "a")},700\nb,700\n")
    expect run_command("{certain} --out sample")
      == refused("ledger: line 4: invoice b is also on line 2")
    expect read_file("sample") is none
  })
}

test "a ledger whose repeated number only differs in what can't be seen is refused" with scenarios {
  with_tool(() => {
    twin = each("é-1\u{a0}", "\u{200e}é-1", "\u{feff}é-1", "e\u{301}-1")
    write_ledger("é-1,700\n{twin},700\n")
    expect run_command(certain) == refused("ledger: line 3: invoice é-1 is also on line 2")
  })
}

test "a credit may repeat an invoice's number, but a look-alike invoice may not" with scenarios {
  with_tool(() => {
    invoices = "{varied_invoices}B-2,-90\nB-\u{200b}2\u{a0},90\n"
    expect rehearse(invoices, zero_error_plan, "--tolerable 2000", seed: 2)
      == refused("ledger: line 14: invoice B-2 is also on line 3")
  })
}

test "a ledger whose ditto marks would swallow an invoice gives no sample" with scenarios {
  with_tool(() => {
    write_file(
      "ledger",
      each(
        "invoice,amount,customer\nA1,100,Acme\nA2,200,\"\nA3,90000,\"\nA4,300,Bo\n",
        "invoice,customer,amount\r\nA1,Acme,100\r\nA2,\",200\r\nA3,\",90000\r\nA4,Bo,300\r\n",
      ),
    )
    expect run_command("ledger plans --tolerable 100 --seed 1 --out sample")
      == refused("ledger: line 3: {sheet.ditto_advice}")
    expect read_file("sample") is none
  })
}

test "a ledger with a row of totals gives no report and no sample" with scenarios {
  with_tool(() => {
    invoices = "A-1,400\nA-2,200\nA-3,300\nA-4,500\n"
    command = "ledger plans --tolerable 600 --seed 1 --out sample"
    write_plans("loose,500,0\n")
    write_ledger("{invoices}Total,1400\n")
    expect run_command(command)
      == refused(`ledger: line 6: "Total" looks like a row of totals, so remove it`)

    write_ledger("A-1,400\nA-2,200\nC-1,-700\nAcme\u{a0}SUBTOTAL:,-100\nA-3,300\nA-4,500\n")
    expect run_command(command)
      == refused(`ledger: line 5: "Acme SUBTOTAL:" looks like a row of totals, so remove it`)

    write_ledger(invoices)
    run = run_command(command)
    expect run.exit_code == 1
    expect run.stdout.starts_with("Ledger: 4 invoices, 1,400.00 in all\n")
    expect run.stdout.contains(
      "loose     10.92%      3.97%    3.97%   2.48%        3.97%       2.48%\n"
    )
    expect read_file("sample") is none
  })
}

test "an amount that can be misread gives no report and no sample" with scenarios {
  with_tool(() => {
    command = "{certain} --out sample"
    expect run_command("ledger plans --tolerable 75.000 --out sample")
      == refused("--tolerable has to be a number with at most 2 decimal places (see --help)")

    write_plans("loose,500,0\ntight,15.000,0\n")
    expect run_command(command)
      == refused(`plans: line 3: expected an interval above 0, not "15.000"`)

    for amount in ["1.23457E+11", "-1.500"] {
      write_ledger("{usual_invoices}A-6,{amount}\n")
      expect run_command(command)
        == refused("ledger: line 8: expected an amount like 1234.50, not \"{amount}\"")
    }

    expect read_file("sample") is none
  })
}

test "every column and option that takes an amount goes by the same rule" with scenarios {
  with_tool(() => {
    place = each(Place.all)
    for amount in ["120.000", "1.2e2", "12E+1"] {
      expect run_with_amount(place, amount) == bad_amount(place, amount)
    }

    usual = run_with_amount(place, "120.00")
    expect usual.stderr == ""
    for amount in ["120", "120.0", "120.0000"] { expect run_with_amount(place, amount) == usual }
  })
}

test "what only resembles a row of totals or such an amount is accepted" with scenarios {
  with_tool(() => {
    run = rehearse(
      "A-1,100\na-1,200.0\nTOTAL-7,300.00\nTotalgas 12,1234.5000\n007,65.5\n",
      "Total,65.5000,0\n",
      "--tolerable 600.0000 --max-miss 5.000 --max-false-alarms 1e2",
    )
    expect run.exit_code == 0
    expect run.stdout.contains("a ledger overstated by 600.00 was accepted\n")
    expect run.stdout.contains("standing against a miss-rate limit of 5%\n")
    expect run.stdout.ends_with("""
      Recommended: Total, with at worst 0.00% misses and 100.00% false alarms

      Sample: 5 invoices worth 1,900.00, at 46.05 in the running total and then every 65.50
      invoice       amount  line  selected
      A-1           100.00     2  always
      a-1           200.00     3  always
      TOTAL-7       300.00     4  always
      Totalgas 12  1234.50     5  always
      007            65.50     6  always

      """)
  })
}
