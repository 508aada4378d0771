// Saving the sample with --out.
import server/scenarios {
  CommandResult, check_concurrent, read_file, read_file_bytes, run_command, write_file,
}
import ../main {
  certain, certain_csv, certain_report, ledger_text, refused, rehearse, usual_invoices,
  varied_invoices, with_tool, write_ledger, write_plans, zero_error_plan,
}

// No note here is taken for ditto marks, though each comes close.
const noted_ledger = """
  invoice,amount,note
  '007,100,"
  Acme, Inc
  "
  1001;-R,200,"Main St,
  Leeds,"
  Nº 1,300,",ok,"

  """

test "a sample is saved once, and replaces nothing" with scenarios {
  with_tool(() => {
    expect run_command("{certain} --out sample") == CommandResult { stdout: certain_report }
    for name in ["sample", "ledger"] {
      expect run_command("ledger plans --tolerable 1400 --out {name}")
        == refused("{name} already exists, and won't be replaced")
    }

    expect read_file("sample") == certain_csv
    expect read_file("ledger") == ledger_text
  })
}

test "a file is left as it was, even if it's a sample of no invoices" with scenarios {
  with_tool(() => {
    headings = "invoice,amount,line,selected\n"
    write_file("sample", headings)
    expect rehearse(varied_invoices, zero_error_plan, "--tolerable 2000 --out sample", seed: 2)
      == refused("sample already exists, and won't be replaced")
    expect read_file("sample") == headings
  })
}

test "of two runs that save under one name at once, only one does" with scenarios {
  with_tool(() => {
    command = "ledger plans --tolerable 1400 --trials 4 --max-miss 60 --out sample"
    check_concurrent("{command} --seed 1", "{command} --seed 2", busy: ["the sample wasn't saved"])
  })
}

test "a sample that can't be saved is reported" with scenarios {
  with_tool(() => {
    run = run_command("{certain} --out nowhere/sample")
    expect run.exit_code == 3
    expect run.stderr.starts_with("rehearse: the sample wasn't saved: ")
  })
}

test "an invoice number can't run as a formula or control the terminal" with scenarios {
  with_tool(() => {
    write_ledger("=1+1,1400\n\u{1b}[2J,1400\n")
    expect run_command("{certain} --out sample").exit_code == 0
    expect (read_file("sample") else "").contains("'=1+1")
    expect not run_command(certain).stdout.contains("\u{1b}")
  })
}

test "a number that starts with a mark is saved with no second one" with scenarios {
  with_tool(() => {
    run = rehearse("'007,100\n1001;-R,200\n", "all,1,0\n", "--tolerable 100 --out sample")
    expect run.exit_code == 0
    expect read_file("sample") == """
      invoice,amount,line,selected
      "'007","100.00","2","always"
      "1001;'-R","200.00","3","always"

      """
  })
}

test "a saved sample tells Excel that it's UTF-8, and can be read back" with scenarios {
  with_tool(() => {
    write_file("ledger", noted_ledger)
    write_plans("all,1,0\n")
    run = run_command("ledger plans --tolerable 100 --seed 1 --out sample")
    expect run.exit_code == 0 and run.stdout.starts_with("Ledger: 3 invoices, 600.00 in all\n")
    expect (read_file_bytes("sample") else []).starts_with("\u{feff}invoice,amount,line,selected\n")

    expect run_command("sample plans --tolerable 100 --seed 1") == CommandResult {
      stdout: run.stdout + """
        invoice   amount  line  selected
        '007      100.00     2  always
        1001;'-R  200.00     3  always
        Nº 1      300.00     4  always

        """,
    }
  })
}

test "a sample has a byte-order mark just when it isn't ASCII, and serves for findings either way"
    with scenarios {
  with_tool(() => {
    // The sample has A-2 and the last invoice. The plan's name is only in the report.
    (skipped, sampled) = (each("A-1", "É-1"), each("A-5", "Nº 5", "請5", "😀", "A\u{a0}5"))
    write_ledger(usual_invoices.replace("A-1", skipped).replace("A-5", sampled))
    write_plans("moitié,200,0\n")
    expect run_command("{certain} --out sample").stdout.starts_with("Ledger: ")

    shown = sampled.replace("\u{a0}", " ")
    mark = if shown.is_ascii() { "" } else { "\u{feff}" }
    saved = mark + certain_csv.replace("A-5", shown)
    expect read_file_bytes("sample") == saved.into_bytes()

    audited = ["audited", "100", "1000", "100"]
    write_file("found", List.filled_by(4, at => "{saved.lines()[at]},{audited[at]}\n").join(""))
    run = run_command("{certain} --findings found")
    expect run.exit_code == 0 and run.stdout.contains("0 overstated, 0 understated, 3 right\n")
    expect not run.stdout.contains("\u{feff}")
  })
}
