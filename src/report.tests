import ./plain

// No two figures are alike, so that each has to come from its own count.
const score = Score {
  plan: Plan { name: "a", interval: 5000, accept_up_to: 700 },
  misses: [1, 2, 6, 4, 5, 3],
  false_alarms: [11, 12, 13, 16, 15, 14],
  invoices_checked: 4500,
  largest_sample: 9,
}

fn cells_after(text: Str, heading: Str, rows: Size) -> List<Text> {
  (_, some(rest)) = text.cut_text(heading) else panic("the heading is there")
  rest.lines()[2..2 + rows].map(line => line.words().list().join(" "))
}

test "each figure is printed under its own heading" {
  results = Results { scores: [score], wrong_invoices: [100, 200, 300, 400, 500, 600] }
  setup = Setup { tolerable: 900, harmless: 90, trials: 1000, seed: 1 }
  text = figures(results, setup, Limits { misses: 500 })
  expect cells_after(text, "Error patterns", 6).map(row => row.words().list()[..2].join(" ")) == [
    "few-large 0.1", "scattered 0.2", "cut-off 0.3", "padded 0.4", "under-radar 0.5",
    "many-small 0.6",
  ]
  expect cells_after(text, "overstated by 9.00 was accepted", 1)
    == ["a 0.10% 0.20% 0.60% 0.40% 0.50% 0.30%"]
  expect cells_after(text, "by only 0.90 was rejected", 1)
    == ["a 1.10% 1.20% 1.30% 1.60% 1.50% 1.40%"]
  expect cells_after(text, "Workload", 1) == ["a 50.00 7.00 4.5 9 meets the limit"]
  expect recommendation(score, 1000)
    == "Recommended: a, with at worst 0.60% misses and 1.60% false alarms\n"
}

test "an invoice that's just as large as the interval is listed as always selected" {
  expect sample_csv(plain.ledger_of([4999, 5000]), score.plan, [0, 1])
    == "invoice,amount,line,selected\nn0,49.99,2,by chance\nn1,50.00,3,always\n"
}
