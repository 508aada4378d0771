import ./sheet { refusal }

const headings = "plan,interval,accept_up_to\n"

test "plans are read in order" {
  expect parse("{headings}strict,5000,0\nloose,7500.50,100\n") == [
    Plan { name: "strict", interval: 500_000, accept_up_to: 0 },
    Plan { name: "loose", interval: 750_050, accept_up_to: 10_000 },
  ]
}

test "a mistake in the plans is reported with its line" {
  expect refusal(parse, headings) == "1: there are no plans below the headings"
  expect refusal(parse, "{headings},1,1") == "2: the plan has no name"
  expect refusal(parse, "{headings}a,1,1\na,2,2") == "3: another plan is named a"
  expect refusal(parse, "{headings}a,0,1") == "2: expected an interval above 0, not \"0\""
  expect refusal(parse, "{headings}a,1,-1") == "2: expected to accept 0 or more, not \"-1\""
}

test "an error is projected over the interval, unless its invoice is large" {
  plan = Plan { name: "a", interval: 1000, accept_up_to: 250 }
  expect plan.project(200, 50) == 250
  expect plan.project(3, 1) == 334
  expect plan.project(4000, 50) == 50
  expect plan.accepts(250) and not plan.accepts(251)
}

test "the largest amounts are projected exactly" {
  plan = Plan { name: "a", interval: money.max_cents, accept_up_to: 0 }
  expect plan.project(money.max_cents - 1, money.max_cents - 1) == money.max_cents
}
