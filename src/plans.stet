// The candidate plans, and how each one judges a ledger from its sample.
import ./money { Amount, Cents }
import ./sheet { Invalid }

pub data Plan { name: Text, interval: Amount, accept_up_to: Cents }

// What `project` has to return.
pub spec fn Plan.projection_of(self, amount: Amount, error: Int) -> Int {
  (error * max(@interval, amount)).ceil_div(amount)
}

// Returns how much misstatement an error in a selected invoice stands for. A large invoice is
// always selected, so it stands only for itself. A smaller one stands for a whole interval, which
// is taken to be wrong in the same proportion.
pub fn Plan.project(self, amount: Amount, error: Cents) -> Cents {
  require error <= amount
  claim result == @projection_of(amount, error)
  claim if amount >= @interval { result == error }
  claim if amount < @interval { (result - 1) * amount < error * @interval <= result * amount }

  // An error that was found never counts for less than itself, and a correct invoice for nothing.
  claim result >= error
  claim if error == 0 { result == 0 }

  if amount >= @interval { return error }
  @interval.mul_div(error, amount, :ceiling) else panic("a projection is at most the interval")
}

pub fn Plan.accepts(self, projected: Int) -> Bool { projected <= @accept_up_to }

pub fn parse(text: Str) -> List<Plan> {
  var plans = List<Plan>(), names = Set<Text>()
  sheet.each_row(text, ["plan", "interval", "accept_up_to"], (line, cells) => {
    name = cells[0]
    if name.is_empty() { fail Invalid { line, message: "the plan has no name" } }
    if names.has(name) {
      fail Invalid { line, message: "another plan is named {name}" }
    }

    interval = money.parse_amount(cells[1])
      else fail Invalid { line, message: "expected an interval above 0, not \"{cells[1]}\"" }
    accept_up_to = money.parse_cents(cells[2])
      else fail Invalid { line, message: "expected to accept 0 or more, not \"{cells[2]}\"" }

    names.add(name)
    plans.push(Plan { name, interval, accept_up_to })
  })

  if plans.is_empty() {
    fail Invalid { line: 1, message: "there are no plans below the headings" }
  }

  plans
}
