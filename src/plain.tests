// Slow and obvious versions of the program's rules, for the tests to compare it with.
import random
import ./draws { Seed }
import ./lanes
import ./ledger { Ledger }
import ./money { Amount, Cents }
import ./patterns { Pattern }

// Counts off the ledger one cent at a time.
pub fn walk(amounts: [Amount], interval: Int, start: Int) -> List<Int> {
  var selected = List<Int>(), cent = 0, landing = start
  for invoice, amount in amounts {
    for _ in 0..amount {
      if cent == landing {
        selected.push_unique(invoice)
        landing += interval
      }

      cent += 1
    }
  }

  selected
}

// Amounts that are small enough to count off, and that often end just where a walk lands.
pub type Small = Int where 1 <= it <= 40

pub fn amounts_of(small: [Small]) -> List<Amount> { small.map(amount => Amount(amount)) }

pub fn ledger_of(amounts: [Amount]) -> Ledger {
  var text = "invoice,amount\n"
  for invoice, amount in amounts { text.add("n{invoice},{money.plain(amount)}\n") }
  ledger.parse(text) catch e { panic("line {e.line}: {e.message}") }
}

// An invoice that can be overstated by up to `room`. The sites after it have `rest` in all.
pub data Site { turn: Size, room: Amount, rest: Cents }

// The invoice at each turn.
pub data Order { invoice_at: List<Int> }

pub fn planting_order(book: Ledger) -> Order {
  var invoice_at = List.filled_by(book.amounts.size, invoice => invoice)
  invoice_at.sort_by_int(invoice => -book.amounts[invoice])
  Order { invoice_at }
}

// Returns the pattern's sites in their turns. They have room for twice the misstatement, if the
// invoices that it may use have, so that trials differ in which of them are wrong.
pub fn sites(pattern: Pattern, book: Ledger, order: Order, misstatement: Cents) -> List<Site> {
  require misstatement <= book.total

  whole = book.amounts.map(amount => Cents(min(amount, misstatement)))
  wanted = min(2 * misstatement, whole.sum())
  rooms = match pattern {
    :few_large => first_by_rank(whole, wanted, invoice => -book.amounts[invoice])
    :scattered => whole
    :cut_off => first_by_rank(whole, wanted, invoice => -invoice)
    :padded => {
      var padding = shares(whole, wanted)
      for invoice, amount in book.amounts {
        padding[invoice] = max(padding[invoice], min(amount.ceil_div(4), misstatement))
      }

      padding
    }
    :under_radar => {
      var smallest = first_by_rank(whole, wanted, invoice => book.amounts[invoice])
      needed = largest_needed(book.amounts, misstatement)
      for invoice, amount in book.amounts {
        if amount > 2 * needed { smallest[invoice] = 0 }
      }

      smallest
    }
    :many_small => shares(whole, wanted)
  }

  var found = List<Site>(), rest: Int = rooms.sum()
  for turn, invoice in order.invoice_at {
    room = rooms[invoice]
    rest -= room
    if room > 0 { found.push(Site { turn, room, rest }) }
  }

  found
}

// Counts up from the smallest invoice until they hold the misstatement.
pub fn largest_needed(amounts: [Amount], misstatement: Cents) -> Int {
  var held = 0, last = 0
  for amount in amounts.sorted() {
    if held >= misstatement { break }
    (held, last) = (held + amount, amount)
  }

  last
}

// Keeps the room of invoices from the lowest rank up, until there's as much as is wanted. Invoices
// of one rank go in together, since the pattern has no reason to prefer the earlier ones.
fn first_by_rank(whole: [Cents], wanted: Int, rank: fn(Int) -> Int) -> List<Cents> {
  var order = List.filled_by(whole.size, invoice => invoice)
  order.sort_by_int(invoice => rank(invoice))

  var rooms = List.filled(whole.size, Cents(0)), total = 0, last_rank: Int? = none
  for invoice in order {
    if total >= wanted and last_rank != rank(invoice) { break }
    rooms[invoice] = whole[invoice]
    total += whole[invoice]
    last_rank = rank(invoice)
  }

  rooms
}

// Keeps the same share of every invoice's room, rounded up to a cent.
fn shares(whole: [Cents], wanted: Int) -> List<Cents> {
  if wanted == 0 { return List.filled(whole.size, Cents(0)) }

  total: Int = whole.sum()
  whole.map(room => Cents(room.mul_div(wanted, total, :ceiling) else panic("a share fits")))
}

// Returns one trial's error in each invoice.
pub fn plant(order: Order, sites: [Site], misstatement: Int, seed: Seed) -> List<Int> {
  var errors = List.filled(order.invoice_at.size, 0), left = misstatement, state = seed
  for site in sites {
    whole = site.room + site.rest
    var unit = 1
    while whole / unit >= 1 << 32 { unit *= 2 }
    draw = i128(xorshift(edit state) >> 32) * (whole / unit * unit) / (1 << 32)

    // Choose the most with the chance that makes the average `left * room / whole`.
    most = min(site.room, left)
    least = max(left - site.rest, 0)
    is_most = draw * (most - least) < i128(left) * site.room - i128(least) * whole
    invoice = order.invoice_at[site.turn]
    errors[invoice] = if is_most { most } else { least }
    left -= errors[invoice]
  }

  errors
}

pub fn seeds_from(seed: Int) -> [Seed; lanes.width] {
  var rng = random.new(seed)
  var seeds = [Seed { older: 0, newer: 0 }; lanes.width]
  for edit one in seeds { one = Seed { older: rng.next(), newer: rng.next() } }
  seeds
}

pub fn xorshift(edit state: Seed) -> u64 {
  Seed { older, newer } = state
  mixed = older ^ (older <<% 23)
  state = Seed { older: newer, newer: mixed ^ newer ^ (mixed >> 18) ^ (newer >> 5) }
  older +% newer
}

pub const ditto_advice =
  "a cell runs over several lines and looks like ditto marks (\"), so write them out"

// Whether a cell runs over several lines, with a comma at one end and a comma or a line break at
// the other.
pub fn looks_like_ditto(cell: Str) -> Bool {
  text = cell.replace("\r\n", "\n")
  text.contains("\n")
    and [(",", ","), (",", "\n"), ("\n", ",")].any(
      ((start, end)) => text.starts_with(start) and text.ends_with(end)
    )
}

// A ledger's text in any of the forms that CSV allows, which now and then has a mistake.
pub fn any_ledger_text(seed: Int) -> Text {
  var rng = random.new(seed), text = pick(edit rng, ["", "", "\u{feff}", "\n", "\u{feff}\r\n"])
  text.add(pick(edit rng, ["", "", "", " \n", ",,\r\n"]))
  var columns = ["invoice", "amount", "customer", "date", "date"].first_items(2 + rng.below(4))
    .map(name => Text(name))
  rng.shuffle(edit columns)
  (ending, has_mistakes) = (pick(edit rng, ["\n", "\r\n"]), rng.below(3) == 0)
  text.add(columns.map(name => pick(edit rng, [name, " {name}", "\"{name}\""])).join(","))
  for row in 0..rng.below(30) {
    text.add(ending.repeat(1 + rng.below(9) / 7))
    is_blank = rng.below(9) == 0
    cells = if is_blank and rng.below(2) == 0 {
      List.filled(1 + rng.below(6), Text(""))
    } else {
      columns
    }

    text.add(
      cells
        .map(name => {
          if has_mistakes and rng.below(40) == 0 {
            pick(edit rng, [
              "", "1", ",", "\"", "a\"", "\"a\"b", "\r", "\n", "1.005", "9999999999999999", "Total",
              "\"a\nsubtotal:\"", "1e2", "1.500", "\",a\nb,\"", "\"\r\n7,\"", "\",7\n\"",
            ])
          } else if is_blank {
            pick(edit rng, ["", " ", "\"\"", "\u{a0}", "\"\n\"", "\u{feff}"])
          } else {
            any_cell(edit rng, name, row)
          }
        })
        .join(",")
    )
  }

  text + pick(edit rng, ["", ending, ending])
}

fn any_cell(edit rng: random.Rng, column: Str, row: Int) -> Text {
  n = rng.below(1 << rng.below(40))
  match column {
    "invoice" =>
      pick(edit rng, ["{row}", " A{row}\t", "\" {row},\"\"é\"", "\u{feff}{row}", "\"{row}\r\nx\""])
    "amount" =>
      pick(edit rng, [money.plain(n), money.plain(-n), "{n}", " {n}.5 ", "\"{n}.25\"", "{n}.5000"])
    else =>
      pick(edit rng, ["", "x".repeat(n % 150), "\"a,b\"", "\"\"\"\"", "\"\r\"", "\"a\n\nb\"", "é"])
  }
}

fn pick(edit rng: random.Rng, choices: [Str]) -> Text { choices[rng.below(choices.size)] }

// All that a ledger holds, in a form that can be compared.
pub fn contents(book: Ledger) -> (List<(Text, Int, Int)>, Int, Int, Int) {
  rows = List.filled_by(book.labels.size, at => {
    label = book.labels.get(at)
    (label.id, label.line, Int(book.amounts[at]))
  })

  (rows, book.total, book.left_out, book.credits)
}

// Amounts from a cent up to `largest`, most of them far below it, as in a real ledger.
pub fn skewed_amounts(count: Size, largest: Int, seed: Int) -> List<Amount> {
  var rng = random.new(seed)
  List.filled_by(count, _ => Amount(rng.between(1, max(largest >> rng.below(8), 1))))
}
