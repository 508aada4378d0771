// Slow and obvious versions of the program's rules, for the tests to compare it with.
import ./draws { Seed }
import ./ledger { Ledger }
import ./money { Amount, Cents }
import ./patterns { Pattern }

// Counts off the ledger one cent at a time.
pub fn walk(amounts: [Amount], interval: Int, start: Int) -> List<Int> {
  var selected = List<Int>(), cent = 0, landing = start
  for invoice, amount in amounts {
    for _ in 0..amount {
      if cent == landing {
        selected.push_unique(invoice)
        landing += interval
      }

      cent += 1
    }
  }

  selected
}

// An invoice that can be overstated by up to `room`. The sites after it have `rest` in all.
pub data Site { turn: Size, room: Amount, rest: Cents }

// The invoice at each turn.
pub data Order { invoice_at: List<Int> }

pub fn planting_order(book: Ledger) -> Order {
  var invoice_at = List.filled_by(book.amounts.size, invoice => invoice)
  invoice_at.sort_by_int(invoice => -book.amounts[invoice])
  Order { invoice_at }
}

// Returns the pattern's sites in their turns. They have room for twice the misstatement, if the
// invoices that it may use have, so that trials differ in which of them are wrong.
pub fn sites(pattern: Pattern, book: Ledger, order: Order, misstatement: Cents) -> List<Site> {
  require misstatement <= book.total

  whole = book.amounts.map(amount => Cents(min(amount, misstatement)))
  wanted = min(2 * misstatement, whole.sum())
  rooms = match pattern {
    :few_large => first_by_rank(whole, wanted, invoice => -book.amounts[invoice])
    :scattered => whole
    :cut_off => first_by_rank(whole, wanted, invoice => -invoice)
    :padded => {
      var padding = prorated(whole, wanted)
      for invoice, amount in book.amounts {
        padding[invoice] = max(padding[invoice], min(amount.ceil_div(4), misstatement))
      }

      padding
    }
    :under_radar => {
      var smallest = first_by_rank(whole, wanted, invoice => book.amounts[invoice])
      needed = largest_needed(book.amounts, misstatement)
      for invoice, amount in book.amounts {
        if amount > 2 * needed { smallest[invoice] = 0 }
      }

      smallest
    }
    :many_small => prorated(whole, wanted)
  }

  var found = List<Site>(), rest: Int = rooms.sum()
  for turn, invoice in order.invoice_at {
    room = rooms[invoice]
    rest -= room
    if room > 0 { found.push(Site { turn, room, rest }) }
  }

  found
}

// Counts up from the smallest invoice until they hold the misstatement.
pub fn largest_needed(amounts: [Amount], misstatement: Cents) -> Int {
  var held = 0, last = 0
  for amount in amounts.sorted() {
    if held >= misstatement { break }
    (held, last) = (held + amount, amount)
  }

  last
}

// Keeps the room of invoices from the lowest rank up, until there's as much as is wanted. Invoices
// of one rank go in together, since the pattern has no reason to prefer the earlier ones.
fn first_by_rank(whole: [Cents], wanted: Int, rank: fn(Int) -> Int) -> List<Cents> {
  var order = List.filled_by(whole.size, invoice => invoice)
  order.sort_by_int(invoice => rank(invoice))

  var rooms = List.filled(whole.size, Cents(0)), total = 0, last_rank: Int? = none
  for invoice in order {
    if total >= wanted and last_rank != rank(invoice) { break }
    rooms[invoice] = whole[invoice]
    total += whole[invoice]
    last_rank = rank(invoice)
  }

  rooms
}

// Keeps the same proportion of every invoice's room, rounded up to a cent.
fn prorated(whole: [Cents], wanted: Int) -> List<Cents> {
  if wanted == 0 { return List.filled(whole.size, Cents(0)) }

  total: Int = whole.sum()
  whole.map(room => Cents(room.mul_div(wanted, total, :ceiling) else panic("a share fits")))
}

// Returns one trial's error in each invoice.
pub fn plant(order: Order, sites: [Site], misstatement: Int, seed: Seed) -> List<Int> {
  var errors = List.filled(order.invoice_at.size, 0), left = misstatement, state = seed
  for site in sites {
    whole = site.room + site.rest
    var unit = 1
    while whole / unit >= 1 << 32 { unit *= 2 }
    draw = i128(xorshift(edit state) >> 32) * (whole / unit * unit) / (1 << 32)

    // Choose the most with the chance that makes the average `left * room / whole`.
    most = min(site.room, left)
    least = max(left - site.rest, 0)
    is_most = draw * (most - least) < i128(left) * site.room - i128(least) * whole
    invoice = order.invoice_at[site.turn]
    errors[invoice] = if is_most { most } else { least }
    left -= errors[invoice]
  }

  errors
}

pub fn xorshift(edit state: Seed) -> u64 {
  Seed { older, newer } = state
  mixed = older ^ (older <<% 23)
  state = Seed { older: newer, newer: mixed ^ newer ^ (mixed >> 18) ^ (newer >> 5) }
  older +% newer
}

// Whether a cell runs over several lines, with a comma at one end and a comma or a line break at
// the other.
pub fn looks_like_ditto(cell: Str) -> Bool {
  text = cell.replace("\r\n", "\n")
  text.contains("\n")
    and [(",", ","), (",", "\n"), ("\n", ",")].any(
      ((start, end)) => text.starts_with(start) and text.ends_with(end)
    )
}
