// Makes the amounts, ledgers and seeds that the tests run on.
import random
import ./draws { Seed }
import ./lanes
import ./ledger { Ledger }
import ./money { Amount }

// Amounts that are small enough to count off, and that often end just where a walk lands.
pub type Small = Int where 1 <= it <= 40

pub fn amounts_of(small: [Small]) -> List<Amount> { small.map(amount => Amount(amount)) }

// Amounts from a cent up to `largest`, most of them far below it, as in a real ledger.
pub fn skewed_amounts(count: Size, largest: Int, seed: Int) -> List<Amount> {
  var rng = random.new(seed)
  List.filled_by(count, _ => Amount(rng.between(1, max(largest >> rng.below(8), 1))))
}

pub fn ledger_of(amounts: [Amount]) -> Ledger {
  var text = "invoice,amount\n"
  for invoice, amount in amounts { text.add("n{invoice},{money.plain(amount)}\n") }
  ledger.parse(text) catch e { panic("line {e.line}: {e.message}") }
}

pub fn seeds_from(seed: Int) -> [Seed; lanes.width] {
  var rng = random.new(seed)
  var seeds = [Seed { older: 0, newer: 0 }; lanes.width]
  for edit one in seeds { one = Seed { older: rng.next(), newer: rng.next() } }
  seeds
}

// A ledger's text in any of the forms that CSV allows, which now and then has a mistake.
pub fn any_ledger_text(seed: Int) -> Text {
  var rng = random.new(seed), text = pick(edit rng, ["", "", "\u{feff}", "\n", "\u{feff}\r\n"])
  text.add(pick(edit rng, ["", "", "", " \n", ",,\r\n"]))
  var columns = ["invoice", "amount", "customer", "date", "date"].first_items(2 + rng.below(4))
    .map(name => Text(name))
  rng.shuffle(edit columns)
  (ending, has_mistakes) = (pick(edit rng, ["\n", "\r\n"]), rng.below(3) == 0)
  text.add(columns.map(name => pick(edit rng, [name, " {name}", "\"{name}\""])).join(","))
  for row in 0..rng.below(30) {
    text.add(ending.repeat(1 + rng.below(9) / 7))
    is_blank = rng.below(9) == 0
    cells = if is_blank and rng.below(2) == 0 {
      List.filled(1 + rng.below(6), Text(""))
    } else {
      columns
    }

    text.add(
      cells
        .map(name => {
          if has_mistakes and rng.below(40) == 0 {
            pick(edit rng, [
              "", "1", ",", "\"", "a\"", "\"a\"b", "\r", "\n", "1.005", "9999999999999999", "Total",
              "\"a\nsubtotal:\"", "1e2", "1.500", "\",a\nb,\"", "\"\r\n7,\"", "\",7\n\"",
            ])
          } else if is_blank {
            pick(edit rng, ["", " ", "\"\"", "\u{a0}", "\"\n\"", "\u{feff}"])
          } else {
            any_cell(edit rng, name, row)
          }
        })
        .join(",")
    )
  }

  text + pick(edit rng, ["", ending, ending])
}

fn any_cell(edit rng: random.Rng, column: Str, row: Int) -> Text {
  n = rng.below(1 << rng.below(40))
  match column {
    "invoice" =>
      pick(edit rng, ["{row}", " A{row}\t", "\" {row},\"\"é\"", "\u{feff}{row}", "\"{row}\r\nx\""])
    "amount" =>
      pick(edit rng, [money.plain(n), money.plain(-n), "{n}", " {n}.5 ", "\"{n}.25\"", "{n}.5000"])
    else =>
      pick(edit rng, ["", "x".repeat(n % 150), "\"a,b\"", "\"\"\"\"", "\"\r\"", "\"a\n\nb\"", "é"])
  }
}

fn pick(edit rng: random.Rng, choices: [Str]) -> Text { choices[rng.below(choices.size)] }
