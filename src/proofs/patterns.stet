// Why `many-small`'s errors are slight just when they're said to be.
part of patterns

import ../ordering

proof fn shares_round_up(
  order: Order,
  amounts: [Amount],
  shares: Sites,
  misstatement: Amount,
  wanted: Int,
  total: Int,
) {
  require order.is_of(amounts), total > 0
  require Limits { amounts: order.amounts, misstatement }.are_shares(shares, wanted, total)
  claim if amounts.all(amount => 4 * min(amount, misstatement) * wanted <= amount * total) {
    every site, room in shares.rooms { 4 * (room - 1) < order.amounts.rooms[site] }
  } else {
    any site, room in shares.rooms { 4 * room > order.amounts.rooms[site] }
  }

  prove every site, room in shares.rooms {
    amount = order.amounts.rooms[site]
    amounts.has(amount)
      and if 4 * min(amount, misstatement) * wanted <= amount * total {
        4 * (room - 1) < amount
      } else {
        4 * room > amount
      }
  } by {
    prove order.is_taken(site, amounts.size)
  }
}
