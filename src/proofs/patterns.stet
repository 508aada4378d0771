// Why `many-small`'s errors are slight just when they're said to be.
part of patterns

proof fn prorated_rooms_round_up(
  capacity: Capacity,
  order: Order,
  amounts: [Amount],
  prorated: Sites,
) {
  spec (misstatement, total, wanted) = (capacity.misstatement, capacity.total, capacity.wanted)

  require order.is_of(amounts), total > 0, capacity.are_prorated(prorated, order)

  claim if amounts.all(amount => 4 * min(amount, misstatement) * wanted <= amount * total) {
    every site, room in prorated.rooms { 4 * (room - 1) < order.amounts.rooms[site] }
  } else {
    any site, room in prorated.rooms { 4 * room > order.amounts.rooms[site] }
  }

  prove every site, room in prorated.rooms {
    amount = order.amounts.rooms[site]
    amounts.has(amount)
      and if 4 * min(amount, misstatement) * wanted <= amount * total {
        4 * (room - 1) < amount
      } else {
        4 * room > amount
      }
  } by {
    prove order.is_taken(site, amounts.size)
  }
}
