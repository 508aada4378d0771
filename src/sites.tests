test "rooms of any spread come back" (given: List<Amount>, cut: u8, repeats: u8) {
  rooms = given
    .flat_map(room => List.filled(1 + repeats % 40, Amount(max((room >> 14) >> (cut % 48), 1))))
    .sorted()
    .reversed()
  sites = Sites(rooms.size, :from(0), site => rooms[site])
  expect List.filled_by(sites.size, site => sites.room(site)) == rooms
  expect sites.total == rooms.sum()
}
