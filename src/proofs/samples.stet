// Why packing, renaming and sorting the visits keeps each lane's sample.
part of samples

// Whether each lane's visits under this plan are its selection, with invoices for turns.
spec fn is_walked(visits: [Visit], sizes: Row, amounts: [Amount], plan: Int, walk: Walk) -> Bool {
  every lane in 0..lanes.width {
    turns_in(visits, plan, walk, lane) == walk.selection(amounts, lane, amounts.size)
      and sizes[lane] == walk.selection(amounts, lane, amounts.size).size
  }
}

spec fn adds_to(before: [Visit], after: [Visit], plan: Int) -> Bool {
  before.is_prefix_of(after)
    and every at in before.size..after.size { after[at].plan == plan and after[at].run.is_valid() }
}

spec fn is_renamed(before: Visit, after: Visit, order: Order) -> Bool {
  after.turn == order.turn_of.number(before.turn)
    and after.plan == before.plan
    and after.run == before.run
}

proof fn none_by(visits: [Visit], plan: Int, walk: Walk) {
  require every visit in visits { visit.plan != plan }
  claim every lane in 0..lanes.width { turns_in(visits, plan, walk, lane) == [] }
}

proof fn still_walked(
  before: [Visit],
  after: [Visit],
  sizes: Row,
  amounts: [Amount],
  plan: Int,
  walk: Walk,
) {
  require is_walked(before, sizes, amounts, plan, walk), before.is_prefix_of(after)
  require every at in before.size..after.size { after[at].plan != plan }
  claim is_walked(after, sizes, amounts, plan, walk)

  added = after[before.size..]
  none_by(added, plan, walk)
}

proof fn none_selected(walk: Walk, amounts: [Amount], from: Int, to: Int) {
  require 0 <= from <= to
  require every invoice in from..to {
    every lane in 0..lanes.width { not walk.selects(amounts, lane, invoice) }
  }

  decreases to - from
  claim every lane in 0..lanes.width {
    walk.selection(amounts, lane, to) == walk.selection(amounts, lane, from)
  }

  if from < to { none_selected(walk, amounts, from, to - 1) }
}

proof fn one_more_visit(visits: [Visit], visit: Visit, walk: Walk, amounts: [Amount]) {
  require visit.turn >= 0
  require every lane in 0..lanes.width {
    turns_in(visits, visit.plan, walk, lane) == walk.selection(amounts, lane, visit.turn)
      and walk.is_in(lane, visit.run) == walk.selects(amounts, lane, visit.turn)
  }

  claim every lane in 0..lanes.width {
    turns_in(visits + [visit], visit.plan, walk, lane)
        == walk.selection(amounts, lane, visit.turn + 1)
      and walk.selection(amounts, lane, visit.turn + 1).size
        == walk.selection(amounts, lane, visit.turn).size + Int(walk.is_in(lane, visit.run))
  }
}

proof fn sorted_by_turn(packed: [Int], plan_bits: PlanBits) {
  require every at in 1..packed.size { packed[at - 1] <= packed[at] }
  claim are_in_turn(unpacked(packed, plan_bits))
}

proof fn renamed_turns(
  walked: [Visit],
  renamed: [Visit],
  order: Order,
  plan: Int,
  walk: Walk,
  lane: Int,
) {
  require walked.size == renamed.size
  require every at in 0..walked.size { is_renamed(walked[at], renamed[at], order) }
  claim turns_in(renamed, plan, walk, lane) == turns_of(turns_in(walked, plan, walk, lane), order)

  if walked.size > 0 {
    last = walked.size - 1
    renamed_turns(walked[..last], renamed[..last], order, plan, walk, lane)
    prove walked == walked[..last] + [walked[last]] and renamed == renamed[..last] + [renamed[last]]
  }
}

proof fn same_turns(
  walked: [Visit],
  renamed: [Visit],
  sorted: [Visit],
  order: Order,
  plan: Int,
  walk: Walk,
  lane: Int,
) {
  require walked.size == renamed.size, is_permutation(sorted, renamed)
  require every at in 0..walked.size { is_renamed(walked[at], renamed[at], order) }
  claim is_permutation(
    turns_in(sorted, plan, walk, lane),
    turns_of(turns_in(walked, plan, walk, lane), order),
  )

  renamed_turns(walked, renamed, order, plan, walk, lane)
}

proof fn large_is_drawn(amounts: [Amount], order: Order, walk: Walk, lane: Int, invoice: Int) {
  require 0 <= invoice < amounts.size, amounts[invoice] >= walk.interval
  claim turns_of(walk.selection(amounts, lane, amounts.size), order)
    .has(order.turn_of.number(invoice))

  prove walk.selection(amounts, lane, amounts.size).has(invoice)
}
