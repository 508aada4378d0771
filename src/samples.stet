// Every lane's sample under every plan, in the order in which errors are planted.
part proofs/samples

import cpu/simd512
import sorted/numbers
import ./lanes { Row }
import ./money { Amount }
import ./ordering { Order }
import ./plans { Plan }
import ./walk { Position, Route, Run, Tally, Walk }

// An invoice that some lanes selected under one plan.
pub data Visit { turn: Int, plan: Int, run: Run }

type PlanBits = Int where 0 <= it < 47

// A visit is packed into one number, which is quick to sort.
inline fn pack(turn: Int, plan: Int, run: Run, plan_bits: PlanBits) -> Int {
  proved require turn >= 0, 0 <= plan < 1 << plan_bits
  claim result >= 0 and unpack(result, plan_bits) == Visit { turn, plan, run } by {
    cases plan_bits
  }

  (((turn << plan_bits) | plan) << 16) | (Int(run.first) << 8) | run.count
}

inline fn unpack(packed: Int, plan_bits: PlanBits) -> Visit {
  Visit {
    turn: packed >> (16 + plan_bits),
    plan: (packed >> 16) & ((1 << plan_bits) - 1),
    run: Run { first: u8.wrap(packed >> 8), count: u8.wrap(packed) },
  }
}

inline fn with_turn(packed: Int, turn: Int, plan_bits: PlanBits) -> Int {
  claim unpack(result, plan_bits) == Visit { ..unpack(packed, plan_bits), turn }

  low_bits = plan_bits + 16
  (turn << low_bits) | (packed & ((1 << low_bits) - 1))
}

pub type Samples {
  pub readonly order: read Order,
  pub readonly candidates: [Plan],
  pub readonly walks: List<Walk>,
  pub readonly sizes: List<Row>,
  packed: List<Int>,
  plan_bits: PlanBits,
}
  claim @walks.size == @candidates.size and @sizes.size == @candidates.size
  claim every visit in unpacked(@packed, @plan_bits) { visit.fits(@candidates.size) }
  claim are_in_turn(unpacked(@packed, @plan_bits))

pub spec fn Samples.visits(self) -> [Visit] { unpacked(@packed, @plan_bits) }

spec fn unpacked(packed: [Int], plan_bits: PlanBits) -> [Visit] {
  packed.map(each => unpack(each, plan_bits))
}

pub spec fn Visit.fits(self, plan_count: Int) -> Bool {
  0 <= @plan < plan_count and @run.is_valid()
}

pub spec fn are_in_turn(visits: [Visit]) -> Bool {
  every later in 0..visits.size {
    every earlier in 0..later { visits[earlier].turn <= visits[later].turn }
  }
}

pub spec fn Visit.is_by(self, plan: Int, walk: Walk, lane: Int) -> Bool {
  @plan == plan and walk.is_in(lane, @run)
}

// The turns that one lane visits under one plan.
pub spec fn turns_in(visits: [Visit], plan: Int, walk: Walk, lane: Int) -> [Int] {
  visits.filter(visit => visit.is_by(plan, walk, lane)).map(visit => visit.turn)
}

pub spec fn turns_of(invoices: [Int], order: Order) -> [Int] {
  invoices.map(invoice => order.turn_of.number(invoice))
}

// Whether this lane visits each invoice that the real draw would select from its start, once, and
// no others, and has their number as its sample's size.
pub spec fn Samples.match_draw(self, amounts: [Amount], plan: Int, lane: Int) -> Bool {
  if not (0 <= plan < @walks.size and 0 <= lane < lanes.width) { return false }

  drawn = @walks[plan].selection(amounts, lane, amounts.size)
  is_permutation(turns_in(@visits(), plan, @walks[plan], lane), turns_of(drawn, @order))
    and @sizes[plan][lane] == drawn.size
}

// There's a walk for each plan.
pub fn Samples.new(
  route: Route,
  order: Order,
  candidates: [Plan],
  take walks: List<Walk>,
) -> Samples {
  require walks.size == candidates.size
  claim result.walks == old walks and result.candidates == candidates and result.order == order
  claim every plan in 0..candidates.size {
    every lane in 0..lanes.width { result.match_draw(route.amounts, plan, lane) }
  }

  // No lane misses a large invoice.
  claim every plan, walk in result.walks {
    every invoice, amount in route.amounts {
      every lane in 0..lanes.width {
        if amount >= walk.interval {
          turns_in(result.visits(), plan, walk, lane).has(order.turn_of.number(invoice))
        }
      }
    }
  } by {
    large_is_drawn(route.amounts, order, walk, lane, invoice)
  }

  plan_bits: PlanBits = u64(candidates.size).bit_width()
  var packed = List<Int>(), sizes = List<Row>()
  for plan, walk in walks {
    invariant sizes.size == plan
    invariant every visit in unpacked(packed, plan_bits) { visit.fits(plan) }

    spec before = unpacked(packed, plan_bits)
    sizes.push(add_visits(edit packed, route, walk, plan, plan_bits))
    prove every done in 0..plan {
      is_walked(unpacked(packed, plan_bits), sizes[done], route.amounts, done, walks[done])
    } by {
      still_walked(
        before,
        unpacked(packed, plan_bits),
        sizes[done],
        route.amounts,
        done,
        walks[done],
      )
    }
  }

  // The turns replace the invoices in a loop of their own, where many can be loaded at once.
  spec walked = unpacked(packed, plan_bits)
  for at, edit visit in packed {
    invariant every done in 0..at {
      is_renamed(walked[done], unpack(packed[done], plan_bits), order)
    }

    visit = with_turn(visit, order.turn_of.get(unpack(visit, plan_bits).turn), plan_bits)
  }

  spec renamed = packed
  numbers.sort_ints(edit packed)
  proof sorted_by_turn(packed, plan_bits)
  proof permutation_map(packed, renamed, each => unpack(each, plan_bits))
  spec visits = unpacked(packed, plan_bits)
  proof permutation_all(visits, unpacked(renamed, plan_bits), visit => visit.fits(candidates.size))
  prove every plan, walk in walks {
    every lane in 0..lanes.width {
      is_permutation(
        turns_in(visits, plan, walk, lane),
        turns_of(turns_in(walked, plan, walk, lane), order),
      )
    }
  } by {
    same_turns(walked, unpacked(renamed, plan_bits), visits, order, plan, walk, lane)
  }

  Samples { order, candidates, walks, sizes, packed, plan_bits }
}

// Adds one plan's visits, with invoices in place of their turns. Returns each lane's sample size.
simd fn add_visits(
  edit packed: List<Int>,
  route: Route,
  walk: Walk,
  plan: Int,
  plan_bits: PlanBits,
) -> Row {
  proved require 0 <= plan < 1 << plan_bits
  proved require every visit in unpacked(packed, plan_bits) { visit.fits(plan) }
  claim adds_to(unpacked(old packed, plan_bits), unpacked(packed, plan_bits), plan)
  claim is_walked(unpacked(packed, plan_bits), result, route.amounts, plan, walk)

  simd512.enable()
  spec (amounts, before) = (route.amounts, unpacked(packed, plan_bits))
  var tally = Tally.new(), position = Position.start(walk, route)
  loop {
    invariant every lane in 0..lanes.width {
      turns_in(unpacked(packed, plan_bits), plan, walk, lane)
          == walk.selection(amounts, lane, position.passed)
        and tally.total(walk, lane) == walk.selection(amounts, lane, position.passed).size
    }

    spec (from, visits) = (position.passed, unpacked(packed, plan_bits))
    stop = position.advance(walk, route) else {
      proof none_selected(walk, amounts, from, amounts.size)
      return tally.totals(walk)
    }

    tally.add(stop.run, 1)
    packed.push(pack(stop.invoice, plan, stop.run, plan_bits))
    spec visit = Visit { turn: stop.invoice, plan, run: stop.run }
    prove unpacked(packed, plan_bits) == visits + [visit]
    proof none_selected(walk, amounts, from, stop.invoice)
    proof one_more_visit(visits, visit, walk, amounts)
  }
}

pub inline fn Samples.visit_count(self) -> Int {
  claim result == @visits().size

  @packed.size
}

pub inline fn Samples.visit(self, at: Int) -> Visit {
  claim 0 <= at < @visits().size and result == @visits()[at]

  unpack(@packed[at], @plan_bits)
}
