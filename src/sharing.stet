// Shares stock among order lines, a pack at a time, as cards are dealt.
//
// Stock, free goods and credit are all settled in the same deal, and not one after another. So
// credit isn't spent on goods that then run out, and stock isn't kept for a shop that can't pay.
part sharing_terms

import ./catalog { Credit, ExtraPacks, Packs, Price, Stock, Units }

// For every `buy` paid units, `free` units come off the shelf numbered `gift`.
pub data Bonus { buy: Units, free: Units, gift: Size }

// One shop's order for one product. Shops and products are numbered from 0.
pub data Demand {
  shop: Size,
  product: Size,
  packs: Packs,
  pack_size: Units,
  pack_price: Price,
  bonus: Bonus?,
  shorted: Packs = 0,      // how many packs the shop went without last time
  is_fixed: Bool = false,  // whether the manager chose this quantity
  extra_packs: ExtraPacks = 0,
}

// Why a line couldn't have its next pack.
pub type Obstacle = credit | stock | free_goods

pub data Line { demand: Demand, packs: Packs = 0, stopped_by: Obstacle? = none }

// The lines, and what's left of each product's stock and of each shop's credit. On a product that's
// `guarded`, no extra pack takes a line that wasn't shorted past one that was and still waits.
pub data Deal { lines: List<Line>, stock: List<Stock>, credit: List<Credit>, guarded: List<Bool> }

// The free units that this many packs earn.
pub fn Demand.free_units(self, packs: Packs) -> Int {
  claim result == @earns(packs)

  // Every full multiple of the offer is rewarded, and no part of one is.
  claim if @bonus is some(offer) {
    times = result / offer.free
    result == times * offer.free
      and times * offer.buy <= packs * @pack_size < (times + 1) * offer.buy
  } else {
    result == 0
  }

  bonus = @bonus else return 0
  packs * @pack_size / bonus.buy * bonus.free
}

fn Line.is_waiting(self) -> Bool { @packs < @demand.packs and @stopped_by is none }

// Gives a waiting line its next pack with the free goods that it earns, or else stops the line.
fn Line.serve(edit self, edit stock: List<Stock>, edit credit: List<Credit>) {
  claim @demand == old @demand
    and stock.size == (old stock).size
    and credit.size == (old credit).size
  claim every p in 0..stock.size {
    stock[p] <= (old stock)[p] and stock[p] + @drawn(p) == (old stock)[p] + (old self).drawn(p)
  }

  claim every s in 0..credit.size {
    credit[s] <= (old credit)[s]
      and credit[s].units + @spent(s) == (old credit)[s].units + (old self).spent(s)
  }

  claim if (old self).is_justified(old stock, old credit) { @is_justified(stock, credit) }
  claim @is_served(old self, old stock)

  if not @is_waiting() { return }
  Demand { shop, product, pack_size, pack_price, bonus, .. } = @demand
  if credit[shop] < pack_price {
    @stopped_by = :credit
    return
  }

  if stock[product] < pack_size {
    @stopped_by = :stock
    return
  }

  if bonus is some(Bonus { gift, .. }) {
    earned = @demand.free_units(@packs + 1) - @demand.free_units(@packs)
    paid = if gift == product { pack_size } else { 0 }
    if stock[gift] < paid + earned {
      @stopped_by = :free_goods
      return
    }

    stock[gift] -= earned
  }

  stock[product] -= pack_size
  credit[shop] -= pack_price
  @packs += 1
}

fn Deal.serve(edit self, at: Size) {
  claim @follows(old self)
  claim @lines[at].is_served((old @lines)[at], old @stock)
  claim every i in 0..@lines.size { i == at or @lines[i] == (old @lines)[i] }

  @lines[at].serve(edit @stock, edit @credit)
}

// Whether the line wasn't shorted, and has reached its product's ceiling, if there is one.
fn Line.is_held(self, ceilings: [Packs?]) -> Bool {
  @demand.shorted == 0
    and ceilings.get(@demand.product) is some(some(ceiling))
    and @packs >= ceiling
}

// A round goes past the lines several times, each for one kind of pack.
type Pass = first_packs | second_packs(round: Int) | extra_packs(ceilings: [Packs?])

fn Line.has_turn_in(self, pass: Pass) -> Bool {
  match pass {
    :first_packs => true
    :second_packs(round) => round <= @demand.shorted
    :extra_packs(ceilings) => not @is_held(ceilings)
  }
}

// Serves each line at these positions that has a turn in this pass.
fn Deal.go_round(edit self, positions: [Size], pass: Pass) {
  claim @follows(old self)
  claim every i in 0..@lines.size {
    if @lines[i].is_waiting() { (old @lines)[i].is_waiting() }
  }

  claim if (old self).is_ready_for(positions, pass.ceilings()) {
    @is_ready_for(positions, pass.ceilings())
  }

  for done, at in positions {
    invariant if (old self).is_ready_for(positions, pass.ceilings()) {
      @is_ready_for(positions, pass.ceilings()) and @has_served(positions[..done], pass)
    }

    spec before = self
    if @lines[at].has_turn_in(pass) { @serve(at) }
    proof turn_keeps_favor(before, self, positions, done, pass)
  }
}

// Which of these lines are waiting, aren't held, and have at least this many extra packs. Any other
// gets no more in this round, since ceilings only fall. So if it's shorted and waiting, and its
// product is guarded, it sets a ceiling.
fn Deal.due_extra(self, positions: [Size], extra: Int, edit ceilings: List<Packs?>) -> List<Size> {
  claim if @is_ready_for(positions, old ceilings) { @is_ready_for(result, ceilings) }

  var due = List<Size>()
  for done, at in positions {
    invariant every i: Size {
      has_extra = positions[..done].has(i)
        and i < @lines.size
        and @lines[i].is_waiting()
        and @lines[i].demand.extra_packs >= extra
      due.has(i) == has_extra or (has_extra and @lines[i].is_held(ceilings))
    }

    invariant every line in @lines {
      if line.is_covered(old ceilings) { line.is_covered(ceilings) }
    }

    invariant every i, line in @lines {
      if positions[..done].has(i) and line.is_waiting() and @guards(line.demand) {
        due.has(i) or line.is_covered(ceilings)
      }
    }

    line = @lines[at]
    if not line.is_waiting() { continue }
    Demand { product, shorted, extra_packs, .. } = line.demand

    // One branch for both tests is easier to predict, as it's mostly the same for every line.
    if (extra_packs >= extra) & (not line.is_held(ceilings)) {
      due.push(at)
    } else if @guarded[product] and shorted > 0 {
      ceilings[product] = min(line.packs, ceilings[product] else line.packs)
    }
  }

  due
}

// Ends a round with the first extra pack of each of these lines, then the second, and so on.
fn Deal.deal_extras(edit self, take positions: List<Size>) {
  claim @follows(old self)
  claim every i in 0..@lines.size {
    if @lines[i].is_waiting() { (old @lines)[i].is_waiting() }
  }

  claim if (old self).is_ready_for(old positions, []) { @is_ready_for(old positions, []) }

  var ceilings = List<Packs?>.filled(@guarded.size, none), extra = 0
  while not positions.is_empty() {
    invariant if (old self).is_ready_for(old positions, []) { @is_ready_for(positions, ceilings) }

    extra += 1
    positions = @due_extra(positions, extra, edit ceilings)
    @go_round(positions, :extra_packs(ceilings))
  }
}

// Deals until none of the lines at these positions is waiting. In each round they all get a pack,
// then those that have a shortage left to make up get a second, and then come any extra packs.
fn Deal.deal_to(edit self, take positions: List<Size>) {
  claim @follows(old self)
  claim every i in 0..@lines.size {
    if (old positions).has(i) { not @lines[i].is_waiting() }
  }

  claim if (old self).is_ready_for(old positions, []) { @is_fair() }

  var round = 0, has_extras = true
  while not positions.is_empty() {
    invariant @follows(old self)
    invariant every i in 0..@lines.size {
      if (old positions).has(i) and @lines[i].is_waiting() { positions.has(i) }
    }

    invariant if (old self).is_ready_for(old positions, []) { @is_ready_for(positions, []) }

    round += 1
    @go_round(positions, :first_packs)
    @go_round(positions, :second_packs(round))
    has_extras = has_extras and positions.any(at => @lines[at].demand.extra_packs > 0)
    if has_extras { @deal_extras(positions) }
    positions.retain(at => @lines[at].is_waiting())
  }
}

// Meets the demands as far as the stock and the credit allow. They take their turns in the order
// given, but the quantities that the manager fixed are dealt before any others.
pub fn deal(demands: [Demand], stock: [Stock], credit: [Credit]) -> Deal {
  claim result.lines.size == demands.size
  claim result.stock.size == stock.size and result.credit.size == credit.size
  claim every at, line in result.lines {
    line.demand == demands[at] and line.packs <= demands[at].packs
  }

  // Paid and free units together never exceed the stock, and the rest of it is left.
  claim every p in 0..stock.size {
    result.drawn(p) <= stock[p] and result.stock[p] == stock[p] - result.drawn(p)
  }

  // No shop spends more than its credit.
  claim every s in 0..credit.size {
    result.spent(s) <= credit[s].units
      and result.credit[s].units == credit[s].units - result.spent(s)
  }

  // A line is cut only if it can't have another pack, and it says why.
  claim every line in result.lines {
    (line.packs < line.demand.packs) == (line.stopped_by is not none)
      and line.is_justified(result.stock, result.credit)
  }

  // No line passes an earlier one for the same goods that was shorted at least as much, unless the
  // manager fixed it, or the earlier one is filled or out of credit. Having more extra packs lets
  // it do so, but never if the earlier one was shorted and it wasn't.
  claim is_favor_kept(result.lines)

  // Extra packs give way to a shorted shop only if it would otherwise end up behind.
  plain = deal_guarding(demands, stock, credit, List.filled(stock.size, false))
  unfair = plain.unfair_products()
  if not unfair.has(true) { return plain }

  // A pack that's held back leaves credit and gifts, which may tip another product.
  mended = deal_guarding(demands, stock, credit, unfair)
  if not mended.unfair_products().has(true) { return mended }
  deal_guarding(demands, stock, credit, List.filled(stock.size, true))
}

// For each product, whether a shorted line ran out of goods with fewer packs than one that was
// neither shorted nor fixed.
fn Deal.unfair_products(self) -> List<Bool> {
  claim if @is_fair()
      and (every line in @lines { not line.is_waiting() })
      and not result.has(true) {
    is_favor_kept(@lines)
  }

  var most = List<Packs>.filled(@stock.size, 0)
  for at, Line { demand, packs, .. } in @lines {
    invariant every line in @lines[..at] {
      if line.demand.shorted == 0 and not line.demand.is_fixed {
        line.demand.product < most.size and line.packs <= most[line.demand.product]
      }
    }

    if demand.shorted == 0 and not demand.is_fixed {
      most[demand.product] = max(most[demand.product], packs)
    }
  }

  var unfair = List.filled(@stock.size, false)
  for at, Line { demand, packs, stopped_by } in @lines {
    invariant every line in @lines[..at] {
      if line.demand.shorted > 0 and line.stopped_by is some(:stock | :free_goods) {
        line.demand.product < most.size
          and (line.packs >= most[line.demand.product] or unfair[line.demand.product])
      }
    }

    if demand.shorted > 0
        and stopped_by is some(:stock | :free_goods)
        and packs < most[demand.product] {
      unfair[demand.product] = true
    }
  }

  unfair
}

// One whole deal, with these products guarded.
fn deal_guarding(demands: [Demand], stock: [Stock], credit: [Credit], guarded: [Bool]) -> Deal {
  claim result.follows(Deal {
    lines: demands.map(demand => Line { demand }),
    stock,
    credit,
    guarded,
  })

  claim result.is_fair() and every line in result.lines { not line.is_waiting() }

  var dealt = Deal { lines: demands.map(demand => Line { demand }), stock, credit, guarded }
  everyone = List<Size>.filled_by(demands.size, at => at)
  dealt.deal_to(everyone.filter(at => demands[at].is_fixed))
  dealt.deal_to(everyone)
  dealt
}
