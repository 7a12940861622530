// The terms in which a deal's steps make their claims, and the lemma that one turn keeps favor.
part of sharing

pub spec fn Demand.earns(self, packs: Int) -> Int {
  if @bonus is some(bonus) { packs * @pack_size / bonus.buy * bonus.free } else { 0 }
}

// The paid and free units of one product that this many packs take.
pub spec fn Demand.takes(self, packs: Int, product: Int) -> Int {
  paid = if @product == product { packs * @pack_size } else { 0 }
  free = if @bonus is some(bonus) and bonus.gift == product { @earns(packs) } else { 0 }
  paid + free
}

pub spec fn Line.drawn(self, product: Int) -> Int { @demand.takes(@packs, product) }

// In paise.
pub spec fn Line.spent(self, shop: Int) -> Int {
  if @demand.shop == shop { @packs * @demand.pack_price.units } else { 0 }
}

spec fn Deal.drawn(self, product: Int) -> Int { @lines.sum(line => line.drawn(product)) }
spec fn Deal.spent(self, shop: Int) -> Int { @lines.sum(line => line.spent(shop)) }

// Whether the line is within its order, and its obstacle, if it has one, is really there.
spec fn Line.is_justified(self, stock: [Stock], credit: [Credit]) -> Bool {
  Demand { shop, product, pack_size, pack_price, bonus, .. } = @demand
  obstacle = @stopped_by else return @packs <= @demand.packs
  @packs < @demand.packs and match obstacle {
    :credit => shop < credit.size and credit[shop] < pack_price
    :stock => product < stock.size and stock[product] < pack_size
    :free_goods => bonus is some(Bonus { gift, .. })
      and gift < stock.size
      and @demand.earns(@packs + 1) > @demand.earns(@packs)
      and stock[gift] < @demand.takes(@packs + 1, gift) - @drawn(gift)
  }
}

// Whether this is a later stage of the same deal, with nothing made or lost on the way.
spec fn Deal.follows(self, earlier: Deal) -> Bool {
  @lines.size == earlier.lines.size
    and @stock.size == earlier.stock.size
    and @credit.size == earlier.credit.size
    and @guarded == earlier.guarded
    and (every at in 0..@lines.size { @lines[at].demand == earlier.lines[at].demand })
    and (every p in 0..@stock.size { @stock[p] + @drawn(p) == earlier.stock[p] + earlier.drawn(p) })
    and (every s in 0..@credit.size {
      @credit[s].units + @spent(s) == earlier.credit[s].units + earlier.spent(s)
    })
    and (every at in 0..@lines.size {
      if earlier.lines[at].is_justified(earlier.stock, earlier.credit) {
        @lines[at].is_justified(@stock, @credit)
      }
    })
}

// Whether the stock is too little for the pack that comes after this many.
spec fn Demand.is_blocked(self, packs: Int, stock: [Stock]) -> Bool {
  (@product < stock.size and stock[@product] < @pack_size)
    or (@bonus is some(Bonus { gift, .. })
      and gift < stock.size
      and stock[gift] < @takes(packs + 1, gift) - @takes(packs, gift))
}

// Whether this is the line after its turn. If it was waiting, it has had one pack or been stopped.
spec fn Line.is_served(self, before: Line, stock: [Stock]) -> Bool {
  if not before.is_waiting() { return self == before }
  if @stopped_by is not none { return @packs == before.packs }
  @packs == before.packs + 1 and not before.demand.is_blocked(before.packs, stock)
}

// Whether this demand is owed as much as a later one.
pub spec fn Demand.outranks(self, later: Demand) -> Bool {
  (@product, @pack_size, @bonus) == (later.product, later.pack_size, later.bonus)
    and @shorted >= later.shorted
    and not later.is_fixed
    and (@extra_packs >= later.extra_packs or (@shorted > 0 and later.shorted == 0))
}

pub spec fn Line.keeps_up_with(self, other: Line) -> Bool {
  @packs >= min(other.packs, @demand.packs) or @stopped_by == :credit
}

pub spec fn is_favor_kept(lines: [Line]) -> Bool {
  every j in 0..lines.size {
    every i in 0..j {
      if lines[i].demand.outranks(lines[j].demand) { lines[i].keeps_up_with(lines[j]) }
    }
  }
}

spec fn Deal.guards(self, demand: Demand) -> Bool {
  demand.shorted > 0 and @guarded.get(demand.product) != false
}

// Whether the first demand outranks the later one, and this deal sees that it keeps up.
spec fn Deal.protects(self, first: Demand, later: Demand) -> Bool {
  first.outranks(later) and (first.extra_packs >= later.extra_packs or @guards(first))
}

spec fn Deal.is_fair(self) -> Bool {
  (every line in @lines { line.is_justified(@stock, @credit) }) and every j in 0..@lines.size {
    every i in 0..j {
      if @protects(@lines[i].demand, @lines[j].demand) { @lines[i].keeps_up_with(@lines[j]) }
    }
  }
}

// Whether a ceiling stops the lines that weren't shorted from passing this one.
spec fn Line.is_covered(self, ceilings: [Packs?]) -> Bool {
  ceilings.get(@demand.product) is some(some(ceiling)) and ceiling <= @packs
}

spec fn Pass.ceilings(self) -> [Packs?] {
  if self is :extra_packs(ceilings) { ceilings } else { [] }
}

spec fn are_in_order(positions: [Size]) -> Bool {
  every n in 0..positions.size {
    every m in 0..n { positions[m] < positions[n] }
  }
}

// The deal is fair so far, and these positions are in order, and leave out no waiting line that's
// protected from one of them, unless a ceiling covers it.
spec fn Deal.is_ready_for(self, positions: [Size], ceilings: [Packs?]) -> Bool {
  @is_fair() and are_in_order(positions) and every j in 0..@lines.size {
    every i in 0..j {
      if positions.has(j)
          and @lines[i].is_waiting()
          and @protects(@lines[i].demand, @lines[j].demand) {
        positions.has(i) or (@lines[j].demand.shorted == 0 and @lines[i].is_covered(ceilings))
      }
    }
  }
}

// Each waiting line that has had its turn is a pack ahead of those that it's protected from and
// that haven't, unless they're held.
spec fn Deal.has_served(self, done: [Size], pass: Pass) -> Bool {
  every j in 0..@lines.size {
    every i in 0..j {
      (first, later) = (@lines[i], @lines[j])
      if done.has(i)
          and not done.has(j)
          and (pass is not :second_packs(_) or first.has_turn_in(pass))
          and first.is_waiting()
          and @protects(first.demand, later.demand) {
        first.packs > later.packs or later.is_held(pass.ceilings())
      }
    }
  }
}

// A line can only draw level with one that outranks it. If that one was stopped for want of goods,
// the same pack is still out of reach, since stock only falls.
proof fn turn_keeps_favor(before: Deal, after: Deal, positions: [Size], done: Int, pass: Pass) {
  require 0 <= done < positions.size and positions[done] < before.lines.size
  require after.follows(before)
  require every i in 0..after.lines.size {
    i == positions[done] or after.lines[i] == before.lines[i]
  }

  require if before.lines[positions[done]].has_turn_in(pass) {
    after.lines[positions[done]].is_served(before.lines[positions[done]], before.stock)
  } else {
    after.lines[positions[done]] == before.lines[positions[done]]
  }

  claim if before.is_ready_for(positions, pass.ceilings())
      and before.has_served(positions[..done], pass) {
    after.is_ready_for(positions, pass.ceilings()) and after.has_served(positions[..done + 1], pass)
  }
}
