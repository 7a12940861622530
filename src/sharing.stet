// Shares stock among order lines, a pack at a time, as cards are dealt.
//
// Stock, free goods and credit are all settled in the same deal, and not one after another. So
// credit isn't spent on goods that then run out, and stock isn't kept for a shop that can't pay.
import ./catalog { Packs, Price, Rupees, Stock, Units }

// For every `buy` paid units, `free` units come off the shelf numbered `gift`.
pub data Bonus { buy: Units, free: Units, gift: Size }

// One shop's order for one product. Shops and products are numbered from 0.
pub data Demand {
  shop: Size,
  product: Size,
  packs: Packs,
  pack_size: Units,
  pack_price: Price,
  bonus: Bonus?,
  shorted: Packs = 0,      // how many packs the shop went without last time
  is_fixed: Bool = false,  // whether the manager chose this quantity
}

// Why a line couldn't have its next pack.
pub type Obstacle = credit | stock | free_goods

pub data Line { demand: Demand, packs: Packs = 0, stopped_by: Obstacle? = none }

// The lines, and what's left of each product's stock and of each shop's credit.
pub data Deal { lines: List<Line>, stock: List<Stock>, credit: List<Rupees> }

// The free units that this many packs earn.
pub fn Demand.free_units(self, packs: Packs) -> Int {
  bonus = @bonus else return 0
  packs * @pack_size / bonus.buy * bonus.free
}

fn Line.is_waiting(self) -> Bool { @packs < @demand.packs and @stopped_by is none }

// Gives a waiting line its next pack with the free goods that it earns, or else stops the line.
fn Line.serve(edit self, edit stock: List<Stock>, edit credit: List<Rupees>) {
  if not @is_waiting() { return }
  Demand { shop, product, pack_size, pack_price, bonus, .. } = @demand
  if credit[shop] < pack_price {
    @stopped_by = :credit
    return
  }

  if stock[product] < pack_size {
    @stopped_by = :stock
    return
  }

  if bonus is some(Bonus { gift, .. }) {
    earned = @demand.free_units(@packs + 1) - @demand.free_units(@packs)
    paid = if gift == product { pack_size } else { 0 }
    if stock[gift] < paid + earned {
      @stopped_by = :free_goods
      return
    }

    stock[gift] -= earned
  }

  stock[product] -= pack_size
  credit[shop] -= pack_price
  @packs += 1
}

// Deals until none of the lines at these positions is waiting. In each round they all get a pack,
// and then those that have a shortage left to make up get a second.
fn Deal.deal_to(edit self, take positions: List<Size>) {
  var round = 0
  while not positions.is_empty() {
    round += 1
    for at in positions { @lines[at].serve(edit @stock, edit @credit) }
    for at in positions {
      if round <= @lines[at].demand.shorted { @lines[at].serve(edit @stock, edit @credit) }
    }

    positions.retain(at => @lines[at].is_waiting())
  }
}

// Meets the demands as far as the stock and the credit allow. They take their turns in the order
// given, but the quantities that the manager fixed are dealt before any others.
pub fn deal(demands: [Demand], stock: [Stock], credit: [Rupees]) -> Deal {
  var dealt = Deal { lines: demands.map(demand => Line { demand }), stock, credit }
  everyone = List<Size>.filled_by(demands.size, at => at)
  dealt.deal_to(everyone.filter(at => demands[at].is_fixed))
  dealt.deal_to(everyone)
  dealt
}
