// Turns a van's deliveries into the list that it's loaded from.
import json { Json }
import ./catalog { Code, Name, Product, Rupees, Shop, Stop }
import ./delivery { Delivery, Shelves }

// `packs` are paid for, `free_units` aren't, and `units` counts both.
pub data Goods is Json { product: Code, name: Name, packs: Int, free_units: Int, units: Int }

pub data Drop is Json {
  route: Code,
  stop: Stop,
  shop: Code,
  name: Name,
  value: Rupees,
  goods: List<Goods>,
}

// The drops are in the order that the van makes them.
pub data LoadingList is Json { load: List<Goods>, drops: List<Drop> }

pub fn list_for(deliveries: [(Code, Delivery)], shelves: Shelves) -> LoadingList {
  var load = Tally {}, drops = List<Drop>()
  for (shop, delivery) in deliveries {
    if delivery.is_empty() { continue }
    var tally = Tally {}
    tally.add(delivery, shelves)
    load.add(delivery, shelves)
    Shop { route, stop, name, .. } = delivery.shop
    drops.push(Drop { route, stop, shop, name, value: delivery.value, goods: tally.goods(shelves) })
  }

  drops.sort_by(drop => (drop.route[..], drop.stop))
  LoadingList { load: load.goods(shelves), drops }
}

data Count { packs: Int = 0, free_units: Int = 0 }
data Tally { by_product: Map<Code, Count> = Map() }

fn Tally.add(edit self, delivery: Delivery, shelves: Shelves) {
  for item in delivery.items {
    if item.packs > 0 {
      @by_product.get_or_insert(item.product, Count {}).packs += item.packs
    }

    if item.free_units > 0 {
      offer = shelves[item.product].product.offer else panic("only an offer gives free goods")
      @by_product.get_or_insert(offer.gift, Count {}).free_units += item.free_units
    }
  }
}

fn Tally.goods(self, shelves: Shelves) -> List<Goods> {
  var goods = @by_product.map((product, Count { packs, free_units }) => {
    Product { name, pack_size, .. } = shelves[product].product
    Goods { product, name, packs, free_units, units: packs * pack_size + free_units }
  })

  goods.sort_by(line => line.product[..])
  goods
}
