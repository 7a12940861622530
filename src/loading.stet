// Turns a van's deliveries into the list that it's loaded from, and their returns into the one that
// it's unloaded by.
import json { Json }
import ./catalog { Code, Name, Product, Rupees, Shop, Stop }
import ./delivery { Delivery, Shelves }
import ./returned { ReturnedItem }

// `packs` are paid for, `free_units` aren't, and `units` counts both.
pub data Goods is Json { product: Code, name: Name, packs: Int, free_units: Int, units: Int }

pub data Drop is Json {
  route: Code,
  stop: Stop,
  shop: Code,
  name: Name,
  value: Rupees,
  goods: List<Goods>,
}

// The drops are in the order that the van makes them.
pub data LoadingList is Json { load: List<Goods>, drops: List<Drop> }

pub fn list_for(deliveries: [(Code, Delivery)], shelves: Shelves) -> LoadingList {
  var load = Tally {}, drops = List<Drop>()
  for (shop, delivery) in deliveries {
    if delivery.is_empty() { continue }
    var tally = Tally {}
    tally.add(delivery, shelves)
    load.add(delivery, shelves)
    Shop { route, stop, name, .. } = delivery.shop
    drops.push(Drop { route, stop, shop, name, value: delivery.value, goods: tally.goods(shelves) })
  }

  drops.sort_by(drop => (drop.route[..], drop.stop))
  LoadingList { load: load.goods(shelves), drops }
}

data Count { packs: Int = 0, free_units: Int = 0 }
data Tally { by_product: Map<Code, Count> = Map() }

fn Tally.add(edit self, delivery: Delivery, shelves: Shelves) {
  for item in delivery.items {
    if item.packs > 0 {
      @by_product.get_or_insert(item.product, Count {}).packs += item.packs
    }

    if item.free_units > 0 {
      offer = shelves[item.product].product.offer else panic("only an offer gives free goods")
      @by_product.get_or_insert(offer.gift, Count {}).free_units += item.free_units
    }
  }
}

fn Tally.goods(self, shelves: Shelves) -> List<Goods> {
  var goods = @by_product.map((product, Count { packs, free_units }) => {
    Product { name, pack_size, .. } = shelves[product].product
    Goods { product, name, packs, free_units, units: packs * pack_size + free_units }
  })

  goods.sort_by(line => line.product[..])
  goods
}

// The amounts are in units, and `to_stock` includes free goods.
pub data GoodsBack is Json { product: Code, name: Name, to_stock: Int, damaged: Int }
pub data UnloadingList is Json { credit: Rupees, goods: List<GoodsBack> }

pub fn unloading_list(items: [ReturnedItem], shelves: Shelves) -> UnloadingList {
  var damaged_packs = Map<Code, Int>()
  for item in items {
    damaged_packs.get_or_insert(item.line.product, 0) += item.line.damaged
  }

  var goods = returned.to_stock(items, shelves).map((product, to_stock) => {
    Product { name, pack_size, .. } = shelves[product].product
    GoodsBack { product, name, to_stock, damaged: (damaged_packs.get(product) else 0) * pack_size }
  })

  goods.sort_by(line => line.product[..])
  UnloadingList { credit: returned.credit_for(items), goods }
}
