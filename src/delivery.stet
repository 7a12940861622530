// What an evening's plan gives each shop. These records copy the prices, offers and limits that
// applied, so that a committed evening reads the same after those have changed.
import server/store
import ./catalog { Code, Packs, Product, Rupees, Shop }
import ./evening { Adjustment, OrderedPacks, packs_wanted }
import ./sharing { Obstacle }

// A product as it was before the evening, and how many units were ordered, sold and given free.
pub data Shelf { product: Product, ordered: Int = 0, paid: Int = 0, free: Int = 0 }

// What a shop went without, unless for credit, which earns it a better turn when it next orders
// that product. `empty_orders` counts its orders of the product in a row that got none at all.
pub data Shortage { packs: Packs = 0, empty_orders: Size = 0 }
pub Shortage is store.Row { empty_orders as "empty_evenings" }  // the name in saved data

// What became of one line of an order. The free units are of the gift in the product's offer.
pub data Item {
  product: Code,
  ordered: OrderedPacks,
  adjustment: Adjustment?,
  packs: Packs,
  free_units: Int,
  free_units_lost: Int,  // how many more the whole order would have earned
  stopped_by: Obstacle?,
  shortage: Shortage,

  // The shop's `empty_orders` before this order, which go on if none of these packs arrives. It's
  // 0 in an item that was saved before returns could be recorded.
  empty_orders_before: Size = 0,
}

pub Item is store.Row { empty_orders_before as "earlier_run" }

pub fn Item.wanted(self) -> Packs { packs_wanted(@ordered, @adjustment) }

// `shop` is as it was before this delivery. There's an item for every line that it ordered.
pub data Delivery { shop: Shop, van: Code, items: List<Item>, value: Rupees }

pub fn Delivery.is_empty(self) -> Bool { @items.all(item => item.packs == 0) }

// By product, for each one that was ordered or is the gift of one that was.
pub type Shelves = Map<Code, Shelf>

// In the order of their shops' codes.
pub type Deliveries = List<(Code, Delivery)>

pub data Plan { shelves: Shelves, deliveries: Deliveries }
