// How a plan is shown, which is the same before and after it's committed.
import json { Json }
import ./catalog { Code, Name, Packs, Rupees }
import ./cuts { Cut }
import ./delivery { Delivery, Item, Shelf, Shelves }

// The amounts are in units.
pub data ShelfView is Json {
  product: Code,
  name: Name,
  stock: Int,
  ordered: Int,
  paid: Int,
  free: Int,
  left: Int,
}

pub fn of_shelves(shelves: Shelves) -> List<ShelfView> {
  shelves.map((code, Shelf { product, ordered, paid, free }) => {
    (name, stock) = (product.name, product.stock)
    ShelfView { product: code, name, stock, ordered, paid, free, left: stock - paid - free }
  })
}

pub data FreeGoods is Json { product: Code, units: Int, units_lost_to_cuts: Int }

pub data ItemView is Json {
  product: Code,
  name: Name,
  ordered_packs: Packs,
  adjusted_packs: Packs?,
  packs: Packs,
  paid_units: Int,
  value: Rupees,
  free: FreeGoods?,
  cuts: List<Cut>,
}

fn of_item(item: Item, delivery: Delivery, shelves: Shelves) -> ItemView {
  product = shelves[item.product].product
  ItemView {
    product: item.product,
    name: product.name,
    ordered_packs: item.ordered,
    adjusted_packs: item.adjustment?.packs,
    packs: item.packs,
    paid_units: item.packs * product.pack_size,
    value: product.pack_price * item.packs,
    free: product.offer.map(offer => FreeGoods {
      product: offer.gift,
      units: item.free_units,
      units_lost_to_cuts: item.free_units_lost,
    }),
    cuts: cuts.explain(item, delivery, shelves),
  }
}

pub data DeliveryView is Json {
  shop: Code,
  name: Name,
  route: Code,
  van: Code,
  value: Rupees,
  items: List<ItemView>,
}

pub fn of_delivery(shop: Code, delivery: Delivery, shelves: Shelves) -> DeliveryView {
  DeliveryView {
    shop,
    name: delivery.shop.name,
    route: delivery.shop.route,
    van: delivery.van,
    value: delivery.value,
    items: delivery.items.map(item => of_item(item, delivery, shelves)),
  }
}
