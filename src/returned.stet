// What came back on the van from one delivery. It's kept beside the delivery, which never changes.
import json { Json }
import ./catalog { Code, Packs, Rupees }
import ./delivery { Item, Shelves, Shortage }
import ./evening { Note }
import ./return_promises { restocked }

// The shop was shut or wouldn't take the `refused` packs, and the van didn't deliver the `missed`.
pub data ReturnLine is Json {
  product: Code,
  refused: Packs = 0,
  missed: Packs = 0,
  damaged: Packs = 0,
}

pub data FreeUnits is Json { product: Code, units: Int }

// What a line comes to, at the prices and offers of its evening's commit.
pub data ReturnedItem {
  line: ReturnLine,
  kept_packs: Packs,
  credit: Rupees,
  free_back: FreeUnits?,
  shortage: Shortage,  // in place of the one that was committed
}

// The items are in the order of their products' codes.
pub data Return { note: Note, items: List<ReturnedItem> }

// The item's shortage, after these have come back from its delivery.
pub fn shortage_of(item: Item, items: [ReturnedItem]) -> Shortage {
  items.first_where(it => it.line.product == item.product)?.shortage else item.shortage
}

pub fn credit_for(items: [ReturnedItem]) -> Rupees { items.sum(item => item.credit) }

// For each product that came back, even if only damaged, the paid and free units that go into
// stock.
pub fn to_stock(items: [ReturnedItem], shelves: Shelves) -> Map<Code, Int> {
  claim every code: Code { (result.get(code) else 0) == restocked(shelves, items, code) }

  var units = Map<Code, Int>()
  for at, ReturnedItem { line, free_back, .. } in items {
    invariant every code: Code {
      (units.get(code) else 0) == restocked(shelves, items[..at], code)
    }

    pack_size = shelves[line.product].product.pack_size
    units.get_or_insert(line.product, 0) += (line.refused + line.missed) * pack_size
    if free_back is some(free) { units.get_or_insert(free.product, 0) += free.units }
  }

  units
}
