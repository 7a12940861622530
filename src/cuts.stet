// Says why a shop gets less than it ordered, in words that a salesperson can repeat to it.
import json { Json }
import ./catalog { Shop }
import ./delivery { Delivery, Item, Shelf, Shelves }

pub type Reason = manager | credit | stock | free_goods
pub data Cut is Json { packs: Int, reason: Reason, explanation: Text }

const raised_order = "The order was raised after the manager fixed this line."

// One line may be cut by the manager, and then again for stock or credit.
pub fn explain(item: Item, delivery: Delivery, shelves: Shelves) -> List<Cut> {
  // Every missing pack is accounted for, and every cut is of some packs.
  claim if item.packs <= item.wanted()
      and (item.packs < item.wanted()) == (item.stopped_by is not none) {
    result.sum(cut => cut.packs) == item.ordered - item.packs
      and every cut in result { cut.packs > 0 }
  }

  var cuts = by_manager(item)
  if item.stopped_by is some(obstacle) {
    (shelf, packs) = (shelves[item.product], item.wanted() - item.packs)
    cuts.push(match obstacle {
      :credit => Cut { packs, reason: :credit, explanation: over_limit(delivery, shelf) }
      :stock => Cut { packs, reason: :stock, explanation: ran_out(shelf) }
      :free_goods => Cut { packs, reason: :free_goods, explanation: no_gift(shelf, shelves) }
    })
  }

  cuts
}

// The manager's note explains only the packs that had been ordered when it was written. One that an
// earlier version saved explains them all.
fn by_manager(item: Item) -> List<Cut> {
  adjustment = item.adjustment else return []
  ordered_since = max(item.ordered - (adjustment.ordered_then else item.ordered), 0)
  under_note = item.ordered - ordered_since - adjustment.packs

  var cuts = List<Cut>()
  if under_note > 0 {
    cuts.push(Cut { packs: under_note, reason: :manager, explanation: adjustment.note })
  }

  if ordered_since > 0 {
    cuts.push(Cut { packs: ordered_since, reason: :manager, explanation: raised_order })
  }

  cuts
}

fn over_limit(delivery: Delivery, shelf: Shelf) -> Text {
  Shop { credit_limit, owes, .. } = delivery.shop
  "Another pack at Rs {shelf.product.pack_price} would pass the credit limit of Rs {credit_limit}."
    + " The shop owed Rs {owes}, and this delivery comes to Rs {delivery.value}."
}

fn ran_out(shelf: Shelf) -> Text { "No whole pack was left. {usage(shelf)}" }

fn no_gift(shelf: Shelf, shelves: Shelves) -> Text {
  offer = shelf.product.offer else panic("only an offer can lack free goods")
  "Too little was left for another pack and the free goods that it earns."
    + " {usage(shelves[offer.gift])}"
}

fn usage(shelf: Shelf) -> Text {
  "{shelf.product.name} had {shelf.product.stock} in stock and {shelf.ordered} on order, in units:"
    + " {shelf.paid} went to paid packs and {shelf.free} to offers."
}
