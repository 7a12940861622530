// Says why a shop gets less than it ordered, in words that a salesperson can repeat to it.
import json { Json }
import ./catalog { Shop }
import ./delivery { Delivery, Item, Shelf, Shelves }

pub type Reason = credit | stock | free_goods
pub data Cut is Json { packs: Int, reason: Reason, explanation: Text }

pub fn explain(item: Item, delivery: Delivery, shelves: Shelves) -> List<Cut> {
  obstacle = item.stopped_by else return []
  shelf = shelves[item.product]
  packs = item.ordered - item.packs
  match obstacle {
    :credit => [Cut { packs, reason: :credit, explanation: over_limit(delivery, shelf) }]
    :stock => [Cut { packs, reason: :stock, explanation: ran_out(shelf) }]
    :free_goods => [Cut { packs, reason: :free_goods, explanation: no_gift(shelf, shelves) }]
  }
}

fn over_limit(delivery: Delivery, shelf: Shelf) -> Text {
  Shop { credit_limit, owes, .. } = delivery.shop
  "Another pack at Rs {shelf.product.pack_price} would pass the credit limit of Rs {credit_limit}."
    + " The shop owed Rs {owes}, and this delivery comes to Rs {delivery.value}."
}

fn ran_out(shelf: Shelf) -> Text { "No whole pack was left. {usage(shelf)}" }

fn no_gift(shelf: Shelf, shelves: Shelves) -> Text {
  offer = shelf.product.offer else panic("only an offer can lack free goods")
  "Too little was left for another pack and the free goods that it earns."
    + " {usage(shelves[offer.gift])}"
}

fn usage(shelf: Shelf) -> Text {
  "{shelf.product.name} had {shelf.product.stock} in stock and {shelf.ordered} on order, in units:"
    + " {shelf.paid} went to paid packs and {shelf.free} to offers."
}
