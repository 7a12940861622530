// What's kept about an evening, apart from its plan.
import json { Json }
import time
import server/store
import ./catalog { Code, Packs }

// Only one is under way at a time, since each needs to know what stock the last one left.
pub data Evening { date: time.Date, takes_orders: Bool }

pub type OrderedPacks = Packs where it >= 1
pub data OrderLine is Json { product: Code, packs: OrderedPacks }
pub type Lines = List<OrderLine> where 1 <= it.size <= 100, "must have 1 to 100 lines"

// It doesn't record when it was uploaded, or by whom, so neither can affect a shop's share.
pub data Order { lines: Lines }

pub type Note = Text
  where not it.is_blank() and it.char_count() <= 200, "must have 1 to 200 characters"

// The manager's own quantity for one order line, and the explanation that the shop is given.
// `ordered_then` is the line's packs when this was last sent. Earlier versions didn't save it.
pub data Adjustment { packs: Packs, note: Note, ordered_then: OrderedPacks? = none }
  where packs <= (ordered_then else packs)

pub Adjustment is store.Row { ordered_then as "ordered" }  // the name in saved data

// How many packs a line is dealt, at most. The order may have shrunk since it was adjusted.
pub fn packs_wanted(ordered: OrderedPacks, adjustment: Adjustment?) -> Packs {
  claim result <= ordered
  claim result == ordered or result == adjustment?.packs

  min(ordered, adjustment?.packs else ordered)
}

// `by` is the manager's id.
pub data Commit { at: Moment, by: Text }
