// What's kept about an evening, apart from its plan.
import json { Json }
import time
import ./catalog { Code, Packs }

// Only one is under way at a time, since each needs to know what stock the last one left.
pub data Evening { date: time.Date, takes_orders: Bool }

pub type OrderedPacks = Packs where it >= 1
pub data OrderLine is Json { product: Code, packs: OrderedPacks }
pub type Lines = List<OrderLine> where 1 <= it.size <= 100, "must have 1 to 100 lines"

// It doesn't record when it was uploaded, or by whom, so neither can affect a shop's share.
pub data Order { lines: Lines }

// `by` is the manager's id.
pub data Commit { at: Moment, by: Text }
