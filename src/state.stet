// The stored data, and the rules that it follows.
import server/saved_state { Tx }
import server/store
import ./catalog { Code, Product, Route, Shop }
import ./evening { Evening, Order }

// The members' role for a depot manager. Every other member is a salesperson.
pub const manager_role = 1

pub type State {
  pub products: store.Table<Code, Product> = store.Table(),
  pub routes: store.Table<Code, Route> = store.Table(),
  pub shops: store.Table<Code, Shop> = store.Table(),
  pub evening: Evening? = none,
  pub orders: store.Table<Code, Order> = store.Table(),  // this evening's, by shop
}

pub State is store.Tables

pub const database = saved_state.Database<State>.new()

pub State is saved_state.Stored {
  keeps_members = true

  // This runs after every change, whichever route made it. If a rule is broken, nothing is saved.
  fn rules(before: State, after: State, edit tx: Tx) {
    // A new table won't compile until it's listed here.
    State { products, routes, shops, evening: _, orders } = after

    in_time = orders.all_changes(before.orders, (_, _, _) => before.evening?.takes_orders == true)
    tx.guard_rule("orders change only while the evening takes them", in_time)

    // Orders are in packs, so a new size would change how many units a shop had ordered.
    same_packs = products.all_changes(before.products, (_, was, now) => {
      was is none or was?.pack_size == now?.pack_size
    })

    tx.guard_rule(
      "a product keeps its pack size",
      same_packs,
      message: "A pack size can't change. Add the new pack under another code.",
    )

    tx.guard_rule(
      "the depot is within its quotas",
      products.size() <= 5_000 and routes.size() <= 1_000 and shops.size() <= 3_000,
      message: "A depot may have 5,000 products, 1,000 routes and 3,000 shops.",
    )
  }
}
