// The stored data, and the rules that it follows.
import time { Date }
import server/saved_state { Tx }
import server/store
import ./audit
import ./catalog { Code, Product, Route, Shop }
import ./delivery { Delivery, Shelves, Shortage }
import ./evening { Adjustment, Commit, Evening, Order }
import ./promises
import ./return_promises
import ./returned { Return }

// The members' role for a depot manager. Every other member is a salesperson.
pub const manager_role = 1

pub type State {
  pub products: store.Table<Code, Product> = store.Table(),
  pub routes: store.Table<Code, Route> = store.Table(),
  pub shops: store.Table<Code, Shop> = store.Table(),
  pub evening: Evening? = none,
  pub orders: store.Table<Code, Order> = store.Table(),  // this evening's, by shop
  pub adjustments: store.Table<(Code, Code), Adjustment> = store.Table(),  // by shop and product

  // A new id whenever anything above or a return changes, so a commit can say which plan it's for.
  pub revision: Text = "",

  // The committed evenings. Their details grow for as long as the depot trades, so they're on disk.
  pub commits: store.Table<Date, Commit> = store.Table(),
  pub shelves: store.Table<Date, Shelves, store.OnDisk> = store.Table(),
  pub deliveries: store.Table<(Date, Code), Delivery, store.OnDisk> = store.Table(),

  // By shop and product, the shortages from before a shop's last delivery. A row counts only while
  // that delivery lacks its product. There may be one for every shop and product, so a plan looks
  // up just those that are ordered.
  pub older_shortages: store.Table<(Code, Code), Shortage, store.OnDisk> = store.Table(),

  // What came back from each delivery, under the same key.
  pub returns: store.Table<(Date, Code), Return, store.OnDisk> = store.Table(),
}

pub State is store.Tables

pub const database = saved_state.Database<State>.new()

pub State is saved_state.Stored {
  keeps_members = true

  fn add_to_change(before: State, edit after: State, edit tx: Tx) {
    is_same = after.evening == before.evening
      and after.products.all_changes(before.products, (_, _, _) => false)
      and after.routes.all_changes(before.routes, (_, _, _) => false)
      and after.shops.all_changes(before.shops, (_, _, _) => false)
      and after.orders.all_changes(before.orders, (_, _, _) => false)
      and after.adjustments.all_changes(before.adjustments, (_, _, _) => false)
      and after.returns.all_changes(before.returns, (_, _, _) => false)
    if not is_same { after.revision = tx.new_id() }
  }

  // This runs after every change, whichever route made it. If a rule is broken, nothing is saved.
  fn rules(before: State, after: State, edit tx: Tx) {
    // A new table won't compile until it's listed here.
    State {
      products,
      routes,
      shops,
      evening: _,
      orders,
      adjustments,
      revision: _,
      commits,
      shelves,
      deliveries,
      older_shortages,
      returns,
    } = after

    committed = committed_date(before, after)
    if committed is some(date) {
      audit.check_commit(before, after, date) catch broken { tx.guard_rule(broken.rule, false) }

      // This is proved of every route, including any that's added later.
      if not tx.skips_proof {
        proved require promises.is_sound_commit(before, after, date)
      }
    }

    history_is_fixed = commits.all_changes(
      before.commits,
      (date, was, _) => was is none and committed == date,
    )
      and shelves.all_changes(before.shelves, (date, was, _) => was is none and committed == date)
      and deliveries.all_changes(
        before.deliveries,
        ((date, _), was, _) => was is none and committed == date,
      )
    kept_history_is_fixed =
      tx.keeps_rule("only a commit adds to the history, and nothing alters it", history_is_fixed)
    proved require kept_history_is_fixed

    // The audit checks whose favor a commit changes.
    favor_is_kept = committed is not none
      or (older_shortages.all_changes(before.older_shortages, ((shop, product), _, _) => {
        not returns.all_changes(before.returns, ((_, code), was, now) => {
          code != shop or lost_packs(was, product) == lost_packs(now, product)
        })
      })
        and shops.all_changes(
          before.shops,
          (_, was, now) => was?.last_evening == now?.last_evening,
        ))
    tx.guard_rule("only a commit or a return changes a shop's favor", favor_is_kept)
    if committed is none and not tx.skips_proof {
      proved require (any key: (Date, Code) { returns.row(key) != before.returns.row(key) })
        or every shop: Code { promises.has_same_favor(before, after, shop) }
    }

    // Whichever route changes a return, the books and the favor follow it.
    if not tx.skips_proof {
      proved require every key: (Date, Code) {
        returns.row(key) == before.returns.row(key)
          or return_promises.is_sound(before, after, key.0, key.1)
      }
    }

    in_time = orders.all_changes(before.orders, (_, _, now) => {
      before.evening?.takes_orders == true or (committed is not none and now is none)
    })

    kept_in_time = tx.keeps_rule("orders change only while the evening takes them", in_time)
    proved require kept_in_time

    is_tidy = after.evening is not none or (orders.size() == 0 and adjustments.size() == 0)
    tx.guard_rule("no order or adjustment outlasts its evening", is_tidy)

    // Orders are in packs, so a new size would change how many units a shop had ordered.
    same_packs = products.all_changes(before.products, (_, was, now) => {
      was is none or was?.pack_size == now?.pack_size
    })

    tx.guard_rule(
      "a product keeps its pack size",
      same_packs,
      message: "A pack size can't change. Add the new pack under another code.",
    )

    // Earlier versions saved blank names, which stay until they're edited.
    are_named = products.all_changes(before.products, (_, was, now) => {
      was?.name == now?.name or now?.name.is_blank() != true
    })
      and shops.all_changes(before.shops, (_, was, now) => {
        was?.name == now?.name or now?.name.is_blank() != true
      })

    tx.guard_rule("no product or shop is given a blank name", are_named)

    tx.guard_rule(
      "the depot is within its quotas",
      products.size() <= 5_000
        and routes.size() <= 1_000
        and shops.size() <= 3_000
        and adjustments.size() <= 10_000,
      message: "A depot may have 5,000 products, 1,000 routes, 3,000 shops and 10,000 adjustments.",
    )
  }
}

// The date of the evening that a change commits, if it does.
fn committed_date(before: State, after: State) -> Date? {
  date = (try before.evening).date
  if after.commits.has(date) and not before.commits.has(date) { date } else { none }
}

// How many packs of this product a return says were missed or damaged.
fn lost_packs(back: Return?, product: Code) -> Int {
  found = back else return 0
  item = found.items.first_where(it => it.line.product == product) else return 0
  item.line.missed + item.line.damaged
}
