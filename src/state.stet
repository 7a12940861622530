// The stored data, and the rules that it follows.
import time { Date }
import server/saved_state { Tx }
import server/store
import ./audit
import ./catalog { Code, Name, Product, Route, Shop }
import ./delivery { Delivery, Shelves, Shortage }
import ./evening { Adjustment, Commit, Evening, Order }
import ./promises
import ./return_promises
import ./returned { Return }

// The members' role for a depot manager. Every other member is a salesperson.
pub const manager_role = 1

pub type State {
  pub products: store.Table<Code, Product> = store.Table(),
  pub routes: store.Table<Code, Route> = store.Table(),
  pub shops: store.Table<Code, Shop> = store.Table(),
  pub evening: Evening? = none,
  pub orders: store.Table<Code, Order> = store.Table(),  // this evening's, by shop
  pub adjustments: store.Table<(Code, Code), Adjustment> = store.Table(),  // by shop and product

  // A new id whenever anything above or a return changes, so a commit can say which plan it's for.
  pub revision: Text = "",

  // The committed evenings. Their details grow for as long as the depot trades, so they're on disk.
  pub commits: store.Table<Date, Commit> = store.Table(),
  pub shelves: store.Table<Date, Shelves, store.OnDisk> = store.Table(),
  pub deliveries: store.Table<(Date, Code), Delivery, store.OnDisk> = store.Table(),

  // By shop and product, the shortages from before a shop's last delivery. A row counts only while
  // that delivery lacks its product. There may be one for every shop and product, so a plan looks
  // up just those that are ordered.
  pub older_shortages: store.Table<(Code, Code), Shortage, store.OnDisk> = store.Table(),

  // What came back from each delivery, under the same key.
  pub returns: store.Table<(Date, Code), Return, store.OnDisk> = store.Table(),
}

pub State is store.Tables

pub const database = saved_state.Database<State>.new()

pub State is saved_state.Stored {
  keeps_members = true

  fn add_to_change(before: State, edit after: State, edit tx: Tx) {
    is_same = after.evening == before.evening
      and after.products.all_changes(before.products, (_, _, _) => false)
      and after.routes.all_changes(before.routes, (_, _, _) => false)
      and after.shops.all_changes(before.shops, (_, _, _) => false)
      and after.orders.all_changes(before.orders, (_, _, _) => false)
      and after.adjustments.all_changes(before.adjustments, (_, _, _) => false)
      and after.returns.all_changes(before.returns, (_, _, _) => false)
    if not is_same { after.revision = tx.new_id() }
  }

  // This runs after every change, whichever route made it. If a rule is broken, nothing is saved.
  fn rules(before: State, after: State, edit tx: Tx) {
    // A new table won't compile until it's listed here, as a reminder to give it its rules.
    State {
      products: _,
      routes: _,
      shops: _,
      evening: _,
      orders: _,
      adjustments: _,
      revision: _,
      commits: _,
      shelves: _,
      deliveries: _,
      older_shortages: _,
      returns: _,
    } = after

    committed = committed_date(before, after)
    if committed is some(date) {
      audit.check_commit(before, after, date) catch broken { tx.guard_rule(broken.rule, false) }
    }

    kept_history = tx.keeps_rule(
      "only a commit adds to the history, and nothing alters it",
      is_history_fixed(before, after, committed),
    )
    proved require kept_history

    tx.guard_rule(
      "only a commit or a return changes a shop's favor",
      committed is not none or favor_follows_returns(before, after),
    )

    kept_in_time = tx.keeps_rule(
      "orders change only while the evening takes them",
      are_orders_in_time(before, after, committed),
    )
    proved require kept_in_time

    tx.guard_rule("no order or adjustment outlasts its evening", has_no_leftovers(after))
    tx.guard_rule(
      "a product keeps its pack size",
      keeps_pack_sizes(before, after),
      message: "A pack size can't change. Add the new pack under another code.",
    )

    tx.guard_rule("no product or shop is given a blank name", gives_no_blank_name(before, after))
    tx.guard_rule(
      "the depot is within its quotas",
      is_within_quotas(after),
      message: "A depot may have 5,000 products, 1,000 routes, 3,000 shops and 10,000 adjustments.",
    )

    // These never run. They're proved of every route, including any that's added later.
    if not tx.skips_proof {
      proved require if committed is some(date) { promises.is_sound_commit(before, after, date) }
      proved require if committed is none { only_a_return_moves_favor(before, after) }
      proved require are_returns_sound(before, after)
    }
  }
}

// The date of the evening that a change commits, if it does.
fn committed_date(before: State, after: State) -> Date? {
  date = (try before.evening).date
  if after.commits.has(date) and not before.commits.has(date) { date } else { none }
}

fn is_history_fixed(before: State, after: State, committed: Date?) -> Bool {
  State { commits, shelves, deliveries, .. } = after
  commits.all_changes(before.commits, (date, was, _) => was is none and committed == date)
    and shelves.all_changes(before.shelves, (date, was, _) => was is none and committed == date)
    and deliveries.all_changes(before.deliveries, ((date, _), was, _) => {
      was is none and committed == date
    })
}

// For a change that isn't a commit. The audit checks whose favor a commit changes.
fn favor_follows_returns(before: State, after: State) -> Bool {
  State { older_shortages, returns, shops, .. } = after
  older_shortages.all_changes(before.older_shortages, ((shop, product), _, _) => {
    not returns.all_changes(before.returns, ((_, code), was, now) => {
      code != shop or lost_packs(was, product) == lost_packs(now, product)
    })
  }) and shops.all_changes(before.shops, (_, was, now) => was?.last_evening == now?.last_evening)
}

// How many packs of this product a return says were missed or damaged.
fn lost_packs(back: Return?, product: Code) -> Int {
  found = back else return 0
  item = found.items.first_where(it => it.line.product == product) else return 0
  item.line.missed + item.line.damaged
}

fn are_orders_in_time(before: State, after: State, committed: Date?) -> Bool {
  after.orders.all_changes(before.orders, (_, _, now) => {
    before.evening?.takes_orders == true or (committed is not none and now is none)
  })
}

fn has_no_leftovers(state: State) -> Bool {
  state.evening is not none or (state.orders.size() == 0 and state.adjustments.size() == 0)
}

// Orders are in packs, so a new size would change how many units a shop had ordered.
fn keeps_pack_sizes(before: State, after: State) -> Bool {
  after.products.all_changes(before.products, (_, was, now) => {
    was is none or was?.pack_size == now?.pack_size
  })
}

fn gives_no_blank_name(before: State, after: State) -> Bool {
  after.products.all_changes(before.products, (_, was, now) => may_rename(was?.name, now?.name))
    and after.shops.all_changes(before.shops, (_, was, now) => may_rename(was?.name, now?.name))
}

// Earlier versions saved blank names, which stay until they're edited.
fn may_rename(was: Name?, now: Name?) -> Bool { was == now or now?.is_blank() != true }

fn is_within_quotas(state: State) -> Bool {
  state.products.size() <= 5_000
    and state.routes.size() <= 1_000
    and state.shops.size() <= 3_000
    and state.adjustments.size() <= 10_000
}

spec fn only_a_return_moves_favor(before: State, after: State) -> Bool {
  (any key: (Date, Code) { after.returns.row(key) != before.returns.row(key) })
    or every shop: Code { promises.has_same_favor(before, after, shop) }
}

// Whichever route changes a return, the books and the favor follow it.
spec fn are_returns_sound(before: State, after: State) -> Bool {
  every key: (Date, Code) {
    after.returns.row(key) == before.returns.row(key)
      or return_promises.is_sound(before, after, key.0, key.1)
  }
}
