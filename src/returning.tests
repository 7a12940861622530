// A plain model of returns, which carries on from the model of plans in planning.tests.
import server/saved_state
import ./catalog { Rupees }
import ./drawn { Few, Goods, Three, product_codes, shop_codes }
import ./planning { Model, Night, Share, date_of_night, expect_shares, run_night }
import ./state { manager_role }

// A committed night as the model has it, with its tables before and after the commit. `back` is by
// shop and then by product.
data Past {
  night: Night,
  shares: [[Share; 3]; 3],
  before: Model,
  after: Model,
  back: [[Back; 3]; 3] = [[Back {}; 3]; 3],
}

data Back { refused: Int = 0, missed: Int = 0, damaged: Int = 0 }

// A return for one of the last few nights, whose counts are cut down to what was supplied. If that
// leaves nothing, it's a removal.
data Report { nights_ago: Three, shop: Three, counts: [(Three, Three, Three)?; 3] }

fn Report.cut_to(self, supplied: [Share; 3]) -> [Back; 3] {
  var back = [Back {}; 3]
  for product, counts in @counts {
    (lost, spoiled, unwanted) = counts else continue
    packs = supplied[product].packs
    missed = min(lost * lost, packs)
    damaged = min(Int(spoiled), packs - missed)
    back[product] = Back { missed, damaged, refused: min(Int(unwanted), packs - missed - damaged) }
  }

  back
}

// What's gone from each product's stock for this shop's delivery, and lastly what it pays. It goes
// by the packs that were kept, where the server goes by those that came back.
fn Past.outgo(self, shop: Int, back: [Back; 3]) -> [Int; 4] {
  var outgo = [0; 4]
  for product, Back { refused, missed, damaged } in back {
    kept = @shares[shop][product].packs - refused - missed - damaged
    Goods { pack_size, price, offer, .. } = @night.depot.goods[product]
    outgo[product] += (kept + damaged) * pack_size
    outgo[3] += kept * price
    if offer is some((buy, given, gift)) { outgo[gift] += kept * pack_size / buy * given }
  }

  outgo
}

fn Model.follow_return(edit self, pasts: [Past], number: Int, shop: Int) {
  Past { shares, before, after, back, .. } = pasts[number]
  for product, Back { missed, damaged, .. } in back[shop] {
    is_latest = pasts[number + 1..].all(later => later.night.wish(shop, product) is none)
    if shares[shop][product].packs == 0 or not is_latest { continue }
    @packs_short[shop][product] = after.packs_short[shop][product] + missed + damaged
    got_none = missed + damaged == shares[shop][product].packs
    @empty_orders[shop][product] = if got_none { before.empty_orders[shop][product] + 1 } else { 0 }
  }
}

fn send_return(edit state: State, date: Date, shop: Code, back: [Back; 3]) {
  var lines = List<ReturnLine>()
  for at, Back { refused, missed, damaged } in reverse back {
    if back[at] != Back {} {
      lines.push(ReturnLine { product: product_codes[at], refused, missed, damaged })
    }
  }

  if lines.is_empty() { return remove(edit state, date, shop) }
  _ = record(edit state, date, shop, "Back.", lines)
}

fn stocks_of(state: State) -> List<Int> { state.products.all().values().map(it => Int(it.stock)) }

// Makes the report to both the server's state and the model's history, unless it should be refused.
fn try_report(edit state: State, edit pasts: List<Past>, number: Int, report: Report) {
  (date, code) = (date_of_night(number), shop_codes[report.shop])
  (was, now) = (pasts[number].back[report.shop], report.cut_to(pasts[number].shares[report.shop]))
  (undone, done) = (pasts[number].outgo(report.shop, was), pasts[number].outgo(report.shop, now))
  stocks = List.filled_by(3, at => stocks_of(state)[at] + undone[at] - done[at])

  var after = copy state
  if [was, now].all(back => back == [Back {}; 3]) {
    expect send_return(edit after, date, code, now) fails error.Error { status: 404, .. }
    return
  }

  if stocks.any(stock => stock < 0) {
    expect send_return(edit after, date, code, now) fails error.Error { status: 409, .. }
    return
  }

  send_return(edit after, date, code, now)
  var tx = saved_state.fake_tx("meera", Moment.epoch(), manager_role)
  saved_state.run_rules(state, copy after, edit tx)
  expect tx.broken_rule is none and stocks_of(after) == stocks
  state = after
  pasts[number].back[report.shop] = now
}

test "a run of evenings with returns, corrections and removals agrees with the model" (
  sizes: [Three; 3],
  nights: [(Night, [Report; 4]); 6],
) {
  pack_sizes = sizes.map(size => Few(size + 1))
  var state = State {}, model = Model {}, pasts = List<Past>()
  for tonight, (unsized, reports) in nights {
    night = unsized.in_packs_of(pack_sizes)
    before = copy model
    shares = model.run_night(date_of_night(tonight), night)
    expect_shares(run_night(edit state, night), shares)
    pasts.push(Past { night, shares, before, after: model })

    for report in reports {
      number = max(tonight - report.nights_ago, 0)
      try_report(edit state, edit pasts, number, report)
      model.follow_return(pasts, number, report.shop)
      for at, code in shop_codes {
        shop = state.shops.get(code) else panic("that's a shop")
        expect shop.owes == Rupees(pasts.sum(past => past.outgo(at, past.back[at])[3]))
        for product in 0..3 {
          Shortage { packs, empty_orders } =
            shortages.of_shop(state, code, shop).of_product(state, product_codes[product])
          expect (packs, empty_orders)
            == (model.packs_short[at][product], model.empty_orders[at][product])
        }
      }
    }
  }
}
