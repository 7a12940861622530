// The terms in which the steps of a commit make their claims.
part of committing

spec fn stock_after(state: State, taken: Shelves, code: Code) -> Int {
  (state.products.row(code)?.stock else 0)
    - if taken.get(code) is some(shelf) { shelf.paid + shelf.free } else { 0 }
}

// The deliveries are for different shops, and each quotes its shop as it's stored.
spec fn are_for(state: State, all: [(Code, Delivery)]) -> Bool {
  all.all_distinct(entry => entry.0)
    and every (code, delivery) in all { state.shops.row(code) == delivery.shop }
}

spec fn are_delivered(before: State, after: State, date: Date, all: [(Code, Delivery)]) -> Bool {
  (every (code, delivery) in all {
    promises.is_delivered(after, date, code, delivery)
      and promises.is_remembered(before, after, code, delivery.items)
  })
    and every code: Code {
      (any entry in all { entry.0 == code })
        or (promises.is_passed_over(before, after, date, code)
          and promises.has_same_favor(before, after, code))
    }
}

// No delivery is changed or removed, and any new one is under this date.
spec fn only_files_under(before: State, after: State, date: Date) -> Bool {
  every key: (Date, Code) {
    was = before.deliveries.row(key)
    identical(after.deliveries.row(key), was) or (was is none and key.0 == date)
  }
}
