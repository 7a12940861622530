// Moves a product's stock or a shop's debt, and refuses to take either out of its range.
import error
import ./catalog { Balance, Code, Product, Rupees, Shop, Stock }
import ./state { State }

pub fn add_stock(edit state: State, code: Code, units: Int) -> Product {
  var product = error.found(state.products.get(code))
  product.stock = Stock.of(i128(product.stock) + units)
    else fail error.conflict("Stock has to stay from 0 to 1,000,000,000.", code: "out_of_range")
  state.products.put(code, product)
  product
}

pub fn add_debt(edit state: State, code: Code, amount: Rupees) -> Shop {
  var shop = error.found(state.shops.get(code))
  shop.owes = Balance.of(shop.owes + amount)
    else fail error.conflict("A balance can't go past Rs 1,000,000,000.", code: "out_of_range")
  state.shops.put(code, shop)
  shop
}
