// The routes for products, their offers and their stock.
import error
import json { Json }
import server/http { Request, Response, Staff }
import server/verbs { Verbs }
import ./catalog { Code, Name, Offer, Price, Product, Stock, Units }
import ./state { database }

pub fn add_routes(edit router: http.Router<Text>) { router.write("PUT /products/:code", save) }

data ProductView is Json {
  code: Code,
  name: Name,
  pack_size: Units,
  pack_price: Price,
  offer: Offer?,
  stock: Stock,
}

fn view(code: Code, product: Product) -> ProductView {
  Product { name, pack_size, pack_price, offer, stock } = product
  ProductView { code, name, pack_size, pack_price, offer, stock }
}

data ProductForm is Json { name: Name, pack_size: Units, pack_price: Price, offer: Offer? }

fn save(caller: Staff<Text>, request: Request, code: Code, form: ProductForm) -> Response {
  database.write(request, caller, (state, _) => {
    ProductForm { name, pack_size, pack_price, offer } = form
    if offer is some(Offer { gift, .. }) and gift != code {
      _ = error.check_field("offer.gift", state.products.get(gift), "isn't a product")
    }

    stock = state.products.get(code)?.stock else 0
    product = Product { name, pack_size, pack_price, offer, stock }
    state.products.put(code, product)
    http.json_of(200, view(code, product))
  })
}
