// The routes for products, their offers and their stock.
import error
import json { Json }
import server/http { Request, Response, SignedIn, Staff }
import server/verbs { Verbs }
import ./books
import ./catalog { Code, Name, NewName, Offer, Price, Product, Stock, Units }
import ./paging { Paging }
import ./state { database }

pub fn add_routes(edit router: http.Router<Text>) {
  router.read("GET /products", list)
  router.write("PUT /products/:code", save)
  router.write("POST /products/:code/stock", change_stock)
}

data ProductView is Json {
  code: Code,
  name: Name,
  pack_size: Units,
  pack_price: Price,
  offer: Offer?,
  stock: Stock,
}

fn view(code: Code, product: Product) -> ProductView {
  Product { name, pack_size, pack_price, offer, stock } = product
  ProductView { code, name, pack_size, pack_price, offer, stock }
}

data Products is Json { products: List<ProductView>, next: Text? }

fn list(_: SignedIn<Text>, request: Request, paging: Paging) -> Products {
  database.read(request, state => {
    page = state.products.all().page(paging.from, paging.limit, (code, row) => view(code, row))
    Products { products: page.items, next: page.next }
  })
}

data ProductForm is Json { name: NewName, pack_size: Units, pack_price: Price, offer: Offer? }

fn save(caller: Staff<Text>, request: Request, code: Code, form: ProductForm) -> Response {
  database.write(request, caller, (state, _) => {
    ProductForm { name, pack_size, pack_price, offer } = form
    if offer is some(Offer { gift, .. }) and gift != code {
      _ = error.check_field("offer.gift", state.products.get(gift), "isn't a product")
    }

    stock = state.products.get(code)?.stock else 0
    product = Product { name, pack_size, pack_price, offer, stock }
    state.products.put(code, product)
    http.json_of(200, view(code, product))
  })
}

// A receipt, or a loss if it's negative. It's a difference and not a new total, so that it can't
// undo a commit that its sender hasn't seen.
data StockChange is Json { units: Int }

fn change_stock(
  caller: Staff<Text>,
  request: Request,
  code: Code,
  change: StockChange,
) -> Response {
  database.write(request, caller, (state, _) => {
    http.json_of(200, view(code, books.add_stock(edit state, code, change.units)))
  })
}
