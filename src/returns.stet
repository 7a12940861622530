// The routes for what comes back on the vans.
import error
import json { Json }
import time { Date }
import server/http { Request, Response, SignedIn, Staff }
import server/verbs { Verbs }
import ./access
import ./catalog { Code, Packs, Rupees }
import ./committed
import ./delivery { Delivery }
import ./evening { Note }
import ./mistakes
import ./paging { Paging }
import ./returned { FreeUnits, Return, ReturnedItem, ReturnLine }
import ./returning
import ./state { database }

pub fn add_routes(edit router: http.Router<Text>) {
  router.read("GET /evenings/:date/returns", list)
  router.write("PUT /evenings/:date/returns/:shop", save)
  router.write("DELETE /evenings/:date/returns/:shop", remove)
}

data ItemView {
  product: Code,
  refused: Packs,
  missed: Packs,
  damaged: Packs,
  kept_packs: Packs,
  credit: Rupees,
  free_back: FreeUnits?,
}

ItemView is Json { writes_null = true }

data ReturnView is Json { shop: Code, note: Note, credit: Rupees, items: List<ItemView> }

fn view(shop: Code, saved: Return) -> ReturnView {
  items = saved.items.map(ReturnedItem { line, kept_packs, credit, free_back, .. } => {
    ReturnLine { product, refused, missed, damaged } = line
    ItemView { product, refused, missed, damaged, kept_packs, credit, free_back }
  })

  ReturnView { shop, note: saved.note, credit: returned.credit_for(saved.items), items }
}

data Returns is Json { returns: List<ReturnView>, next: Text? }

fn list(caller: SignedIn<Text>, request: Request, date: Date, paging: Paging) -> Returns {
  database.read(request, state => {
    _ = committed.shelves_on(state, date)
    viewer = access.viewer_for(caller)
    page = state.returns.all().under(date).page(paging.from, paging.limit, ((_, shop), saved) => {
      _ = try viewer.shop(state, shop)
      view(shop, saved)
    })

    Returns { returns: page.items, next: page.next }
  })
}

type Reason = refused | missed | damaged
type Lines = List<ReturnLine> where not it.is_empty(), "must have a line"
data ReturnForm is Json { note: Note, lines: Lines?, all: Reason? }

fn ReturnForm.lines_for(self, delivery: Delivery) -> List<ReturnLine> {
  reason = @all else return error.check_field("lines", @lines, "is needed, unless all is sent")
  if @lines is not none { fail mistakes.in_field("all", "can't be sent with lines") }
  delivery.items.filter(item => item.packs > 0).map(item => match reason {
    :refused => ReturnLine { product: item.product, refused: item.packs }
    :missed => ReturnLine { product: item.product, missed: item.packs }
    :damaged => ReturnLine { product: item.product, damaged: item.packs }
  })
}

fn save(
  caller: Staff<Text>,
  request: Request,
  date: Date,
  shop: Code,
  form: ReturnForm,
) -> Response {
  database.write(request, caller, (state, _) => {
    lines = form.lines_for(committed.delivery_to(state, date, shop))
    http.json_of(200, view(shop, returning.record(edit state, date, shop, form.note, lines)))
  })
}

fn remove(caller: Staff<Text>, request: Request, date: Date, shop: Code) -> Response {
  database.write(request, caller, (state, _) => {
    returning.remove(edit state, date, shop)
    http.empty(204)
  })
}
