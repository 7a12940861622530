// The routes for what comes back on the vans.
import error
import json { Json }
import time { Date }
import server/http { Request, Response, Staff }
import server/verbs { Verbs }
import ./catalog { Code, Packs, Rupees }
import ./delivery { Delivery }
import ./evening { Note }
import ./returned { FreeUnits, Return, ReturnedItem, ReturnLine }
import ./returning
import ./state { database }

pub fn add_routes(edit router: http.Router<Text>) {
  router.write("PUT /evenings/:date/returns/:shop", save)
}

data ItemView {
  product: Code,
  refused: Packs,
  missed: Packs,
  damaged: Packs,
  kept_packs: Packs,
  credit: Rupees,
  free_back: FreeUnits?,
}

ItemView is Json { writes_null = true }

data ReturnView is Json { shop: Code, note: Note, credit: Rupees, items: List<ItemView> }

fn view(shop: Code, saved: Return) -> ReturnView {
  items = saved.items.map(ReturnedItem { line, kept_packs, credit, free_back } => {
    ReturnLine { product, refused, missed, damaged } = line
    ItemView { product, refused, missed, damaged, kept_packs, credit, free_back }
  })

  ReturnView { shop, note: saved.note, credit: returned.credit_for(saved.items), items }
}

type Reason = refused | missed | damaged
type Lines = List<ReturnLine> where not it.is_empty(), "must have a line"
data ReturnForm is Json { note: Note, lines: Lines?, all: Reason? }

fn ReturnForm.lines_for(self, delivery: Delivery) -> List<ReturnLine> {
  reason = @all else return error.check_field("lines", @lines, "is needed, unless all is sent")
  if @lines is not none {
    fail error.with_field(error.bad_request("can't be sent with lines"), "all")
  }

  delivery.items.filter(item => item.packs > 0).map(item => match reason {
    :refused => ReturnLine { product: item.product, refused: item.packs }
    :missed => ReturnLine { product: item.product, missed: item.packs }
    :damaged => ReturnLine { product: item.product, damaged: item.packs }
  })
}

fn save(
  caller: Staff<Text>,
  request: Request,
  date: Date,
  shop: Code,
  form: ReturnForm,
) -> Response {
  database.write(request, caller, (state, _) => {
    lines = form.lines_for(returning.delivery_to(state, date, shop))
    http.json_of(200, view(shop, returning.record(edit state, date, shop, form.note, lines)))
  })
}
