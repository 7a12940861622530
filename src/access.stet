// Who may see and order for which shops. A manager may for all of them, and a salesperson for those
// on the routes that they have now.
import server/http { SignedIn }
import server/saved_state { Tx }
import ./catalog { Code, Shop }
import ./state { State, manager_role }

pub check Viewer { id: Text, is_manager: Bool }

pub fn viewer_for(caller: SignedIn<Text>) -> Viewer {
  Viewer { id: caller.id, is_manager: caller.role >= manager_role }
}

pub fn writer_for(tx: Tx) -> Viewer {
  Viewer { id: tx.user_id, is_manager: tx.role >= manager_role }
}

pub fn Viewer.covers(self, state: State, route: Code) -> Bool {
  @is_manager or (state.routes.get(route) is some(found) and found.salesperson == @id)
}

// Returns none for another salesperson's shop, as if it didn't exist.
pub fn Viewer.shop(self, state: State, code: Code) -> Shop? {
  shop = try state.shops.get(code)
  if @covers(state, shop.route) { shop } else { none }
}
