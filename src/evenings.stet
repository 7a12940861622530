// The routes that list the evenings, open one and close it to orders.
import error
import json { Json }
import time { Date }
import server/http { Request, Response, SignedIn, Staff }
import server/verbs { Verbs }
import ./evening { Commit, Evening }
import ./paging { Paging }
import ./state { database, State }

pub fn add_routes(edit router: http.Router<Text>) {
  router.read("GET /evenings", list)
  router.write("POST /evenings/:date/open", open)
  router.write("POST /evenings/:date/close", close)
  router.write("DELETE /evenings/:date", cancel)
}

// Fails unless the evening that's under way has this date.
pub fn under_way(state: State, date: Date) -> Evening {
  if state.evening is some(evening) and evening.date == date { return evening }
  check_not_committed(state, date)
  fail error.new(404, "No such evening is under way.", code: "not_found")
}

fn check_not_committed(state: State, date: Date) {
  if state.commits.has(date) {
    fail error.conflict("That evening has been committed.", code: "committed")
  }
}

type Status = open | closed
data EveningView is Json { date: Date, status: Status }

fn view(evening: Evening) -> EveningView {
  EveningView { date: evening.date, status: if evening.takes_orders { :open } else { :closed } }
}

data CommitView is Json { date: Date, at: Moment, by: Text }
data Evenings is Json { current: EveningView?, committed: List<CommitView>, next: Text? }

fn list(_: SignedIn<Text>, request: Request, paging: Paging) -> Evenings {
  database.read(request, state => {
    newest_first = state.commits.all().reversed()
    page = newest_first.page(paging.from, paging.limit, (date, Commit { at, by }) => CommitView {
      date,
      at,
      by,
    })

    current = state.evening.map(evening => view(evening))
    Evenings { current, committed: page.items, next: page.next }
  })
}

// This also reopens a closed evening, as for a late order.
fn open(caller: Staff<Text>, request: Request, date: Date) -> Response {
  database.write(request, caller, (state, _) => {
    check_not_committed(state, date)
    if state.evening is some(other) and other.date != date {
      fail error.conflict("Commit or cancel the current evening first.", code: "evening_under_way")
    }

    evening = Evening { date, takes_orders: true }
    state.evening = evening
    http.json_of(200, view(evening))
  })
}

fn close(caller: Staff<Text>, request: Request, date: Date) -> Response {
  database.write(request, caller, (state, _) => {
    evening = Evening { ..under_way(state, date), takes_orders: false }
    state.evening = evening
    http.json_of(200, view(evening))
  })
}

// For an evening that was opened by mistake. It never throws orders away.
fn cancel(caller: Staff<Text>, request: Request, date: Date) -> Response {
  database.write(request, caller, (state, _) => {
    _ = under_way(state, date)
    if state.orders.size() > 0 {
      fail error.conflict("Withdraw the evening's orders first.", code: "has_orders")
    }

    _ = state.adjustments.remove_range(:all)
    state.evening = none
    http.empty(204)
  })
}
