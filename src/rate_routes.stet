// The routes by which underwriters publish rate tables. Applicants can't see the tables.
import error
import json { Json }
import time { Date }
import server/http { Created, Reply, Request, Response, Staff }
import server/verbs { Verbs }
import ./paging { Paging }
import ./rate_table { RateTable }
import ./schedule { Published }
import ./state { database }

pub fn add_routes(edit router: http.Router<Text>) {
  router.read("GET /rate-tables", list)
  router.read("GET /rate-tables/:id", show)
  router.write("POST /rate-tables/:id/withdraw", withdraw)
  router.with(
    http.Options { max_body: 2_000_000 },
    group => group.write("POST /rate-tables", publish),
  )
}

data Summary is Json { id: Text, effective_from: Date, withdrawn: Bool }

fn summary(id: Str, row: Published) -> Summary {
  Summary { id, effective_from: row.rates.effective_from, withdrawn: row.is_withdrawn }
}

data Listing { in_force: Text?, rate_tables: List<Summary>, next: Text? }
Listing is Json { writes_null = true }

fn list(_: Staff<Text>, request: Request, wanted: Paging) -> Listing {
  today = time.date(Clock.now())
  database.read(request, state => {
    page =
      state.schedule.all().reversed().page(wanted.from, wanted.limit, (id, row) => summary(id, row))
    in_force = schedule.id_in_force(state.schedule, today)
    Listing { in_force, rate_tables: page.items, next: page.next }
  })
}

fn show(_: Staff<Text>, request: Request, id: Str) -> RateTable {
  database.read(request, state => error.found(state.schedule.get(id)).rates)
}

fn publish(caller: Staff<Text>, request: Request, rates: RateTable) -> Response {
  database.write(request, caller, (state, tx) => {
    if rates.effective_from < time.date(tx.now) {
      fail error.conflict("a rate table can't take effect in the past", code: "backdated")
    }

    id = tx.new_id()
    row = Published { rates }
    state.schedule.insert(id, row)
    Created(summary(id, row)).respond()
  })
}

fn withdraw(caller: Staff<Text>, request: Request, id: Str) -> Response {
  database.write(request, caller, (state, tx) => {
    schedule.withdraw(edit state.schedule, id, time.date(tx.now))
    http.empty(204)
  })
}
