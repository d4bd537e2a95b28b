// The routes by which managers supply calendars, and help desks look them up.
import error
import json { Json }
import server/http { Request, Response, SignedIn, Staff }
import server/store
import server/verbs { Verbs }
import ./calendar { Calendar }
import ./ids { Id }
import ./state { database }
import ./tags { refuse_stale, tagged }

pub fn add_routes(edit router: http.Router<Text>) {
  router.read("GET /offices", list_offices)
  router.read("GET /offices/:id", show_office)
  router.read("GET /customers/:id", show_customer)

  // allow(mass-assignment): A manager supplies every field of a calendar.
  router.write("PUT /offices/:id", put_office)

  // allow(mass-assignment): The same goes for a customer's.
  router.write("PUT /customers/:id", put_customer)
}

data Offices is Json { offices: List<Text> }

fn list_offices(_: SignedIn<Text>, request: Request) -> Offices {
  Offices { offices: database.read(request, state => state.offices.all().keys()) }
}

fn show_office(_: SignedIn<Text>, request: Request, id: Id) -> Response {
  tagged(error.found(database.read(request, state => state.offices.get(id))))
}

fn show_customer(_: SignedIn<Text>, request: Request, id: Id) -> Response {
  tagged(error.found(database.read(request, state => state.customers.get(id))))
}

fn put_office(manager: Staff<Text>, request: Request, id: Id, calendar: Calendar) -> Response {
  database.write(request, manager, (state, _) => put(request, edit state.offices, id, calendar))
}

fn put_customer(manager: Staff<Text>, request: Request, id: Id, calendar: Calendar) -> Response {
  database.write(request, manager, (state, _) => put(request, edit state.customers, id, calendar))
}

fn put(
  request: Request,
  edit calendars: store.Table<Text, Calendar>,
  id: Str,
  calendar: Calendar,
) -> Response {
  refuse_stale(request, calendars.get(id))
  status: u16 = if calendars.has(id) { 200 } else { 201 }
  calendars.put(id, calendar)
  http.json_of(status, calendar)
}
