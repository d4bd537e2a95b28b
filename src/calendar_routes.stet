// The routes by which managers supply calendars.
import server/http { Request, Response, Staff }
import server/verbs { Verbs }
import ./calendar { Calendar }
import ./ids { Id }
import ./state { database }

pub fn add_routes(edit router: http.Router<Text>) {
  // allow(mass-assignment): A manager supplies every field of a calendar.
  router.write("PUT /offices/:id", put_office)
}

fn put_office(manager: Staff<Text>, request: Request, id: Id, calendar: Calendar) -> Response {
  database.write(request, manager, (state, _) => {
    status: u16 = if state.offices.has(id) { 200 } else { 201 }
    state.offices.put(id, calendar)
    http.json_of(status, calendar)
  })
}
