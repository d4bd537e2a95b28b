// Saves a large history straight to the built server's folder, which is far quicker than posting
// it.
//
// A script that uses this opens the store, so saved/ lists it beside the server, and `stet check`
// warns of unrecorded schemas until `stet accept test/NAME.stet` has added a new one. Nothing
// depends on that but the warning, since a script's data is thrown away.
import server/rules
import server/saved_state
import ../src/instants { Instant }
import ../src/state { database }
import ../src/ticket { Ticket }
import ./built_server { client, manager_token, send, start, stop }

pub fn instant(text: Str) -> Instant { Instant.read(text) else panic("not a time") }

// Sets up README.md's offices, and saves the ticket under each number below `count`, padded to
// `id_size`.
pub fn save_copies(ticket: Ticket, count: Int, id_size: Size) {
  server = start()
  days = ["monday", "tuesday", "wednesday", "thursday", "friday"]
  hours = days.map(day => "\"{day}\":[\"09:00-17:00\"]").join(",")
  for (office, offset) in [("apia", "+13:00"), ("pago-pago", "-11:00")] {
    calendar = "\{\"utc_offset\":\"{offset}\",\"hours\":\{{hours}}}"
    _ = send(client(manager_token), "PUT", "/offices/{office}", calendar)
  }

  stop(server)
  with saved_state.Store = database.open() {
    for first in 0..count by 1_000 {
      database.change(rules.no_caller(), (state, _) => {
        if not ticket.all_offices(office => state.offices.has(office)) {
          panic("an office is unknown")
        }

        for number in first..min(first + 1_000, count) {
          state.tickets.insert(id(number, id_size), ticket)
        }
      })
    }

    database.close()
  }
}

pub fn id(number: Int, size: Size) -> Text { "{number}".pad_start(size, '0') }
