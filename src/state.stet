// The stored data, and the rules that every change to it has to follow.
import server/saved_state { Tx }
import server/store
import ./access { manager_role }
import ./calendar { Calendar }
import ./instants { last_minute }
import ./standing { life_end }
import ./targets { Targets }
import ./ticket { Ticket }
import ./timeline

const max_offices = 1_000

pub type State {
  pub offices: store.Table<Text, Calendar> = store.Table(),
  pub customers: store.Table<Text, Calendar> = store.Table(),  // only those whose hours are known
  pub tickets: store.Table<Text, Ticket, store.InMemory, TicketIndexes> = store.Table(),
  pub targets: Targets = [],
}

pub State is store.Tables

pub const database = saved_state.Database<State>.new()

// This lets a report skip the tickets that were closed before its period.
pub data TicketIndexes { life_ends: store.Index<Int> }

TicketIndexes is store.Indexes<Text, Ticket> {
  fn add_keys(edit self, _id: Text, ticket: Ticket) {
    claim every key: Int {
      @life_ends.has(key) == ((old @life_ends).has(key) or key == life_end(ticket, last_minute))
    }

    stretches = timeline.stretches(ticket, now: last_minute)
    @life_ends.add(stretches[stretches.size - 1].until)
  }
}

// No ticket names an office that has no calendar. The proof of that rule starts from this.
spec fn State.knows_every_office(self) -> Bool {
  every id: Text {
    if @tickets.row(id) is some(ticket) {
      @offices.row(ticket.first_office) is not none and every event in ticket.events {
        if event.action is :handoff(to) { @offices.row(to) is not none }
      }
    }
  }
}

pub proof fn a_new_state_knows_every_office() { claim State {}.knows_every_office() }

pub State is saved_state.Stored {
  fn rules(before: State, after: State, edit tx: Tx) {
    // A new table won't compile until it's listed here.
    State { offices, customers, tickets, targets } = after

    by_manager = offices.all_changes(before.offices, (_, _, _) => tx.role >= manager_role)
      and customers.all_changes(before.customers, (_, _, _) => tx.role >= manager_role)
    kept_by_manager = tx.keeps_rule("only a manager changes a calendar", by_manager)
    proved require kept_by_manager

    targets_by_manager = tx.role >= manager_role or targets == before.targets
    kept_targets = tx.keeps_rule("only a manager changes the targets", targets_by_manager)
    proved require kept_targets

    offices_stay = offices.all_changes(before.offices, (_, _, office) => office is not none)
    kept_offices = tx.keeps_rule("an office is never removed", offices_stay)
    proved require kept_offices

    offices_exist = tickets.all_changes(before.tickets, (_, _, changed) => {
      ticket = changed else return true
      ticket.all_offices(id => offices.has(id))
    })

    tx.guard_rule("only an office with a calendar holds a request", offices_exist)
    if not tx.skips_proof {
      proved require if before.knows_every_office() { offices_exist and after.knows_every_office() }
    }

    history_stays = tickets.all_changes(before.tickets, (_, old_ticket, new_ticket) => {
      earlier = old_ticket else return true
      new_ticket is some(later) and later.continues(earlier)
    })

    kept_history = tx.keeps_rule("what was posted is never removed or rewritten", history_stays)
    proved require kept_history

    tx.guard_rule(
      "there are at most 1,000 offices",
      offices.size() <= max_offices,
      message: "There are too many offices.",
    )
  }
}
