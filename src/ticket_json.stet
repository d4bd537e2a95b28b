// A support request as the API shows it.
import error
import json { Json }
import ./ids { Id }
import ./instants { Instant }
import ./ticket { Action, Event }

pub type Kind = customer_message | reply | acknowledgment | handoff | closing | reopening

pub data EventJson is Json { at: Instant, kind: Kind, to: Id? }

pub fn EventJson.event(self) -> Event {
  if @to is not none and @kind is not :handoff {
    fail error.with_field(error.bad_request("Only a handoff has `to`."), "to")
  }

  action: Action = match @kind {
    :customer_message => :customer_message
    :reply => :reply
    :acknowledgment => :acknowledgment
    :handoff => :handoff(error.check_field("to", @to, "is needed for a handoff"))
    :closing => :closing
    :reopening => :reopening
  }

  Event { at: @at, action }
}
