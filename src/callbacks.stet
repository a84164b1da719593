// Finds the calls that let their callers down, and which of those callers are still owed a call.
import ./calls { Call }
import ./legs { LegId }
import ./numbers { Number }
import ./switchboard { Switchboard }

pub type Reason = stranded(by: LegId) | missed | voicemail | on_hold

pub type Status = owed(Number) | no_number

pub data Letdown { caller: LegId, reason: Reason, status: Status }

// Returns none if the call wasn't let down.
fn reason_for(call: Call) -> Reason? {
  if call.stranding() is some(transfer) { return :stranded(transfer.handoff.by) }

  match call.outcome() {
    :missed => :missed
    :voicemail => :voicemail
    :unfinished => none
    :answered => {
      was_waiting = call.timeline.stretches.last()?.activity is some(:held | :queue(_))
      if call.is_over and was_waiting { :on_hold } else { none }
    }
  }
}

// Returns the calls that were let down, in the order in which they began.
pub fn find(board: Switchboard, all: [Call]) -> List<Letdown> {
  all.filter_map(call => {
    reason = try reason_for(call)
    status: Status = match numbers.parse(board.leg(call.caller).phone) {
      some(number) => :owed(number)
      none => :no_number
    }

    Letdown { caller: call.caller, reason, status }
  })
}
