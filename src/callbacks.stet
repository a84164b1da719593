// Finds the calls that let their callers down, and which of those callers are still owed a call.
import ./calls { Call }
import ./legs { LegId, Records }
import ./numbers { Number }
import ./spans { Second }
import ./switchboard { Switchboard }
import ./tries { Try }

pub type Reason = stranded(by: LegId) | missed | voicemail | on_hold

pub type Way = got_through | rung_back

// A leg on which a number talked with someone, and when that leg began.
pub data Contact { way: Way, leg: LegId, number: Number, start: Second }

pub type Status = owed(Number) | cleared(Contact) | no_number

// A status without its details, and how the summary words it.
pub table Standing | phrase: Str {
  owed             | "owed"
  got_through      | "got through"
  rung_back        | "rung back"
  no_number        | "with no number"
}

pub fn Status.standing(self) -> Standing {
  match self {
    :owed(_) => :owed
    :cleared(contact) => if contact.way is :got_through { :got_through } else { :rung_back }
    :no_number => :no_number
  }
}

pub data Letdown {
  caller: LegId,
  reason: Reason,
  status: Status,
  tries: Int = 0,  // its own, from its end until whatever cleared it
  last_try: Try? = none,
}

pub fn count(letdowns: [Letdown], standing: Standing) -> Int {
  letdowns.count(letdown => letdown.status.standing() == standing)
}

// The four counts add up to the total.
pub proof fn counts_add_up(letdowns: [Letdown]) {
  claim count(letdowns, :owed)
      + count(letdowns, :got_through)
      + count(letdowns, :rung_back)
      + count(letdowns, :no_number)
    == letdowns.size
}

spec fn is_let_down(call: Call) -> Bool {
  call.stranding() is not none
    or call.outcome() is :missed | :voicemail
    or (call.is_over
      and call.outcome() != :misdial
      and call.timeline.stretches.last() is some(last)
      and last.activity is :held | :queue(_))
}

// Returns none if the call wasn't let down.
fn reason_for(call: Call) -> Reason? {
  claim (result is not none) == is_let_down(call)

  // No misdial is ever let down.
  claim call.outcome() != :misdial or result is none

  if call.stranding() is some(transfer) { return :stranded(transfer.handoff.by) }

  match call.outcome() {
    :missed => :missed
    :voicemail => :voicemail
    :misdial | :unfinished => none
    :answered => {
      was_waiting = call.timeline.stretches.last()?.activity is some(:held | :queue(_))
      if call.is_over and was_waiting { :on_hold } else { none }
    }
  }
}

// That leg has that number and start, and really talked with someone.
spec fn is_real(records: Records, contact: Contact) -> Bool {
  records.legs.get(Int(contact.leg)) is some(leg)
    and numbers.parse(leg.phone) == contact.number
    and leg.span.start == contact.start
    and records.has_talked(contact.leg)
}

// A caller is cleared only by a talk with their own number, on a leg that began once their call had
// ended. Otherwise they're owed a call on that number, or have none.
spec fn is_status_safe(records: Records, letdown: Letdown) -> Bool {
  records.legs.get(Int(letdown.caller)) is some(caller) and match letdown.status {
    :cleared(contact) => is_real(records, contact)
      and numbers.parse(caller.phone) == contact.number
      and caller.span.end <= contact.start
    :owed(number) => numbers.parse(caller.phone) == number
    :no_number => numbers.parse(caller.phone) is none
  }
}

fn got_through(board: Switchboard, call: Call) -> Contact? {
  claim if calls.is_answer_right(board.records, call) and result is some(contact) {
    is_real(board.records, contact)
  }

  is_served = call.outcome() == :answered and call.is_over and reason_for(call) is none
  if not is_served or not call.doubts.is_empty() { return none }

  leg = board.leg(call.caller)
  number = try numbers.parse(leg.phone)
  Contact { way: :got_through, leg: call.caller, number, start: leg.span.start }
}

fn rung_back(board: Switchboard, attempt: Try) -> Contact? {
  claim if attempt.is_true_to(board.records) and result is some(contact) {
    is_real(board.records, contact)
  }

  if not attempt.did_talk { return none }
  Contact {
    way: :rung_back,
    leg: attempt.leg,
    number: attempt.number,
    start: board.leg(attempt.leg).span.start,
  }
}

// Each number's contacts and tries, in order of their start. They're searched and not read through,
// since one number may have made every call.
data History { contacts: Map<Number, List<Contact>>, tries: Map<Number, List<Try>> }

spec fn History.is_true_to(self, records: Records) -> Bool {
  every number, contacts in @contacts {
    every contact in contacts { contact.number == number and is_real(records, contact) }
  }
}

fn history_of(board: Switchboard, all: [Call]) -> History {
  proved require every call in all { calls.is_answer_right(board.records, call) }
  claim result.is_true_to(board.records)

  tried = tries.find(board)
  var contacts = all.filter_map(call => got_through(board, call))
    + tried.filter_map(attempt => rung_back(board, attempt))

  // The sort is stable, so within a second the calls come first, and each kind keeps its order.
  contacts.sort_by(contact => contact.start)
  History {
    contacts: contacts.group_by(contact => contact.number),
    tries: tried.group_by(attempt => attempt.number),
  }
}

fn History.first_contact(self, number: Number, from: Second) -> Contact? {
  contacts = try @contacts.get(number)
  contacts.get(contacts.partition_point(contact => contact.start < from))
}

// Returns the tries that began from one second up to, but not including, another.
fn History.tries_between(
  self,
  board: Switchboard,
  number: Number,
  from: Second,
  until: Second?,
) -> [Try] {
  tried = @tries.get(number) else return []
  rest = tried[tried.partition_point(attempt => board.leg(attempt.leg).span.start < from)..]
  end = until else return rest
  rest[..rest.partition_point(attempt => board.leg(attempt.leg).span.start < end)]
}

fn History.follow_up(self, board: Switchboard, caller: LegId, reason: Reason) -> Letdown {
  claim result.caller == caller
  claim if @is_true_to(board.records) { is_status_safe(board.records, result) }

  leg = board.leg(caller)
  number = numbers.parse(leg.phone) else return Letdown { caller, reason, status: :no_number }
  contact = @first_contact(number, leg.span.end)
  own = @tries_between(board, number, leg.span.end, contact?.start)
  status: Status = if contact is some(first) { :cleared(first) } else { :owed(number) }
  Letdown { caller, reason, status, tries: own.size, last_try: own.last() }
}

// Returns the calls that were let down, in the order in which they began.
pub fn find(board: Switchboard, all: [Call]) -> List<Letdown> {
  proved require every call in all { calls.is_answer_right(board.records, call) }

  // Each call that was let down is here once, and no other is.
  claim result.map(letdown => letdown.caller)
    == all.filter(call => is_let_down(call)).map(call => call.caller)

  // Nobody drops off the list unless their number really talked with someone afterwards.
  claim every letdown in result { is_status_safe(board.records, letdown) }

  history = history_of(board, all)
  all.filter_map(call => history.follow_up(board, call.caller, try reason_for(call)))
}
