// Links the legs to each other: who shared a conversation, and which phones rang for whom.
part passing, visits

import ./legs { Leg, LegId, Records, Stay, TransferRow }
import ./rosters { Roster }
import ./spans { Index, Second, Span, Timed }
import ./timeline { Scene, Visit }

pub type Switchboard {
  pub readonly records: Records,
  visitors: Map<Text, Index<LegId>>,  // by conversation
  rings: Map<LegId, Index<LegId>>,  // by the leg that they rang for, until their forwards stop
  forwards: Map<LegId, List<LegId>>,  // the rings that aren't in `rings`, by the leg that forwarded
  placed: Map<Text, Index<LegId>>,  // the rings for staff's legs again, by the phone that waited
  lines: Map<Text, Index<LegId>>,  // staff's legs, by phone
  transfers: Map<LegId, List<TransferRow>>,  // by the leg that they moved
  passing: Passing = Passing {},
}
  claim lists_every_stay(@records, @visitors) and lists_only_stays(@records, @visitors)
  claim lists_transfers(@records, @transfers)

spec fn lists_transfers(records: Records, transfers: Map<LegId, List<TransferRow>>) -> Bool {
  (every leg in records.legs {
    every row in leg.transfers { transfers.get(row.moved) is some(rows) and rows.has(row) }
  })
    and every moved, rows in transfers {
      every row in rows { row.moved == moved and records.has_transfer(row) }
    }
}

fn file_transfers(records: Records) -> Map<LegId, List<TransferRow>> {
  claim lists_transfers(records, result)

  in_order = records.legs.flat_map(leg => leg.transfers).sorted_by(row => row.at)
  prove every row in in_order { records.has_transfer(row) }
  in_order.group_by(row => row.moved)
}

// Lists of legs and their times, on their way to becoming indexes.
type Filing<K: Key + Copy + Owned> { lists: Map<K, List<Timed<LegId>>> = Map() }

fn Filing.add(edit self, key: K, span: Span, leg: LegId) {
  @lists.get_or_insert(key, []).push(Timed { span, value: leg })
}

fn Filing.indexes(self) -> Map<K, Index<LegId>> {
  claim every key, list in @lists {
    result.get(key) is some(index) and is_permutation(index.entries, list)
  }

  claim every key, _ in result { @lists.has(key) }

  Map.of_pairs(@lists.map((key, list) => (key, spans.index(list))))
}

fn look_up<K: Key>(indexes: Map<K, Index<LegId>>, key: K, span: Span) -> List<Timed<LegId>> {
  if indexes.get(key) is some(index) { index.during(span) } else { [] }
}

fn ringing(leg: Leg) -> Span {
  Span { start: leg.span.start, end: leg.picked_up else leg.span.end }
}

// Returns these legs and those that they forwarded to, however many times over, each once.
fn follow_forwards(forwards: Map<LegId, List<LegId>>, take rung: List<LegId>) -> List<LegId> {
  if rung.size == 1 and not forwards.has(rung[0]) { return rung }

  var found = Set<LegId>()
  while rung.pop() is some(id) {
    if found.has(id) { continue }
    found.add(id)
    if forwards.get(id) is some(next) { rung.extend(next) }
  }

  found.keys()
}

pub fn Switchboard.new(take records: Records) -> Switchboard {
  claim identical(result.records, old records)

  visitors = file_visitors(records)
  var lines = Filing<Text> {}, forwards = Map<LegId, List<LegId>>()
  var direct = List<(LegId, LegId)>()
  for id: LegId, leg in records.legs {
    if not leg.is_caller() { lines.add(leg.phone, leg.span, id) }

    :rung(waiter_id) = leg.origin else continue
    if records.legs[waiter_id].forwards_at(leg.span.start) {
      forwards.get_or_insert(waiter_id, []).push(id)
    } else {
      direct.push((waiter_id, id))
    }
  }

  var rings = Filing<LegId> {}, placed = Filing<Text> {}
  for (waiter_id, id) in direct {
    own = ringing(records.legs[id])
    end = follow_forwards(forwards, [id]).map(rung => ringing(records.legs[rung]).end).max()
      else panic("the leg itself is among them")
    rings.add(waiter_id, Span { start: own.start, end }, id)

    waiter = records.legs[waiter_id]
    if not waiter.is_caller() { placed.add(waiter.phone, own, id) }
  }

  transfers = file_transfers(records)
  var board = Switchboard {
    records,
    visitors,
    rings: rings.indexes(),
    forwards,
    placed: placed.indexes(),
    lines: lines.indexes(),
    transfers,
  }

  board.passing = board.find_passing()
  board
}

pub fn Switchboard.leg(self, id: LegId) -> read Leg { @records.legs[id] }

// Returns every leg that was rung for this one, even a busy phone's that ended at once.
pub fn Switchboard.rung_for(self, id: LegId) -> List<LegId> {
  if @rings.get(id) is some(index) { index.entries.map(ring => ring.value) } else { [] }
}

// Returns these legs, and all that they forwarded to.
pub fn Switchboard.with_forwards(self, take rung: List<LegId>) -> List<LegId> {
  follow_forwards(@forwards, rung)
}

// Returns the phones that were being tried for a leg during `span`, and all that they forwarded to,
// even before or after it. They're in the order in which they began.
fn Switchboard.tried_for(self, id: LegId, span: Span) -> List<Timed<LegId>> {
  @with_forwards(look_up(@rings, id, span).map(ring => ring.value))
    .sorted()
    .map(rung => Timed { span: ringing(@leg(rung)), value: rung })
}

// Returns the legs that a member of staff's phone began to ring during `span`, even busy ones.
pub fn Switchboard.rung_by(self, phone: Str, span: Span) -> List<LegId> {
  if @placed.get(phone) is some(index) {
    index.starting_in(span).map(ring => ring.value)
  } else {
    []
  }
}

// Returns the legs that a member of staff's phone had during `span`.
pub fn Switchboard.legs_of(self, phone: Str, span: Span) -> List<LegId> {
  look_up(@lines, phone, span).map(line => line.value)
}

// Returns those, and the legs that hung up in its first second or that took no time.
fn Switchboard.legs_touching(self, phone: Str, span: Span) -> List<LegId> {
  lines = @lines.get(phone) else return []
  older = lines.during(Span { start: span.start - 1, end: span.start })
  (older + lines.starting_in(span)).map(line => line.value)
}

// Returns the seconds at which a phone came to be in a conversation with a caller, even if either
// was put on hold at once.
pub fn Switchboard.meetings(self, caller: LegId, phone: Str) -> List<Second> {
  @leg(caller)
    .conversations_during(@leg(caller).span)
    .flat_map(
      own => @legs_touching(phone, own.span)
        .flat_map(line => @leg(line).conversations_during(own.span))
        .filter(stay => stay.place == own.place)
        .map(stay => max(stay.span.start, own.span.start))
    )
}

// Whether a leg was with anyone from `start` up to `end`. It looks twice as far each time, so that
// a leg with many talks is read only as far as its first.
fn Switchboard.has_talked(self, id: LegId, start: Second, end: Second) -> Bool {
  var reached = start
  while reached < end {
    span = Span { start: reached, end: min(reached + 1 + (reached - start), end) }
    if @first_meeting(id, span, _ => true) is not none { return true }
    reached = span.end
  }

  false
}

// Returns the line that began the ringing of a leg, and the legs from that one to this, which each
// forwarded to the next. There's none for legs that only ring for each other.
fn Switchboard.chain_to(self, id: LegId) -> (LegId, List<LegId>)? {
  var chain = Set<LegId>(), rung = id
  while not chain.has(rung) {
    chain.add(rung)
    :rung(waiter) = @leg(rung).origin else return none
    if not @leg(waiter).forwards_at(@leg(rung).span.start) {
      return (waiter, chain.keys().reversed())
    }

    rung = waiter
  }

  none
}

// Returns the staff's line and the ringing that led to a leg's talk at the end of `before`: the
// leg's own, that of those who forwarded to it, and that of the unanswered phones in the same
// unbroken spell. There's none if it was picked up before that span, or has had a talk since.
pub fn Switchboard.ringing_behind(self, id: LegId, before: Span) -> (LegId, List<Timed<LegId>>)? {
  picked_up = try @leg(id).picked_up
  if picked_up < before.start or @has_talked(id, picked_up, before.end) { return none }

  (line, chain) = try @chain_to(id)
  if @leg(line).is_caller() { return none }

  placed = @rings.get(line) else panic("the line rang the chain's first leg")
  start = @leg(chain[0]).span.start
  var spell = Span { start, end: max(start + 1, picked_up) }
  loop {
    touching = placed.during(Span { start: spell.start - 1, end: spell.start })
    earlier = touching.first_where(ring => ring.span.start >= before.start) else break
    spell.start = earlier.span.start
  }

  unanswered = @with_forwards(placed.starting_in(spell).map(ring => ring.value))
    .filter(rung => @leg(rung).picked_up is none)
  all = Set.of(chain + unanswered).keys().sorted()
  (line, all.map(rung => Timed { span: ringing(@leg(rung)), value: rung }))
}

// Returns the transfers that moved this leg, in order of time.
pub fn Switchboard.transfers_of(self, id: LegId) -> [TransferRow] {
  claim every row in result { row.moved == id and @records.has_transfer(row) }
  claim every leg in @records.legs {
    every row in leg.transfers { row.moved != id or result.has(row) }
  }

  if @transfers.get(id) is some(rows) { rows } else { [] }
}

// Returns the phones that rang for a leg during `span`.
pub fn Switchboard.rings_during(self, id: LegId, span: Span) -> List<Timed<LegId>> {
  (@tried_for(id, span) + @inherited_rings(id)).filter(ring => ring.span.overlaps(span))
}

// Returns what went on around a leg during `span`.
pub fn Switchboard.scene(self, id: LegId, span: Span) -> Scene {
  claim every second in span.start..span.end {
    result.is_with_someone(second) == @records.is_with_someone(id, second)
  }

  stays = @leg(id).stays_during(span)
  visits = @visits_during(stays, span, id)
  Scene { stays, picked_up: @leg(id).picked_up, visits, rings: @rings_during(id, span) }
}
