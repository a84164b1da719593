// Links the legs to each other: who shared a conversation, and which phones rang for whom.
part passing, visits

import ./legs { Leg, LegId, Records, Stay, TransferRow }
import ./rosters { Roster }
import ./spans { Index, Second, Span, Timed }
import ./timeline { Scene, Visit }

// A leg is rung either directly, for a leg that's waiting, or as a forward of one that's ringing
// itself, as when a group's number rings its phones (Leg.forwards_at).
pub type Switchboard {
  pub readonly records: Records,
  visitors: Map<Text, Index<LegId>>,  // who was in each conversation
  lines: Map<Text, Index<LegId>>,     // the legs of each member of staff's phone

  // The legs that were rung directly for each leg. An entry lasts until that leg and all of its
  // forwards have stopped ringing.
  rings_for_leg: Map<LegId, Index<LegId>>,

  // The legs that were rung directly for any line of each member of staff's phone. An entry lasts
  // while that leg itself rings.
  rings_by_phone: Map<Text, Index<LegId>>,

  forwards: Map<LegId, List<LegId>>,         // the legs that each leg forwarded to
  transfers: Map<LegId, List<TransferRow>>,  // the transfers that moved each leg
  passing: Passing = Passing {},
}
  claim lists_every_stay(@records, @visitors) and lists_only_stays(@records, @visitors)
  claim lists_transfers(@records, @transfers)

spec fn lists_transfers(records: Records, transfers: Map<LegId, List<TransferRow>>) -> Bool {
  (every leg in records.legs {
    every row in leg.transfers { transfers.get(row.moved) is some(rows) and rows.has(row) }
  })
    and every moved, rows in transfers {
      every row in rows { row.moved == moved and records.has_transfer(row) }
    }
}

fn file_transfers(records: Records) -> Map<LegId, List<TransferRow>> {
  claim lists_transfers(records, result)

  in_order = records.legs.flat_map(leg => leg.transfers).sorted_by(row => row.at)
  prove every row in in_order { records.has_transfer(row) }
  in_order.group_by(row => row.moved)
}

// Lists of legs and their times, on their way to becoming indexes.
type Filing<K: Key + Copy + Owned> { lists: Map<K, List<Timed<LegId>>> = Map() }

fn Filing.add(edit self, key: K, span: Span, leg: LegId) {
  @lists.get_or_insert(key, []).push(Timed { span, value: leg })
}

fn Filing.indexes(self) -> Map<K, Index<LegId>> {
  claim every key, list in @lists {
    result.get(key) is some(index) and is_permutation(index.entries, list)
  }

  claim every key, _ in result { @lists.has(key) }

  Map.of_pairs(@lists.map((key, list) => (key, spans.index(list))))
}

fn look_up<K: Key>(indexes: Map<K, Index<LegId>>, key: K, span: Span) -> List<Timed<LegId>> {
  if indexes.get(key) is some(index) { index.during(span) } else { [] }
}

// Returns these legs and those that they forwarded to, however many times over, each once.
fn follow_forwards(forwards: Map<LegId, List<LegId>>, take rung: List<LegId>) -> List<LegId> {
  // This is only for speed. It's called for every phone that rings, and few forward, so it pays to
  // skip the Set.
  if rung.size == 1 and not forwards.has(rung[0]) { return rung }

  var found = Set<LegId>()
  while rung.pop() is some(id) {
    if found.has(id) { continue }
    found.add(id)
    if forwards.get(id) is some(next) { rung.extend(next) }
  }

  found.keys()
}

pub fn Switchboard.new(take records: Records) -> Switchboard {
  claim identical(result.records, old records)

  visitors = file_visitors(records)
  var lines = Filing<Text> {}, forwards = Map<LegId, List<LegId>>()
  var direct = List<(LegId, LegId)>()
  for id: LegId, leg in records.legs {
    if not leg.is_caller() { lines.add(leg.phone, leg.span, id) }

    :rung(waiter_id) = leg.origin else continue
    if records.legs[waiter_id].forwards_at(leg.span.start) {
      forwards.get_or_insert(waiter_id, []).push(id)
    } else {
      direct.push((waiter_id, id))
    }
  }

  var for_leg = Filing<LegId> {}, by_phone = Filing<Text> {}
  for (waiter_id, id) in direct {
    own = records.legs[id].ringing()
    end = follow_forwards(forwards, [id]).map(rung => records.legs[rung].ringing().end).max()
      else panic("the leg itself is among them")
    for_leg.add(waiter_id, Span { start: own.start, end }, id)

    waiter = records.legs[waiter_id]
    if not waiter.is_caller() { by_phone.add(waiter.phone, own, id) }
  }

  transfers = file_transfers(records)
  var board = Switchboard {
    records,
    visitors,
    lines: lines.indexes(),
    rings_for_leg: for_leg.indexes(),
    rings_by_phone: by_phone.indexes(),
    forwards,
    transfers,
  }

  board.passing = board.find_passing()
  board
}

pub fn Switchboard.leg(self, id: LegId) -> read Leg { @records.legs[id] }

// Returns the legs that were rung directly for this one, if any were, each until its forwards
// stopped.
pub fn Switchboard.direct_rings(self, id: LegId) -> read Index<LegId>? { @rings_for_leg.get(id) }

// Returns every leg that was rung for this one, even a busy phone's that ended at once.
pub fn Switchboard.rung_for(self, id: LegId) -> List<LegId> {
  if @rings_for_leg.get(id) is some(index) { index.entries.map(ring => ring.value) } else { [] }
}

// Returns these legs, and all that they forwarded to.
pub fn Switchboard.with_forwards(self, take rung: List<LegId>) -> List<LegId> {
  follow_forwards(@forwards, rung)
}

// Returns the phones that were being tried for a leg during `span`, and all that they forwarded to,
// even before or after it. They're in the order in which they began.
fn Switchboard.tried_for(self, id: LegId, span: Span) -> List<Timed<LegId>> {
  @with_forwards(look_up(@rings_for_leg, id, span).map(ring => ring.value))
    .sorted()
    .map(rung => Timed { span: @leg(rung).ringing(), value: rung })
}

// Returns the legs that a member of staff's phone began to ring during `span`, even busy ones.
pub fn Switchboard.rung_by(self, phone: Str, span: Span) -> List<LegId> {
  if @rings_by_phone.get(phone) is some(index) {
    index.starting_in(span).map(ring => ring.value)
  } else {
    []
  }
}

// Returns the legs that a member of staff's phone had during `span`.
pub fn Switchboard.legs_of(self, phone: Str, span: Span) -> List<LegId> {
  look_up(@lines, phone, span).map(line => line.value)
}

// Returns those, and the legs that hung up in its first second or that took no time.
pub fn Switchboard.legs_touching(self, phone: Str, span: Span) -> List<LegId> {
  lines = @lines.get(phone) else return []
  older = lines.during(Span { start: span.start - 1, end: span.start })
  (older + lines.starting_in(span)).map(line => line.value)
}

// Returns the transfers that moved this leg, in order of time.
pub fn Switchboard.transfers_of(self, id: LegId) -> [TransferRow] {
  claim every row in result { row.moved == id and @records.has_transfer(row) }
  claim every leg in @records.legs {
    every row in leg.transfers { row.moved != id or result.has(row) }
  }

  if @transfers.get(id) is some(rows) { rows } else { [] }
}

// Returns the phones that rang for a leg during `span`.
pub fn Switchboard.rings_during(self, id: LegId, span: Span) -> List<Timed<LegId>> {
  (@tried_for(id, span) + @inherited_rings(id)).filter(ring => ring.span.overlaps(span))
}

// Returns what went on around a leg during `span`.
pub fn Switchboard.scene(self, id: LegId, span: Span) -> Scene {
  claim every second in span.start..span.end {
    result.is_with_someone(second) == @records.is_with_someone(id, second)
  }

  stays = @leg(id).stays_during(span)
  visits = @visits_during(stays, span, id)
  Scene { stays, picked_up: @leg(id).picked_up, visits, rings: @rings_during(id, span) }
}
