// Someone who transfers a caller while their consultation is still ringing passes that ringing on.
// If several transfers would pass on one phone, and some name it, it rings on only for those.
part of switchboard

// How long before a transfer the line that rang a colleague may have hung up.
const early_hangup_seconds = 2

// Ringing that a transfer would pass on, from then on.
data Offer {
  ring: Timed<LegId>,
  line: LegId,     // the sender's line that it was rung from
  is_named: Bool,  // whether the transfer names its phone, or a number that forwarded to it
}

fn Switchboard.offers_of(self, row: TransferRow) -> List<Offer> {
  recently = Span { start: row.at - early_hangup_seconds, end: row.at + 1 }
  var offers = List<Offer>()
  for line in @legs_touching(@leg(row.by).phone, recently) {
    tried = @tried_for(line, Span { start: row.at, end: row.at + 1 })
    targets = tried.map(ring => ring.value).filter(id => @leg(id).phone == row.target)
    named = Set.of(@with_forwards(targets))
    for ring in tried.filter(ring => ring.span.end > row.at) {
      span = Span { start: max(ring.span.start, row.at), end: ring.span.end }
      offers.push(Offer { ring: Timed { ..ring, span }, line, is_named: named.has(ring.value) })
    }
  }

  offers
}

// A phone that would have rung on for a leg, but that another leg's transfer named. Only
// calls.doubts reads these, since a lost hangup on any of the three legs can make one up.
pub data Withheld {
  rung: LegId,
  line: LegId,   // the sender's line that it was rung from
  rival: LegId,  // the oldest leg whose transfer names it
}

// What became of the offers, by the leg that their transfers moved.
type Passing {
  inherited: Map<LegId, List<Timed<LegId>>> = Map(),
  withheld: Map<LegId, List<Withheld>> = Map(),
}

fn Switchboard.find_passing(self) -> Passing {
  var offered = Map<LegId, List<Offer>>()
  var named_for = Map<LegId, LegId>()  // by rung leg, the oldest leg whose transfer names it
  for moved, rows in @transfers {
    offers = rows.filter(row => row.at <= @leg(moved).span.end).flat_map(row => @offers_of(row))
    for offer in offers.filter(offer => offer.is_named) {
      edit oldest = named_for.get_or_insert(offer.ring.value, moved)
      oldest = min(oldest, moved)
    }

    if not offers.is_empty() { offered[moved] = offers }
  }

  var found = Passing {}
  for moved, offers in take offered {
    for offer in offers {
      rung = offer.ring.value
      if not offer.is_named and named_for.get(rung) is some(rival) {
        found.withheld.get_or_insert(moved, []).push(Withheld { rung, line: offer.line, rival })
      } else {
        found.inherited.get_or_insert(moved, []).push(offer.ring)
      }
    }
  }

  found
}

// Returns the phones that rang on for a leg after it was transferred.
fn Switchboard.inherited_rings(self, id: LegId) -> [Timed<LegId>] {
  if @passing.inherited.get(id) is some(rings) { rings } else { [] }
}

pub fn Switchboard.withheld_from(self, id: LegId) -> [Withheld] {
  if @passing.withheld.get(id) is some(withheld) { withheld } else { [] }
}
