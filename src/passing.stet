// Someone who transfers a caller while their consultation is still ringing passes that ringing on.
// If several transfers would pass on one phone, and some name it, it rings on only for those.
part of switchboard

// How long before a transfer the line that rang a colleague may have hung up.
const early_hangup_seconds = 2

// Ringing that a transfer would pass on, from then on.
data Offer {
  ring: Timed<LegId>,
  line: LegId,     // the sender's line that it was rung from
  is_named: Bool,  // whether the transfer names its phone, or a number that forwarded to it
}

fn Switchboard.offers_of(self, row: TransferRow) -> List<Offer> {
  recently = Span { start: row.at - early_hangup_seconds, end: row.at + 1 }
  var offers = List<Offer>()
  for line in @legs_touching(@leg(row.by).phone, recently) {
    tried = @tried_for(line, Span { start: row.at, end: row.at + 1 })
    targets = tried.map(ring => ring.value).filter(id => @leg(id).phone == row.target)
    named = Set.of(@with_forwards(targets))
    for ring in tried.filter(ring => ring.span.end > row.at) {
      span = Span { start: max(ring.span.start, row.at), end: ring.span.end }
      offers.push(Offer { ring: Timed { ..ring, span }, line, is_named: named.has(ring.value) })
    }
  }

  offers
}

type Passing {
  rows: Map<LegId, List<TransferRow>> = Map(),  // those with offers, by the leg that they moved
  named_for: Map<LegId, LegId> = Map(),  // by rung leg, the oldest leg whose transfer names it
}

fn Switchboard.find_passing(self) -> Passing {
  var found = Passing {}
  for moved, rows in @transfers {
    for row in rows {
      if row.at > @leg(moved).span.end { continue }
      offers = @offers_of(row)
      if not offers.is_empty() { found.rows.get_or_insert(moved, []).push(row) }
      for offer in offers.filter(offer => offer.is_named) {
        edit oldest = found.named_for.get_or_insert(offer.ring.value, moved)
        oldest = min(oldest, moved)
      }
    }
  }

  found
}

fn Switchboard.offers_to(self, id: LegId) -> List<Offer> {
  rows = @passing.rows.get(id) else return []
  rows.flat_map(row => @offers_of(row))
}

// Returns the leg whose transfer takes this ringing instead, if one does.
fn Passing.rival_for(self, offer: Offer) -> LegId? {
  if offer.is_named { none } else { @named_for.get(offer.ring.value) }
}

fn Switchboard.inherited_rings(self, id: LegId) -> List<Timed<LegId>> {
  @offers_to(id).filter(offer => @passing.rival_for(offer) is none).map(offer => offer.ring)
}

// Returns each phone that would have rung on for a leg but for another transfer, with the line that
// rang it and the leg that took it.
pub fn Switchboard.withheld_from(self, id: LegId) -> List<LegId> {
  var found = List<LegId>()
  for offer in @offers_to(id) {
    if @passing.rival_for(offer) is some(rival) {
      found.extend([offer.ring.value, offer.line, rival])
    }
  }

  found
}
