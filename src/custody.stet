// Follows which staff have a caller, from one wait to the next. Those who step out still have them,
// until their leg hangs up, their phone talks with another caller, or the caller is transferred.
import ./handoffs { Handoff }
import ./legs { LegId }
import ./spans { Second, Span, Timed }
import ./switchboard { Switchboard }
import ./waits { Wait }

pub type Custody {
  caller: LegId,
  had_at: Map<LegId, Second> = Map(),  // who may still have them, and from when that's unchecked
  pub readonly holders: List<Timed<List<LegId>>> = [],  // for each wait that took time
  // the legs in each talk that ended someone's having them
  pub readonly called_away: List<LegId> = [],
}

pub fn Custody.new(caller: LegId) -> Custody { Custody { caller } }

// Returns those in the talk before the caller's next wait, and those who still had them when it
// began, oldest first. `sent` has every handoff up to then.
pub fn Custody.begin_wait(
  edit self,
  board: Switchboard,
  wait: Wait,
  sent: [Handoff],
) -> List<LegId> {
  now = wait.span.start
  var holders = copy wait.talkers
  for time in wait.met {
    if board.leg(time.value).span.end > now { @had_at[time.value] = time.span.end }
  }

  for id, since in replace(edit @had_at, Map()) {
    if board.leg(id).span.end <= now or sent.any(handoff => since <= handoff.at <= now) { continue }
    if since < now {
      away = Span { start: since, end: now + 1 }
      if board.first_with_other_caller(board.leg(id).phone, @caller, away) is some(talk) {
        @called_away.extend([talk.line, talk.caller])
        continue
      }

      holders.push(id)
    }

    @had_at[id] = now
  }

  holders.sort()
  if wait.span.seconds() > 0 { @holders.push(Timed { span: wait.span, value: holders }) }
  holders
}
