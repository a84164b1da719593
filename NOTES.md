# Notes

## Open questions about the spec
- **Who is named when a caller is sent elsewhere with no transfer row, while someone who stepped out still
  has them?** The ticket says both that the last to hang up is named, and that being sent elsewhere is
  reported as before. So it's someone in the last talk, and nothing is inferred if that was with other
  callers alone. But if those in the last talk had already hung up on the held caller, it's the last to
  hang up of all who had them.

## Rules that must always hold
1. Each caller counts once. A call that rings five phones and is answered on one is one answered
   call.
2. A call is answered exactly when the caller got to talk with someone.
3. Ringing, menu, hold and talk seconds add up to the caller's time.
4. Staff consulting each other never counts as talking to the caller.
5. A caller who is transferred and never talks with anyone again is reported as stranded, and a
   caller who did reach someone never is.
6. A log that makes no sense is refused with the line at fault. It never yields a report.
7. A consultation that belongs to a caller's transfer, by README.md's rule, is shown in that call
   alone, and named in that transfer.
8. Who gets a consultation never changes any caller's seconds, outcome or stranding.
9. Every let-down call has exactly one status, the four counts add up to the total, and each uncleared
   call is listed exactly once.
10. Nobody drops off the list of callbacks unless their number really talked with someone, on a leg
    that began once that call had ended. A misdial was never on the list.
11. Every call that the ordinary report shows as missed, voicemail or stranded is let down.
12. Every call has exactly one outcome, and the summary's counts add up to the number of calls.
13. `--misdial` changes no call's seconds or legs. Without it, no call is a misdial.
14. No misdial is ever let down.
15. With no transfer row, a caller who is only on hold isn't stranded while staff still have them.

## Other rules that a user would notice
- The command reads only the plain CSV of leg events that README.md describes. A real system's export
  has to be converted to it first.
- A caller is someone who calls in from outside. Calls that staff place themselves are followed when
  they are consultations, and otherwise aren't reported.
- Talking with another outside caller is talk, even if the two were put together by mistake. The report
  shows "with another caller".
- A transfer that ends in voicemail or a menu is a stranding, even a deliberate one. The report says
  where the caller ended up.
- Every phone that was rung on a caller's account is one of their call's legs. So a colleague who's rung
  during a talk counts, unless that led to a consultation that belongs to another caller's transfer.
- Times are cut to whole seconds, and what begins and ends within one second didn't happen. A phone
  that's picked up and dropped in the same second doesn't answer the call.
- With no transfer row, a caller who hangs up on hold while the staff's leg stays up isn't stranded,
  even if other phones ring for them or the agent has gone on to other callers. Nor is one who is left
  in silence or a menu, since an ordinary call or a survey looks the same.
- A phone that has been ringing for the caller since before staff last came on the line doesn't show
  that they were sent elsewhere, since its hangup may just be late or lost. Coming back from a hold
  isn't coming on the line.
- A transfer that rings back and is picked up by its sender doesn't strand the caller.
- A transfer that's logged after the caller hung up is ignored. One in the same second strands them.
- If the caller is with only the sender, on any of their lines, for up to two seconds after a
  transfer, the transfer is dated from when that ends. After any longer, they are "back with" the sender.
- Of two transfers in one second, the one by the newer leg is taken to be the last.
- A transfer row during a wait, or during the talk that ends it, stands for that wait's handoff, so
  no second one is listed.
- Only staff can let go of a caller with no transfer row. Nothing is inferred from what follows a
  talk with other callers alone, unless someone who stepped out still has the caller.
- Someone who stepped out no longer has the caller if they hang up, or talk with another caller, in the
  very second that the wait begins. What they do while the caller is still talking with others isn't
  shown, and brings no legs, unless it belongs to a transfer.
- If several staff let go of a caller with no transfer row, the last to hang up is named. Of those
  who stayed until the call ended, it's the one whose leg began first.
- Ringing is passed on at a transfer even from a line that began and hung up within one second.
- A transfer names a phone only if its target is spelt the same. One that's ignored, since its caller had
  hung up, takes ringing from nobody.
- A phone that's rung for a leg which was itself rung, and has had no join row yet, was
  forwarded to. It rings for whoever that leg was rung for, and belongs to their call.
- In the consultation rule:
  - A transfer is any that the report lists, with or without a row. The next is the first in a later
    second than the talk began in. Those of one second go by their legs, oldest first, and then by row.
  - If two phones talk and then each transfer a caller, so that the talk meets the rule twice, the
    earlier transfer takes it. The later one reads "without consulting".
  - A phone picks a caller up when it answers a ring for them or is in a conversation with them. That
    has to be in an earlier second than the talk began in.
  - A talk ends, and another begins, when anyone joins or leaves it. It's shown up to the transfer, and
    whatever is left of it is still no other caller's.
  - The ringing that led to a talk is the colleague's, if this is that leg's first talk, with the
    numbers that forwarded to it and the unanswered phones in the same unbroken spell. If the colleague
    placed the call, the ringing of the sender's phone is shown in no call.
  - Seconds before the pickup, or in which the phone was also talking with the caller, are left out of
    a talk or a ring, unless that would leave none.
- A leg with no first row is taken to be staff, and is shown as "leg NAME". A leg with no hangup
  lasts to the end of the log, but no more than a day past its last row, and such a caller is left out
  of the summary's seconds. The summary counts each kind in a note.
- Within its day, a leg whose hangup was lost can hide missed and stranded callers where conversation
  names are reused. Those calls are marked as in doubt.
- A log is refused if a leg begins twice, has a row before its start or after its hangup, or names
  another leg that isn't there. If it has one start and rows before it, the earliest of those is the
  line at fault, even a hangup. If it has two starts, it's refused for the second, or for a row after a
  hangup if that comes first.
- A header is refused if two columns have the same name, even columns that are otherwise ignored.
- Rows are ordered to the microsecond. Anything finer is dropped.
- A leg that's on hold in one place and then enters another has gone straight there, so a late `leave`
  is allowed for. It hasn't if it left the first place, or made a transfer, in between.
- The log doesn't say who ended a call, so the report doesn't either.
- With `--misdial N`, a call can be a misdial even if it's in doubt, or ended on hold or in a queue. A
  short call with talk is like any answered call: it can clear an earlier call, or be let down itself.
- With `--callbacks`:
  - When a try is picked up, any leg that didn't call in is staff, unless it has the try's own number,
    since the log can't tell a colleague's phone from an outside one. So two callers who are both rung
    back and put together clear each other's calls, but two lines to one number don't.
  - A space in a number is the plain ASCII one. A tab or a no-break space makes it a name.
  - A try that's forwarded to another number clears nothing when that one picks up. If it's forwarded
    to the same number, each leg is a try.
  - A try's staff phone is that of the line that began the ringing, before any forwards. Of tries in
    one second, the latest is the last in the order of legs.
  - Counts have commas, as in the summary, except in the CSV.
