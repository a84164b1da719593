# Notes

## Open questions about the spec
- **Whose is a talk that meets the consultation rule twice?** Say 201 and 305 each hold a caller,
  speak privately, and then transfer their callers to each other. The rule gives the talk to both
  callers, but it may be shown in only one call. The earlier transfer takes it, and the later one reads
  "without consulting".
- **Which phone system?** The spec names none, so the command reads a plain CSV of leg events that
  README.md describes. A real system's export has to be converted to it first.
- **When does a leg with no hangup end?** A lost hangup looks just like an agent who's still on the
  line when the log is exported. The leg is given a day past its last row, and the calls that it meets
  are marked as in doubt. So where conversation names are reused, one lost row can still hide that
  day's missed and stranded callers. Ending the leg sooner would report such an agent's calls as missed.
- **Is a caller stranded if staff walk away with no transfer row?** Not if they're left in silence, or
  on hold while the staff's leg stays up. That's so even if other phones ring for them on hold, or an
  all-day agent goes on to other callers. A limit on the wait could catch these, but the spec has none.
- **How long may the sender's other line take to clear?** Two seconds. If it takes three, the caller
  is "back with" the sender, and isn't stranded by the silence that follows.
- **Who is a caller?** Only someone who calls in from outside. Calls that staff place themselves
  are followed when they are consultations, and otherwise aren't reported.
- **Is a transfer that ends in voicemail or a menu a stranding?** It is counted as one, because the
  caller never reached a person again. The report says where they ended up, so a deliberate
  transfer to a mailbox or a survey can be told apart by eye.
- **Is talking with another outside caller talk?** It is, as in a dial-in conference. So two callers
  who are put together by mistake count as answered, and the report shows "with another caller".
- **Which legs explain the missed calls?** The spec doesn't say which legs belong to a call. README.md
  does, and counts every phone that was rung on the caller's account. So a colleague who's rung during
  a talk counts, even if it was about something else.

## Rules that must always hold
1. Each caller counts once. A call that rings five phones and is answered on one is one answered
   call.
2. A call is answered exactly when the caller got to talk with someone.
3. Ringing, menu, hold and talk seconds add up to the caller's time.
4. Staff consulting each other never counts as talking to the caller.
5. A caller who is transferred and never talks with anyone again is reported as stranded, and a
   caller who did reach someone never is.
6. A log that makes no sense is refused with the line at fault. It never yields a report.
7. A consultation that belongs to a caller's transfer, by README.md's rule, is shown in that call
   alone, and named in that transfer.
8. Who gets a consultation never changes any caller's seconds, outcome or stranding.

## Other rules that a user would notice
- Times are cut to whole seconds, and what begins and ends within one second didn't happen. A phone
  that's picked up and dropped in the same second doesn't answer the call.
- A caller who hangs up on hold while the staff are still on the line isn't stranded. Nor is one who
  is left in silence or a menu with no transfer row, since an ordinary call or a survey looks the same.
- A phone that has been ringing for the caller since before staff last came on the line doesn't show
  that they were sent elsewhere, since its hangup may just be late or lost. Coming back from a hold
  isn't coming on the line.
- A transfer that rings back and is picked up by its sender doesn't strand the caller.
- A transfer that's logged after the caller hung up is ignored. One in the same second strands them.
- If the caller is with only the sender, on any of their lines, for up to two seconds after a
  transfer, the transfer is dated from when that ends.
- Of two transfers in one second, the one by the newer leg is taken to be the last.
- A transfer row during a wait, or during the talk that ends it, stands for that wait's handoff, so
  no second one is listed.
- Only staff can let go of a caller with no transfer row. Nothing is inferred from what follows a
  talk with other callers alone.
- If several staff let go of a caller with no transfer row, the last to hang up is named. Of those
  who stayed until the call ended, it's the one whose leg began first.
- Ringing is passed on at a transfer even from a line that began and hung up within one second.
- A phone that's rung for a leg which was itself rung, and has had no join row yet, was
  forwarded to. It rings for whoever that leg was rung for, and belongs to their call.
- In the consultation rule:
  - A transfer is any that the report lists, with or without a row. The next is the first in a later
    second than the talk began in. Those of one second go by their legs, oldest first, and then by row.
  - A phone picks a caller up when it answers a ring for them or is in a conversation with them. That
    has to be in an earlier second than the talk began in.
  - A talk ends, and another begins, when anyone joins or leaves it. It's shown up to the transfer, and
    whatever is left of it is still no other caller's.
  - The ringing that led to a talk is the colleague's, if this is that leg's first talk, with the
    numbers that forwarded to it and the unanswered phones in the same unbroken spell. If the colleague
    placed the call, the ringing of the sender's phone is shown in no call.
  - Seconds before the pickup, or in which the phone was also talking with the caller, are left out of
    a talk or a ring, unless that would leave none.
- A leg with no first row is taken to be staff, and is shown as "leg NAME". A leg with no hangup
  lasts to the end of the log, but no more than a day past its last row, and such a caller is left out
  of the summary's seconds. The summary counts each kind in a note.
- A log is refused if a leg begins twice, has a row before its start or after its hangup, or names
  another leg that isn't there.
- A header is refused if two columns have the same name, even columns that are otherwise ignored.
- Rows are ordered to the microsecond. Anything finer is dropped.
- A leg that's on hold in one place and then enters another has gone straight there, so a late `leave`
  is allowed for. It hasn't if it left the first place, or made a transfer, in between.
- The log doesn't say who ended a call, so the report doesn't either.
