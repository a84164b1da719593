# Notes

## Rules that must always hold
1. Each caller counts once, in one call with exactly one outcome, however many phones rang. The summary's
   counts add up to the number of calls.
2. A call is answered exactly when the caller got to talk with someone. Staff consulting each other never
   counts as talking to the caller.
3. Ringing, menu, hold and talk seconds add up to the caller's time.
4. A caller who is transferred and never talks with anyone again is reported as stranded. A caller who did
   reach someone never is, and nor is one who, with no transfer row, is only on hold while staff still have
   them.
5. A log that makes no sense is refused with the line at fault. It never yields a report.
6. A consultation that belongs to a caller's transfer, by README.md's rule, is shown in that call alone, and
   named in that transfer. Who gets one never changes any caller's seconds, outcome or stranding.
7. Every call that the ordinary report shows as missed, voicemail or stranded is let down. Each let-down call
   has exactly one status, the four counts add up to the total, and each uncleared call is listed exactly once.
8. Nobody drops off the list of callbacks unless their number really talked with someone, on a leg that began
   once that call had ended.
9. A call is a misdial only with `--misdial`, which changes no call's seconds or legs. No misdial is let down.

## Other rules that a user would notice
These are the rules that neither SPEC.md nor README.md gives.

### Reading the log
- Rows are ordered to the microsecond, and anything finer is dropped. Once times are cut to whole seconds, what
  begins and ends within one didn't happen, so a phone that's picked up and dropped in it answers no call.
- A header is refused if two columns have the same name, even columns that are otherwise ignored.
- A log is refused if a leg begins twice, has a row before its start or after its hangup, or names another leg
  that isn't there. If it has one start and rows before it, the earliest of those is the line at fault, even a
  hangup. If it has two starts, it's refused for the second, or for a row after a hangup if that comes first.
- A leg with no first row is taken to be staff, and is shown as "leg NAME". A leg with no hangup lasts to the
  end of the log, within README.md's limit of a day, and such a caller is left out of the summary's seconds.
  The summary counts each kind in a note.
- A leg that's on hold in one place and then enters another has gone straight there, so a late `leave` is
  allowed for. It hasn't if it left the first place, or made a transfer, in between.

### Calls and ringing
- A caller is someone who calls in from outside. Calls that staff place themselves are followed when they are
  consultations or tries, and otherwise aren't reported.
- The report says "with another caller" for talk between outside callers, and never says who ended a call.
- A phone that's rung for a leg which was itself rung, and has had no join row yet, was forwarded to. It rings
  for whoever that leg was rung for, and belongs to their call.
- Ringing is passed on at a transfer even from a line that began and hung up within one second. A transfer
  names a phone only if its target is spelt the same.

### Transfers with a row
- A transfer that's logged after the caller hung up is ignored, and takes ringing from nobody. One in the same
  second strands them.
- If the caller is with only the sender, on any of their lines, for up to two seconds after a transfer, the
  transfer is dated from when that ends. After any longer, or if it rings back and the sender picks up, they
  are "back with" the sender.
- Of two transfers in one second, the one by the newer leg is taken to be the last.
- A transfer row during a wait, or during the talk that ends it, stands for that wait's handoff, so no second
  one is listed.

### Transfers with no row
- Only staff can let go of a caller. After a talk with other callers alone, nothing is inferred unless someone
  who stepped out still has the caller, and even then not from their being sent elsewhere.
- The one who is named is the last to hang up of all who had the caller. If the caller was sent elsewhere, it's
  the last of those in the last talk, unless they had all hung up on the held caller by then. Of those who
  stayed until the call ended, it's the one whose leg began first.
- A caller who holds while the staff's leg stays up hasn't been let go, even if other phones ring for them or
  the agent has gone on to other callers. Nor has one who is left in a menu, since a survey looks the same.
- A phone that has been ringing for the caller since before staff last came on the line doesn't show that they
  were sent elsewhere, since its hangup may just be late or lost. Coming back from a hold isn't coming on the
  line.
- Someone who stepped out no longer has the caller if they hang up, or talk with another caller, in the very
  second that the wait begins.

### Consultations
- A phone's next transfer is the first in a later second than the talk began in. Those of one second go by
  their legs, oldest first, and then by row. If two phones talk and then each transfer a caller, so that the
  talk meets the rule twice, the earlier transfer takes it, and the later one reads "without consulting".
- A phone picks a caller up when it answers a ring for them or is in a conversation with them. That has to be
  in an earlier second than the talk began in.
- A talk ends, and another begins, when anyone joins or leaves it. It's shown up to the transfer, and whatever
  is left of it is still no other caller's.
- The ringing that led to a talk is the colleague's, if this is that leg's first talk, with the numbers that
  forwarded to it and the unanswered phones in the same unbroken spell. If the colleague placed the call, the
  ringing of the sender's phone is shown in no call.
- Seconds before the pickup, or in which the phone was also talking with the caller, are left out of a talk or
  a ring, unless that would leave none.
- What someone who stepped out does while the caller is still talking with others isn't shown, and brings no
  legs, unless it belongs to a transfer.

### Callbacks
- When a try is picked up, any leg that didn't call in is staff, unless it has the try's own number, since the
  log can't tell a colleague's phone from an outside one. So two callers who are both rung back and put
  together clear each other's calls, but two lines to one number don't.
- A space in a number is the plain ASCII one. A tab or a no-break space makes it a name.
- A try that's forwarded to another number clears nothing when that one picks up. If it's forwarded to the
  same number, each leg is a try.
- A try's staff phone is that of the line that began the ringing, before any forwards. Of tries in one second,
  the latest is the last in the order of legs.
- Counts have commas, except in the CSV.
