# Reviews

## 2027-01-07, of commit 60270bf
Two bugs. Neither changes a caller's seconds, outcome or stranding.

### What was tried
- The 23 given cases, and about 40 logs written by hand: conferences, parking, late transfer rows, two
  callers on one phone, tries and misdials.
- 40,000 random logs, in five modes, against a separate second-by-second model of talk, misdials and
  who is let down, and again with their rows newest first. There was no panic and no difference.
- 30,000 more with a hangup removed. No call's outcome, talk, ringing or transfers changed without a
  mark on that call.
- Odd files: a byte-order mark, CRLF, UTF-16, control characters, formulas, the years 0 and 9999, a log
  given twice, one cut at every byte, and the command's own CSV. Also wrong options, and a full disk.
- A million rows (2 s and 370 MB, as README.md says), and conferences of up to 10,000 callers.

### Bug 1: what a phone does after handing a caller on is shown in that caller's call
201 sends the caller to a queue, with no transfer row. Its leg stays up, as an agent's does, and 40
seconds later it rings a colleague.

    time,leg,event,name,other_leg
    2027-01-05T09:00:00Z,L1,incoming,555-0101,
    2027-01-05T09:00:00Z,L2,ring,201,L1
    2027-01-05T09:00:04Z,L1,join,C1,
    2027-01-05T09:00:04Z,L2,join,C1,
    2027-01-05T09:00:20Z,L1,queue,sales,
    2027-01-05T09:01:00Z,L3,ring,305,L2
    2027-01-05T09:01:05Z,L2,join,C2,
    2027-01-05T09:01:05Z,L3,join,C2,
    2027-01-05T09:02:00Z,L2,hangup,,
    2027-01-05T09:02:00Z,L3,hangup,,
    2027-01-05T09:03:20Z,L1,hangup,,

**The right answer** has no consultation, and the legs L1 and L2. README.md shows a consultation in a
waiting caller's call only "until it hangs up on them or they're transferred", and counts being sent to
a queue as a transfer. NOTES.md says that in the consultation rule a transfer is "any that the report
lists, with or without a row". The program gives that answer if the transfer has a row at 09:00:20.

**The program** prints this, and 3 for the CSV's `legs`:

    0:20                 > 201 let go of the caller without consulting (no transfer was logged): STRANDED
    0:20  hold     180s  in queue sales
    1:00                 (201 rang 305 for 5s)
    1:05                 (201 spoke privately with 305 for 55s)
    Time: 200s = ringing 4s + menu 0s + hold 180s + talk 16s
    Legs: L1, L2, L3

The same happens when the caller is sent to voicemail or to other phones. If 201 goes on to ring back
another customer, that customer's number is shown in this call. If nobody picks up, the leg is counted
among those that rang unanswered "in answered calls".

It also happens after a logged transfer that's dated a second later than its row. Move the `queue` row
to 09:00:21, and add these. The report has "201 transferred to sales" at 0:21, and still shows both
lines about 305, and L3.

    2027-01-05T09:00:19Z,L4,dial,201,
    2027-01-05T09:00:20Z,L4,transfer,sales,L1
    2027-01-05T09:00:20Z,L4,hangup,,

### Bug 2: one large meeting, with its callers on hold, takes minutes
This prints a log of 4,000 rows. 500 staff and 500 callers join one conference, and each caller is held
from just after joining until the meeting starts.

    def row(s, *cells):
        print(f"2027-01-05T{9 + s // 3600:02}:{s // 60 % 60:02}:{s % 60:02}Z", *cells, "", sep=",")
    print("time,leg,event,name,other_leg")
    for i in range(500):
        S, L = f"S{i}", f"L{i}"
        row(i, S, "dial", 1000 + i); row(i, S, "join", "hall"); row(3600 + i, S, "hangup", "")
        row(i, L, "incoming", f"555-{i:04}"); row(i, L, "join", "hall"); row(3600 + i, L, "hangup", "")
        row(i + 5, L, "hold", ""); row(1800, L, "resume", "")

**The right answer** is four lines of `--format summary` within seconds. SPEC.md covers conferences and
holds, and README.md gives "a second or two" for a million rows, with no limit on a conference.

**The program** prints the right lines after 4 min 33 s. It takes 93 s for 400 of each, 6 s for 200, and
7 s for 500 with no holds. A like meeting of 1,000 staff and 1,000 callers, with no holds, took 32 s and
4.8 GB. Only a large firm would have such a meeting, but one is enough to hold up a whole log's report.

### For the owner to decide
Each of these was seen, follows the program's rules, and could hurt a user.
1. **A short call with talk is never a misdial,** though the ticket makes no exception. With
   `--misdial 5`, a call of 2 s with 1 s of talk is answered, and takes that number's earlier missed call
   off the list. A misdial that was stranded is still listed. Both are open questions in NOTES.md.
2. **Two callers who wait in one conversation count as answered.** If a system logs its waiting room as a
   `join`, neither is let down, and their earlier missed calls are cleared, though no staff took part.
3. **A caller left in silence isn't on the list.** 201 goes off to consult with no `hold` row for the
   caller, or 201's own leg is the one that's held. The caller gives up after 280 s, and isn't let down.
4. **A lost hangup can keep a caller off the list, and `--callbacks --format csv` gives no warning.**
   That's so for a caller with no hangup, and for one who seems to talk with a leg whose hangup was lost.
   The other formats of `--callbacks` have a note, but it names no caller. Neither CSV warns of legs with
   no start.
5. **A stand-in number is taken for one person.** If withheld numbers are logged as 0000000000, any such
   caller who gets through clears all the earlier ones.
6. **A country code makes a different number.** A call from +1-555-0101 stays owed after staff have
   talked with 555-0101.
7. **A callback clears a call however it ends,** even if after 5 s the customer is transferred to a phone
   that rings out. That stranding is in no report, since staff placed the call.
8. **Anyone left in the conversation hides a stranding.** If a supervisor's or a recorder's leg stays
   with the caller while a transfer rings out, the transfer "reached" that leg.
9. **One second can make a stranding, or move the blame.** A caller who has talked with 201 and 305 for
   46 s is stranded if 201's transfer to 305 is in the second in which all hang up. And if 201 transfers a
   caller out of a conference with 202, and the caller leaves it a second later, it's 202 who stranded them.
