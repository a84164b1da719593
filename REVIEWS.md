# Reviews

## 2027-01-07, of commit 60270bf
Two bugs. Neither changes a caller's seconds, outcome or stranding.

### What was tried
- The 23 given cases, and about 40 logs written by hand: conferences, parking, late transfer rows, two
  callers on one phone, tries and misdials.
- 40,000 random logs, in five modes, against a separate second-by-second model of talk, misdials and
  who is let down, and again with their rows newest first. There was no panic and no difference.
- 30,000 more with a hangup removed. No call's outcome, talk, ringing or transfers changed without a
  mark on that call.
- Odd files: a byte-order mark, CRLF, UTF-16, control characters, formulas, the years 0 and 9999, a log
  given twice, one cut at every byte, and the command's own CSV. Also wrong options, and a full disk.
- A million rows (2 s and 370 MB, as README.md says), and conferences of up to 10,000 callers.

### Bug 1: what a phone does after handing a caller on is shown in that caller's call
201 sends the caller to a queue, with no transfer row. Its leg stays up, as an agent's does, and 40
seconds later it rings a colleague.

    time,leg,event,name,other_leg
    2027-01-05T09:00:00Z,L1,incoming,555-0101,
    2027-01-05T09:00:00Z,L2,ring,201,L1
    2027-01-05T09:00:04Z,L1,join,C1,
    2027-01-05T09:00:04Z,L2,join,C1,
    2027-01-05T09:00:20Z,L1,queue,sales,
    2027-01-05T09:01:00Z,L3,ring,305,L2
    2027-01-05T09:01:05Z,L2,join,C2,
    2027-01-05T09:01:05Z,L3,join,C2,
    2027-01-05T09:02:00Z,L2,hangup,,
    2027-01-05T09:02:00Z,L3,hangup,,
    2027-01-05T09:03:20Z,L1,hangup,,

**The right answer** has no consultation, and the legs L1 and L2. README.md shows a consultation in a
waiting caller's call only "until it hangs up on them or they're transferred", and counts being sent to
a queue as a transfer. NOTES.md says that in the consultation rule a transfer is "any that the report
lists, with or without a row". The program gives that answer if the transfer has a row at 09:00:20.

**The program** prints this, and 3 for the CSV's `legs`:

    0:20                 > 201 let go of the caller without consulting (no transfer was logged): STRANDED
    0:20  hold     180s  in queue sales
    1:00                 (201 rang 305 for 5s)
    1:05                 (201 spoke privately with 305 for 55s)
    Time: 200s = ringing 4s + menu 0s + hold 180s + talk 16s
    Legs: L1, L2, L3

The same happens when the caller is sent to voicemail or to other phones. If 201 goes on to ring back
another customer, that customer's number is shown in this call. If nobody picks up, the leg is counted
among those that rang unanswered "in answered calls".

It also happens after a logged transfer that's dated a second later than its row. Move the `queue` row
to 09:00:21, and add these. The report has "201 transferred to sales" at 0:21, and still shows both
lines about 305, and L3.

    2027-01-05T09:00:19Z,L4,dial,201,
    2027-01-05T09:00:20Z,L4,transfer,sales,L1
    2027-01-05T09:00:20Z,L4,hangup,,

### Bug 2: one large meeting, with its callers on hold, takes minutes
This prints a log of 4,000 rows. 500 staff and 500 callers join one conference, and each caller is held
from just after joining until the meeting starts.

    def row(s, *cells):
        print(f"2027-01-05T{9 + s // 3600:02}:{s // 60 % 60:02}:{s % 60:02}Z", *cells, "", sep=",")
    print("time,leg,event,name,other_leg")
    for i in range(500):
        S, L = f"S{i}", f"L{i}"
        row(i, S, "dial", 1000 + i); row(i, S, "join", "hall"); row(3600 + i, S, "hangup", "")
        row(i, L, "incoming", f"555-{i:04}"); row(i, L, "join", "hall"); row(3600 + i, L, "hangup", "")
        row(i + 5, L, "hold", ""); row(1800, L, "resume", "")

**The right answer** is four lines of `--format summary` within seconds. SPEC.md covers conferences and
holds, and README.md gives "a second or two" for a million rows, with no limit on a conference.

**The program** prints the right lines after 4 min 33 s. It takes 93 s for 400 of each, 6 s for 200, and
7 s for 500 with no holds. A like meeting of 1,000 staff and 1,000 callers, with no holds, took 32 s and
4.8 GB. Only a large firm would have such a meeting, but one is enough to hold up a whole log's report.

### For the owner to decide
Each of these was seen, follows the program's rules, and could hurt a user.
1. **A short call with talk is never a misdial,** though the ticket makes no exception. With
   `--misdial 5`, a call of 2 s with 1 s of talk is answered, and takes that number's earlier missed call
   off the list. A misdial that was stranded is still listed. Both are open questions in NOTES.md.
2. **Two callers who wait in one conversation count as answered.** If a system logs its waiting room as a
   `join`, neither is let down, and their earlier missed calls are cleared, though no staff took part.
3. **A caller left in silence isn't on the list.** 201 goes off to consult with no `hold` row for the
   caller, or 201's own leg is the one that's held. The caller gives up after 280 s, and isn't let down.
4. **A lost hangup can keep a caller off the list, and `--callbacks --format csv` gives no warning.**
   That's so for a caller with no hangup, and for one who seems to talk with a leg whose hangup was lost.
   The other formats of `--callbacks` have a note, but it names no caller. Neither CSV warns of legs with
   no start.
5. **A stand-in number is taken for one person.** If withheld numbers are logged as 0000000000, any such
   caller who gets through clears all the earlier ones.
6. **A country code makes a different number.** A call from +1-555-0101 stays owed after staff have
   talked with 555-0101.
7. **A callback clears a call however it ends,** even if after 5 s the customer is transferred to a phone
   that rings out. That stranding is in no report, since staff placed the call.
8. **Anyone left in the conversation hides a stranding.** If a supervisor's or a recorder's leg stays
   with the caller while a transfer rings out, the transfer "reached" that leg.
9. **One second can make a stranding, or move the blame.** A caller who has talked with 201 and 305 for
   46 s is stranded if 201's transfer to 305 is in the second in which all hang up. And if 201 transfers a
   caller out of a conference with 202, and the caller leaves it a second later, it's 202 who stranded them.

## 2027-01-07, a second review, of commit 9e23fa0
Three more bugs: one wrong stranding, and two slow logs. The review above isn't repeated here.

### What was tried
- 20,000 random logs against a separate model of what the first review didn't model: ringing, menu and
  hold seconds, and each callback's status, `cleared_by`, `waited` and tries. Each was run again with
  another office's calls mixed in. There was no panic and no difference.
- The same logs, searched for a consultation that a waiting caller's call leaves out. That found only
  cases like bug 1.
- About 25 logs by hand: stepping out of a conference, holding at once, repeated rows, ties within a
  second, and a log taken in the middle of the day.
- Links, pipes, a folder, closed streams, odd file names, a report appended to its own log, a leap
  second, and odd spellings of `--misdial`'s number.
- Large logs of a busy office: reused conversation names, one name for every phone, no hangups for
  unanswered phones, lost hangups, and one call with thousands of transfers. Times are of a release build.

### Bug 1: a caller who waits for someone who stepped out of a conference is called stranded
201 brings 202 into the call, and then steps out to ask 305. A second later 202 drops off, and the caller
is held for 201, who is still on the line when they give up.

    time,leg,event,name,other_leg
    2027-01-05T09:00:00Z,L1,incoming,555-0101,
    2027-01-05T09:00:00Z,L2,ring,201,L1
    2027-01-05T09:00:04Z,L1,join,C1,
    2027-01-05T09:00:04Z,L2,join,C1,
    2027-01-05T09:00:10Z,L3,ring,202,L2
    2027-01-05T09:00:12Z,L3,join,C1,
    2027-01-05T09:00:30Z,L2,join,C2,
    2027-01-05T09:00:31Z,L1,hold,,
    2027-01-05T09:00:31Z,L3,hangup,,
    2027-01-05T09:00:32Z,L4,ring,305,L2
    2027-01-05T09:00:35Z,L4,join,C2,
    2027-01-05T09:02:00Z,L1,hangup,,
    2027-01-05T09:02:10Z,L2,hangup,,
    2027-01-05T09:02:10Z,L4,hangup,,

**The right answer** has no transfer and no stranding, shows 201 ringing and speaking with 305, and has
the legs L1 to L4. `--callbacks` should say "ended on hold". README.md and NOTES.md say that with no
transfer row, a caller "on hold while the staff's leg stays up" isn't stranded. README.md shows a
consultation in the call of the waiting caller whom the phone "last talked with, until it hangs up on
them or they're transferred". The program gives that answer if the two rows at 09:00:31 are at 09:00:30.

**The program** lists a stranding, says "stranded by 202" with `--callbacks`, and has nothing of 305:

    0:30  talk      1s  with 202
    0:31                > 202 let go of the caller without consulting (no transfer was logged): STRANDED
    0:31  hold     89s  on hold
    Time: 120s = ringing 4s + menu 0s + hold 89s + talk 27s
    Legs: L1, L2, L3

If 201 comes back to the caller, a transfer by 202 is still counted, which "reached 201". If 202 stays on
the line, there's no transfer, but the consultation and L4 are still left out.

### Bug 2: lost hangups in a busy log take minutes and gigabytes
This prints 580,000 rows: 100,000 plain calls to 40 phones, each with its own reused conversation. One
hangup in ten is lost.

    import random, time
    random.seed(1)
    def row(s, *cells):
        print(time.strftime("%Y-%m-%dT%H:%M:%SZ", time.gmtime(1_800_000_000 + s)), *cells, sep=",")
    print("time,leg,event,name,other_leg")
    for i in range(100_000):
        t, L, S = i * 3, f"L{i}", f"S{i}"
        row(t, L, "incoming", f"555-{i}", ""); row(t, S, "ring", 200 + i % 40, L)
        for leg in L, S:
            row(t + 5, leg, "join", f"C{i % 40}", "")
            if random.random() >= 0.1: row(t + 100, leg, "hangup", "", "")

**The right answer** is the summary, with its notes on lost hangups, within seconds. README.md allows both
reused names and lost hangups, and gives "a second or two, and about 400 MB" for a million rows.

**The program** takes 88 s and 15 GB for `--format summary`, which is more memory than many office
machines have. With one in twenty lost it takes 25 s and 4.4 GB, with one in fifty 6 s and 1.1 GB, and with
none 0.7 s and 220 MB. A million rows of attended transfers, with one in twenty lost, took 2 min and 2.6 GB.

### Bug 3: one call that's caught in a loop of transfers takes minutes
Two automatic attendants pick up a line that never hangs up, and pass it back and forth for nine hours.
With `row` and the header as in bug 2, this prints 80,000 rows.

    row(0, "L", "incoming", "555-0101", ""); row(32_000, "L", "hangup", "", "")
    for i in range(16_000):
        t, S = i * 2, f"S{i}"
        row(t, S, "ring", 700 + i % 2, "L")
        row(t + 1, S, "join", f"C{i}", ""); row(t + 1, "L", "join", f"C{i}", "")
        row(t + 2, S, "transfer", 701 - i % 2, "L"); row(t + 2, S, "hangup", "", "")

**The right answer** is the summary within seconds, as README.md gives no limit on a call's transfers.

**The program** prints the right summary after 2 min 8 s. It takes 26 s for 8,000 transfers, and 7 s for
4,000. Such a call is rare, but it holds up the report of the whole log.

### For the owner to decide
Each of these was seen, follows the program's rules, and could hurt a user.
1. **Another caller's lost hangup can turn "after consulting" into "without consulting", with no call
   marked in doubt.** It happens when staff consult in a conversation whose name that caller had used. The
   talk is shown in that caller's call instead.
2. **One lost hangup can add hundreds of transfers to the summary.** 500 calls with no transfers take
   turns at two phones, in one reused conversation. Without the first caller's hangup, it says "Transfers: 499".
3. **A repeated transfer row counts twice, and loses the consultation.** The list of stranded callers then
   says "without consulting" of someone who did consult. There's no warning.
4. **A caller who's held in the second of picking up gets no consultation,** unless it leads to a transfer.
   The colleague's leg isn't counted in their call. If an earlier caller is holding, it's shown in theirs.
5. **A log that's newest first can count a consultation as talk,** since one leg's `join` and `hold` with the
   same time are then taken backwards. A call with 37 s on hold read as 56 s of talk and no hold.
6. **A queue's `leave` with no name, just after the `join`, makes an answered call missed.** 191 s of talk
   read as silence, with no warning.
7. **A list that's made during the day keeps people who were rung back,** if the agent's all-day leg has no
   hangup yet. A talk of 195 s shows only as a try.
8. **An agent's leg that has had no row for a day makes its later calls missed,** if it has no hangup yet.
   The summary has a note, but those calls aren't marked in doubt.
9. **A tenth of a second can make a stranding.** A caller gives up on hold at 09:01:00.0, and the agent's
   hangup is logged at 09:00:59.9. The agent "let go of the caller".
10. **The CSV has numbers such as 02079460123 and +442079460123 with nothing to mark them as text.** By the
    CSV library's own page, a spreadsheet changes such cells, so a number to ring back could lose digits.
    No spreadsheet was tried.
