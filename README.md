# One Call, Many Legs

A phone system logs each *leg*, meaning one connection to one phone, as if it were a call, so a call
that rings five phones looks like four missed ones. `legs` joins the legs into whole calls. It
follows each caller through menus, group ringing, holds, consultations, transfers and conferences,
prints what they experienced, and lists the transfers that left someone stranded. It can also list the
callers who are still owed a call.

## Running it
Build it with `stet release -o out/legs`. Then:

    $ out/legs examples/morning.csv --format summary
    6 calls in 41 legs: 5 answered, 0 voicemail, 1 missed
    Legs that rang unanswered: 27, of which 22 in answered calls
    Callers' time: 954s = ringing 57s + menu 14s + hold 364s + talk 519s
    Transfers: 3, of which 2 stranded the caller

    Stranded callers
      Call L15 from 555-0103 at 2027-01-05T09:12:00+01:00
        202 transferred to 410 without consulting: 30s ringing, 6s in voicemail 410, then the call ended
      Call L35 from 555-0106 at 2027-01-05T09:44:00+01:00
        201 let go of the caller without consulting (no transfer was logged): 245s on hold, then the call ended

Without `--format summary`, each call follows, like this one:

    Call L7 from 555-0102 at 2027-01-05T09:05:00+01:00: answered
      0:00  ringing    4s  201, 202, 203, 204, 205
      0:04  talk      21s  with 201
      0:25  hold      30s  on hold
      0:28                 (201 rang 305 for 5s)
      0:33                 (201 spoke privately with 305 for 22s)
      0:55                 > 201 transferred to 305 after consulting 305: reached 305 at once
      0:55  talk     185s  with 305
      Time: 240s = ringing 4s + menu 0s + hold 30s + talk 206s
      Legs: L7, L8, L9, L10, L11, L12, L13, L14

- `--only missed`, `--only voicemail`, `--only misdial` or `--only stranded` lists just those calls. The
  summary is still of the whole log.
- `--misdial N` counts calls of under N seconds as [misdials](#misdials). `--only misdial` needs it.
- `--format csv` prints a row for each call instead, for a spreadsheet.
- `--callbacks` lists [who is still owed a call](#callbacks) instead. It can't be used with `--only`.
- With no file, or `-`, it reads standard input.
- It exits with 1 for a bad log, naming the line, with 2 for a wrong option or an unreadable file,
  and with 3 if the report couldn't all be written.

A log of a million rows takes a second or two, and about 400 MB. The summary of 50,000 plain calls that
reuse 40 conversations, with one hangup in ten lost, takes about the same. These logs are slower:
- A conference with hundreds of staff and held callers can take minutes. With 400 of each, it took 90 s.
- So can one call with thousands of transfers. With 4,000 it took 6 s, and twice as many take four times
  as long.
- If those 50,000 calls each have a hold, they take 4 s and 700 MB, or 20 s if it's only the staff's
  hangups that are lost.

## The log
The log is a CSV file with these five columns, in any order. Other columns are ignored. A phone system's
own export has to be converted to this form first.

    time,leg,event,name,other_leg
    2027-01-05T09:00:00+01:00,L1,incoming,555-0101,
    2027-01-05T09:00:00+01:00,L2,ring,201,L1
    2027-01-05T09:00:06+01:00,L1,join,C1,
    2027-01-05T09:00:06+01:00,L2,join,C1,
    2027-01-05T09:01:50+01:00,L1,hangup,,
    2027-01-05T09:01:50+01:00,L2,hangup,,

Times are RFC 3339, with an offset or Z. Each leg has a name of its own, though conversations may
reuse theirs. Rows can come in any order, except that one leg's rows with the same time are taken
as they come. A name in brackets below may be left empty.

| event | What the leg does | name | other_leg |
|-|-|-|-|
| incoming | begins, as someone calls in from outside | (their number) | |
| dial | begins, as a member of staff places a call | the phone | |
| ring | begins, as a phone rings | the phone | the leg that it rings for |
| answer | stops ringing. A join does that too | | |
| join | enters a conversation, where it can hear and be heard | the conversation | |
| menu, queue, voicemail | enters a menu, a queue or a mailbox | (which one) | |
| leave | leaves where it is. With a name, only if it's still there | (the place) | |
| hold | is put on hold, until it resumes or enters somewhere | | |
| resume | comes off hold, to where it was | | |
| transfer | hands another leg over, and leaves its own conversation | (the target) | the leg that's handed over |
| hangup | ends | | |

A leg may go straight from one place to another kind of place with the same name, such as from the
queue "sales" to the mailbox "sales". If the first `leave` of that name then comes within two seconds,
it's for the old place. A second one, a later one, or one with no name is for where the leg is now.

## What the report means
Each second of a caller's time is the first of these that fits.

| The caller is | It counts as |
|-|-|
| on hold, or in a queue | hold |
| in voicemail | menu |
| in a conversation with someone who isn't on hold | talk |
| not yet picked up by the system, or a phone is ringing for them | ringing |
| in a menu | menu |
| anywhere else, hearing silence | hold |

Phones that the sender is still ringing at a transfer ring on for the caller, unless the line that
rang them hung up more than two seconds before the transfer. Where several transfers would pass on one
ringing phone, and some name it or a number that forwarded to it, it rings on only for those.

A call is **answered** if it has any talk. Otherwise it's **unfinished** if the log has no hangup
for it, **voicemail** if it reached a mailbox, and **missed** if not. With `--misdial`, a very short
call is a **misdial** in place of those last two.

A caller is **stranded** if the call ends with no talk after their last transfer, even if they were sent
to voicemail or a menu on purpose. The log needn't have a row for a transfer. It also counts as one when,
after a talk, the caller is sent to other phones, a queue or voicemail, is still on hold once the staff
have hung up, or next talks with different people altogether.

Staff who **step out** of a caller's conversation still have that caller, until their leg hangs up, their
phone talks with another caller, or the caller is transferred. Those who still have the caller when a wait
begins count like those in the last talk: a hold is no stranding while one stays up, getting back to one
is no transfer, the last to hang up is named, and their consultations are shown. They aren't named if a
colleague who stayed sends the caller to other phones, a queue or voicemail.

A **consultation** is what a phone does with colleagues about a caller. A talk is *private* if no
outside caller is in the conversation. A log can't say what a private talk was about, so it belongs
to the caller whom that phone next transfers, if:
- the phone picked that caller up before the talk began, even if it held them at once;
- it talked with no other caller between the talk and the transfer; and
- the transfer row names that colleague's phone, or the caller next talks with that phone.

That talk, and the phone's ringing that led to it, are shown in that call alone. Their legs count
there, and the transfer reads "after consulting" the colleague. Any other consultation is shown in the
call of a caller who was waiting for that phone: the one that it last talked with, until it hangs up
on them or they're transferred. Every transfer that the report lists counts, from the time that's shown.

A call's **legs** are the caller's own, those of the staff who talked with the caller, transferred
them or consulted about them, and every leg that was rung on their account: for the caller, by a phone
that had them on the line or waiting, or onward from such a leg, as a group's number rings its phones.
A consultation that belongs to another caller's transfer brings no legs.
The summary's second line counts the rung legs that hung up without being picked up, and how many of
those belong to an answered call.

A call that ended is **in doubt** if one of its legs, or another caller in it, has no hangup and no
row from the call's end on. The same goes for the legs in a talk that took away someone who had stepped
out, and for a phone that another transfer kept from ringing on, its sender's line and the other caller.
The report takes such a leg to be still on the line. If its hangup was lost instead, it seems to ring on,
or to talk with later callers in a conversation of the same name, which can hide a missed or stranded
caller. The summary counts these calls, the CSV marks them in `in_doubt`, and the full report names the
legs, so that you can add their hangups and run it again.

## Misdials
Someone who dials a wrong number hangs up within a ring or two. With `--misdial N`, where N is a whole
number from 1 to 60, a call that has a hangup, no talk and a length of fewer than N seconds has the
outcome `misdial`, even if it's in doubt or ended on hold. A call of exactly N seconds isn't one, and a
call with talk is like any answered call, however short it was. A call that was stranded isn't one either,
and keeps its usual outcome.

    5 calls in 9 legs: 1 answered, 1 voicemail, 1 missed, 2 misdial

That count is left out if it's 0. Misdials still count in the totals of calls, legs and callers' time.
With `--callbacks`, a misdial clears no call, and is never let down.

A real caller who gives up that quickly looks the same as a wrong number, and so is left off the list to
ring back.

## Callbacks
`--callbacks` lists the callers who were let down, and who haven't since got through or been rung back:

    6 calls let down: 3 owed, 1 got through, 1 rung back, 1 with no number

    Ring 555-0102
      Call L2 from 555-0102 at 2027-01-05T09:01:00Z: stranded by 202
      Call L15 from 555.0102 at 2027-01-05T09:15:00Z: missed
      Tries: 2, the last by 204 at 2027-01-05T09:16:00Z

    Ring 555-0104
      Call L6 from 555-0104 at 2027-01-05T09:04:00Z: ended on hold

    No number
      Call L8 from anonymous at 2027-01-05T09:07:00Z: missed

`--format summary` prints just the counts, and any notes. `--format csv` prints a row for every let-down
call, even a cleared one, with the leg that cleared it and the seconds from the call's end to that
leg's start.

A call with a hangup was **let down** for the first of these reasons that fits: `stranded`, `missed`,
`voicemail`, or `on_hold`, if its last second was on hold or in a queue, and not mere silence. No misdial is
let down.

A **number** has at least one digit, and otherwise only spaces and `+-.()`. Two numbers are the same if
their digits are. Any other name, such as "anonymous", matches nothing.

A **try** is a leg that's rung with the caller's number for a member of staff, directly or through
forwards. One that's rung for an outside caller is no try.

A let-down call is **cleared** by the earliest of these that began in or after the second in which it
ended. Within a second, `got_through` wins, and then the leg that began first.
- `got_through`: an answered call from that number which has a hangup, isn't in doubt, and wasn't let
  down itself.
- `rung_back`: a try that spent at least a second in a conversation with a staff leg, neither on hold,
  where both have a hangup.

Otherwise it's `owed`, or `no_number` if its caller has none. A call's own tries are those from the
second in which it ended to the second before whatever cleared it.

## Where the log can't say
Times are cut to whole seconds, and so are the limits here and above.
- A leg with no hangup lasts at most a day past its last row.
- A sender's other line that takes over two seconds to clear counts as getting back to the sender. A
  caller who is put with it isn't stranded by the silence that follows.
- Two outside callers who are put together count as talking, so both calls are answered.
- With no transfer row, a caller left in silence, or on hold while the staff's leg stays up, isn't
  stranded.
- Stepping out looks like leaving for good. So someone who has left a conference, but whose leg stays up,
  hides a stranding by a colleague who then hangs up on the held caller, or is named for it.
- A dialling prefix or a country code makes a different number, so ringing 1-555-0103 doesn't clear a
  call from 555-0103.
- An answering machine that picks up a try counts as the caller.

## What's proved, and what's tested
The command reads rows, gathers them into legs, joins the legs into calls, and prints those. The
proofs are mostly of the joining. They hold for any legs, on every run that doesn't panic.

What comes before and after is only tested: reading the options and the rows, working out when each
leg began and ended, where it was and whom it transferred, picking calls for `--only`, and all printing.

Proved:
- **Each caller counts once.** A log that's accepted makes one call for each `incoming` row, and no
  others. A call lasts as long as its caller's leg.
- **The seconds add up.** Every second of a call is ringing, menu, hold or talk, and the four add up
  to its length. Telling ringing, menu and hold apart is only tested.
- **Talk is talk with the caller.** A second is talk exactly when the caller's leg and another leg are
  in the same conversation. No time that the caller spends on hold, in a queue, in a menu or in
  voicemail is talk, whatever the staff do meanwhile. The names of who talked are only tested.
- **A call is answered** exactly when it has a second of talk. Telling missed, voicemail and unfinished
  calls apart is only tested.
- **A call is a misdial** exactly when `--misdial N` is given, and the call has a hangup, no talk, no
  stranding and fewer than N seconds. No misdial is let down. The option changes no other call's outcome,
  and no call's seconds, legs or stranding.
- **Every call has one outcome,** and the counts of the five outcomes add up to the number of calls.
- **No logged stranding is missed.** If the log has a transfer of the caller during the call, and they
  hang up without talking with anyone again, the call is marked stranded. Here "anyone" includes
  another caller, and the sender's own other line.
- **Nobody who talks after their last transfer is stranded.** A call is marked stranded exactly when it
  ended with no talk after the last transfer that was found. If that transfer is shown as logged, the log
  has its row, at most two seconds before the time that's given. If it isn't, the caller had talked with
  someone. Finding transfers that have no row, who still has a caller after stepping out, who is named,
  and when the two seconds are allowed, are only tested.
- **Who gets a consultation never changes a caller's seconds, outcome or stranding.** Which call gets a
  consultation, and which legs belong to a call, are only tested.
- **Every call that's marked missed, voicemail or stranded is let down.** So is a call that ended on hold
  or in a queue, unless it's a misdial. No other call is. Each has one status, and the four counts add
  up to the total. Which reason is given is only tested.
- **Each let-down call that isn't cleared is listed exactly once,** and no cleared one is. The number
  that it's listed under, and the order, are only tested.
- **No call is cleared without a talk.** It takes a leg with the caller's number, which began no earlier
  than the second in which the call ended, and spent a second in a conversation with another leg. The
  rest of [Callbacks](#callbacks) is only tested: which names are the same number, that a try talked
  with staff, the other conditions for clearing, that a misdial clears nothing, that a call is cleared
  whenever it should be and by the earliest leg, and the counts of tries.

That a leg's rows are followed in order of time is checked at run time, on every row. The proof that
a leg is in one place at a time relies on that.

The proofs take the log at its word. So a call that's in doubt can meet every one of them and still
be wrong.

Only tested, besides what's named above:
- Generated logs, with second lines, conferences, ringing that several transfers would pass on, and
  unfinished calls, are compared with separate second-by-second models of what each caller heard, their
  transfers, and which legs belong to their call.
- Where a leg is in each second is compared with a model too, among places that share their names.
- The summary, the list of stranded callers, each call's table and the CSV rows that the command
  prints for such logs are compared with the same models, with and without `--misdial`.
- Losing any one hangup from a generated log changes no caller's time or transfers without a warning
  on that call. A leg with no hangup changes no call that begins a day after its last row.
- Generated calls that are never handed off have no transfer. With no transfer row, nobody is stranded
  on hold while staff still have them.
- A log with one senseless row is refused with that row's line, and a damaged one is refused or
  reported without a panic. A refusal is true of the lines that it names, in every order of up to five
  starts, holds and hangups.
- A model says which caller each private talk belongs to. One that belongs to a transfer is shown in
  that call alone, with its ringing, and named in that transfer. Other consultations are shown in the
  wait that they fall in, and never after a transfer in it. All are between legs that were together or
  ringing throughout, and none is listed twice. The wording has only examples.
- All that `--callbacks` prints for generated logs is compared with a slow model of its rules, with and
  without `--misdial`.
- A million rows, and other large logs, are run through the built program.

The tests use no real phone system's records.
