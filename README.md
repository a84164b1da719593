# One Call, Many Legs

A phone system logs each *leg*, meaning one connection to one phone, as if it were a call. So a call that
rings five phones and is answered on one looks like four missed calls, and an office's report can show forty
on a day when hardly anyone was missed.

`legs` is a command that joins those legs into whole calls. It follows each caller through menus, group
ringing, holds, consultations, transfers and conferences. It prints what they experienced, and lists the
transfers that left someone stranded. It can also list the callers who are still owed a call.

Before you rely on a report, read about its [limits](#limits) and
[what's proved](#whats-proved-and-whats-only-tested).

## Running it
In this folder, build the command with `stet release -o out/legs`. Then give it a [log](#the-log), such as
this sample of one morning:

    $ out/legs examples/morning.csv --format summary
    6 calls in 41 legs: 5 answered, 0 voicemail, 1 missed
    Legs that rang unanswered: 27, of which 22 in answered calls
    Callers' time: 954s = ringing 57s + menu 14s + hold 364s + talk 519s
    Transfers: 3, of which 2 stranded the caller

    Stranded callers
      Call L15 from 555-0103 at 2027-01-05T09:12:00+01:00
        202 transferred to 410 without consulting: 30s ringing, 6s in voicemail 410, then the call ended
      Call L35 from 555-0106 at 2027-01-05T09:44:00+01:00
        201 let go of the caller without consulting (no transfer was logged): 245s on hold, then the call ended

The phone system would have counted 27 missed calls, but only one caller was missed. Without
`--format summary`, the command goes on to tell each call from the caller's side. This is the second:

    Call L7 from 555-0102 at 2027-01-05T09:05:00+01:00: answered
      0:00  ringing    4s  201, 202, 203, 204, 205
      0:04  talk      21s  with 201
      0:25  hold      30s  on hold
      0:28                 (201 rang 305 for 5s)
      0:33                 (201 spoke privately with 305 for 22s)
      0:55                 > 201 transferred to 305 after consulting 305: reached 305 at once
      0:55  talk     185s  with 305
      Time: 240s = ringing 4s + menu 0s + hold 30s + talk 206s
      Legs: L7, L8, L9, L10, L11, L12, L13, L14

To see who is still owed a call, add `--callbacks`. [Callbacks](#callbacks) explains who is on this list.

    $ out/legs examples/callbacks.csv --callbacks
    6 calls let down: 3 owed, 1 got through, 1 rung back, 1 with no number

    Ring 555-0102
      Call L2 from 555-0102 at 2027-01-05T09:01:00Z: stranded by 202
      Call L15 from 555.0102 at 2027-01-05T09:15:00Z: missed
      Tries: 2, the last by 204 at 2027-01-05T09:16:00Z

    Ring 555-0104
      Call L6 from 555-0104 at 2027-01-05T09:04:00Z: ended on hold

    No number
      Call L8 from anonymous at 2027-01-05T09:07:00Z: missed

These are the other options:
- `--only missed`, `--only voicemail`, `--only misdial` or `--only stranded` lists just those calls. The
  summary is still of the whole log. It can't be used with `--callbacks`.
- `--misdial N` counts calls of under N seconds as [misdials](#misdials). `--only misdial` needs it.
- `--format csv` prints a row for each call instead, for a spreadsheet.

With no file, or with `-`, the command reads standard input. It exits with 1 for a bad log, and names the
line. It exits with 2 for a wrong option or an unreadable file, and with 3 if the report couldn't all be
written.

## The log
The log is a CSV file with these five columns, in any order. Other columns are ignored. A phone system's
own export has to be converted to this form first.

    time,leg,event,name,other_leg
    2027-01-05T09:00:00+01:00,L1,incoming,555-0101,
    2027-01-05T09:00:00+01:00,L2,ring,201,L1
    2027-01-05T09:00:06+01:00,L1,join,C1,
    2027-01-05T09:00:06+01:00,L2,join,C1,
    2027-01-05T09:01:50+01:00,L1,hangup,,
    2027-01-05T09:01:50+01:00,L2,hangup,,

Times are RFC 3339, with an offset or Z. Each leg has a name of its own, though conversations may
reuse theirs. Rows can come in any order, except that one leg's rows with the same time are taken
as they come. A name in brackets below may be left empty.

| event | What the leg does | name | other_leg |
|-|-|-|-|
| incoming | begins, as someone calls in from outside | (their number) | |
| dial | begins, as a member of staff places a call | the phone | |
| ring | begins, as a phone rings | the phone | the leg that it rings for |
| answer | stops ringing. A join does that too | | |
| join | enters a conversation, where it can hear and be heard | the conversation | |
| menu, queue, voicemail | enters a menu, a queue or a mailbox | (which one) | |
| leave | leaves where it is. With a name, only if it's still there | (the place) | |
| hold | is put on hold, until it resumes or enters somewhere | | |
| resume | comes off hold, to where it was | | |
| transfer | hands another leg over, and leaves its own conversation | (the target) | the leg that's handed over |
| hangup | ends | | |

A leg may go straight from one place to another kind of place with the same name, such as from the
queue "sales" to the mailbox "sales". If the first `leave` of that name then comes within two seconds,
it's for the old place. A second one, a later one, or one with no name is for where the leg is now.

## What the report means
Each second of a caller's time is the first of these that fits.

| The caller is | It counts as |
|-|-|
| on hold, or in a queue | hold |
| in voicemail | menu |
| in a conversation with someone who isn't on hold | talk |
| not yet picked up by the system, or a phone is ringing for them | ringing |
| in a menu | menu |
| anywhere else, hearing silence | hold |

Phones that the sender is still ringing at a transfer ring on for the caller, unless the line that
rang them hung up more than two seconds before the transfer. Where several transfers would pass on one
ringing phone, and some name it or a number that forwarded to it, it rings on only for those.

A call is **answered** if it has any talk. Otherwise it's **unfinished** if the log has no hangup
for it, **voicemail** if it reached a mailbox, and **missed** if not. With `--misdial`, a very short
call is a **misdial** in place of those last two.

A caller is **stranded** if the call ends with no talk after their last transfer, even if they were sent
to voicemail or a menu on purpose. The log needn't have a row for a transfer. It also counts as one when,
after a talk, the caller is sent to other phones, a queue or voicemail, is still on hold once the staff
have hung up, or next talks with different people altogether.

Staff who **step out** of a caller's conversation still have that caller, until their leg hangs up, their
phone talks with another caller, or the caller is transferred. Those who still have the caller when a wait
begins count like those in the last talk: a hold is no stranding while one stays up, getting back to one
is no transfer, the last to hang up is named, and their consultations are shown. They aren't named if a
colleague who stayed sends the caller to other phones, a queue or voicemail.

A **consultation** is what a phone does with colleagues about a caller. A talk is *private* if no
outside caller is in the conversation. A log can't say what a private talk was about, so it belongs
to the caller whom that phone next transfers, if:
- the phone picked that caller up before the talk began, even if it held them at once;
- it talked with no other caller between the talk and the transfer; and
- the transfer row names that colleague's phone, or the caller next talks with that phone.

That talk, and the phone's ringing that led to it, are shown in that call alone. Their legs count
there, and the transfer reads "after consulting" the colleague. Any other consultation is shown in the
call of a caller who was waiting for that phone: the one that it last talked with, until it hangs up
on them or they're transferred. Every transfer that the report lists counts, from the time that's shown.

A call's **legs** are the caller's own, those of the staff who talked with the caller, transferred
them or consulted about them, and every leg that was rung on their account: for the caller, by a phone
that had them on the line or waiting, or onward from such a leg, as a group's number rings its phones.
A consultation that belongs to another caller's transfer brings no legs.
The summary's second line counts the rung legs that hung up without being picked up, and how many of
those belong to an answered call.

A call that ended is **in doubt** if one of its legs, or another caller in it, has no hangup and no
row from the call's end on. The same goes for the legs in a talk that took away someone who had stepped
out, and for a phone that another transfer kept from ringing on, its sender's line and the other caller.
The report takes such a leg to be still on the line. If its hangup was lost instead, it seems to ring on,
or to talk with later callers in a conversation of the same name, which can hide a missed or stranded
caller. The summary counts these calls, the CSV marks them in `in_doubt`, and the full report names the
legs, so that you can add their hangups and run it again.

## Misdials
Someone who dials a wrong number hangs up within a ring or two. With `--misdial N`, where N is a whole
number from 1 to 60, a call that has a hangup, no talk and a length of fewer than N seconds has the
outcome `misdial`, even if it's in doubt or ended on hold. A call of exactly N seconds isn't one, and a
call with talk is like any answered call, however short it was. A call that was stranded isn't one either,
and keeps its usual outcome.

    $ out/legs examples/callbacks.csv --misdial 12 --format summary
    7 calls in 17 legs: 3 answered, 1 voicemail, 2 missed, 1 misdial
    Legs that rang unanswered: 3, of which 1 in answered calls
    Callers' time: 395s = ringing 95s + menu 25s + hold 140s + talk 135s
    Transfers: 1, of which 1 stranded the caller

    Stranded callers
      Call L2 from 555-0102 at 2027-01-05T09:01:00Z
        202 transferred to 410 without consulting: 30s ringing, then the call ended

The count of misdials is left out if it's 0. They still count in the totals of calls, legs and callers'
time. With `--callbacks`, a misdial clears no call, and is never let down.

A real caller who gives up that quickly looks the same as a wrong number, and so is left off the list to
ring back.

## Callbacks
`--callbacks` lists the callers who were let down, and who haven't since got through or been rung back.
With `--format summary` it prints just the counts, and any notes. With `--format csv` it prints a row for
every let-down call, even a cleared one, with the leg that cleared it and the seconds from the call's end to
that leg's start.

A call with a hangup was **let down** for the first of these reasons that fits: `stranded`, `missed`,
`voicemail`, or `on_hold`, if its last second was on hold or in a queue, and not mere silence. No misdial is
let down.

A **number** has at least one digit, and otherwise only spaces and `+-.()`. Two numbers are the same if
their digits are. Any other name, such as "anonymous", matches nothing.

A **try** is a leg that's rung with the caller's number for a member of staff, directly or through
forwards. One that's rung for an outside caller is no try.

A let-down call is **cleared** by the earliest of these that began in or after the second in which it
ended. Within a second, `got_through` wins, and then the leg that began first.
- `got_through`: an answered call from that number which has a hangup, isn't in doubt, and wasn't let
  down itself.
- `rung_back`: a try that spent at least a second in a conversation with a staff leg, neither on hold,
  where both have a hangup.

Otherwise it's `owed`, or `no_number` if its caller has none. A call's own tries are those from the
second in which it ended to the second before whatever cleared it.

## Limits
### What can make a report wrong
- A transfer row that's repeated counts as two transfers, with no warning.
- A log that's newest first reverses one leg's rows that have the same time, which can turn hold into talk.
  Put such a log's rows in their original order first.
- A recorder's or a supervisor's leg that stays with the caller counts as someone to talk with, so it hides a
  stranding.
- Two outside callers who are put together count as talking, even by mistake, so both calls are answered.
- With no transfer row, a caller who is left in silence, or on hold while the staff's leg stays up, isn't
  stranded.
- Stepping out looks like leaving for good. So someone who has left a conference, but whose leg stays up,
  hides a stranding by a colleague who then hangs up on the held caller, or is named for it.
- A sender's other line that takes over two seconds to clear counts as getting back to the sender. A
  caller who is put with it isn't stranded by the silence that follows.
- A leg with no hangup is taken to last at most a day past its last row.
- Times are cut to whole seconds, and so is every limit on time in this file.

### What can make the list of callbacks wrong
- A stand-in number, such as 0000000000 for a withheld one, is taken for one person. When any such caller gets
  through, all the earlier ones drop off the list.
- A dialling prefix or a country code makes a different number, so ringing 1-555-0103 doesn't clear a
  call from 555-0103.
- An answering machine that picks up a try counts as the caller.
- A list that's made during the day keeps people who were rung back from a leg that has no hangup yet, such as
  an agent's all-day line.
- The CSV of callbacks has no warning of lost hangups, though one can keep a caller off the list. Look for
  the notes in `--callbacks --format summary` as well.
- Neither CSV marks phone numbers as text, so a spreadsheet may change them, for instance by dropping a
  leading 0 or +. Import the `from` column as text.

### Slow logs
A log of a million rows takes a second or two, and about 400 MB. So does the summary of 50,000 plain calls
that reuse 40 conversations, with one hangup in ten lost. These logs take longer:
- A conference is slow, and needs much memory, if hundreds of staff hang up one by one while all its callers
  hold. Each hangup begins a new private talk, which is shown in every held call. With 200 staff and 200
  callers, that takes up to 20 s and 2.5 GB, which is over ten times what it takes with 100 of each.
- Size alone costs much less. A meeting of 400 staff and 400 callers, who are each held until it starts,
  takes under a second, and one with 1,000 of each takes 6 s.
- One call with 4,000 transfers takes about 5 s, and twice as many take four times as long.
- If those 50,000 calls each have a hold, they take 4 s and 550 MB, or about 15 s if it's only the staff's
  hangups that are lost.

## What's proved, and what's only tested
The command reads rows, gathers them into legs, joins the legs into calls, and prints those. The proofs are
mostly of the joining, and hold for any legs, on every run that doesn't panic. They take the log at its word,
so a call that's in doubt can meet them all and still be wrong.

### Proved
- **Each caller counts once.** Each `incoming` row makes one call, which lasts as long as that leg, and
  nothing else makes one. Every call has one outcome, so the counts of outcomes add up.
- **The seconds add up.** A call's ringing, menu, hold and talk add up to its length.
- **Talk is talk with the caller.** A second is talk exactly when the caller's leg and another are in one
  conversation. Time on hold, in a queue, in a menu or in voicemail never is, whatever the staff do.
- **A call is answered** exactly when it has a second of talk.
- **No logged stranding is missed.** If the log transfers a caller during their call, and they hang up without
  being in a conversation with any other leg again, they are marked as stranded.
- **Nobody who talks after their last transfer is stranded.** A stranding that's shown as logged has its row,
  at most two seconds earlier. One with no row is found only in a call that had talk.
- **Consultations change nothing for the caller.** Who gets one never changes a call's seconds, outcome or
  stranding.
- **A call is a misdial** exactly when `--misdial N` is given, and it has a hangup, no talk, no stranding and
  fewer than N seconds. The option changes nothing else about any call.
- **The right calls are let down.** They are those marked as missed, voicemail or stranded, and those that
  ended on hold or in a queue, but never a misdial.
- **No let-down call gets lost.** Each has one status, so the four counts add up. It's listed exactly once
  if it isn't cleared, and otherwise not at all.
- **No call is cleared without a talk.** It takes a leg with the caller's number that began once the call had
  ended, and spent a second in a conversation with another leg.

These rely on a leg's rows being followed in order of time, which is checked on every row as the command runs.

### Only tested
No proof covers these jobs:
- **Reading.** This is reading the options and the rows, and working out when each leg began and ended, where
  it was and whom it transferred.
- **The finer distinctions.** These are telling ringing, menu and hold apart, and telling missed, voicemail and
  unfinished calls apart.
- **Inferring transfers.** This is finding those that have no row, who still has a caller after stepping out,
  who is named, and when a transfer is dated later than its row.
- **The staff's side.** This is who talked with the caller, which call gets a consultation, which legs belong to
  a call, and which calls are in doubt.
- **The rest of [Callbacks](#callbacks).** This includes which names are the same number, that a try talked with
  staff, that a call is cleared whenever it should be and by the earliest leg, and the reasons and tries.
- **Printing.** This includes `--only`, the order of the list of callbacks, and which number a call is under.

Most of them are tested on thousands of generated logs, against slow models in src/models that work a second at
a time. Other tests lose each hangup in turn, and damage logs or put a senseless row in them. The wording of
consultations has only examples, and the commands in this file are among the examples in src/examples. The
scripts in test/ run logs of up to a million rows through the built program. No test uses a real phone system's
records.
