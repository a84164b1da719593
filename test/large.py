#!/usr/bin/env python3
"""Runs large and awkward logs through the built program, $PROGRAM, and checks their summaries."""
import os
import random
import subprocess
import time


def check(title, rows, expected, timeout=120, options=()):
    """Each row is (second, leg, event), and then any name and other leg."""
    with open("log.csv", "w") as log:
        log.write("time,leg,event,name,other_leg\n")
        for second, *cells in rows:
            stamp = time.strftime("%Y-%m-%dT%H:%M:%SZ", time.gmtime(1_800_000_000 + second))
            log.write(",".join([stamp] + (cells + ["", ""])[:4]) + "\n")

    started = time.monotonic()
    run = subprocess.run(
        [os.environ["PROGRAM"], "log.csv", *options],
        stdout=subprocess.PIPE, check=True, timeout=timeout,
    )
    print(f"{title}: {time.monotonic() - started:.1f}s")
    printed = run.stdout.decode().splitlines()
    for line in expected:
        assert line in printed, f"{title}: expected {line!r}, and it began with {printed[:7]}"


def busy_year(calls):
    """Every call rings five phones and is transferred, and the same two conversations are reused."""
    for call in range(calls):
        at, caller = call * 600, f"{call}"
        yield at, caller, "incoming", "555-0100"
        for phone in range(5):
            yield at, f"{call}.{phone}", "ring", f"20{phone}", caller
            yield at + (30 if phone == 0 else 5), f"{call}.{phone}", "hangup"
        yield at + 5, caller, "join", "front"
        yield at + 5, f"{call}.0", "join", "front"
        yield at + 15, caller, "hold"
        yield at + 16, f"{call}.b", "ring", "305", f"{call}.0"
        yield at + 20, f"{call}.b", "join", "front"
        yield at + 30, f"{call}.0", "transfer", "305", caller
        yield at + 30, caller, "join", "back"
        if call % 10:
            yield at + 30, f"{call}.b", "join", "back"
        yield at + 90, f"{call}.b", "hangup"
        yield at + 90, caller, "hangup"


def with_lost_hangups(rows, share):
    draw = random.Random(1)
    return (row for row in rows if row[2] != "hangup" or draw.random() > share)


def forty_rooms(calls):
    """Forty phones take plain calls in turn, and each reuses its own conversation."""
    for call in range(calls):
        at, caller, staff = call * 3, f"L{call}", f"S{call}"
        yield at, caller, "incoming", f"555-{call}"
        yield at, staff, "ring", f"{200 + call % 40}", caller
        for leg in caller, staff:
            yield at + 5, leg, "join", f"C{call % 40}"
            yield at + 100, leg, "hangup"


def check_lossy_office(whose, middle):
    """One in ten of the hangups of `whose` legs is lost, and each call has that `middle`."""
    calls, draw = 25_000, random.Random(2)
    rows = [
        row for row in forty_rooms(calls)
        if row[2] != "hangup" or not row[1].startswith(whose) or draw.random() > 0.1
    ]
    rows += [(call * 3 + at, f"{leg}{call}", event) for call in range(calls) for at, leg, event in middle]
    ended = sum(row[1][0] == "L" and row[2] == "hangup" for row in rows)
    held = 10 if (20, "L", "hold") in middle else 0
    check(f"lost hangups of {whose}, with {middle}", rows, [
        f"Callers' time: {ended * 100:,}s = ringing {ended * 5:,}s + menu 0s"
        f" + hold {ended * held:,}s + talk {ended * (95 - held):,}s",
        "Transfers: 0, of which 0 stranded the caller",
    ], timeout=20, options=["--format", "summary"])


def one_agent(calls):
    """One leg stays on the line for the whole log, and consults a colleague during each call."""
    yield 0, "agent", "dial", "201"
    for call in range(calls):
        at, caller = call * 60, f"{call}"
        yield at, caller, "incoming", "555-0100"
        yield at, caller, "join", f"room{call}"
        yield at, "agent", "join", f"room{call}"
        yield at + 10, caller, "hold"
        yield at + 10, f"{call}.b", "ring", "305", "agent"
        yield at + 20, f"{call}.b", "hangup"
        yield at + 30, caller, "resume"
        yield at + 50, caller, "hangup"
    yield calls * 60, "agent", "hangup"


def two_at_a_time(pairs):
    """One leg takes two callers, consults a colleague who's always on, and transfers the first."""
    yield 0, "agent", "dial", "201"
    yield 0, "desk", "ring", "305", "agent"
    yield 1, "desk", "join", "back"
    for pair in range(pairs):
        at, first, second = 10 + pair * 60, f"{pair}", f"{pair}.b"
        for start, caller in (at, first), (at + 10, second):
            yield start, caller, "incoming", "555-0100"
            yield start, caller, "join", f"room{caller}"
            yield start, "agent", "join", f"room{caller}"
            yield start + 10, caller, "hold"
        yield at + 20, "agent", "join", "back"
        yield at + 30, "agent", "transfer", "305", first
        yield at + 30, "agent", "join", "back"
        yield at + 40, "agent", "leave"
        yield at + 50, first, "hangup"
        yield at + 50, second, "hangup"
    yield 10 + pairs * 60, "agent", "hangup"
    yield 10 + pairs * 60, "desk", "hangup"


def many_consultations(talks):
    """One caller holds through all of them, and is then transferred."""
    yield 0, "caller", "incoming", "555-0100"
    yield 0, "agent", "ring", "201", "caller"
    yield 0, "caller", "join", "front"
    yield 0, "agent", "join", "front"
    yield 2, "caller", "hold"
    for talk in range(talks):
        yield 10 + talk * 10, f"{talk}", "ring", "305", "agent"
        yield 12 + talk * 10, f"{talk}", "join", "front"
        yield 15 + talk * 10, f"{talk}", "hangup"
    yield 10 + talks * 10, "agent", "transfer", "305", "caller"
    yield 10 + talks * 10, "agent", "hangup"
    yield 15 + talks * 10, "caller", "hangup"


def conference(callers):
    yield 0, "host", "dial", "201"
    yield 0, "host", "join", "hall"
    for caller in range(callers):
        yield caller, f"{caller}", "incoming", "555-0100"
        yield caller, f"{caller}", "join", "hall"
        yield caller + 3600, f"{caller}", "hangup"
    yield callers + 3600, "host", "hangup"


def long_queue(rings):
    yield 0, "caller", "incoming", "555-0100"
    yield 0, "caller", "queue", "sales"
    for ring in range(rings):
        yield ring * 2, f"{ring}", "ring", f"20{ring % 5}", "caller"
        yield ring * 2 + 1, f"{ring}", "hangup"
    yield rings * 2, "caller", "hangup"


def forwarded_in_turn(phones):
    """Each phone is rung for the one before it, and the last one answers."""
    yield 0, "0", "incoming", "555-0100"
    for leg in range(1, phones + 1):
        yield leg, f"{leg}", "ring", f"20{leg % 5}", f"{leg - 1}"
        yield leg + 1, f"{leg}", "hangup" if leg < phones else "join", "front"
    yield phones + 1, "0", "join", "front"
    yield phones + 60, "0", "hangup"
    yield phones + 60, f"{phones}", "hangup"


def never_reached(calls):
    """One number is missed time after time, and each try rings out."""
    for call in range(calls):
        at = call * 60
        yield at, f"{call}", "incoming", "555-0100"
        yield at + 10, f"{call}", "hangup"
        yield at + 20, f"{call}.a", "dial", "201"
        yield at + 20, f"{call}.b", "ring", "5550100", f"{call}.a"
        yield at + 30, f"{call}.a", "hangup"
        yield at + 30, f"{call}.b", "hangup"


def tried_at_once(lines):
    """Every try is in one conversation, and the staff come in only when the last one is left."""
    yield 0, "caller", "incoming", "555-0100"
    yield 5, "caller", "hangup"
    yield 5, "agent", "dial", "201"
    for line in range(lines):
        yield 10 + line, f"{line}", "ring", "555-0100", "agent"
        yield 10 + line, f"{line}", "join", "hall"
        yield 10 + lines + line, f"{line}", "hangup"
    yield 8 + 2 * lines, "agent", "join", "hall"
    yield 20 + 2 * lines, "agent", "hangup"


def tried_through_forwards(phones):
    """Each try is forwarded from the one before it."""
    yield 0, "caller", "incoming", "555-0100"
    yield 0, "caller", "hangup"
    yield 0, "0", "dial", "201"
    for leg in range(1, phones + 1):
        yield leg, f"{leg}", "ring", "555-0100", f"{leg - 1}"
        yield leg, f"{leg - 1}", "hangup"
    yield phones, f"{phones}", "hangup"


check("a million rows", busy_year(50_000), [
    "50,000 calls in 350,000 legs: 50,000 answered, 0 voicemail, 0 missed",
    "Legs that rang unanswered: 200,000, of which 200,000 in answered calls",
    "Callers' time: 4,500,000s = ringing 250,000s + menu 0s + hold 1,050,000s + talk 3,200,000s",
    "Transfers: 50,000, of which 5,000 stranded the caller",
])
check("a lost hangup", (row for row in busy_year(50_000) if row[1:] != ("1", "hangup")), [
    "50,000 calls in 350,000 legs: 50,000 answered, 0 voicemail, 0 missed",
])
check("many lost hangups", with_lost_hangups(busy_year(50_000), 0.01), [
    "50,000 calls in 350,000 legs: 50,000 answered, 0 voicemail, 0 missed",
])
lossy = list(with_lost_hangups(forty_rooms(50_000), 0.1))
in_doubt = "Note: 44,845 calls are in doubt, since a lost hangup can hide a missed or stranded caller"
check("one hangup in ten lost", lossy, [
    "50,000 calls in 100,000 legs: 50,000 answered, 0 voicemail, 0 missed",
    "Callers' time: 4,501,500s = ringing 225,075s + menu 0s + hold 0s + talk 4,276,425s",
    "Transfers: 0, of which 0 stranded the caller",
    in_doubt,
], timeout=10, options=["--format", "summary"])
check("one hangup in ten lost, as CSV", lossy, [
    "L0,555-0,2027-01-15T08:00:00Z,answered,true,100,5,0,0,95,2,0,,false",
    "L20044,555-20044,2027-01-16T00:42:12Z,answered,false,86405,5,0,0,86400,771,0,,false",
    "L39999,555-39999,2027-01-16T17:19:57Z,answered,true,100,5,0,0,95,86,0,,true",
], timeout=10, options=["--format", "csv"])
check("one hangup in ten lost, for callbacks", lossy, [
    "0 calls let down: 0 owed, 0 got through, 0 rung back, 0 with no number",
    in_doubt,
], timeout=10, options=["--callbacks"])
for whose in "L", "S", ("L", "S"):
    for middle in [], [(20, "L", "hold"), (30, "L", "resume")], [(100, "S", "leave")]:
        check_lossy_office(whose, middle)
check("one agent", one_agent(20_000), [
    "Callers' time: 1,000,000s = ringing 0s + menu 0s + hold 400,000s + talk 600,000s",
    "Legs that rang unanswered: 20,000, of which 20,000 in answered calls",
    "Transfers: 0, of which 0 stranded the caller",
])
check("one agent, for a million rows", one_agent(125_000), [
    "Callers' time: 6,250,000s = ringing 0s + menu 0s + hold 2,500,000s + talk 3,750,000s",
], timeout=30)
check("two callers at a time, for a million rows", two_at_a_time(72_000), [
    "Transfers: 72,000, of which 72,000 stranded the caller",
], timeout=30)
check("many consultations in one call", many_consultations(40_000), [
    "Transfers: 1, of which 1 stranded the caller",
], timeout=30)
check("a conference", conference(2000), [
    "Callers' time: 7,200,000s = ringing 0s + menu 0s + hold 0s + talk 7,200,000s",
])
check("a long queue", long_queue(10_000), [
    "1 call in 10,001 legs: 0 answered, 0 voicemail, 1 missed",
])
check("a long chain of forwards", forwarded_in_turn(100_000), [
    "Legs that rang unanswered: 99,999, of which 99,999 in answered calls",
])
check("misdials, for a million rows", never_reached(167_000), [
    "167,000 calls in 501,000 legs: 0 answered, 0 voicemail, 0 missed, 167,000 misdial",
], timeout=30, options=["--misdial", "11"])
check("callbacks, for a million rows", busy_year(50_000), [
    "5,000 calls let down: 0 owed, 5,000 got through, 0 rung back, 0 with no number",
], timeout=30, options=["--callbacks"])
check("one number that's never reached", never_reached(167_000), [
    "167,000 calls let down: 167,000 owed, 0 got through, 0 rung back, 0 with no number",
], timeout=30, options=["--callbacks"])
check("many tries in one conversation", tried_at_once(333_000), [
    "caller,555-0100,2027-01-15T08:00:00Z,missed,rung_back,332999,333004,332999",
], timeout=30, options=["--callbacks", "--format", "csv"])
check("a long chain of tries", tried_through_forwards(500_000), [
    "caller,555-0100,2027-01-15T08:00:00Z,missed,owed,,,500000",
], timeout=30, options=["--callbacks", "--format", "csv"])
