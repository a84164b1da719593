#!/usr/bin/env python3
"""Runs large logs that have lost hangups through the built program, and checks what it prints."""
import logs
from checking import check


def check_lossy_office(whose, middle):
    """One in ten of the hangups of `whose` legs is lost, and each call has that `middle`."""
    calls = 25_000
    rows = logs.lose_hangups(
        logs.forty_rooms(calls), 0.1, among=lambda leg: leg.startswith(whose), seed=2,
    )
    rows += [(call * 3 + at, f"{leg}{call}", event) for call in range(calls) for at, leg, event in middle]
    ended = sum(row[1][0] == "L" and row[2] == "hangup" for row in rows)
    held = 10 if (20, "L", "hold") in middle else 0
    check(f"lost hangups of {whose}, with {middle}", rows, [
        f"Callers' time: {ended * 100:,}s = ringing {ended * 5:,}s + menu 0s"
        f" + hold {ended * held:,}s + talk {ended * (95 - held):,}s",
        "Transfers: 0, of which 0 stranded the caller",
    ], timeout=20, options=["--format", "summary"])


check("a lost hangup", logs.lose_hangups(logs.busy_year(50_000), 1, among=lambda leg: leg == "1"), [
    "50,000 calls in 350,000 legs: 50,000 answered, 0 voicemail, 0 missed",
])
check("many lost hangups", logs.lose_hangups(logs.busy_year(50_000), 0.01), [
    "50,000 calls in 350,000 legs: 50,000 answered, 0 voicemail, 0 missed",
])
lossy = logs.lose_hangups(logs.forty_rooms(50_000), 0.1)
in_doubt = "Note: 44,845 calls are in doubt, since a lost hangup can hide a missed or stranded caller"
check("one hangup in ten lost", lossy, [
    "50,000 calls in 100,000 legs: 50,000 answered, 0 voicemail, 0 missed",
    "Callers' time: 4,501,500s = ringing 225,075s + menu 0s + hold 0s + talk 4,276,425s",
    "Transfers: 0, of which 0 stranded the caller",
    in_doubt,
], timeout=10, options=["--format", "summary"])
check("one hangup in ten lost, as CSV", lossy, [
    "L0,555-0,2027-01-15T08:00:00Z,answered,true,100,5,0,0,95,2,0,,false",
    "L20044,555-20044,2027-01-16T00:42:12Z,answered,false,86405,5,0,0,86400,771,0,,false",
    "L39999,555-39999,2027-01-16T17:19:57Z,answered,true,100,5,0,0,95,86,0,,true",
], timeout=10, options=["--format", "csv"])
check("one hangup in ten lost, for callbacks", lossy, [
    "0 calls let down: 0 owed, 0 got through, 0 rung back, 0 with no number",
    in_doubt,
], timeout=10, options=["--callbacks"])
for whose in "L", "S", ("L", "S"):
    for middle in [], [(20, "L", "hold"), (30, "L", "resume")], [(100, "S", "leave")]:
        check_lossy_office(whose, middle)
