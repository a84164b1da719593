#!/usr/bin/env python3
"""Runs large and awkward logs through the built program, $PROGRAM, and checks their summaries."""
import logs
from checking import check

check("a million rows", logs.busy_year(50_000), [
    "50,000 calls in 350,000 legs: 50,000 answered, 0 voicemail, 0 missed",
    "Legs that rang unanswered: 200,000, of which 200,000 in answered calls",
    "Callers' time: 4,500,000s = ringing 250,000s + menu 0s + hold 1,050,000s + talk 3,200,000s",
    "Transfers: 50,000, of which 5,000 stranded the caller",
])
check("one agent", logs.one_agent(20_000), [
    "Callers' time: 1,000,000s = ringing 0s + menu 0s + hold 400,000s + talk 600,000s",
    "Legs that rang unanswered: 20,000, of which 20,000 in answered calls",
    "Transfers: 0, of which 0 stranded the caller",
])
check("one agent, for a million rows", logs.one_agent(125_000), [
    "Callers' time: 6,250,000s = ringing 0s + menu 0s + hold 2,500,000s + talk 3,750,000s",
], timeout=30)
check("two callers at a time, for a million rows", logs.two_at_a_time(72_000), [
    "Transfers: 72,000, of which 72,000 stranded the caller",
], timeout=30)
check("many consultations in one call", logs.many_consultations(40_000), [
    "Transfers: 1, of which 1 stranded the caller",
], timeout=30)
check("a conference", logs.conference(2000), [
    "Callers' time: 7,200,000s = ringing 0s + menu 0s + hold 0s + talk 7,200,000s",
])
check("a long queue", logs.long_queue(10_000), [
    "1 call in 10,001 legs: 0 answered, 0 voicemail, 1 missed",
])
check("a long chain of forwards", logs.forwarded_in_turn(100_000), [
    "Legs that rang unanswered: 99,999, of which 99,999 in answered calls",
])
check("misdials, for a million rows", logs.never_reached(167_000), [
    "167,000 calls in 501,000 legs: 0 answered, 0 voicemail, 0 missed, 167,000 misdial",
], timeout=30, options=["--misdial", "11"])
check("callbacks, for a million rows", logs.busy_year(50_000), [
    "5,000 calls let down: 0 owed, 5,000 got through, 0 rung back, 0 with no number",
], timeout=30, options=["--callbacks"])
check("one number that's never reached", logs.never_reached(167_000), [
    "167,000 calls let down: 167,000 owed, 0 got through, 0 rung back, 0 with no number",
], timeout=30, options=["--callbacks"])
check("many tries in one conversation", logs.tried_at_once(333_000), [
    "caller,555-0100,2027-01-15T08:00:00Z,missed,rung_back,332999,333004,332999",
], timeout=30, options=["--callbacks", "--format", "csv"])
check("a long chain of tries", logs.tried_through_forwards(500_000), [
    "caller,555-0100,2027-01-15T08:00:00Z,missed,owed,,,500000",
], timeout=30, options=["--callbacks", "--format", "csv"])
