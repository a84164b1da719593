"""Generates large logs. A row is (second, leg, event), and then any name and other leg."""
import random


def lose_hangups(rows, share, among=lambda leg: True, seed=1):
    """Leaves out about that share of the hangups of the legs that `among` picks."""
    draw = random.Random(seed)
    return [row for row in rows if row[2] != "hangup" or not among(row[1]) or draw.random() > share]


def busy_year(calls):
    """Every call rings five phones and is transferred, and the same two conversations are reused."""
    for call in range(calls):
        at, caller = call * 600, f"{call}"
        yield at, caller, "incoming", "555-0100"
        for phone in range(5):
            yield at, f"{call}.{phone}", "ring", f"20{phone}", caller
            yield at + (30 if phone == 0 else 5), f"{call}.{phone}", "hangup"
        yield at + 5, caller, "join", "front"
        yield at + 5, f"{call}.0", "join", "front"
        yield at + 15, caller, "hold"
        yield at + 16, f"{call}.b", "ring", "305", f"{call}.0"
        yield at + 20, f"{call}.b", "join", "front"
        yield at + 30, f"{call}.0", "transfer", "305", caller
        yield at + 30, caller, "join", "back"
        if call % 10:
            yield at + 30, f"{call}.b", "join", "back"
        yield at + 90, f"{call}.b", "hangup"
        yield at + 90, caller, "hangup"


def forty_rooms(calls):
    """Forty phones take plain calls in turn, and each reuses its own conversation."""
    for call in range(calls):
        at, caller, staff = call * 3, f"L{call}", f"S{call}"
        yield at, caller, "incoming", f"555-{call}"
        yield at, staff, "ring", f"{200 + call % 40}", caller
        for leg in caller, staff:
            yield at + 5, leg, "join", f"C{call % 40}"
            yield at + 100, leg, "hangup"


def one_agent(calls):
    """One leg stays on the line for the whole log, and consults a colleague during each call."""
    yield 0, "agent", "dial", "201"
    for call in range(calls):
        at, caller = call * 60, f"{call}"
        yield at, caller, "incoming", "555-0100"
        yield at, caller, "join", f"room{call}"
        yield at, "agent", "join", f"room{call}"
        yield at + 10, caller, "hold"
        yield at + 10, f"{call}.b", "ring", "305", "agent"
        yield at + 20, f"{call}.b", "hangup"
        yield at + 30, caller, "resume"
        yield at + 50, caller, "hangup"
    yield calls * 60, "agent", "hangup"


def two_at_a_time(pairs):
    """One leg takes two callers, consults a colleague who's always on, and transfers the first."""
    yield 0, "agent", "dial", "201"
    yield 0, "desk", "ring", "305", "agent"
    yield 1, "desk", "join", "back"
    for pair in range(pairs):
        at, first, second = 10 + pair * 60, f"{pair}", f"{pair}.b"
        for start, caller in (at, first), (at + 10, second):
            yield start, caller, "incoming", "555-0100"
            yield start, caller, "join", f"room{caller}"
            yield start, "agent", "join", f"room{caller}"
            yield start + 10, caller, "hold"
        yield at + 20, "agent", "join", "back"
        yield at + 30, "agent", "transfer", "305", first
        yield at + 30, "agent", "join", "back"
        yield at + 40, "agent", "leave"
        yield at + 50, first, "hangup"
        yield at + 50, second, "hangup"
    yield 10 + pairs * 60, "agent", "hangup"
    yield 10 + pairs * 60, "desk", "hangup"


def many_consultations(talks):
    """One caller holds through all of them, and is then transferred."""
    yield 0, "caller", "incoming", "555-0100"
    yield 0, "agent", "ring", "201", "caller"
    yield 0, "caller", "join", "front"
    yield 0, "agent", "join", "front"
    yield 2, "caller", "hold"
    for talk in range(talks):
        yield 10 + talk * 10, f"{talk}", "ring", "305", "agent"
        yield 12 + talk * 10, f"{talk}", "join", "front"
        yield 15 + talk * 10, f"{talk}", "hangup"
    yield 10 + talks * 10, "agent", "transfer", "305", "caller"
    yield 10 + talks * 10, "agent", "hangup"
    yield 15 + talks * 10, "caller", "hangup"


def conference(callers):
    yield 0, "host", "dial", "201"
    yield 0, "host", "join", "hall"
    for caller in range(callers):
        yield caller, f"{caller}", "incoming", "555-0100"
        yield caller, f"{caller}", "join", "hall"
        yield caller + 3600, f"{caller}", "hangup"
    yield callers + 3600, "host", "hangup"


def long_queue(rings):
    yield 0, "caller", "incoming", "555-0100"
    yield 0, "caller", "queue", "sales"
    for ring in range(rings):
        yield ring * 2, f"{ring}", "ring", f"20{ring % 5}", "caller"
        yield ring * 2 + 1, f"{ring}", "hangup"
    yield rings * 2, "caller", "hangup"


def forwarded_in_turn(phones):
    """Each phone is rung for the one before it, and the last one answers."""
    yield 0, "0", "incoming", "555-0100"
    for leg in range(1, phones + 1):
        yield leg, f"{leg}", "ring", f"20{leg % 5}", f"{leg - 1}"
        yield leg + 1, f"{leg}", "hangup" if leg < phones else "join", "front"
    yield phones + 1, "0", "join", "front"
    yield phones + 60, "0", "hangup"
    yield phones + 60, f"{phones}", "hangup"


def never_reached(calls):
    """One number is missed time after time, and each try rings out."""
    for call in range(calls):
        at = call * 60
        yield at, f"{call}", "incoming", "555-0100"
        yield at + 10, f"{call}", "hangup"
        yield at + 20, f"{call}.a", "dial", "201"
        yield at + 20, f"{call}.b", "ring", "5550100", f"{call}.a"
        yield at + 30, f"{call}.a", "hangup"
        yield at + 30, f"{call}.b", "hangup"


def tried_at_once(lines):
    """Every try is in one conversation, and the staff come in only when the last one is left."""
    yield 0, "caller", "incoming", "555-0100"
    yield 5, "caller", "hangup"
    yield 5, "agent", "dial", "201"
    for line in range(lines):
        yield 10 + line, f"{line}", "ring", "555-0100", "agent"
        yield 10 + line, f"{line}", "join", "hall"
        yield 10 + lines + line, f"{line}", "hangup"
    yield 8 + 2 * lines, "agent", "join", "hall"
    yield 20 + 2 * lines, "agent", "hangup"


def tried_through_forwards(phones):
    """Each try is forwarded from the one before it."""
    yield 0, "caller", "incoming", "555-0100"
    yield 0, "caller", "hangup"
    yield 0, "0", "dial", "201"
    for leg in range(1, phones + 1):
        yield leg, f"{leg}", "ring", "555-0100", f"{leg - 1}"
        yield leg, f"{leg - 1}", "hangup"
    yield phones, f"{phones}", "hangup"
