// Checks what becomes of calls when a leg's hangup row is missing from the log.
import ./report
import ./setup { calls_in }
import ./models/draws { mixed_worlds }
import ./models/worlds { Plan, World, played }

test "a later caller who seems to talk with a leg that has no hangup is in doubt" {
  (board, all) = calls_in("""
    0 a incoming; 0 b ring 201 a; 2 a join x; 2 b join x; 60 a hangup
    1000 c incoming; 1000 c join x; 1000 d ring 202 c; 1030 d hangup; 1030 c hangup
    """)
  expect report.story(board.records, all[1]).contains("In doubt: the log has no hangup for b")
  expect report.summary(board.records, all).contains("Note: 2 calls are in doubt")
}

// Loses each hangup row in turn.
fn check_losses(world: World) {
  (_, whole) = calls_in(world.script)
  rows = world.script.lines()
  for lost in rows.filter(row => row.ends_with("hangup")) {
    log = rows.filter(row => row != lost).join("\n")
    (board, all) = calls_in(log)
    for at, call in all {
      is_same = call.timeline.stretches == whole[at].timeline.stretches
        and call.roster.talks() == whole[at].roster.talks()
        and call.transfers.map(transfer => (transfer.handoff, transfer.fate))
          == whole[at].transfers.map(transfer => (transfer.handoff, transfer.fate))
      is_marked = report.story(board.records, call).contains("no hangup")
      expect (is_same or is_marked, log) == (true, log)
    }
  }
}

test "a lost hangup never changes a caller's time or transfers without a warning" (plan: Plan) {
  check_losses(played(plan))
}

test "a lost hangup in a busy log changes no caller's time or transfers without a warning" {
  set_time_limit(120s)
  for world in mixed_worlds(busy: 1000, consulting: 300, conference: 1000, ringing: 500) {
    check_losses(world)
  }
}

test "a phone whose hangup was lost doesn't answer a caller a week later" {
  (board, all) = calls_in("""
    0 a incoming; 0 b ring 201 a; 2 a join x; 2 b join x; 60 a hangup
    604800 c incoming; 604800 c join x; 604830 c hangup
    """)
  expect all[1].outcome() == :missed
  expect report.summary(board.records, all)
    .contains("Note: 1 leg with no hangup is taken to have ended after a day with no row")
}

// Returns the story of the log's last call.
fn last_story(script: Str) -> Text {
  (board, all) = calls_in(script)
  report.story(board.records, all[all.size - 1])
}

test "whatever a leg was doing, its lost hangup changes no call that begins a day later" {
  start = each("incoming", "dial 201", "dial 305", "ring 305 agent", "answer")
  last = each("", "5 g answer", "5 g join x", "5 g join y", "5 g hold", "5 g queue")
  ending = each("a hold", "agent join y", "agent transfer 400 a", "a voicemail")
  script = """
    0 agent dial 201; 5 g {start}; {last}
    86405 a incoming; 86405 a join x; 86410 agent join x; 86420 {ending}; 86450 a hangup
    90000 agent hangup
    """
  expect last_story(script) == last_story(script + "; 9 g hangup")
}

test "whether a leg forwards doesn't depend on its hangup" {
  script = """
    0 a incoming; 0 a menu; 0 b dial 201; 0 c ring 305 b; 0 c join y; 0 d ring 306 c
    1 b transfer 305 a; 1 b hangup; 9 a hangup; 9 d hangup
    """
  expect last_story(script) == last_story(script + "; 0 c hangup")
}

test "a call is in doubt if a phone that forwards was rung from a line with no hangup" {
  expect last_story("""
    0 c dial 201; 0 d ring 305 c; 1 e ring mobile d; 1 d hangup; 30 e hangup
    5 a incoming; 5 a menu; 5 b dial 201; 9 b transfer 400 a; 9 b hangup; 30 a hangup
    """)
    .contains("In doubt: the log has no hangup for c")
}

test "a call is in doubt if someone who stepped out seems to talk with a caller who has no hangup" {
  script = """
    0 g incoming; 0 g join y
    10 a incoming; 10 a join x; 10 b dial 201; 10 b join x; 10 c dial 202; 10 c join x
    20 b join y; 21 a hold; 21 c hangup; 60 a hangup; 70 b hangup
    """
  expect not last_story(script + "; 5 g hangup").contains("stranded")
  expect last_story(script).contains("then stranded\n  In doubt: the log has no hangup for g\n")
}
