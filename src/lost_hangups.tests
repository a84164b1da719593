// Checks what becomes of calls when a leg's hangup row is missing from the log.
import ./calls
import ./legs
import ./report
import ./scripts { log_of }
import ./switchboard { Switchboard }

test "a later caller who seems to talk with a leg that has no hangup is in doubt" {
  board = Switchboard(legs.read(log_of("""
    0 a incoming; 0 b ring 201 a; 2 a join x; 2 b join x; 60 a hangup
    1000 c incoming; 1000 c join x; 1000 d ring 202 c; 1030 d hangup; 1030 c hangup
    """)))
  all = calls.follow(board)
  expect report.story(board.records, all[1]).contains("In doubt: the log has no hangup for b")
  expect report.summary(board.records, all).contains("Note: 2 calls are in doubt")
}
