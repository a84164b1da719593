# Notes

## Open questions about the spec
- **Which phone system?** The spec names none, so the command reads a plain CSV of leg events that
  README.md describes. A real system's export has to be converted to it first.
- **Who is a caller?** Only someone who calls in from outside. Calls that staff place themselves
  are followed when they are consultations, and otherwise aren't reported.
- **Is a transfer that ends in voicemail or a menu a stranding?** It is counted as one, because the
  caller never reached a person again. The report says where they ended up, so a deliberate
  transfer to a mailbox or a survey can be told apart by eye.

## Rules that must always hold
1. Each caller counts once. A call that rings five phones and is answered on one is one answered
   call.
2. A call is answered exactly when the caller got to talk with someone.
3. Ringing, menu, hold and talk seconds add up to the caller's time.
4. Staff consulting each other never counts as talking to the caller.
5. A caller who is transferred and never talks with anyone again is reported as stranded, and a
   caller who did reach someone never is.
6. A log that makes no sense is refused with the line at fault. It never yields a report.
