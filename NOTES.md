# Notes

## Open questions about the spec

1. **What if a message reaches the command after a run has passed the time it was received?**
   It's still judged by that time. If it met a deadline that was recorded as missed, the miss is
   withdrawn and its consequence undone. A number that has moved is never moved back, so then the
   message is refused as `overtaken`, and the operator is told.
2. **Does a clock start when a message is received, or when the notice about it goes out?**
   When it's received, so that the outcome doesn't depend on when the command is run. A very late run
   can therefore announce a deadline or a window that has already passed. Run it often.
3. **How does a correction arrive?** The spec lists four kinds of message, and none is a correction.
   It's a fifth kind here. It can't change a case's numbers, since those stay together.
4. **Does a window's capacity count numbers or cases?** Numbers.

## Rules that must always hold

1. My number has exactly one carrier, and is in at most one open transfer.
2. Numbers that I asked for together move together, or none of them moves.
3. A message that was received in time counts as in time, however late the command is run.
4. A deadline's consequence is issued once: not twice and not never, whatever is rerun or crashes.
5. Only working hours count against a carrier, and none count while it waits for a correction.
6. No changeover window is given more numbers than it can take.
7. My number moves only if its carrier approved, or stayed silent where the rules make that a yes,
   and never once the request has been cancelled.
