# Notes

README.md explains the words that are used here, such as *donor*, *delayed* and *overtaken*.

## Rules that must always hold

1. My number has exactly one carrier, and is in at most one open transfer.
2. Numbers that I asked for together move together, or none of them moves.
3. A message that was received in time counts as in time, however late the command is run. Where
   none is delayed, it makes no difference when the command is run. The exception is an approval from
   before its donor could have heard of an added number.
4. A deadline's consequence is issued once: not twice and not never, whatever is rerun or crashes.
5. Only working hours count against a carrier, and none count while it waits for a correction.
6. No changeover window is given more numbers than it can take.
7. My number moves only if its carrier approved, or stayed silent where the rules make that a yes,
   and never once the request has been cancelled.
8. A deadline that a delayed message starts leaves me my whole allowance after the run that tells me
   of it. So does every further deadline that this run gives my case.
9. No number moves to or from a carrier that the rules don't list.
10. My numbers never move before the date in my latest accepted reschedule, or else in my request.
11. Changing my date never splits my numbers, overfills a window or takes another case's place.
12. My correction adds all of the new numbers that I list, or none of them.
13. When a number is added, I get at least as long to answer as I would for a new request.
14. My timely objection or cancellation isn't lost because I used its id again after it was refused.
15. A number that a delayed correction adds never moves with that case in the run that first tells me
    of it.
16. The operator is told once of each overtaken message.

## Other rules

### Runs and batches

- A run can't end in the future, or before the last run's end. A message that was received after the
  end of a run is kept for a later one.
- A message received at the very moment of a deadline or a window comes first. So a run `--until`
  that moment leaves the deadline or the window to the next run.
- Messages received at the same moment go in the order they were given. Cases with the same deadline
  go in the order they were requested, and then by name.
- A time of receipt at or before the start of 1970, or a sender that the rules don't list, stops the
  whole run as a malformed line does, since skipping an objection could let a number move. A fault
  that doesn't stop the run gets its sender one `refused` notice, and the case's clock keeps running.
- An exact copy of a known message is ignored, even if it's dated in the future. An earlier release may
  have saved such a message, which is kept until its time, with no warning.
- A local time that the clocks skip comes at the jump, and one that they repeat comes the first time.
- `lookup` shows each control character in a case's name as U+FFFD.

### Requests

- A request is refused whole unless all of its numbers are allocated, free, and with one donor that
  isn't the sender, and some window is large enough for them. A repeated number counts once.
  `date_too_far` comes before any fault in its numbers.
- A delayed request is overtaken if a later request or correction has put any of its numbers in a case.

### Pauses

- A pause keeps the working time that the donor has left, by the calendar that's in force then. If its
  clock hasn't started yet, it keeps that clock's whole allowance, and no more.
- An approval or another pause is refused as `not_awaited` while the case is paused, and has to be sent
  again after the correction.
- A donor may object again after each correction, with no limit. If `review_hours` is above 0, it can
  stall a case that way.

### Added numbers

- A correction can't take a number away or change the date. Its new numbers go after those that the
  case has, in the order given. A repeated one counts once, and one that the case has is ignored.
- A correction that's in turn and in time is refused whole for the first of these that applies to its
  new numbers: `unknown_number`, `several_donors`, `too_many_numbers`, `number_busy` if one is in
  another open case, and `overtaken` if another case has asked for one since. A delayed one goes by
  whose a number was at its receipt, and whether it was free, as far as that number's latest case shows.
- A refused correction changes nothing, so the recipient can have a miss although it wrote in time.
  That miss is only withdrawn if the case is closed for good.
- An approval only counts if it was received once the donor could have heard of every added number.
  That's from the correction's receipt, or, if the correction was delayed, from the very end of the run
  that accepted it. An addition that an earlier release saved counts as not delayed. Any earlier
  approval is overtaken, in that run or a later one. The case's deadline, booking and any miss then
  stand, so a donor that still owes an answer has to send it again.
- That protection ends with the enlarged case. A later request for the number that isn't delayed is
  timed from its receipt, so a very late run can move it.

### Windows and dates

- Windows go to cases in the order they're approved. A small case may take room that a larger, earlier
  one couldn't use. Room that's given up goes to later bookings, and only a case's own reschedule
  brings it forward.
- No window is booked on a holiday, or at a time that an earlier run has passed.
- An approval's lead time counts from its receipt, even if it's delayed, and silence's counts from the
  deadline. Both go by the date that the case has by then. A past date holds nothing back.
- A reschedule never changes a deadline, withdraws a miss, revives a case or needs a new approval, and
  no delayed reply undoes it.
- A reschedule books a scheduled case again, in the first window with room on or after the new date and
  the lead time. That counts from its receipt, or if it's delayed from the end of the run. A window
  that's on or after the new date is kept unless an earlier one is found, even under rules that no
  longer have a window large enough.
- A reschedule from the recipient is refused for the first of these that applies: `superseded` if its
  case has accepted one that was received later, `not_awaited` if the case had closed by its receipt,
  `date_too_far`, and `overtaken` if the case has been closed for good since. So a delayed one counts
  for a case that has since lapsed and might be revived. The operator isn't warned of a superseded one.

### When a clock starts

- A clock starts at its message's receipt, however late the run. So a very late run can announce a
  deadline or a window that has already passed.
- A delayed request, pause or correction starts its clock at the end of the run that accepts it, and so
  does every further clock that this run starts for that case. Each notice is still dated by its
  message's receipt, and a reply is in time from then up to the deadline. A carrier still loses time if
  that run's `--until` is well in the past.
- A message from the very moment of the last run's end isn't delayed. Whether a message that's tried
  again is delayed goes by its receipt too.

### Delayed replies

A case is *closed for good* if its numbers have moved, it was cancelled or rejected, or it lapsed and
another case has since had one of its numbers.

- If a delayed reply met a deadline that was recorded as missed, the miss is withdrawn and its
  consequence undone. That revives a lapsed case, unless it's closed for good.
- A delayed approval, final objection or cancellation takes the place of any later pause, correction or
  approval. But an approval of a case that's approved already keeps the window that was announced, even
  if it's overtaken.
- Apart from the rules for added numbers, a reply that would have counted is overtaken in just two
  situations:
  - Its case is closed for good. The sender's own miss is still withdrawn.
  - It would only pause or resume the case, and its sender's later reply has met the same deadline.
    The deadlines or the booking that the later one led to stand, since both parties have gone by them.
    So a donor that objects twice isn't given back the hours between its two objections. It can then
    miss the announced deadline, and lose the number, with a reply that a prompt run would have taken.

### Ids, and trying a message again

- A new message with the id of one that was accepted from that sender is refused as `duplicate_id`,
  for good. A refused message's id can be used again.
- When a case accepts a delayed message, its later replies and reschedules that were refused are tried
  again, and so are those from the same moment as the run's first delayed message for it. A delayed
  reschedule only has reschedules tried again.
- A refused request is never tried again, even if a delayed message shows that its numbers were free.
  Nor is an approval of a case with added numbers. A delayed message for another case has nothing tried
  again, even if it frees a number that a correction was refused for.
- A message that's tried again is only barred by another with its id if that one was received before it
  and was never refused, since it was then a duplicate all along. Otherwise both can stand. A message
  that an earlier release made good counts as never refused.
- A message that's refused again gets no new notice, unless it's overtaken for the first time. It's
  then reported like a new one.

### New rules

- New rules don't move a deadline or a booking that has been announced. So a carrier can miss a
  deadline on a holiday that was added late, and a new time zone can leave a booking before its case's
  date.
- A new time zone doesn't change the day or the local time that a window is listed under, once it has
  had a booking.
- If the rules leave no window large enough for a case, the run that has to book it fails until they're
  mended.
- A carrier can't be dropped even if the run would only open or revive its case and then end it.
