# Notes

## Open questions about the spec

- **Is a message that's tried again barred by an *earlier* one with its id?** Only by one that was
  received before it and never refused, since it was then a duplicate all along. If the earlier one had
  been refused too, both can be made good, or an objection would be lost to an id that was free to use.
  A message that an earlier release made good counts as never refused.
- **Does rule 15 follow a number into another case?** No. If the enlarged case ends, a request for that
  number that isn't delayed is timed from its receipt, so a very late run can move it (question 2).

## Settled questions

1. **What if a message reaches the command after a run has passed the time it was received?**
   It's still judged by that time. If it met a deadline that was recorded as missed, the miss is
   withdrawn and its consequence undone. An approval, a final objection or a cancellation also takes
   the place of any later pause, correction or approval. A reply that would have counted is refused
   as `overtaken`, and the operator is told, in just these situations:
   - Its case is closed for good: the numbers have moved, it was cancelled or rejected, or it lapsed
     and another case has since had one of its numbers. The sender's own miss is withdrawn.
   - It would only pause or resume the case, and its sender's later reply has met the same deadline.
     The deadlines or the booking that the later one led to stand, since both parties have gone by
     them. So a donor that objects twice isn't given back the hours between its two objections.
     It can then miss the announced deadline, and lose the number, with a reply that a prompt run
     would have taken.
   - It's an approval from before the donor could have heard of an added number (questions 18 and 20),
     or a correction that adds a number that has been asked for since (question 19).
2. **Does a clock start when a message is received, or when the notice about it goes out?**
   When it's received, however late the run, unless the message is *delayed*: it was received before
   the previous run's end. That goes for a refused reply that's made good too. A delayed request,
   pause or correction starts its clock at the end of the run that accepts it, and every further clock
   that this run starts for that case starts then too. Each notice is still dated by its message's
   receipt, and a reply is in time from then up to the deadline. A donor that pauses the case before
   its clock starts keeps that clock's whole allowance, and no more. A very late run can still announce
   a window, or another case's deadline, that has already passed.
3. **How does a correction arrive?** The spec lists four kinds of message, and none is a correction.
   It's a fifth kind here. It can add numbers to its case, but can't take one away or change the date.
4. **Does a window's capacity count numbers or cases?** Numbers.
5. **May a donor object again after each correction?** Yes, with no limit. If `review_hours` is above
   0, a donor can stall a case that way.
6. **May a donor make a final objection while its case is paused?** Yes, since silence could
   otherwise move a number that it had objected to. An approval or another pause is refused then as
   `not_awaited`, and has to be sent again after the correction. `review_hours` may be 0, and a donor
   that objected at its deadline then has no time for that, or to look at the correction.
7. **What becomes of a carrier that the rules drop?** If it has a number or an open case, or would get
   either in that run, `run` stops, names it and changes nothing. A case counts even if the run would
   open or revive it and then end it. Any other carrier can be dropped, and keeps its history.
8. **Does a new holiday move a deadline that has been announced?** No, so a carrier can miss a
   deadline on a holiday that was added late.
9. **What if a time of receipt is in the future, as with a mistyped year?** A new message from more
   than five minutes after the real present stops the run, like any bad line. An exact copy of a saved
   message is still ignored.
10. **Is a request that was refused as `number_busy` tried again?** No, even if a delayed message
    shows that its numbers were free.
11. **Does one bad line stop the whole run?** Yes, since skipping an objection could let a number move.
12. **Does a delayed message's clock wait until its notice has been written?** No, it starts at the end
    of the run that accepts it. So a carrier still loses time if that run's `--until` is well in the
    past, or if the disk fails and a later command writes the notice.
13. **Is a refused reply that's made good delayed if it was received at the very moment of the previous
    run's end?** No, since it wasn't received before that end. But it takes a delayed message to make
    it good, so its clock starts at the end of the run, by question 2.
14. **What about a message with a mistyped year that an earlier release saved?** It's kept until then,
    with no warning, since only a new message stops the run.
15. **Does a new time zone move a booking that's now before its case's date?** No, since new rules move
    no booking. The window was on or after the date in the zone that was in force when it was booked,
    or kept by a reschedule.
16. **Does a delayed reschedule have its case's refused messages tried again?** Only its reschedules.
    Any other might change a deadline, withdraw a miss or revive the case, which a reschedule never does.
17. **May a correction add a number that's in another open case?** No, because of rule 1. It's refused
    whole as `number_busy`, and isn't tried again when a delayed message for the other case frees it.
18. **Does a delayed approval count for numbers that were added after its receipt?** No, because of rule
    7, and rule 2 keeps the others from moving without them. So it's refused as `overtaken`. The enlarged
    case's deadline, booking and any miss stand, so a donor that still owes an answer has to send it again.
19. **What if a delayed correction adds a number that another case has asked for since?** It's refused as
    `overtaken`, as a request would be. Like any refused correction it changes nothing, so the recipient
    can have a miss although it wrote in time. That's only withdrawn if its case is closed for good.
20. **Does an approval count for added numbers if it was received after the correction, but before the
    `resumed` notice went out?** Yes, unless the correction was delayed. Then an approval from before the
    end of the run that accepted the correction is `overtaken` as in question 18, in that run or any
    later one. One from that very end counts. Additions that an earlier release saved count as not
    delayed. An approval that has been refused isn't tried again once its case has added numbers.

## Rules that must always hold

1. My number has exactly one carrier, and is in at most one open transfer.
2. Numbers that I asked for together move together, or none of them moves.
3. A message that was received in time counts as in time, however late the command is run. Where
   none is delayed, it makes no difference when the command is run. This gives way to question 20.
4. A deadline's consequence is issued once: not twice and not never, whatever is rerun or crashes.
5. Only working hours count against a carrier, and none count while it waits for a correction.
6. No changeover window is given more numbers than it can take.
7. My number moves only if its carrier approved, or stayed silent where the rules make that a yes,
   and never once the request has been cancelled.
8. A deadline that a delayed message starts leaves me my whole allowance after the run that tells me
   of it. So does every further deadline that this run gives my case.
9. No number moves to or from a carrier that the rules don't list.
10. My numbers never move before the date in my latest accepted reschedule, or else in my request.
11. Changing my date never splits my numbers, overfills a window or takes another case's place.
12. My correction adds all of the new numbers that I list, or none of them.
13. When a number is added, I get at least as long to answer as I would for a new request.
14. My timely objection or cancellation isn't lost because I used its id again after it was refused.
15. A number that a delayed correction adds never moves in the run that first tells me of it.
16. The operator is told once of each overtaken message.

## Other rules

- A message received at the very moment of a deadline or a window comes first. So a run `--until`
  that moment leaves the deadline or the window to the next run.
- Messages received at the same moment go in the order they were given. Cases with the same deadline
  go in the order they were requested, and then by name.
- A message received after the end of a run is kept for a later one, within the limit of question 9.
  A run can't end in the future, or before the last run's end.
- An exact copy of a known message is ignored. Any other new message with the id of one that was
  accepted from that sender is refused as `duplicate_id`, for good. A refused message's id can be used
  again. That doesn't bar the first message when it's tried again, and both can then stand.
- A malformed line, a time of receipt at or before the start of 1970, or a sender that the rules don't
  list stops the whole run. Any other fault in a message, apart from that of question 9, gets its
  sender one `refused` notice, and the case's clock keeps running.
- A request is refused whole unless all of its numbers are allocated, free, and with one donor that
  isn't the sender, and some window is large enough for them. A repeated number counts once.
- A correction's new numbers go after those that its case has, in the order given. A repeated one counts
  once, and one that the case has is ignored. If any is new, the donor has `answer_hours`, or its usual
  time after a correction if that's more, and the `resumed` notice lists all of the case's numbers.
- A correction that's in turn and in time is refused whole for the first of these that applies to its
  new numbers: `unknown_number`, `several_donors`, `too_many_numbers`, `number_busy` and `overtaken`.
  A delayed one goes by whose a number was at its receipt, and whether it was free, as far as that
  number's latest case shows.
- Numbers are written as + and up to 15 digits. `allocate` can't change a number's carrier.
- Windows go to cases in the order they're approved. A small case may take room that a larger, earlier
  one couldn't use. Room that's given up goes to later bookings, and only a case's own reschedule
  brings it forward.
- No window is booked on a holiday, or at a time that an earlier run has passed.
- A delayed reply revives a lapsed case only if no other case has had any of its numbers since.
  When a case accepts a delayed message, its later replies that were refused are tried again, and so
  are those from the same moment as the run's first delayed message for it. A refused request isn't,
  nor is an approval of a case with added numbers. Here a reschedule counts as a reply, but a delayed
  one only has reschedules tried again. A message that's refused again gets no new notice, unless it's
  overtaken for the first time.
- A delayed request is refused as `overtaken` if a later request or correction has put any of its
  numbers in a case.
- A delayed approval of a case that's approved already keeps the window that was announced, even if
  it's overtaken.
- A case's date is a day in the rules' time zone. Approval, or silence that approves, books the first
  window with room on or after it, with the lead time from the approval. A past date holds nothing back.
  A delayed approval goes by the date that the case has by then, and still by its own lead time.
- A date more than `max_days_ahead` calendar days after the day on which the case's request was
  received is refused as `date_too_far`. For a request, that comes before any fault in its numbers.
- A reschedule sets its case's date. It never changes a deadline, withdraws a miss, revives a case or
  needs a new approval. Its sender, its id and its retries follow a cancellation's rules.
- A reschedule books a scheduled case again, in the first window with room on or after the new date and
  the lead time. That counts from its receipt, or if it's delayed from the end of the run. A window
  that's on or after the new date is kept unless an earlier one is found, even under rules that no
  longer have a window large enough.
- A reschedule from the recipient is refused for the first of these that applies: `superseded` if its
  case has accepted one that was received later, `not_awaited` if the case had closed by its receipt,
  `date_too_far`, and `overtaken` if the case has been closed for good since. So a delayed one counts
  for a case that has since lapsed and might be revived. No delayed reply undoes it.
- New rules don't move deadlines or bookings that have been announced. If they leave no window large
  enough for a case, the run that has to book it fails until they're mended. A pause counts the
  donor's remaining time by the calendar that's in force then, if the donor's clock had started. A
  new time zone doesn't change the day or the local time that a window is listed under, once it has
  had a booking.
- `lookup` shows each control character in a case's name as U+FFFD.
- A local time that the clocks skip comes at the jump, and one that they repeat comes the first time.
