# Reviews

## 2027-01-08, of ed510c5

Examples use example/rules.json and example/numbers.csv, in December 2026, Berlin time.

**Tried,** on the built program: odd lists in `add_numbers`, odd text, dates and rules; reused ids; 6,000
random histories with delays, ties and cases that compete for numbers, with the notices, lists and
`lookup` checked against each other after each run; a state from before this ticket; files that were cut
short, linked, piped or given twice; and 40 kills, each followed by three runs at once. Runs of 100,000
delayed messages took about 3 s each, and a case of 300,000 numbers took 2 s. That found one bug.

### Bug: a timely final objection or cancellation is lost if its id is used again, and the number moves

Give each of these lines its own run, `--until` the 1st at 12:00, 14:00 and 15:00. Then run until the 4th
at 10:00.

    {"from":"red","id":"7","received":"2026-12-01T11:00:00+01:00","type":"objection","case":"blue/1","reason":"fraud"}
    {"from":"red","id":"7","received":"2026-12-01T13:00:00+01:00","type":"request","numbers":["+49301000005"]}
    {"from":"blue","id":"1","received":"2026-12-01T10:00:00+01:00","type":"request","numbers":["+49301000001"]}

The objection is refused as `unknown_case`, since blue's request is delayed. Red then uses its id for
something else, as NOTES.md allows: "A refused message's id can be used again."

- **Right answer:** the third run rejects blue/1, and +49301000001 stays with red. The objection was in
  time and was the first to use its id. Rules 3 and 7 in NOTES.md apply, and so does "its later replies
  that were refused are tried again". The program does reject the case if red's request has the id 8, or
  if all three lines are given in one run.
- **What it did:** the third run only opens blue/1. Red gets a miss on the 2nd at 15:00, and the number
  moves to blue at 20:00. Every run exits with 0, no further notice mentions the objection, and
  operator/overtaken.csv has no rows.

A cancellation is lost in the same way:

1. Blue asks for +49301000001 on the 1st at 10:00, and red pauses the case at 13:00. Blue cancels on the
   3rd at 15:00, with the id 2. Run until 16:00. The case has lapsed, so that's refused as `not_awaited`.
2. Blue asks for +49301000002 at 16:30, with the id 2. Run until 17:00.
3. Blue's correction from the 2nd at 10:00 turns up. Run until the 4th at 10:00, and then until the 9th.

The case should be revived and cancelled, as it is if step 2 uses the id 3. Instead it stays open, red
gets a miss, and the cancelled number moves on the 4th at 20:00, with no warning.

### For the owner to decide

Each of these was seen. None breaks NOTES.md as it's written, but each could hurt someone. In the first
five, blue asks for +49301000001 on the 1st at 10:00, red pauses the case at 13:00, and blue's correction
from 14:00 adds +49301000002.

1. **An added number can move in the run that first tells the donor of it.** Run until 15:00 without the
   correction. Then give it, with red's approval from 15:00, and run until the 2nd at 09:00. Both numbers
   move, although red had only been told of one (the last open question).
2. **So it can with no approval at all.** In place of that approval, red repeats its objection at 15:30
   and blue repeats its correction at 16:00. Run until the 4th at 09:00. That one run tells red that it
   has until the 4th at 17:00, then that it missed a deadline on the 2nd, and moves both numbers. The
   second correction isn't delayed (settled question 2), so it takes away what rule 8 gave red.
3. **A timely approval is dropped even where the donor had been told of every number.** Run until 14:30,
   with the correction. Red pauses again at 15:00 and approves on the 2nd at 10:00, which is refused,
   since blue's second correction, from the 1st at 16:00, is delayed. That one adds nothing, but when it
   turns up the approval isn't tried again. Unless red sends another, it gets a miss, and under
   `"silence": "reject"` the case lapses. The ticket says that such a correction "behaves as before".
4. **A donor that approved in time keeps a miss.** Under `"silence": "reject"`, run until the 3rd at
   10:00, and then give red's approval from the 1st at 11:00. It's `overtaken`, and red's miss stands.
5. **So does a recipient that corrected in time.** Green asks for +49301000002 on the 2nd, and blue's
   correction only turns up after its case has lapsed. It's `overtaken`, and blue's miss stands.
6. **Runs that can't write notices still move numbers.** Make notices/red a link to a folder outside the
   registry, give a request for red's number, and run again two days later. Both runs exit with 2 and
   red gets no notice, but `lookup` shows that silence has moved the number (settled question 12).
   README.md doesn't say that links out of the folder are refused, as is a folder written as `registry/.`.

### What's called proved

In a scratch copy, every claim was still proved with these three slips together: any carrier may object
or correct; a run acts on deadlines and windows up to ten days after its end; and every approval of an
enlarged case is `overtaken`. Nor does any claim say that only a reschedule sets a new date. The program
does the right thing in all four, and README.md now says that they aren't proved.

## 2027-01-08, a second review, of c20b985

The examples use the same files and dates as above. Where "the request" is named, it's this line:

    {"from":"blue","id":"1","received":"2026-12-01T10:00:00+01:00","type":"request","numbers":["+49301000001"]}

**Tried,** on the built program, where the first review didn't look:

- 8,000 histories of one case, each run promptly and with delays. No number that the prompt run had
  cancelled or rejected moved without a warning. These had no ties and no reused ids.
- 1,000 calendars against a model that counts minutes, with fractional hours, overlapping shifts and
  odd clock changes in nine zones. They differed in one way, which seems fair: a window that the clocks
  push past midnight, as in America/Nuuk, isn't offered to a case that can only move from that midnight.
- 1,200 registries that were begun by four earlier releases, back to the first, and finished by this
  one, with the old batches given again and with quotes, commas and line breaks in ids.
- `details` on each kind of message, byte-order marks, repeated JSON keys, odd times and paths, an
  emptied state, a restored backup, and rules that change between runs or while a run waits its turn.
- A backlog of 500,000 cases at 4,800 numbers a day. It took 7 s with one window a day, and 53 s with
  48 small ones. That grows about with the square of the backlog: 200,000 took 10 s.

That found two bugs, neither of which moves a number wrongly. The first review's bug is still unfixed.

### Bug 1: an approval's `details` never reach the recipient

Give the request and this line, and run until the 2nd at 09:00.

    {"from":"red","id":"1","received":"2026-12-01T11:00:00+01:00","type":"approval","case":"blue/1","details":"transfer code 8841"}

- **Right answer:** blue gets the text in a notice. README.md says that each message has "optional
  `details` for the other party", and neither it nor NOTES.md makes an exception. The other five kinds of
  message do pass theirs on.
- **What it did:** it accepted the approval, moved the number and exited with 0. The text is in no notice
  and no list, and red isn't told that it was dropped.

### Bug 2: the operator isn't told of a correction that's overtaken when it's tried again

Give the request and the first two lines, and run until the 1st at 16:00. Then give the third, and run
until 17:00.

    {"from":"blue","id":"2","received":"2026-12-01T14:00:00+01:00","type":"correction","case":"blue/1","add_numbers":["+49301000002"]}
    {"from":"green","id":"1","received":"2026-12-01T15:00:00+01:00","type":"request","numbers":["+49301000002"]}
    {"from":"red","id":"1","received":"2026-12-01T13:00:00+01:00","type":"objection","case":"blue/1","reason":"wrong_account"}

The first run refuses the correction as `not_awaited`, only because the pause is delayed.

- **Right answer:** the second run exits with 1 and lists blue/2 in operator/overtaken.csv. By settled
  question 1, "the operator is told" of a correction that would have counted and "adds a number that has
  been asked for since". The program does that if the correction is given in the second run. With all the
  lines in one run, the correction counts and green is refused.
- **What it did:** it exited with 0, and operator/overtaken.csv has no rows. So nobody learns that green
  has a number that blue asked for first. Unless blue corrects again, it gets a miss and its case lapses.

### For the owner to decide

Each of these was seen. An owner could have meant them, but each could hurt someone.

1. **A stray approval can approve a request that the donor has never seen.** Red approves blue/1 at 11:00,
   as it might by mistyping another case's name. Run until 12:00, and it's refused as `unknown_case`. Then
   give the request, and run until the 2nd at 09:00. The approval is tried again, and the run that first
   tells red of the case moves the number, with exit 0, even under `"silence": "reject"`. NOTES.md guards
   added numbers against this, but not a request's.
2. **A delayed approval defeats a prompt fraud objection, with no warning to the operator.** Give the
   request and red's pause from 13:00, and run until 14:00. Then give red's approval from 11:00 and its
   fraud objection from 15:00, and run until the 2nd at 09:00. Red had been told that the case was paused,
   yet its objection is `not_awaited`, and the number moves with exit 0. If the approval turns up a run
   after the objection, the case stays rejected.
3. **A fraud objection behind an overtaken pause isn't on the operator's list.** Give the request, and run
   until the 3rd at 09:00, so that silence moves the number. Then give red's pause from the 1st at 13:00
   and its fraud objection from the 2nd at 11:00. A prompt run would have rejected the case. The list has
   only the pause, and the objection is `not_awaited`, so whoever follows it up doesn't hear of the fraud.
4. **A third carrier's stray message can undo a cancellation.** Blue's cancellation has the same receipt as
   the request, and is given first, in a run until 12:00. The request alone then opens and cancels the case.
   But if that run also has green's approval of blue/1 from 09:00, which is refused, the cancellation isn't
   tried again, and silence moves the number. NOTES.md allows this by "the run's first delayed message".
5. **Restoring a backup and giving the batches again can change what was announced.** Copy `state` on the
   1st at 09:00. Run until the 8th at 14:00, and then with the request until the 9th at 10:00, which gives
   red until the 10th. Restore the copy and repeat the last run. Red now missed the 2nd, and the number has
   moved. Notice 1 also has new contents, so going "by the sequence" would hide it. README.md says to back
   the state up, but not that every run since has to be repeated with its own batches and `--until`.
6. **A year that's mistyped into the past still hides an objection.** Give the request and red's fraud
   objection, dated 2025-12-01, and run until the 3rd. It's refused as `unknown_case`, and the number moves
   with exit 0. In a registry's first run, a request with that year moves its number at once.
7. **A run that waits for another command uses the rules from before it waited.** Hold the folder's lock,
   start a run of the request until the 3rd, change `silence` to `reject`, and let go. The number moves.
8. **Some changes of rules do more than an operator may expect.**
   - Changing a full window from 20:00 to 20:05 gives that evening fresh room: four numbers moved, where
     both the old rules and the new allow three.
   - A transfer that's booked for a day that then becomes a holiday is still completed on that day.
   - If the donor's only day to answer becomes a holiday, a pause at 09:00 keeps none of its eight hours.
   - If capacity drops below a waiting case's size, its silence stops the run for every carrier. A
     cancellation that was received after the deadline doesn't clear that.
