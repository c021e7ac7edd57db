# Reviews

## 2027-01-08, of ed510c5

Examples use example/rules.json and example/numbers.csv, in December 2026, Berlin time.

**Tried,** on the built program: odd lists in `add_numbers`, odd text, dates and rules; reused ids; 6,000
random histories with delays, ties and cases that compete for numbers, with the notices, lists and
`lookup` checked against each other after each run; a state from before this ticket; files that were cut
short, linked, piped or given twice; and 40 kills, each followed by three runs at once. Runs of 100,000
delayed messages took about 3 s each, and a case of 300,000 numbers took 2 s. That found one bug.

### Bug: a timely final objection or cancellation is lost if its id is used again, and the number moves

Give each of these lines its own run, `--until` the 1st at 12:00, 14:00 and 15:00. Then run until the 4th
at 10:00.

    {"from":"red","id":"7","received":"2026-12-01T11:00:00+01:00","type":"objection","case":"blue/1","reason":"fraud"}
    {"from":"red","id":"7","received":"2026-12-01T13:00:00+01:00","type":"request","numbers":["+49301000005"]}
    {"from":"blue","id":"1","received":"2026-12-01T10:00:00+01:00","type":"request","numbers":["+49301000001"]}

The objection is refused as `unknown_case`, since blue's request is delayed. Red then uses its id for
something else, as NOTES.md allows: "A refused message's id can be used again."

- **Right answer:** the third run rejects blue/1, and +49301000001 stays with red. The objection was in
  time and was the first to use its id. Rules 3 and 7 in NOTES.md apply, and so does "its later replies
  that were refused are tried again". The program does reject the case if red's request has the id 8, or
  if all three lines are given in one run.
- **What it did:** the third run only opens blue/1. Red gets a miss on the 2nd at 15:00, and the number
  moves to blue at 20:00. Every run exits with 0, no further notice mentions the objection, and
  operator/overtaken.csv has no rows.

A cancellation is lost in the same way:

1. Blue asks for +49301000001 on the 1st at 10:00, and red pauses the case at 13:00. Blue cancels on the
   3rd at 15:00, with the id 2. Run until 16:00. The case has lapsed, so that's refused as `not_awaited`.
2. Blue asks for +49301000002 at 16:30, with the id 2. Run until 17:00.
3. Blue's correction from the 2nd at 10:00 turns up. Run until the 4th at 10:00, and then until the 9th.

The case should be revived and cancelled, as it is if step 2 uses the id 3. Instead it stays open, red
gets a miss, and the cancelled number moves on the 4th at 20:00, with no warning.

### For the owner to decide

Each of these was seen. None breaks NOTES.md as it's written, but each could hurt someone. In the first
five, blue asks for +49301000001 on the 1st at 10:00, red pauses the case at 13:00, and blue's correction
from 14:00 adds +49301000002.

1. **An added number can move in the run that first tells the donor of it.** Run until 15:00 without the
   correction. Then give it, with red's approval from 15:00, and run until the 2nd at 09:00. Both numbers
   move, although red had only been told of one (the last open question).
2. **So it can with no approval at all.** In place of that approval, red repeats its objection at 15:30
   and blue repeats its correction at 16:00. Run until the 4th at 09:00. That one run tells red that it
   has until the 4th at 17:00, then that it missed a deadline on the 2nd, and moves both numbers. The
   second correction isn't delayed (settled question 2), so it takes away what rule 8 gave red.
3. **A timely approval is dropped even where the donor had been told of every number.** Run until 14:30,
   with the correction. Red pauses again at 15:00 and approves on the 2nd at 10:00, which is refused,
   since blue's second correction, from the 1st at 16:00, is delayed. That one adds nothing, but when it
   turns up the approval isn't tried again. Unless red sends another, it gets a miss, and under
   `"silence": "reject"` the case lapses. The ticket says that such a correction "behaves as before".
4. **A donor that approved in time keeps a miss.** Under `"silence": "reject"`, run until the 3rd at
   10:00, and then give red's approval from the 1st at 11:00. It's `overtaken`, and red's miss stands.
5. **So does a recipient that corrected in time.** Green asks for +49301000002 on the 2nd, and blue's
   correction only turns up after its case has lapsed. It's `overtaken`, and blue's miss stands.
6. **Runs that can't write notices still move numbers.** Make notices/red a link to a folder outside the
   registry, give a request for red's number, and run again two days later. Both runs exit with 2 and
   red gets no notice, but `lookup` shows that silence has moved the number (settled question 12).
   README.md doesn't say that links out of the folder are refused, as is a folder written as `registry/.`.

### What's called proved

In a scratch copy, every claim was still proved with these three slips together: any carrier may object
or correct; a run acts on deadlines and windows up to ten days after its end; and every approval of an
enlarged case is `overtaken`. Nor does any claim say that only a reschedule sets a new date. The program
does the right thing in all four, and README.md now says that they aren't proved.
