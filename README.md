# portclock

Advances requests to move phone numbers between carriers. Each run applies the carriers' new
messages to a registry's saved cases, counts working hours, issues each deadline's consequence once,
and books approved transfers into changeover windows. Build it with `stet release -o out/portclock`.

    mkdir registry && cp example/rules.json registry/
    out/portclock check registry/rules.json
    out/portclock allocate registry example/numbers.csv
    out/portclock run registry example/tuesday.jsonl --until 2026-12-01T18:00:00+01:00
    out/portclock lookup registry +49301000001
    out/portclock run registry example/wednesday.jsonl
    cat registry/transfers/2026-12-03.csv registry/missed/red.csv

`run` takes any number of batches, and advances to the present unless it's given `--until`. It's
always safe to run again, with the same batches or none. It exits with 0, with 1 if it finished but a
message was *overtaken* (below), or with 2 if it failed. Bad input changes nothing. If the disk
failed, running it again finishes the work, and gives any warning that's still owed.

## Messages

A batch has one JSON object to a line, as in example/. Each has `from`, an `id` of the sender's
choosing, the time at which the registry `received` it, and optional `details` for the other party.
The *recipient* asks for numbers that the *donor* has, and the case is named `RECIPIENT/ID`.
A new message whose receipt is more than five minutes after the present stops the run, as a malformed
line does.

| `type` | Sent by | With | What it does |
|-|-|-|-|
| `request` | recipient | `numbers`, and optionally `not_before` | Opens a case, and starts the donor's clock |
| `approval` | donor | `case` | Books the first window with room for all of the numbers, on or after the case's date |
| `objection` | donor | `case`, `reason` | Pauses the case for a correction, or rejects it, even while it's paused |
| `correction` | recipient | `case`, and optionally `add_numbers` | Resumes the donor's clock, and adds any new numbers to the case |
| `cancellation` | recipient | `case` | Ends the case, at any time up to its window |
| `reschedule` | recipient | `case`, `not_before` | Sets the case's date, at any time up to its window |

`not_before` is a date such as `"2026-12-15"`, in the rules' time zone, and `lookup` shows it while the
case is open. The clocks run as usual. A reschedule books a scheduled case again, but a window that's
on or after the new date is only given up for an earlier one. No other case moves.

`add_numbers` is a list like a request's `numbers`. If any is new to the case, the donor has at least
`answer_hours` again, and the `resumed` notice has all of the case's `numbers`. They join the case
together, or the correction is refused as `unknown_number`, `several_donors`, `too_many_numbers` or,
if one is in another open case, `number_busy`. The recipient can then send another before its deadline.

A message is judged by when it was received, even if it turns up after a run has passed that time.
It's then *delayed*. Any clock that it starts, and a reschedule's lead time, is counted from the end of
the run that accepts it, and a miss that it disproves is withdrawn. Once it has started a clock, that
run starts all of the case's further clocks at its end too. A message is refused as `overtaken` if
something later has to stand, such as the transfer itself, or a pause that its sender asked for again.
So is an approval from before numbers were added, since it doesn't answer for those. If a delayed
correction added them, that goes for any approval from before the end of the run that accepted it.
A reschedule that a later one has replaced is refused as `superseded`, with no warning to the operator.

A delayed message can have its case's refused replies tried again, even if their ids have been reused
since. One that's then overtaken is reported like a new one, once. NOTES.md has the finer rules.

## rules.json

| Field | Meaning |
|-|-|
| `time_zone`, `working_hours`, `holidays` | The calendar. All the hours below are working hours |
| `carriers` | Who may be allocated numbers and send messages |
| `answer_hours` | How long the donor has to approve or object, and the least after numbers are added |
| `silence` | Whether a donor that doesn't is taken to `approve` or `reject` |
| `objections` | Each allowed reason, and whether it's to `pause` or `reject` |
| `correction_hours` | How long the recipient has to correct a paused case, before it lapses |
| `review_hours` | The least that the donor has left after a correction (0 by default) |
| `lead_hours` | The least between an approval or a reschedule and the window that it books (0 by default) |
| `max_days_ahead` | How many calendar days after its request's receipt a case's date may be, from 0 to 3650 (90 by default). A later one is refused as `date_too_far` |
| `windows` | The weekly changeover windows, and how many numbers each takes |

**A `review_hours` of 0 can leave a donor no time to read a correction.** If it paused the case at its
deadline, its answer is due as soon as its clock resumes, and silence then decides.

`run` fails if `carriers` omits one that has a number or an open case, or would get either in that
run. Any other carrier can be dropped, and keeps its history.

## What a run writes in the registry's folder

- `notices/CARRIER/N.jsonl` has that carrier's new notices, numbered by `sequence` from N, with times
  in UTC. Their types are `opened`, `paused`, `resumed`, `date_changed`, `approved`, `scheduled`,
  `completed`, `rejected`, `cancelled`, `lapsed`, `deadline_missed`, `miss_withdrawn` and `refused`. A
  case's last `scheduled` has its window. An approval's `details` are in the `scheduled` that it causes,
  or in an `approved` if its case was already booked or completed. Without them there's no `approved`.
  Remove a file once you've sent it. After a crash it may appear again, with the same name and
  contents, so go by the sequence.
- `transfers/DATE.csv` lists a day's scheduled and completed transfers. It's written for the day of
  the run, and for any other day that has changed.
- `missed/CARRIER.csv` lists all of that carrier's missed deadlines.
- `operator/overtaken.csv` lists all overtaken messages, for a person to follow up.
- `state` is all that the registry remembers, so back it up. It has a checksum, and a damaged one is
  refused. Nothing is ever dropped from it, and each command reads it whole. With 20 million numbers
  and 500,000 cases, a week's run took 11 s, and a single run of them all took 18 s and 4.7 GB.

## How sure it is

**Proved**, for every input:
- A number has exactly one carrier, and is in at most one open case.
- A number changes carrier only when a scheduled case is completed, which moves all of that case's
  numbers and no others. A case that's completed, cancelled or rejected stays so. (That a run only
  puts free numbers in a case, and only changes cases that can change, is checked on every call.)
- A case never loses a number, and only gains one by a correction. After an accepted correction the
  case has every number that was listed, and a refused one changes no case. Which lists are refused,
  that nothing unlisted is added, and the numbers' order are only tested.
- A correction that adds a number leaves the donor at least `answer_hours`. No approval that was
  received before that correction books the case. If the correction was delayed, nor does one from
  before the end of the run that accepted it, unless an earlier release made that run. That the case
  then never moves in that run is only tested.
- No number moves to or from a carrier that the run's rules don't list. A run can't succeed if such a
  carrier has a number or an open case at its start or its end.
- Each booking is for a window that the run's rules hold on that day and at that time, and doesn't
  take it past that window's capacity. That it's the first with room after the lead time is only
  tested.
- An approval counts only if it's the donor's and was received while the case awaited it, and only
  the recipient can cancel. No other message wins a case its window, and silence does only if it's the
  donor's and the rules make it a yes.
- No run gives a case a window before its date, provided that no case had one when the run started.
  Only a new time zone can cause that.
- A case opens with its request's date, and a reschedule never replaces one that was received later.
  That no other message changes the date is only tested.
- Only the recipient can reschedule. That sets the date, and can take a scheduled case to another
  window with room. It changes no deadline, no miss and no other case, and revives nothing. A refused
  one changes no case. While the case is open, it's only refused if it reuses an id, was received before
  the request or an accepted reschedule, or is past the limit. Counting the days to that limit, which
  window is chosen, and what's tried again afterwards are only tested.
- The rules take each reply that's in turn and in time, and the donor's final objection during a
  pause too. The exceptions are a reply that reuses an id, gives a reason that isn't listed, lists a
  number that can't be added or is overtaken.
- However late it turns up, the recipient's cancellation ends a case that's still open, unless it
  reuses an id or was received before the request. A final objection that's accepted ends its case.
- While a case is open or can be revived, no cancellation or final objection is `overtaken`. Nor is an
  approval, if the case has gained no numbers. That an approval counts if it was received after they
  were announced is only tested.
- A message that's overtaken, whether it's new or tried again, is recorded as such, and its sender gets
  a notice unless it was already. The operator's list and warning, which go by those, are only tested.
- A deadline is the first moment at which the allowed working time has passed since its clock
  started. That's at its message's receipt, or at the end of the run if the message is delayed or the
  run has accepted a delayed request, pause or correction for its case. That a run remembers this from
  one message to the next is only tested.
- A pause keeps exactly the working time that the donor had left, which is its whole allowance until
  its clock starts. A correction gives that back, or `review_hours` if that's more, or `answer_hours`
  if it adds numbers and that's more still. So under the same rules, a pause costs the donor no working
  time, though some of that time may pass before it's told.
- No new message is taken in if it's dated more than five minutes after the present. That it stops
  the run, and that an earlier one is kept, is only tested.

The proofs about replies begin once a reply has been matched with the wait that it was received in.
Finding that wait, checking ids, taking up every message in order, trying refused ones again and
booking each approved case are only tested. So is the rule that only the donor can object and only the
recipient can correct.

That a run acts on each deadline and window when its time has come, and not before, is only tested.
So is the way that the notices and `lookup` state them.

The proofs about windows and deadlines share the code that finds a date's weekday, looks up holidays
and turns a local time into a moment, which is only tested. Those about deadlines also take for
granted that the time zone keeps local times and dates in order. That's tested around every clock
change of nine zones, up to 2060.

**Only tested:**
- That where no message is delayed, it makes no difference when the command is run. Generated
  histories, under generated rules that may change between runs, are compared with a separate model
  that counts by the hour. After each run, every notice and every list of transfers and misses has to
  match it exactly. These histories use three time zones and whole hours, and don't change the
  carriers or the objections.
- The rest of what happens to delayed messages. In generated histories, each `overtaken` refusal has
  to have one of the causes in NOTES.md, no timely final objection or reschedule may be passed over,
  and the files have to agree with the notices. If the rules don't change, each overtaken reply has to
  be one that would have counted. Each case also has to have the deadlines and the ending, apart from
  its window, that the model gives it from the same messages in order, without the overtaken ones, the
  refused reschedules and whatever follows a rescheduled transfer. Those checks leave out a case in
  which a refused reply is made good at the same moment as a delayed one, which has only examples.
  Nor is the model given a refused approval of a case with added numbers, or a correction that was
  refused over another case's or carrier's number. Those are checked against the notices.
- That each accepted message's `details` reach both parties once, and nobody else.
- That using a refused message's id again loses nothing. Generated histories have to give the same
  notices whether or not they reuse such ids.
- That dropping a carrier stops just the runs that need it, and changes no other run's notices. Each
  carrier is dropped in turn from each run of generated histories.
- That each consequence and notice is issued once, across reruns, kills, power cuts, failing disks
  and commands that run at the same time.
- That the warning of an overtaken message is printed by its run or the next, whatever fails. A run
  that fails just after printing it may not exit with 1, so watch operator/overtaken.csv too.
- Reading the inputs, saving and restoring the state, and refusing a damaged one.
