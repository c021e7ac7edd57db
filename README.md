# portclock

portclock is for the operator of a national registry that moves phone numbers between carriers. One
carrier, the *recipient*, asks for numbers that another, the *donor*, has. That opens a *case*, and the
donor then has a set number of working hours to answer. Each run of the command applies the carriers'
new messages to the saved cases, issues each deadline's consequence once, and books approved transfers
into changeover windows. It writes the carriers' notices, each day's transfers and the missed deadlines.

## An example

Build the command with `stet release -o out/portclock`. A registry is a folder with a rules.json in it,
and its numbers have to be allocated before its first run.

    $ mkdir registry && cp example/rules.json registry/
    $ out/portclock check registry/rules.json
    $ out/portclock allocate registry example/numbers.csv

The file of numbers is a CSV file whose rows each have a number and the carrier that has it now, such as
`+49301000001,red`. The header `number,carrier` is optional. A number is written as + and up to 15
digits. You can allocate more numbers later, but `allocate` can't change a number's carrier.

On Tuesday, Blue and Green each ask for two of Red's numbers, and Red asks Blue for a correction.

    $ out/portclock run registry example/tuesday.jsonl --until 2026-12-01T18:00:00+01:00
    $ out/portclock lookup registry +49301000001
    red
    blue/1 awaits a correction by 2026-12-03T12:00:00.000Z

On Wednesday, Blue corrects its request and Red approves it. Red never answers Green, so it misses that
deadline. These rules take silence for a yes, so Green's numbers fill most of Wednesday's window, and
Blue's move on Thursday.

    $ out/portclock run registry example/wednesday.jsonl --until 2026-12-04T09:00:00+01:00
    $ out/portclock lookup registry +49301000001
    blue
    $ cat registry/transfers/2026-12-03.csv
    window,case,number,donor,recipient,status
    2026-12-03T20:00:00+01:00,blue/1,+49301000001,red,blue,completed
    2026-12-03T20:00:00+01:00,blue/1,+49301000002,red,blue,completed
    $ cat registry/missed/red.csv
    due,case,owed
    2026-12-02T11:00:00+01:00,green/1,answer

`run` takes any number of batches, and advances to the present unless it's given `--until`. It's safe to
run again, with the same batches or none. It exits with 0 if all went well, with 1 if it finished but a
message was *overtaken* (see below), and with 2 if it failed. Bad input changes nothing. If the disk
failed, running it again finishes the work, and gives any warning that's still owed.

## Messages

A batch has one JSON object to a line, as in example/. Each has its sender in `from`, an `id` of the
sender's choosing, the time at which the registry `received` it, and optional `details` for the other
party. A case is named `RECIPIENT/ID`, after its request. A malformed line stops the run, and so does a
new message whose receipt is more than five minutes after the present.

| `type` | Sent by | With | What it does |
|-|-|-|-|
| `request` | recipient | `numbers`, and optionally `not_before` | Opens a case, and starts the donor's clock |
| `approval` | donor | `case` | Books the first window with room for all of the numbers, on or after the case's date |
| `objection` | donor | `case`, `reason` | Pauses the case for a correction, or rejects it, even while it's paused |
| `correction` | recipient | `case`, and optionally `add_numbers` | Resumes the donor's clock, and adds any new numbers to the case |
| `cancellation` | recipient | `case` | Ends the case, at any time up to its window |
| `reschedule` | recipient | `case`, `not_before` | Sets the case's date, at any time up to its window |

`not_before` is the case's *date*, such as `"2026-12-15"`, in the rules' time zone. The clocks run as
usual, and `lookup` shows the date while the case is open.

`add_numbers` is a list like a request's `numbers`. If any is new to the case, the donor has at least
`answer_hours` again, and the `resumed` notice lists all of the case's `numbers`. If the correction is
refused, the recipient can send another before its deadline.

A message is judged by when it was received. If it only reaches the command after a run has passed that
time, it's *delayed*. It's refused as *overtaken* if something that has happened since has to stand,
such as the transfer itself. NOTES.md has the rules for these, and the other finer rules.

## rules.json

| Field | Meaning |
|-|-|
| `time_zone`, `working_hours`, `holidays` | The calendar. All the hours below are working hours |
| `carriers` | Who may be allocated numbers and send messages |
| `answer_hours` | How long the donor has to approve or object, and the least after numbers are added |
| `silence` | Whether a donor that doesn't is taken to `approve` or `reject` |
| `objections` | Each allowed reason, and whether it's to `pause` or `reject` |
| `correction_hours` | How long the recipient has to correct a paused case, before it lapses |
| `review_hours` | The least that the donor has left after a correction (0 by default) |
| `lead_hours` | The least between an approval or a reschedule and the window that it books (0 by default) |
| `max_days_ahead` | How many calendar days after the day of its request's receipt a case's date may be, from 0 to 3650 (90 by default). A later one is refused as `date_too_far` |
| `windows` | The weekly changeover windows, and how many numbers each takes |

**A `review_hours` of 0 can leave a donor no time to read a correction.** If it paused the case at its
deadline, its answer is due as soon as its clock resumes, and silence then decides.

`run` fails, and names the carrier, if `carriers` omits one that has a number or an open case, or would
get either in that run. Any other carrier can be dropped, and keeps its history.

## What a run writes in the registry's folder

- `notices/CARRIER/N.jsonl` has that carrier's new notices, numbered by `sequence` from N, with times
  in UTC. Their types are `opened`, `paused`, `resumed`, `date_changed`, `approved`, `scheduled`,
  `completed`, `rejected`, `cancelled`, `lapsed`, `deadline_missed`, `miss_withdrawn` and `refused`. A
  case's last `scheduled` has its window. An approval's `details` are in the `scheduled` that it causes,
  or in an `approved` if its case was already booked or completed. Without them there's no `approved`.
  Remove a file once you've sent it. After a crash it may appear again, with the same name and
  contents, so go by the sequence.
- `transfers/DATE.csv` lists a day's scheduled and completed transfers. It's written for the day of
  the run, and for any other day that has changed.
- `missed/CARRIER.csv` lists all of that carrier's missed deadlines.
- `operator/overtaken.csv` lists all overtaken messages, for a person to follow up. Watch it, since a
  run that fails just after printing its warning may not exit with 1.
- `state` is all that the registry remembers, so back it up. It has a checksum, and a damaged one is
  refused.

## Limits

- After you restore a backup, every run since has to be repeated with its own batches and `--until`.
  Otherwise the deadlines and notices can differ from those that the carriers were sent.
- A run that can't write its notices still advances the clocks, so silence can move a number before its
  donor has been told of the request.
- Links that lead out of the registry's folder are refused, and so is a folder that's written as
  `registry/.`.
- Changing a window's time gives that day fresh room, on top of what was booked for the old time.
- A year that's mistyped into the past isn't caught. An objection with such a year is refused as
  `unknown_case`, and the number can still move.
- A run that waits for another command to finish uses the rules from before it waited.
- A refused approval counts once its delayed request turns up, even if the donor never saw that request.
- Nothing is ever dropped from the state, and each command reads it whole. With 20 million numbers and
  500,000 cases, a week's run took up to 11 s and 3.3 GB of memory, and a single run of them all took
  21 s and 5.5 GB. Those figures are from test/large.py, with the arguments `20000000 500000`.

## What is proved

These hold for every input. Those about a reply begin once its id has been checked and it has been
matched with the wait that it was received in. Those about deadlines take for granted that the time zone
keeps local times and dates in order.

- A number has exactly one carrier, and is in at most one open case. It only changes carrier when a
  scheduled case is completed, which moves all of that case's numbers and no others. A completed,
  cancelled or rejected case stays so. These rest on a check, on every call, that the numbers are free
  and that the case can change.
- No number moves to or from a carrier that the run's rules don't list.
- A case only wins a window by its donor's timely approval, or by its donor's silence where the rules
  make that a yes. Only the recipient can cancel or reschedule it.
- Each booking is for a window that the rules hold, and doesn't take it past its capacity. No run gives
  a case a window before its date, provided that no case had one when the run started.
- However late it turns up, the recipient's cancellation ends a case that's still open, unless it was
  received before the request. A final objection that's accepted ends its case. Neither is overtaken
  while the case is open or can be revived.
- A case never loses a number, and only gains one by a correction. An accepted correction leaves the
  case with every number that it listed, and a refused one changes no case.
- Adding a number leaves the donor at least `answer_hours`, and no approval from before that correction
  books the case. If this release accepts the correction after a delay, nor does an approval from before
  the end of that run.
- An accepted reschedule sets its case's date, and never replaces one that was received later. It
  changes no deadline, no miss and no other case, and revives nothing.
- A deadline is the first moment at which the allowed working time has passed since its clock started.
  A delayed message's clock starts at the end of its run. Under the same rules, a pause costs the donor
  no working time.
- An overtaken message is recorded as such, and its sender gets a notice unless it was already recorded.
- No new message is taken in if it's dated more than five minutes after the present.

## What is only tested

- A run takes up every message in order, books each approved case in the first window with room, and
  acts on each deadline and window when its time has come. Generated histories with no delays are
  compared with a separate model, notice by notice, in three time zones and in whole hours.
- Only the donor can object, only the recipient can correct, and each refusal has the right reason. A
  correction adds nothing that it didn't list, and no message but a reschedule changes a case's date.
- The other rules for delayed messages are followed, including finding a reply's wait, checking ids and
  trying refused messages again. Generated histories check that each overtaken refusal was needed, and
  compare most cases' outcomes with the model's. Ties with a message that's tried again have only examples.
- The notices, the lists, `lookup` and the operator's warning say what happened, and `details` reach both
  parties once and nobody else.
- Each consequence and notice is issued once, across reruns, kills, power cuts, failing disks and
  commands that run at the same time.
- Weekdays, holidays and local times are worked out correctly, which the proofs about windows and
  deadlines rely on. The order of local times is tested around every clock change of nine zones, up to
  2060.
- The inputs are read correctly, and bad ones stop the run. The state reads back as it was saved, a
  damaged one is refused, and those of five earlier releases still open.
