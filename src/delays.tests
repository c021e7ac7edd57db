// Histories in which messages reach the command after a run has passed the time they were received.
import ./desk { Desk }
import ./ending_checks { expect_sound_ending }
import ./histories { Batch, History, Step, batches_of, contest_of, expect_files, run_batch }
import ./model { Letter }
import ./notices { Notice }
import ./outcome_checks { expect_prompt_outcomes }
import ./paperwork { Paperwork }
import ./policies { Policy }
import ./record { Record }
import ./run_checks { expect_sound_run }
import ./single_case { Content, Move, one_case, skip_runs }

// Plays the batches, with the checks that hold even if the registry's rules change along the way.
fn audit(batches: [Batch]) -> Record {
  var record = Record {}, papers = Paperwork.new()
  for batch in batches {
    run = record.play(batch)
    papers.add_run(run.policy.place, record.entries[run.first_entry..], run.until)
    expect_files(record.desk, papers)
    expect_sound_run(record, run)
  }

  expect_sound_ending(record)
  record
}

// Plays the batches twice. The second time, each letter takes its sender's oldest id that's free:
// one whose letters were all received and refused before it, and haven't been made good.
fn expect_ids_to_be_reusable(batches: [Batch]) {
  var plain = Record {}, reusing = Desk(), by_id = Map<Int, List<Letter>>()
  for batch in batches {
    _ = run_batch(edit plain.desk, batch)
    var letters = List<Letter>()
    for letter in batch.letters {
      reused_id = copy by_id.keys().first_where(id => by_id[id].all(earlier => {
        earlier.sender == letter.sender
          and earlier.hour <= letter.hour
          and not batch.letters.has(earlier)
          and plain.verdict(earlier) is :refused(_)
      }))

      by_id.get_or_insert(reused_id else letter.id, []).push(letter)
      letters.push(Letter { ..letter, reused_id })
    }

    _ = run_batch(edit reusing, Batch { ..batch, letters })
  }

  expect without_ids(reusing.notices) == without_ids(plain.desk.notices)
}

fn without_ids(take notices: List<Notice>) -> List<Notice> {
  for edit notice in notices {
    if edit notice.event is :refused(refused) { refused.id = "" }
  }

  notices
}

test "the rules hold however messages are delayed" (history: History, policy: Policy) {
  expect_prompt_outcomes(audit(batches_of(history, policy, [], delays: true)), policy)
}

test "the rules hold if messages are delayed while the registry's rules change" (
  history: History,
  first: Policy,
  changes: List<Policy>,
) {
  _ = audit(batches_of(history, first, changes, delays: true))
}

test "the rules hold if cases compete to add numbers while messages are delayed" (
  steps: [Step; 24],
  policy: Policy,
) {
  expect_prompt_outcomes(audit(batches_of(contest_of(steps), policy, [], delays: true)), policy)
}

test "the rules hold however one case's replies are delayed" (moves: [Move; 6], policy: Policy) {
  expect_prompt_outcomes(audit(one_case(moves, policy, has_reschedules: false)), policy)
}

test "the rules hold however one case's replies and reschedules are delayed" (
  moves: [Move; 8],
  policy: Policy,
) {
  expect_prompt_outcomes(audit(one_case(moves, policy, has_reschedules: true)), policy)
}

test "the rules hold however one case's replies and added numbers are delayed" (
  moves: [Move; 8],
  policy: Policy,
  has_reschedules: Bool,
) {
  expect_prompt_outcomes(
    audit(one_case(moves, policy, has_reschedules, has_additions: true)),
    policy,
  )
}

test "the rules hold if one case's request is delayed too, and runs take several letters" (
  moves: [Move; 8],
  policy: Policy,
  has_reschedules: Bool,
  has_additions: Bool,
  request_delay: u8,
  is_skipped: [Bool; 8],
) {
  batches = one_case(moves, policy, has_reschedules, has_additions, request_delay)
  expect_prompt_outcomes(audit(skip_runs(batches, is_skipped)), policy)
}

test "the rules hold however an added number and the approval after it are delayed" (
  moves: [Move; 8],
  policy: Policy,
  is_skipped: [Bool; 8],
) {
  opening = [
    Content { action: :query },
    Content { action: :correct, extra: [2] },
    Content { action: :approve },
  ]
  batches = one_case(moves, policy, has_reschedules: false, has_additions: true, opening: opening)
  expect_prompt_outcomes(audit(skip_runs(batches, is_skipped)), policy)
}

test "using a refused message's id again makes no difference" (history: History, policy: Policy) {
  expect_ids_to_be_reusable(batches_of(history, policy, [], delays: true))
}

test "using a refused message's id again makes no difference to one busy case" (
  moves: [Move; 8],
  policy: Policy,
  has_reschedules: Bool,
  has_additions: Bool,
  request_delay: u8,
) {
  expect_ids_to_be_reusable(one_case(moves, policy, has_reschedules, has_additions, request_delay))
}
