// States that earlier releases saved, which the command still has to carry on from.
import codec
import server/scenarios { CommandResult, read_file, run_command, write_file }
import ./helpers { december }
import ./lines
import ./machine { from_the_future, mistyped_objection, overtaken_warning, with_registry }

fn restore(state: Str) {
  write_file("r/state", codec.from_base64(state) else panic("that's base64"))
}

// The first release saved this, with blue/1 booked for Tuesday at 20:00.
const first_release_state =
  "g64GCmEYnWRDcmVkAkRibHVlAoT5GrZFIkioXB4AjHdtkGEGZIYeNthdOnTfopSjwqoeAERQ"
    + "wI5hBkExRGJsdWXBGDdhQisxRmJsdWUvMeDAgCqGHjbYXTp036KUo8KqHgDo45aPYQZBMUNy"
    + "ZWTBtD/AJQRGYmx1ZS8x4MCAKmCCujn+pGJDcmVkQgECYkZibHVlLzGGuAV3Eukrujmyrti3"
    + "RGJsdWXBYGYeAKwUIpdhBkNyZWRhAR4A6OOWj2EGHgBEUMCOYQZg"

test "a state that the first release saved is carried on" with scenarios {
  with_registry(() => {
    restore(first_release_state)
    expect run_command("run r") == CommandResult {}
    expect run_command("lookup r +1") == CommandResult { stdout: "blue\n" }
    expect read_file("r/transfers/2026-12-01.csv")?.ends_with("+1,red,blue,completed\n") == true
  })
}

// The second release saved this. It had timed the delayed request blue/1 from its receipt, and kept
// an objection that's dated 2206.
const second_release_state =
  "cG9ydGNsb2NrIHN0YXRlCj8kDPgi1f5xha4GCmEYnVDlRfFkQ3JlZAFEYmx1ZQGF+Rq2RSJI"
    + "qFwQ4R4AeDLxkmEGZIYeNthdOnTfopSjwqoeAERQwI5hBkExRGJsdWXBGDdhQisxRmJsdWUv"
    + "MeDAgCqGHjbYXTp036KUo8KqHgCIxQZMkBpBM0NyZWTBtD/BA95FZnJhdWRHZ3JlZW4vYuDA"
    + "g+Zggro5/qRiQ3JlZEEBYkZibHVlLzGGuAV3Eukrujmyrti3RGJsdWXBcuiDqxwE+7P8HgBE"
    + "UMCOYQYeAKQn3qJhBsBfnUNyZWRhAR4ARFDAjmEGHgBEUMCOYQZgYGAA"

test "a deadline that the second release saved stands" with scenarios {
  with_registry(() => {
    restore(second_release_state)
    expect run_command("run r") == CommandResult {}
    expect read_file("r/missed/red.csv")
      == "due,case,owed\n2026-12-02T10:00:00+01:00,blue/1,answer\n"
  })
}

// The third release saved this, from the batch below. It had booked blue/1 for Tuesday at 20:00.
const third_release_state =
  "cG9ydGNsb2NrIHN0YXRlCgSFsSVeve22ha4GCmEYnVDlRfFkQ3JlZAJEYmx1ZQKF+Rq2RSJIqFwQ"
    + "4R4AjHdtkGEGZIYeNthdOnTfopSjwqoeAERQwI5hBkExRGJsdWXBGDdhQisxRmJsdWUvMeDAgCqG"
    + "HjbYXTp036KUo8KqHgDo45aPYQZBMUNyZWTBtD/AJQRGYmx1ZS8x4MCAKmCCujn+pGJDcmVkQgEC"
    + "YkZibHVlLzGGuAV3Eukrujmyrti3RGJsdWXBYGYeAKwUIpdhBkNyZWRhAR4A6OOWj2EGHgBEUMCO"
    + "YQZgYGIeAKwUIpdhBoKtt7LFWBkyMDI2LTEyLTAxVDIwOjAwOjAwKzAxOjAwGTRRAA=="

test "a case that the third release booked can be put off, and its batch is still ignored"
    with scenarios {
  batch = lines.request("blue", "1", december(1, "10:00"), ["+1"])
    + lines.approval("red", "1", december(1, "11:00"), "blue/1")
    + lines.reschedule("blue", "2", december(1, "13:00"), "blue/1", "2026-12-15")
  with_registry(() => {
    restore(third_release_state)
    write_file("batch", batch)
    expect run_command("run r batch") == CommandResult {}
    expect read_file("r/notices/blue/000000003.jsonl")
      == `{"type":"date_changed","sequence":3,"at":"2026-12-01T12:00:00.000Z","case":"blue/1",`
        + `"not_before":"2026-12-15"}`
        + "\n"
        + `{"type":"scheduled","sequence":4,"at":"2026-12-01T12:00:00.000Z","case":"blue/1",`
        + `"window":"2026-12-15T19:00:00.000Z","numbers":["+1"]}`
        + "\n"

    header = "window,case,number,donor,recipient,status\n"
    expect read_file("r/transfers/2026-12-01.csv") == header
    expect read_file("r/transfers/2026-12-15.csv")
      == header + "2026-12-15T20:00:00+01:00,blue/1,+1,red,blue,scheduled\n"
  })
}

// The fourth release saved this, from the batch below. It had paused blue/1 for the second time.
const fourth_release_state =
  "cG9ydGNsb2NrIHN0YXRlCmSjGdxEk1lzha4GCmEYnVDlRfFkQ3JlZAREYmx1ZQSF+Rq2RSJIqFwQ"
    + "4R4AjHdtkGEGaIceNthdOnTfopSjwqqnvh4ARFDAjmEGQTFEYmx1ZcEYN2FCKzFGYmx1ZS8x4ODA"
    + "gCqHHjbYXTp036KUo8Kqp74eABaaK49hBkExQ3JlZMG0P8ED3k13cm9uZ19hY2NvdW50RmJsdWUv"
    + "MeDgwIAqhx422F06dN+ilKPCqqe+HgDo45aPYQZBMkRibHVlwbQ/wFU+RmJsdWUvMeDgwIAqhx42"
    + "2F06dN+ilKPCqqe+HgC6LQKQYQZBMkNyZWTBtD/BA95Nd3JvbmdfYWNjb3VudEZibHVlLzHg4MCA"
    + "KmCCujn+pGJDcmVkQgECYkZibHVlLzGIuAV3EukrujmMcbKu2LenvkRibHVlwXLohKsc+HgE+7P8"
    + "HgC6LQKQYQbgHgB63D24YQbBVT4cAHwJ3gVDcmVkYQHgHgC6LQKQYQYeAERQwI5hBuBgYGAA"

test "a case that the fourth release paused can gain a number, and its batch is still ignored"
    with scenarios {
  batch = lines.request("blue", "1", december(1, "10:00"), ["+1"])
    + lines.pause("red", "1", december(1, "10:30"), "blue/1")
    + lines.correction("blue", "2", december(1, "11:00"), "blue/1")
    + lines.pause("red", "2", december(1, "11:30"), "blue/1")
  addition = lines.correction("blue", "3", december(1, "13:00"), "blue/1", ["+2"])
  with_registry(() => {
    restore(fourth_release_state)
    write_file("batch", batch + addition)
    expect run_command("run r batch --until 2026-12-01T18:00:00+01:00") == CommandResult {}
    expect read_file("r/notices/blue/000000005.jsonl")
      == `{"type":"resumed","sequence":5,"at":"2026-12-01T12:00:00.000Z","case":"blue/1",`
        + `"due":"2026-12-02T12:00:00.000Z","numbers":["+1","+2"]}`
        + "\n"
  })
}

// The fifth release saved this, from the batch below. The correction was delayed, until a run that
// ended on Tuesday at 17:00.
const fifth_release_state =
  "cG9ydGNsb2NrIHN0YXRlCnPAIsN6DnFWha4GCmEYnVDlRfFkQ3JlZANEYmx1ZQOF+Rq2RSJIqFwQ"
    + "4R4AwFmelGEGZogeNthdOnTfopSjwqqnvpDlHgBEUMCOYQZBMURibHVlwRg3YUIrMUZibHVlLzHg"
    + "4GDAgCqIHjbYXTp036KUo8Kqp76Q5R4AMAtEkWEGQTFDcmVkwbQ/wQPeTXdyb25nX2FjY291bnRG"
    + "Ymx1ZS8x4OBgwIAqiB422F06dN+ilKPCqqe+kOUeANSeGpJhBkEyRGJsdWXBtD/AVT5GYmx1ZS8x"
    + "4OBhQisywIAqYIO6Obp7/qRiQ3JlZEIBAmICRmJsdWUvMWJGYmx1ZS8xibgFdxLpK7o5w12McbKu"
    + "2LenvkRibHVlwXLohKsc+HgE+7P8HgDUnhqSYQaC9GEteh4AwFmelGEGHAAgnbQGHgAgMbyoYQbA"
    + "X51DcmVkYgECYgIeANSeGpJhBuAeANSeGpJhBh4ARFDAjmEG4GBgYAA="

test "an addition that the fifth release saved isn't delayed, and its batch is still ignored"
    with scenarios {
  batch = lines.request("blue", "1", december(1, "10:00"), ["+1"])
    + lines.pause("red", "1", december(1, "13:00"), "blue/1")
    + lines.correction("blue", "2", december(1, "14:00"), "blue/1", ["+2"])
  approvals = lines.approval("red", "2", december(1, "12:00"), "blue/1")
    + lines.approval("red", "3", december(1, "14:00"), "blue/1")
  with_registry(() => {
    restore(fifth_release_state)
    write_file("batch", batch + approvals)
    expect run_command("run r batch --until 2026-12-01T18:00:00+01:00")
      == CommandResult { exit_code: 1, stderr: overtaken_warning }
    expect read_file("r/notices/blue/000000004.jsonl")
      == `{"type":"scheduled","sequence":4,"at":"2026-12-01T13:00:00.000Z","case":"blue/1",`
        + `"window":"2026-12-01T19:00:00.000Z","numbers":["+1","+2"]}`
        + "\n"
  })
}

test "a copy of a saved message is ignored, even if its year was mistyped" with scenarios {
  with_registry(() => {
    restore(second_release_state)
    write_file("typo", mistyped_objection())
    expect run_command("run r typo") == CommandResult {}
    write_file("typo", mistyped_objection("wrong_account"))
    expect run_command("run r typo") == from_the_future("typo", 1, "2206-12-09T10:00:00.000Z")
  })
}
