import system { FakeDisk }
import ./engine
import ./helpers { december, example_rules, reply, request, sample_register }
import ./rules

with Fs, Disk, FileInfo, FileControl = FakeDisk.new()

// Saves a state that has a booking, a pause and a miss, and returns its file.
fn save_sample() -> List<u8> {
  var registry = Registry { register: sample_register() }
  registry.receive(request("blue", "a", december(1, "10:00"), ["+1", "+2"]))
  registry.receive(request("green", "b", december(1, "11:00"), ["+3"]))
  registry.receive(reply("red", "green/b", december(1, "12:00"), :objection("wrong_account")))
  outcome = engine.advance(rules.parse(example_rules), registry, december(2, "11:00"))
  io.make_folders("r")
  save("r", State { registry: outcome.registry })
  expect load("r").registry.misses.has("blue/a")
  io.read("r/state")
}

test "a state is refused wherever it's damaged or cut short" (change: u8) {
  saved = save_sample()
  for at in 0..saved.size {
    var damaged = copy saved
    damaged[at] ^= max(change, 1)
    for contents in [damaged, copy saved[..at]] {
      Fs.files["r/state"] = contents
      expect load("r") fails StateError.damaged
    }
  }
}

test "a state with no checksum is refused if it has a miss for no case" {
  _ = save_sample()
  var state = load("r")
  state.registry.misses["blte/a"] = state.registry.misses["blue/a"]
  Fs.files["r/state"] = bytes.encode(state)
  expect load("r") fails StateError.damaged
}
