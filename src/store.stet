// A registry's folder. All of its state is in one file, which is replaced whole or not at all.
import bytes { Bytes }
import io
import ./registry { Registry }

pub data State { registry: Registry = Registry {} }
pub State is Bytes { is_saved = true }

pub table StateError | message: Str {
  missing            | "this folder has no state yet, so allocate its numbers first"
  damaged            | "the state is damaged, or was saved by a newer version"
}

pub fn load(folder: Path) -> State {
  saved = io.read("{folder}/state") catch io.Error { reason: :missing, .. } {
    fail StateError.missing
  }

  bytes.try_decode<State>(saved) else fail StateError.damaged
}

// Every change goes through here, one command at a time. If `change` fails, nothing is saved.
pub fn update<E>(folder: Path, may_create: Bool, change: fn(edit State) fails E) {
  _lock = io.lock("{folder}/")
  var state = if may_create and not io.exists("{folder}/state") { State {} } else { load(folder) }
  change(edit state)
  save(folder, state)
}

fn save(folder: Path, state: State) { io.save("{folder}/state", bytes.encode(state)) }
