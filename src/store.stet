// A registry's folder. All of its state is in one file, which is replaced whole or not at all.
import bytes { Bytes }
import crc
import io
import ./outputs { File, Listing }
import ./registry { Registry }

pub data State {
  registry: Registry = Registry {},
  notice_counts: Map<Text, Int> = Map(),
  listings: Map<Moment, Listing> = Map(),
  outbox: List<File> = [],  // Files that may not have been written yet.
  unreported: Int = 0,      // Overtaken messages that the operator may not have been told of yet.
}

pub State is Bytes { is_saved = true }

pub table StateError | message: Str {
  missing            | "this folder has no state yet, so allocate its numbers first"
  damaged            | "the state is damaged, or was saved by a newer version"
}

pub fn load(folder: Path) -> State {
  saved = io.read("{folder}/state") catch io.Error { reason: :missing, .. } {
    fail StateError.missing
  }

  decode(saved) else fail StateError.damaged
}

// The file has this heading, a checksum of the state, and then the state.
const heading = "portclock state\n"

fn checksum(body: [u8]) -> [u8; 8] { crc.crc64(0, body).be_bytes() }

fn encode(state: State) -> List<u8> {
  body = bytes.encode(state)
  concat([heading, checksum(body), body])
}

fn decode(saved: [u8]) -> State? {
  state = try bytes.try_decode<State>(try checked_body(saved))
  Registry { register, misses, .. } = state.registry
  if misses.any((name, _) => not register.cases.has(name)) { return none }
  state
}

fn checked_body(saved: [u8]) -> [u8]? {
  sealed = saved.strip_prefix(heading) else return saved  // The first release had no checksum.
  body = try sealed.slice(8, sealed.size)
  if sealed.starts_with(checksum(body)) { body } else { none }
}

// Every change goes through here, one command at a time. If `change` fails, nothing is saved.
// `report` is called once any files have been written, and before the state forgets them.
pub fn update<E>(
  folder: Path,
  may_create: Bool,
  change: fn(edit State) fails E,
  report: fn(edit State),
) {
  claim before write(_, _) { save returned _ }

  _lock = io.lock("{folder}/")
  var state = if may_create and not io.exists("{folder}/state") { State {} } else { load(folder) }
  change(edit state)
  save(folder, state)

  // Files are saved with the change that caused them before they're written. So a crash can't lose
  // a notice, or leave one about something that the registry has forgotten.
  if state.outbox.is_empty() { return }
  for file in state.outbox { write(folder, file) }
  report(edit state)
  state.outbox.clear()
  save(folder, state)
}

fn write(folder: Path, file: File) {
  (parent, _) = file.path.cut_last('/')
  io.make_folders(folder.inside(parent) else panic("its path has only plain names"))
  io.save(folder.inside(file.path) else panic("its path has only plain names"), file.text)
}

fn save(folder: Path, state: State) { io.save("{folder}/state", encode(state)) }
