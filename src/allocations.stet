// Reads the list that gives numbers their first carriers.
import csv
import ./messages { InvalidLine }
import ./names { parse_number }
import ./register { Register }
import ./rules { Rules }

// Each row of the CSV text has a number and its carrier. It fails at the first row that's wrong.
pub fn import_all(edit register: Register, rules: Rules, text: Str) {
  var rows = csv.reader(text, ',')
  while next_row(edit rows) {
    if rows.row == ["number", "carrier"] { continue }
    if allocate(edit register, rules, rows.row) is some(reason) {
      fail InvalidLine { line_number: rows.line, reason }
    }
  }
}

fn next_row(edit rows: csv.Reader) -> Bool {
  rows.next() catch e {
    fail InvalidLine { line_number: e.line, reason: "{e.kind.message()}" }
  }
}

// Returns what's wrong with the row, if anything is.
fn allocate(edit register: Register, rules: Rules, row: [Text]) -> Text? {
  [text, carrier] = row else return "expected a number and a carrier"
  number = parse_number(text) else return "{text} isn't a number in the international form"
  if not rules.carriers.has(carrier) { return "the rules have no carrier called {carrier}" }
  if not register.allocate(number, carrier) { return "{text} has another carrier already" }
  none
}
