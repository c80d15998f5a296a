// Splits a spreadsheet's CSV into rows. It goes on past one that's misquoted, so that a refusal can
// list them all.
import csv
import unicode

// `line` is where the row begins, counted from 1. The cells are trimmed.
pub data Row { line: Int, cells: List<Text> }

pub data Fault { line: Int, reason: Text }

// No row is blank.
pub data Sheet { rows: List<Row> = [], faults: List<Fault> = [] }

pub fn read_sheet(file: Str) -> Sheet {
  unmarked = file.strip_prefix("\u{feff}") else file
  separator = separator_of(unmarked)
  text =
    csv.repair(unmarked, separator, csv.Leniency { quotes: :allow_bare, trim_around_quotes: true })
  var reader = csv.line_reader(separator), sheet = Sheet {}
  (reader.reread_after_error, reader.max_row_bytes) = (true, text.size + 1)
  for line in text.split('\n') {
    sheet.note(reader.add_line(line), reader)
    while reader.reread_next() is some(step) { sheet.note(step, reader) }
  }

  while reader.is_mid_row() {
    sheet.note(reader.end(), reader)
    while reader.reread_next() is some(step) { sheet.note(step, reader) }
  }

  sheet
}

fn Sheet.note(edit self, step: csv.LineResult, reader: csv.LineReader) {
  match step {
    :row => {
      cells = reader.row.map(cell => Text(unicode.trim(cell)))
      if cells.any(cell => not cell.is_empty()) { @rows.push(Row { line: reader.line, cells }) }
    }
    :invalid(kind) =>
      @faults.push(Fault { line: reader.line, reason: "It isn't CSV: {kind.message()}." })
    :need_input => {}
  }
}

// The header is the first row with a letter in it. A semicolon in quotes separates nothing.
fn separator_of(text: Str) -> csv.Separator {
  var is_quoted = false, has_letter = false
  for byte in text.bytes {
    match byte {
      '"' => is_quoted = not is_quoted
      'a'..='z' | 'A'..='Z' => has_letter = true
      ';' if not is_quoted => return ';'
      '\r' | '\n' if has_letter and not is_quoted => break
      else => {}
    }
  }

  ','
}
