// The list of tags as a CSV file, such as the controller's programmer sends.
import csv
import unicode
import ./memory { Address }
import ./project { Bit, Block, Format, Motor, Project, TagType }
import ./sheet { Fault, Row, Sheet, read_sheet }

const column_names: List<Text> = ["name", "address", "type", "bit", "block"]

// A tag as a row gives it.
pub data Listed { name: Text, address: Address, tag_type: TagType }

// They're in the order of their lines.
pub data Faults { faults: List<Fault> }

data Malformed { reason: Text }

// Each of its cells is blank, or in a column that the header has and the import ignores.
spec fn is_only_comments(row: Row, header: [Text]) -> Bool {
  every at, written in row.cells {
    written.is_empty() or (at < header.size and not column_names.has(header[at]))
  }
}

pub fn read_list(file: Str, blocks: [Block]) -> List<Listed> fails Faults {
  claim if succeeds { result.all_distinct(row => unicode.name_key(row.name)) }

  // No other row is skipped.
  claim if succeeds {
    parsed = read_sheet(file)
    result.size == parsed.rows[1..].count(row => not is_only_comments(row, header_of(parsed)))
  }

  sheet = read_sheet(file)
  header = header_of(sheet)
  var listed = List<Listed>(), faults = copy sheet.faults, first_lines = Map<Text, Int>()
  for index, row in sheet.rows[1..] {
    invariant if faults.is_empty() {
      listed.size == sheet.rows[1..][..index].count(it => not is_only_comments(it, header))
    }

    invariant listed.all_distinct(it => unicode.name_key(it.name))
    invariant every it in listed { first_lines.has(unicode.name_key(it.name)) }

    if is_blank(row, header) { continue }
    name = csv.unescape_formula(cell(row, header, "name"))
    name_key = unicode.name_key(name)
    repeated = copy first_lines.get(name_key)
    if repeated is none { first_lines[name_key] = row.line }
    entry = read_row(name, row, header, blocks) catch malformed {
      faults.push(Fault { line: row.line, reason: malformed.reason })
      continue
    }

    if repeated is some(line) {
      faults.push(Fault {
        line: row.line,
        reason: "The name “{name}” is repeated from line {line}.",
      })
    } else {
      listed.push(entry)
    }
  }

  if not faults.is_empty() { fail Faults { faults: faults.sorted_by(it => it.line) } }
  listed
}

// The columns' names, in lower case.
fn header_of(sheet: Sheet) -> List<Text> fails Faults {
  if sheet.faults.first() is some(fault)
      and fault.line < (sheet.rows.first()?.line else Int.max_value()) {
    fail Faults { faults: sheet.faults }
  }

  row = sheet.rows.first()
    else fail Faults { faults: [Fault { line: 1, reason: "The file is empty." }] }
  header = row.cells.map(it => it.lower_ascii())
  var reasons = List<Text>()
  for name in column_names {
    count = header.count(it => it == name)
    if count > 1 { reasons.push("The header repeats the column “{name}”.") }
    if count == 0 and name is not ("bit" | "block") {
      reasons.push("The header has no column “{name}”.")
    }
  }

  if not reasons.is_empty() {
    fail Faults { faults: [Fault { line: row.line, reason: reasons.join(" ") }] }
  }

  header
}

// It's empty if the file lacks the column, or the row ends before it.
fn cell(row: Row, header: [Text], name: Str) -> Text {
  row.cells.get(header.find_where(it => it == name) else return "") else ""
}

fn has_extra_cells(row: Row, header: [Text]) -> Bool {
  row.cells[min(header.size, row.cells.size)..].any(it => not it.is_empty())
}

// A row that has only the header's other columns, such as a comment, is blank without those.
fn is_blank(row: Row, header: [Text]) -> Bool {
  proved require every name in column_names { header.count(it => it == name) <= 1 }
  claim result == is_only_comments(row, header)

  not has_extra_cells(row, header) and column_names.all(name => cell(row, header, name).is_empty())
}

fn read_row(name: Str, row: Row, header: [Text], blocks: [Block]) -> Listed fails Malformed {
  // That's often the only sign of a cell that was cut in two at a separator.
  if has_extra_cells(row, header) {
    fail Malformed { reason: "It has more cells than the header." }
  }

  if name.is_empty() { fail Malformed { reason: "The name is blank." } }
  written = cell(row, header, "address")
  if written.to_int() is some(number) and Address.of(number) is some(address) {
    return Listed { name, address, tag_type: read_type(row, header, blocks) }
  }

  fail Malformed { reason: "The address “{written}” isn't a whole number from 0 to 4095." }
}

fn read_type(row: Row, header: [Text], blocks: [Block]) -> TagType fails Malformed {
  written = cell(row, header, "type")
  match written.lower_ascii() {
    "bit" => :bit(read_bit(cell(row, header, "bit")))
    "motor" => :motor(Motor { block_id: block_named(cell(row, header, "block"), blocks) })
    else => :number(Format.from_name(written.lower_ascii()) else fail Malformed {
      reason: "The type “{written}” isn't int16, int32, float32, float64, bit or motor.",
    })
  }
}

fn read_bit(written: Str) -> Bit fails Malformed {
  if written.is_empty() {
    fail Malformed { reason: "A bit tag needs a bit, from 0 to 15." }
  }

  if written.to_int() is some(number) and Bit.of(number) is some(bit) { return bit }
  fail Malformed { reason: "The bit “{written}” isn't a whole number from 0 to 15." }
}

fn block_named(written: Str, blocks: [Block]) -> Int fails Malformed {
  if written.is_empty() { fail Malformed { reason: "A motor tag needs a block." } }
  name = csv.unescape_formula(written)
  matching = blocks.filter(it => unicode.name_key(it.name) == unicode.name_key(name))
  match matching.size {
    1 => matching[0].id
    0 => fail Malformed { reason: "No block is named “{name}”." }
    else => fail Malformed { reason: "{matching.size} blocks are named “{name}”." }
  }
}

// A name such as =A1 is marked so that a spreadsheet won't run it. `read_list` takes the mark off.
pub fn write_list(project: Project) -> Text {
  var writer = csv.Writer.for_people(';')
  writer.write_row(column_names)
  for tag in project.tags {
    (kind, bit, block): (Text, Text, Text) = match tag.tag_type {
      :number(format) => (format.name, "", "")
      :bit(number) => ("bit", "{number}", "")
      :motor(motor) =>
        ("motor", "", project.block(motor.block_id)?.name else panic("a tag has its block"))
    }

    writer.write_row([tag.name, "{tag.address}", kind, bit, block])
  }

  "\u{feff}{writer.take_text()}"
}
