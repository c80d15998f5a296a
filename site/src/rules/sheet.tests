fn rows_in(file: Str) -> List<Text> {
  read_sheet(file).rows.map(row => "{row.line}: {row.cells.join("|")}")
}

test "quotes, blank rows and a byte order mark are read with any kind of line end" {
  lines: List<Text> = ["", ";", `a; "b;c" `, " ", `"say ""hi""";5" pipe`, `;""`, "d,e;"]
  file = each("", "\u{feff}") + lines.join(each("\n", "\r\n", "\r"))
  expect rows_in(file) == ["3: a|b;c", `5: say "hi"|5" pipe`, "7: d,e|"]
  expect read_sheet(file).faults == []
}

test "a line break in quotes counts as a line" {
  expect rows_in("\u{feff}\"a\";b\r\n\"c\r\nd\";e\r\nf;g\r\n")
    == ["1: a|b", "2: c\r\nd|e", "4: f|g"]
}

test "only a semicolon in the header, outside quotes, is the separator" {
  expect rows_in("a,b\nc;d,e") == ["1: a|b", "2: c;d|e"]
  expect rows_in("\"a;b\",c\nd,e") == ["1: a;b|c", "2: d|e"]
  expect rows_in("a,b;c\nd,e;f") == ["1: a,b|c", "2: d,e|f"]
}

test "a misquoted row costs only its own line" {
  file = ["a;b", `"c"d;e`, "f;g", `"h;i`, "j;k", `"l";m`, `n;"o`, "p;q"].join("\n")
  expect read_sheet(file).faults.map(it => it.line) == [2, 4, 7]
  expect rows_in(file) == ["1: a|b", "3: f|g", "5: j|k", "6: l|m", "8: p|q"]
}

table Piece | text: Str {
  word      | "a"
  quote     | "\""
  semicolon | ";"
  space     | " "
  line_feed | "\n"
  cr        | "\r"
}

test "any text is read to its end, and no line is reported twice" (pieces: [Piece; 16]) {
  sheet = read_sheet(pieces.map(it => Text(it.text)).join(""))
  lines = sheet.rows.map(it => it.line) + sheet.faults.map(it => it.line)
  expect Set.of(lines).size == lines.size
}
