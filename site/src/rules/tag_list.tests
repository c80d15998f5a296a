import ./fixtures { bound_project, drive_type, small_project, tag }

const blocks: List<Block> = [
  Block { id: 30, name: "Drive" },
  Block { id: 31, name: "Lüfter" },
  Block { id: 32, name: "LÜFTER" },
]

fn faults_in(lines: [Text]) -> List<Text> {
  _ = read_list(lines.join("\n"), blocks) catch refusal {
    return refusal.faults.map(it => "{it.line}: {it.reason}")
  }

  []
}

test "columns come in any order and case, and those that aren't needed are skipped" {
  file = [
    "Note, BLOCK ,Type,note,Bit,Address,Name",
    "x,, Float64 ,,99, 4095 , Energy ",
    "Only a comment",
    ",nothing,BIT,,15,0,Stop,,",
    ", dRIVE ,Motor,,,200,Pump",
  ]
  expect read_list(file.join("\n"), blocks) == [
    Listed { name: "Energy", address: 4095, tag_type: :number(:float64) },
    Listed { name: "Stop", address: 0, tag_type: :bit(15) },
    Listed { name: "Pump", address: 200, tag_type: drive_type },
  ]
  expect read_list("name;address;type;bit\nA;1;int16", blocks).size == 1
  expect read_list("name;address;type", blocks) == []
}

test "every malformed or repeated row is listed, by its line" {
  expect faults_in([
    "name;address;type;bit;block",
    "A;4096;int16",
    "",
    "a;1;int16",
    ";1;int16",
    `"B"x;1;int16`,
    "C;1.5;int16",
    "D;1",
    "E;1;bit",
    "F;1;bit;16",
    "G;1;motor",
    "H;1;motor;;Fan",
    "I;1;motor;;lüfter",
    "J;1;int16;;;more",
    "Öl;1;int16",
    " öL ;1;int16",
  ])
    == [
      "2: The address “4096” isn't a whole number from 0 to 4095.",
      "4: The name “a” is repeated from line 2.",
      "5: The name is blank.",
      "6: It isn't CSV: there's text after a cell's closing quote.",
      "7: The address “1.5” isn't a whole number from 0 to 4095.",
      "8: The type “” isn't int16, int32, float32, float64, bit or motor.",
      "9: A bit tag needs a bit, from 0 to 15.",
      "10: The bit “16” isn't a whole number from 0 to 15.",
      "11: A motor tag needs a block.",
      "12: No block is named “Fan”.",
      "13: 2 blocks are named “lüfter”.",
      "14: It has more cells than the header.",
      "16: The name “öL” is repeated from line 15.",
    ]
}

type Slip = Int where 0 <= it <= 7
type Filling = whole_tag | one_cell | spaces

// A row's cells slip to the right. The header may have an ignored column at either end.
test "each row is imported, refused by its line, or has nothing but comments" (
  rows: [(Filling, Slip); 3],
  has_note: Bool,
  has_comment: Bool,
) {
  (first, separator) = (if has_note { 1 } else { 0 }, each(";", ","))
  width = first + if has_comment { 4 } else { 3 }
  var lines: List<Text> = [
    "{"note;".repeat(first)}name;address;type{if has_comment { ";comment" } else { "" }}",
  ]
  var names = List<Text>(), bad_lines = List<Int>(), overlong_lines = List<Int>()
  for (filling, slip) in rows {
    line = lines.size + 1
    (cells, filled): (Text, Int) = match filling {
      :whole_tag => ("T{line};600;int16", 3)
      :one_cell => ("T{line}", 1)
      :spaces => (" ", 0)
    }

    lines.push("{";".repeat(slip)}{cells};")
    if filled == 0 { continue }
    if slip + filled > width { overlong_lines.push(line) }
    if filled == 3 and slip == first {
      names.push("T{line}")
    } else if filled == 3 or first <= slip < first + 3 or slip >= width {
      bad_lines.push(line)
    }
  }

  listed = read_list(lines.join("\n").replace(";", separator), blocks) catch refusal {
    expect refusal.faults.map(it => it.line) == bad_lines
    expect refusal.faults.filter(it => it.reason.contains("more cells")).map(it => it.line)
      == overlong_lines
    return
  }

  expect bad_lines == [] and listed.map(it => it.name) == names
}

test "a file needs a header that has each column once" {
  expect faults_in([each("", ";;")]) == ["1: The file is empty."]
  expect faults_in(["", "name;Name;address", "A;A;1"])
    == ["2: The header repeats the column “name”. The header has no column “type”."]
  expect faults_in([`"name;address;type`, "name,address,type"])[0].starts_with("1: It isn't CSV")
}

expect write_list(bound_project())
  == [
    "\u{feff}name;address;type;bit;block",
    "P;100;float32;;",
    "B;102;bit;0;",
    "M;200;motor;;Drive",
    "D;0;bit;3;",
    "",
  ].join("\r\n")

type Pick = Int where 0 <= it <= 12

test "a list reads back as it was written, whatever its names" (picks: [Pick; 4], other: Text) {
  awkward: List<Text> = ["=", "+", "-", "@", "'", `"`, ";", ",", " ", "\n", "\r", "007", other]
  name = Text(unicode.trim(picks.map(it => awkward[it]).join("")))
  if name.is_empty() { return }
  var project = Project { ..small_project(), tags: [tag(50, name, 300, drive_type)] }
  project.blocks[0].name = name
  expect read_list(write_list(project), project.blocks)
    == [Listed { name, address: 300, tag_type: drive_type }]
}
