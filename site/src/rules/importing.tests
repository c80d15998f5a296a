import ./fixtures { bound_project, gauge }
import ./model { is_sound }
import ./project { Format, Lamp, TagType }
import ./tag_list { write_list }

fn import_rows(rows: [Text], project: Project) -> Import {
  import_file("name;address;type;bit;block\n{rows.join("\n")}", project)
}

fn Import.counts(self) -> List<Int> { [@added, @changed, @unchanged, @missing] }

test "a known name updates its tag, a new one adds one, and the rest stay" {
  found =
    import_rows(["New;400;int16", "p;300;int32", "b;102;bit;0", "Newer;104;int16"], bound_project())
  expect found.counts() == [2, 1, 1, 2]
  expect found.checked.project.tags.map(it => (it.id, it.name, it.address)) == [
    (50, "P", 300), (51, "B", 102), (52, "M", 200), (53, "D", 0), (3, "New", 400),
    (4, "Newer", 104),
  ]
  pressure = found.checked.project.screens[0].widgets[0]
  expect (pressure.tag_id, pressure.address, pressure.content) == (some(50), 300, gauge(:int32))
}

test "tags can swap places, though neither could move alone" {
  (pressure, burner) = ("P;101;float32", "B;100;bit;0")
  expect import_rows([each(pressure, burner)], bound_project()) fails :rule(_)
  expect import_rows([pressure, burner], bound_project()).counts() == [0, 2, 0, 2]
}

test "a result that breaks a rule is refused with that rule" {
  expect import_rows(["New;400;int16", "D;0;int16"], bound_project()) fails :rule(
    "“Door open” is bound to “D”, and can't show the type “16-bit integer”."
  )
}

test "a downloaded list changes nothing" {
  found = import_file(write_list(bound_project()), bound_project())
  expect found.counts() == [0, 0, 4, 0] and found.checked.project == bound_project()
}

type Name = p | b | x | y
type Near = Int where 96 <= it <= 112
type Kind = number(Format) | bit(project.Bit)
data Line { name: Name, address: Near, kind: Kind, is_left_out: Bool }

// The model applies one row at a time, and judges only what's left at the end.
test "an import is all of its rows, or is refused" (lines: [Line; 3]) {
  var file = List<Text>(), expected = bound_project(), names = List<Name>(), counts = [0, 0, 0, 4]
  for line in lines.filter(it => not it.is_left_out) {
    (tag_type, cells): (TagType, Text) = match line.kind {
      :number(format) => (:number(format), format.name)
      :bit(bit) => (:bit(bit), "bit;{bit}")
    }

    file.push("{line.name.name};{line.address};{cells}")
    if names.has(line.name) {
      expect import_rows(file, bound_project()) fails :rows(_)
      return
    }

    names.push(line.name)
    if line.name is :x | :y {
      expected.tags.push(fixtures.tag(expected.unused_id(), line.name.name, line.address, tag_type))
      counts[0] += 1
      continue
    }

    edit known = expected.tags[Int(line.name)]
    counts[if (known.address, known.tag_type) == (line.address, tag_type) { 2 } else { 1 }] += 1
    counts[3] -= 1
    (known.address, known.tag_type) = (line.address, tag_type)
    edit user = expected.screens[0].widgets[Int(line.name)]
    user.address = line.address
    if line.name == :p and line.kind is :number(format) { user.content = gauge(format) }
    if line.name == :b and line.kind is :bit(bit) { user.content = :lamp(Lamp { bit }) }
  }

  if is_sound(expected) {
    found = import_rows(file, bound_project())
    expect found.checked.project == expected and found.counts() == counts
  } else {
    expect import_rows(file, bound_project()) fails :rule(_)
  }
}
