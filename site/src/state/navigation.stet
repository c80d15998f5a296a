// Which part of the builder fills the middle of the page.

pub table Section | label: Str {
  panel           | "Panel"
  plan            | "Reading plan"
  tags            | "Tags"
  blocks          | "Motor blocks"
  alarms          | "Alarms"
  controller      | "Controller"
}

pub var section = Section.panel

pub fn go_to(next: Section) { @section = next }
