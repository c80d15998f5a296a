// The motor block that's open, and changes to it. A change reaches every motor that uses the block.
import ../rules/naming { unused_name }
import ../rules/new_part { new_part }
import ../rules/project { Block, Part, Role }
import ./workspace

var chosen_id: Int? = none

pub live open_block: Block? = workspace.project.blocks.first_where(it => it.id == @chosen_id)
  else workspace.project.blocks.first()

pub fn open(id: Int) { @chosen_id = id }

pub fn add() {
  id = workspace.project.unused_id()
  name = unused_name("Block", workspace.project.blocks.map(it => it.name))
  workspace.change(project => {
    project.blocks.push(Block { id, name })
    running = Part { id: project.unused_id(), name: "Running", offset: 0, role: :state(0) }
    project.blocks[project.blocks.size - 1].parts.push(running)
  })

  open(id)
}

pub fn delete(id: Int) {
  workspace.change(project => project.blocks.retain(it => it.id != id))
}

pub fn change(id: Int, make_change: fn(edit Block)) {
  workspace.change(project => {
    if edit project.blocks.first_where(it => it.id == id) is some(block) { make_change(edit block) }
  })
}

pub fn add_part(block: Block, role: Role) {
  part = new_part(workspace.checked, block, role)
    else return workspace.refuse("No offset is free in all of this block's motors and tags.")
  change(block.id, it => it.parts.push(part))
}

pub fn change_part(block_id: Int, part_id: Int, make_change: fn(edit Part)) {
  change(block_id, block => {
    if edit block.parts.first_where(it => it.id == part_id) is some(part) { make_change(edit part) }
  })
}
