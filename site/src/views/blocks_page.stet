// Where motor blocks are defined.
import icons { Icon }
import extra/sortable { Sortable }
import ../rules/machine { Machine }
import ../rules/placing { blank_widget }
import ../rules/project { Block, Motor, Quantity, Widget }
import ../rules/reading { still_reading }
import ../rules/values { values_of }
import ../state/blocks
import ../state/workspace
import ./faces { Face }
import ./inputs { NameInput }
import ./part_row { PartRow }

pub view BlocksPage() {
  <div class="choices" role="group" aria-label="Motor blocks">
    for block in workspace.project.blocks {
      <button aria-pressed={block.id == blocks.open_block?.id} on.click={blocks.open(block.id)}>
        {block.name}
      </button>
    }
    <button class="ghost" on.click={blocks.add()}><Icon name={icons.plus}/>"New block"</button>
  </div>
  if blocks.open_block is some(block) {
    <Overview block={block} key={block.id}/>
    <Parts block={block} key={block.id}/>
  } else {
    <p class="sheet muted">
      "A block says once what a motor shows. You can then place it for any number of motors."
    </p>
  }
}

view Overview(block: Block) {
  motors = workspace.project.motors_of(block.id)

  <section class="sheet overview">
    <Faceplate block={block}/>
    <div class="about">
      <label>
        "Block name"
        <NameInput name={block.name} on.rename={blocks.change(block.id, it => it.name = value)}/>
      </label>
      <p class="users muted">
        if motors.is_empty() {
          "No motor uses this block yet. Add one from the Panel's Motor menu."
        } else {
          "A change here reaches {motors.size.with_noun("motor", "motors")}: {motors.map(it => it.name).join(", ")}."
        }
      </p>
      <button disabled={not motors.is_empty()} on.click={blocks.delete(block.id)}>
        <Icon name={icons.trash}/>"Delete this block"
      </button>
    </div>
  </section>
}

view Faceplate(block: Block) {
  motor = Widget {
    ..blank_widget(workspace.project, :motor(Motor { block_id: block.id })),
    name: block.name,
  }

  values = values_of(motor, workspace.project)
  machine = Machine(values)

  <div class="faceplate" style.--rows={motor.frame.height}>
    <Face widget={motor} readings={values.map(value => still_reading(value, machine))}/>
  </div>
}

view Parts(block: Block) {
  <section class="sheet">
    <h2>"Parts"</h2>
    <p class="muted">"Each part is read at its motor's base address plus its offset."</p>
    <Sortable
      items={block.parts}
      id={part => part.id}
      name={part => part.name}
      label="Parts"
      by_handle_only
      on.move={blocks.change(block.id, it => value.apply(edit it.parts, part => part.id))}
    >
      view row(part) { <PartRow block_id={block.id} part={part}/> }
    </Sortable>
    <div class="choices">
      <button on.click={blocks.add_part(block, :number(Quantity { format: :int16 }))}>
        "Add a number"
      </button>
      <button on.click={blocks.add_part(block, :state(0))}>"Add a lamp"</button>
      <button on.click={blocks.add_part(block, :alarm(0))}>"Add an alarm"</button>
    </div>
  </section>
}
