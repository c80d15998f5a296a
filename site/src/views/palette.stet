// The parts that can be put on a screen.
import icons { Icon }
import widgets/menus { Menu, MenuItem }
import ../rules/project { Content, Lamp, Meter, Motor, Quantity, Style }
import ../state/gesture
import ../state/widgets
import ../state/workspace

fn new_meter(style: Style) -> Content {
  :meter(Meter { style, quantity: Quantity { format: :float32 } })
}

pub view Palette() {
  <div class="parts" role="group" aria-label="Parts to add">
    <PartButton content={new_meter(:gauge)}><Icon name={icons.gauge}/></PartButton>
    <PartButton content={:lamp(Lamp { bit: 0 })}><Icon name={icons.lightbulb}/></PartButton>
    <PartButton content={new_meter(:trend)}><Icon name={icons.activity}/></PartButton>
    <PartButton content={new_meter(:tank)}><Icon name={icons.cylinder}/></PartButton>
    <PartButton content={new_meter(:readout)}><Icon name={icons.hash}/></PartButton>
    <Menu aria-label="Add Motor" disabled={workspace.project.blocks.is_empty()}>
      view label() {
        <Icon name={icons.fan}/> "Motor" <Icon name={icons.chevron_down}/>
      }
      for block in workspace.project.blocks {
        <MenuItem on.click={widgets.add(:motor(Motor { block_id: block.id }))}>
          {block.name}
        </MenuItem>
      }
    </Menu>
  </div>
}

view PartButton(content: Content, children: view()) {
  <button
    aria-label="Add {content.label()}"
    on.click={widgets.add(content)}
    on.pointerdown={gesture.press(:add(content), event)}
    on.touchmove={if gesture.is_dragging { event.prevent_default() }}
  >
    children() {content.label()}
  </button>
}
