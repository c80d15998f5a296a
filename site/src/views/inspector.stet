// The settings of the selected widget, or else of the open screen.
import icons { Icon }
import ../rules/bindings { widget_reader }
import ../rules/project { Color, Content, Lamp, Meter, Motor, Widget }
import ../rules/values { values_of }
import ../state/screens
import ../state/selection
import ../state/typing
import ../state/widgets
import ../state/workspace
import ./inputs { NameInput, NumberInput, QuantityFields, RatePicker }
import ./tag_picker { TagPicker }

pub view Inspector() {
  <section class="inspector" aria-label="Settings">
    if selection.widget is some(widget) {
      <Settings widget={widget} key={widget.id}/>
    } else {
      <ScreenSettings key={workspace.screen.id}/>
    }
  </section>
}

view ScreenSettings() {
  <div class="heading">
    <h2>"This screen"</h2>
    <button
      class="ghost icon small"
      aria-label="Delete this screen"
      data-tip="Delete this screen"
      disabled={workspace.project.screens.size == 1}
      on.click={screens.delete_open()}
    >
      <Icon name={icons.trash}/>
    </button>
  </div>
  <div class="settings">
    <label class="whole">
      "Screen name" <NameInput name={workspace.screen.name} on.rename={screens.rename_open(value)}/>
    </label>
    <label class="whole">
      "Project name"
      <NameInput name={workspace.project.name} on.rename={workspace.change(it => it.name = value)}/>
    </label>
    <p class="whole muted">
      "Select something on the panel to choose which words it reads, and how often."
    </p>
  </div>
}

view Settings(widget: Widget) {
  fn set_content(content: Content) { widgets.change(widget.id, it => it.content = content) }

  is_bound = widget.tag_id is not none

  <div class="heading">
    <h2>{widget.content.label()}</h2>
    <button
      class="ghost icon small"
      aria-label="Duplicate"
      data-tip="Duplicate"
      on.click={widgets.duplicate_selected()}
    >
      <Icon name={icons.copy_plus}/>
    </button>
    <button
      class="ghost icon small"
      aria-label="Delete"
      data-tip="Delete"
      on.click={widgets.delete_selected()}
    >
      <Icon name={icons.trash}/>
    </button>
  </div>

  // A tooltip or the list of tags takes Escape's press for itself, and leaves only its release.
  <div
    class="settings"
    id={typing.settings_id}
    key={typing.drops}
    on.keydown.escape={typing.drop()}
    on.keyup.escape={typing.drop()}
  >
    <label class="whole">
      "Name"
      <NameInput
        id="widget-name"
        name={widget.name}
        on.rename={widgets.change(widget.id, it => it.name = value)}
      />
    </label>
    <div class="whole tag">
      <span aria-hidden="true">"Tag"</span>
      <TagPicker user_id={widget.id} reader={widget_reader(widget)} label="Tag"/>
    </div>
    <label>
      if widget.content is :motor(_) { "Base address" } else { "Address" }
      <NumberInput
        disabled={is_bound}
        number={widget.address}
        on.enter={widgets.change(widget.id, it => it.address = value)}
      />
    </label>
    match widget.content {
      :meter(meter) => <QuantityFields
        quantity={meter.quantity}
        is_bound={is_bound}
        on.edit={set_content(:meter(Meter { ..meter, quantity: value }))}
      />
      :lamp(lamp) => <LampFields
        lamp={lamp}
        is_bound={is_bound}
        on.edit={set_content(:lamp(value))}
      />
      :motor(motor) => <BlockField
        motor={motor}
        is_bound={is_bound}
        on.edit={set_content(:motor(value))}
      />
    }
    <RatePicker
      label="Read every"
      rate={widget.rate}
      on.pick={widgets.change(widget.id, it => it.rate = value)}
    />
    <HiddenSwitch widget={widget}/>
  </div>
}

view HiddenSwitch(widget: Widget) {
  <label class="whole">
    <input
      type="checkbox"
      role="switch"
      checked={widget.is_hidden}
      on.change={widgets.set_hidden(widget.id, checked)}
    />
    "Hidden"
  </label>
  if widget.is_hidden and values_of(widget, workspace.project).any(value => value.is_alarm) {
    <p class="whole muted">"Its alarms are still read, on every screen."</p>
  }
}

view LampFields(lamp: Lamp, is_bound: Bool, on.edit: Lamp) {
  <label>
    "Bit"
    <NumberInput
      disabled={is_bound}
      number={lamp.bit}
      on.enter={on.edit(Lamp { ..lamp, bit: value })}
    />
  </label>
  <label class="whole">
    "Color"
    <select value={lamp.color} on.change={on.edit(Lamp { ..lamp, color: value })}>
      for color in Color.all { <option value={color.name}>{color.label}</option> }
    </select>
  </label>
}

view BlockField(motor: Motor, is_bound: Bool, on.edit: Motor) {
  <label>
    "Block"
    <select
      disabled={is_bound}
      value={motor.block_id}
      on.change={on.edit(Motor { block_id: value })}
    >
      for block in workspace.project.blocks { <option value={block.id}>{block.name}</option> }
    </select>
  </label>
}
