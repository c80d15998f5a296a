// The panel, being edited or previewed, with its tools above it and its reads below.
import icons { Icon }
import ../state/preview
import ./editor { Editor }
import ./memory_map { MemoryMap }
import ./palette { Palette }
import ./running_panel { AlarmSwitches, RunningPanel }

pub view PanelPage() {
  <div class="toolbar">
    if preview.is_running { <AlarmSwitches/> } else { <Palette/> }
    <button class="primary" on.click={preview.toggle()}>
      if preview.is_running {
        <Icon name={icons.square}/>"Stop"
      } else {
        <Icon name={icons.play}/>"Preview"
      }
    </button>
  </div>
  if preview.simulation is some(simulation) {
    <RunningPanel simulation={simulation}/>
  } else {
    <Editor/>
  }
  <MemoryMap/>
}
