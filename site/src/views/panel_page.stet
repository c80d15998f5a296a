// The panel, with the parts to add above it and its reads below.
import ./editor { Editor }
import ./memory_map { MemoryMap }
import ./palette { Palette }

pub view PanelPage() {
  <Palette/>
  <Editor/>
  <MemoryMap/>
}
