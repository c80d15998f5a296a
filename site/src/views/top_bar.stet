// The bar across the top of the page.
import icons { Icon }
import uploads { FileButton }
import widgets/menus { Menu, MenuItem }
import widgets/tabs { Tabs }
import ../state/files
import ../state/navigation { Section }
import ../state/workspace
import ./export_dialog { ExportDialog }
import ./help_dialog { HelpDialog }

type Popup = export_dialog | help_dialog

pub view TopBar() {
  var popup: Popup? = none

  <header>
    <h1><Icon name={icons.gauge}/><span class="wordmark">"Taktwerk"</span></h1>
    <Tabs
      id="sections"
      class="sections"
      aria-label="Sections"
      items={Section.all}
      selected={navigation.section}
      on.select={navigation.go_to(value)}
    >
      view label(section) { {section.label} }
    </Tabs>
    <div class="tools">
      <button
        class="ghost icon"
        aria-label="Undo"
        data-tip="Undo"
        disabled={not workspace.can_undo}
        on.click={workspace.undo()}
      >
        <Icon name={icons.undo_2}/>
      </button>
      <button
        class="ghost icon"
        aria-label="Redo"
        data-tip="Redo"
        disabled={not workspace.can_redo}
        on.click={workspace.redo()}
      >
        <Icon name={icons.redo_2}/>
      </button>
      <button class="ghost icon" aria-label="Help" data-tip="Help" on.click={@popup = :help_dialog}>
        <Icon name={icons.circle_question_mark}/>
      </button>
      <Menu class="ghost">
        view label() { "New" <Icon name={icons.chevron_down}/> }
        <MenuItem on.click={files.start_afresh()}>"Empty project"</MenuItem>
        <MenuItem on.click={files.load_sample()}>"Sample bottling line"</MenuItem>
      </Menu>
      <FileButton
        class="ghost"
        accept=".json"
        multiple={false}
        on.files={for file in value { files.open(file) }}
      >
        "Open"
      </FileButton>
      <button on.click={@popup = :export_dialog}><Icon name={icons.download}/>"Export"</button>
    </div>
    if @popup == :export_dialog { <ExportDialog on.close={@popup = none}/> }
    if @popup == :help_dialog { <HelpDialog on.close={@popup = none}/> }
  </header>
}
