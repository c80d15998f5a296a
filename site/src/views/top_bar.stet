// The bar across the top of the page.
import icons { Icon }
import widgets/tabs { Tabs }
import ../state/navigation { Section }
import ../state/workspace

pub view TopBar() {
  <header>
    <h1><Icon name={icons.gauge}/>"Taktwerk"</h1>
    <Tabs
      id="sections"
      class="sections"
      aria-label="Sections"
      items={Section.all}
      selected={navigation.section}
      on.select={navigation.go_to(value)}
    >
      view label(section) { {section.label} }
    </Tabs>
    <div class="tools">
      <button
        class="ghost icon"
        aria-label="Undo"
        data-tip="Undo"
        disabled={not workspace.can_undo}
        on.click={workspace.undo()}
      >
        <Icon name={icons.undo_2}/>
      </button>
      <button
        class="ghost icon"
        aria-label="Redo"
        data-tip="Redo"
        disabled={not workspace.can_redo}
        on.click={workspace.redo()}
      >
        <Icon name={icons.redo_2}/>
      </button>
    </div>
  </header>
}
