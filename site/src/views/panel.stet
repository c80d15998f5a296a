// The touch panel: a title bar, the open screen, and a button for each screen.
import ../rules/frame { Frame }
import ../state/workspace

// `message` goes at the right of the title bar, and the children lie on the screen's grid.
pub view Panel(message: view(), children: view()) {
  <div class="bezel">
    <div class="display">
      <div class="title-bar">
        <b>{workspace.screen.name}</b>
        message()
      </div>
      <div class="field" id="field">children()</div>
      <nav aria-label="Screens on the panel">
        for screen in workspace.project.screens {
          <button
            class="plain"
            aria-label="Touch {screen.name}"
            aria-current={screen.id == workspace.screen.id}
            on.click={workspace.open_screen(screen.id)}
          >
            {screen.name}
          </button>
        }
      </nav>
    </div>
    <span class="maker" aria-hidden="true">"TAKTWERK TP 10"</span>
  </div>
}

// Puts its children at a frame on the grid.
pub view Placed(frame: Frame, children: view(), ...div) {
  <div
    class="placed"
    style.grid-column="{frame.x + 1} / span {frame.width}"
    style.grid-row="{frame.y + 1} / span {frame.height}"
    ...
  >
    children()
  </div>
}
