// The project's screens, each with its load.
import ../rules/link { percent }
import ../state/costs
import ../state/workspace
import ./load { LoadBar }

pub view ScreenList() {
  <section aria-label="Screens">
    <h2>"Screens"</h2>
    for index, screen in workspace.project.screens {
      estimate = costs.estimates[index]
      <button
        class="plain screen"
        aria-label="Open {screen.name}"
        aria-current={screen.id == workspace.screen.id}
        on.click={workspace.open_screen(screen.id)}
      >
        <span class="screen-name">{screen.name}</span>
        <span class="screen-load" class.danger={not estimate.verdict.is_fresh}>
          {percent(estimate.busy_us)}
        </span>
        <LoadBar estimate={estimate}/>
      </button>
    }
  </section>
}
