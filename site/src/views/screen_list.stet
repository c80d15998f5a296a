// The project's screens, each with its load.
import icons { Icon }
import extra/sortable { Sortable }
import ../rules/link { percent }
import ../rules/project { Screen }
import ../state/costs
import ../state/screens
import ../state/selection
import ../state/workspace
import ./load { LoadBar }

pub view ScreenList() {
  <section aria-label="Screens">
    <div class="heading">
      <h2>"Screens"</h2>
      <button
        class="ghost icon small"
        aria-label="Add a screen"
        data-tip="Add a screen"
        on.click={screens.add()}
      >
        <Icon name={icons.plus}/>
      </button>
    </div>
    <Sortable
      items={workspace.project.screens}
      id={screen => screen.id}
      name={screen => screen.name}
      label="Screens"
      class="screens"
      on.move={screens.reorder(value)}
    >
      view row(screen) { <ScreenButton screen={screen}/> }
    </Sortable>
  </section>
}

view ScreenButton(screen: Screen) {
  index = workspace.project.screens.find_where(it => it.id == screen.id) else return
  plan = costs.plans[index].plan

  <button
    class="plain screen"
    aria-label="Open {screen.name}"
    aria-current={screen.id == workspace.screen.id}
    on.click={
      selection.select(none)
      workspace.open_screen(screen.id)
    }
  >
    <span class="screen-name">{screen.name}</span>
    <span class="screen-load" class.danger={not plan.verdict.is_fresh}>
      {percent(plan.busy_us)}
    </span>
    <LoadBar busy_us={plan.busy_us} verdict={plan.verdict}/>
  </button>
}
