// What importing a list of tags would do, or why it's refused.
import fields
import extra/data_table { Table, column }
import widgets/dialog { Dialog }
import ../rules/importing { Import, Refusal }
import ../rules/link { percent }
import ../rules/plan { Plan }
import ../rules/replanning { replan }
import ../state/costs
import ../state/tag_files { Outcome }

pub view ImportDialog(outcome: Outcome) {
  <Dialog class="import" aria-label="Import tags" on.close={tag_files.cancel()}>
    match outcome {
      :accepted(found) => <Summary found={found}/>
      :refused(refusal) => <Reasons refusal={refusal}/>
    }
  </Dialog>
}

view Summary(found: Import) {
  <h2>"Import these tags?"</h2>
  <dl class="stats">
    <div><dt>"Added"</dt><dd>{found.added.with_commas()}</dd></div>
    <div><dt>"Changed"</dt><dd>{found.changed.with_commas()}</dd></div>
    <div><dt>"Unchanged"</dt><dd>{found.unchanged.with_commas()}</dd></div>
    <div><dt>"Missing from the file"</dt><dd>{found.missing.with_commas()}</dd></div>
  </dl>
  <p class="muted">"Tags that the file lacks stay as they are."</p>
  <Loads found={found}/>
  <footer>
    <button on.click={tag_files.cancel()}>"Cancel"</button>
    <button class="primary" autofocus on.click={tag_files.apply()}>"Apply"</button>
  </footer>
}

data LoadRow { id: Int, screen: Text, before: Text, after: Text }
LoadRow is fields.Fields

fn load_text(plan: Plan) -> Text { "{percent(plan.busy_us)} {plan.verdict.label}" }

view Loads(found: Import) {
  live screens = found.checked.project.screens
  live after = replan(found.checked, costs.plans)
  live rows = List.filled_by(@screens.size, index => LoadRow {
    id: @screens[index].id,
    screen: @screens[index].name,
    before: load_text(costs.plans[index].plan),
    after: load_text(@after[index].plan),
  })

  live columns = [
    column("screen", "Screen", sortable: false),
    column("before", "Before", sortable: false),
    column("after", "After", sortable: false),
  ]
  live loads = data_table.table(@rows, row => "{row.id}", @columns, is_paged: false)

  <Table table={@loads} class="scrolling" label="Loads" cards={false}/>
}

view Reasons(refusal: Refusal) {
  <h2>"No tags were imported"</h2>
  match refusal {
    :rule(reason) => <p class="alert danger">{reason}</p>
    :rows(faults) => <ul class="scrolling faults" tabindex="0" aria-label="Faults">
      for fault in faults key fault.line row_height 24 {
        <li><b>"Line {fault.line}:"</b>" {fault.reason}"</li>
      }
    </ul>
  }
  <footer><button autofocus on.click={tag_files.cancel()}>"Close"</button></footer>
}
