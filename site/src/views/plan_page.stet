// The open screen's plan, request by request.
import fields
import extra/data_table { Table, column }
import ../rules/estimate { PlanWithValues }
import ../rules/link { Link, milliseconds, percent }
import ../rules/rate { Rate }
import ../rules/requests { Request }
import ../state/costs
import ../state/workspace
import ./memory_map { MemoryMap }
import ./traffic { Traffic }

data RequestRow {
  start: Int,
  words: Text,
  size: Int,
  rate: Rate,
  time_us: Int,
  busy_us: Int,
  serves: Text,
  is_late: Bool,
}

RequestRow is fields.Fields

fn row_for(request: Request, planned: PlanWithValues, link: Link) -> RequestRow {
  owners = planned.served_by(request)
    .map(value => if value.is_alarm { value.name() } else { value.owner_name })
  RequestRow {
    start: request.span.start,
    words: request.span.text(),
    size: request.span.size(),
    rate: request.rate,
    time_us: link.time_us(request.span.size()),
    busy_us: link.busy_us(request),
    serves: without_repeats(owners).join(", "),
    is_late: planned.plan.is_late(request),
  }
}

fn without_repeats(names: [Text]) -> List<Text> {
  var kept = List<Text>()
  for name in names {
    if not kept.has(name) { kept.push(name) }
  }

  kept
}

pub view PlanPage() {
  <MemoryMap/>
  <Traffic
    title="The first two seconds on the line"
    exchanges={costs.current.plan.exchanges}
    from_us={0}
  />
  <section class="sheet">
    <h2>"Requests while {workspace.screen.name} is open"</h2>
    if costs.current.plan.size_limit < workspace.project.controller.size_limit {
      <p class="alert">
        "Requests are kept to {costs.current.plan.size_limit} words here, since longer ones would make others late."
      </p>
    }
    <RequestTable/>
  </section>
}

view RequestTable() {
  live rows = costs.current.plan.requests.map(
    request => row_for(request, costs.current, workspace.project.link)
  )
  live columns = [
    column("start", "Words", width: 80),
    column("size", "Size", width: 68, numeric: true),
    column("rate", "Every", width: 140),
    column("time_us", "Takes", width: 84, numeric: true),
    column("busy_us", "Load", width: 70, numeric: true),
    column("serves", "Serves", sortable: false),
  ]
  live requests =
    data_table.table(@rows, row => "{row.words} {row.rate.label}", @columns, is_paged: false)

  <Table class="requests" table={@requests} label="Requests" empty="There's nothing to read yet.">
    view cell(row, field) {
      match field {
        "start" => <span class="words">{row.words}</span>
        "size" => "{row.size}"
        "rate" => <span class="rate" data-rate={row.rate}>
          {row.rate.label} if row.is_late { " " <span class="badge danger">"late"</span> }
        </span>
        "time_us" => <span class="words">{milliseconds(row.time_us)}</span>
        "busy_us" => "{percent(row.busy_us)}"
        else => <span class="serves">{row.serves}</span>
      }
    }
  </Table>
}
