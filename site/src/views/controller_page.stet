// The connection, and what the controller lets a request read.
import fields
import icons { Icon }
import extra/data_table { Table, column }
import ../rules/entry { zone_of }
import ../rules/estimate { plan_at }
import ../rules/link { Speed, milliseconds, percent }
import ../rules/memory { Address, Zone }
import ../state/workspace
import ./inputs { NumberInput, read_number }
import ./load { LoadBar }

pub view ControllerPage() {
  <Connection/>
  <section class="sheet">
    <h2>"Forbidden ranges"</h2>
    <p class="muted">"No request reads these words, even to bridge a gap."</p>
    <ZoneTable/>
    <NewZone/>
  </section>
}

view Connection() {
  link = workspace.project.link

  <section class="sheet">
    <h2>"Connection to the KX-40"</h2>
    <p class="muted">"Each speed shows the load that it would give {workspace.screen.name}."</p>
    <div class="speeds" role="group" aria-label="Speed">
      for speed in Speed.all { <SpeedChoice speed={speed}/> }
    </div>
    <div class="limits">
      <label>
        "Answer delay in ms"
        <NumberInput
          number={link.delay_ms}
          on.enter={workspace.change(it => it.link.delay_ms = value)}
        />
      </label>
      <label>
        "Most words in a request"
        <NumberInput
          number={workspace.project.controller.size_limit}
          on.enter={workspace.change(it => it.controller.size_limit = value)}
        />
      </label>
    </div>
    <p class="muted">
      "A request costs 13 bytes, two more for each word, and the delay. So here it takes {milliseconds(link.time_us(1))} to read one word, and {milliseconds(link.time_us(4))} to read four."
    </p>
  </section>
}

view SpeedChoice(speed: Speed) {
  live trial = plan_at(speed, workspace.checked, workspace.screen_index)

  <button
    class="plain speed"
    aria-label="{speed.baud.with_commas()} baud"
    aria-pressed={speed == workspace.project.link.speed}
    on.click={workspace.change(it => it.link.speed = speed)}
  >
    <span><b>{speed.baud.with_commas()}</b>" baud"</span>
    <LoadBar busy_us={@trial.busy_us} verdict={@trial.verdict}/>
    <small class="trial">"{percent(@trial.busy_us)} {@trial.verdict.label}"</small>
  </button>
}

data ZoneRow { index: Int, first: Int, words: Text, reason: Text }
ZoneRow is fields.Fields

fn zone_rows(zones: [Zone]) -> List<ZoneRow> {
  List.filled_by(zones.size, index => ZoneRow {
    index,
    first: zones[index].first,
    words: zones[index].span().text(),
    reason: zones[index].reason,
  })
}

view ZoneTable() {
  live columns = [
    column("first", "Words", width: 120),
    column("reason", "Reason"),
    data_table.actions_column("Actions", width: 56),
  ]
  live zones = data_table.table(
    zone_rows(workspace.project.controller.forbidden),
    row => "{row.index}",
    @columns,
    default_sort: "first",
    is_paged: false,
  )

  <Table table={@zones} label="Forbidden ranges" empty="Every word may be read.">
    view cell(row, field) {
      match field {
        "first" => "{row.words}"
        "reason" => "{row.reason}"
        else => <button
          class="ghost icon small"
          aria-label="Allow {row.words}"
          data-tip="Allow these words"
          on.click={workspace.change(it => _ = it.controller.forbidden.remove(row.index))}
        >
          <Icon name={icons.trash}/>
        </button>
      }
    }
  </Table>
}

view NewZone() {
  var first = ""
  var last = ""
  var reason = ""

  fn typed_zone() -> Zone {
    from = read_number<Address>(@first)
    to = if @last.is_blank() { from } else { read_number<Address>(@last) }
    zone_of(from, to, @reason.trim())
  }

  fn forbid() {
    zone = typed_zone() catch refusal { return workspace.refuse(refusal.reason) }
    if workspace.change(it => it.controller.forbidden.push(zone)) {
      (@first, @last, @reason) = ("", "", "")
    }
  }

  <form class="new-zone" on.submit={forbid()}>
    <label>"First word" <input required inputmode="numeric" value={edit @first}/></label>
    <label>"Last word" <input inputmode="numeric" value={edit @last}/></label>
    <label>"Why" <input maxlength="60" value={edit @reason}/></label>
    <button>"Forbid"</button>
  </form>
}
