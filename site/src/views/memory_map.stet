// The words that the open screen reads, with the requests that fetch them drawn underneath.
import ../rules/memory { Span, Zone }
import ../rules/requests { Request }
import ../rules/stretches { Stretch, stretches }
import ../rules/values { Value }
import ../state/costs
import ../state/selection
import ../state/workspace
import ./listing { Listing }

pub view MemoryMap() {
  live found = stretches(costs.current.plan.requests)

  <section class="sheet" aria-label="Memory map">
    <div class="heading">
      <h2>"From words to requests"</h2>
      <ul class="legend">
        <li><span class="word" data-rate="ms500"></span>"Value"</li>
        <li><span class="word alarm" data-rate="s1"></span>"Alarm"</li>
        <li><span class="zone"></span>"Forbidden"</li>
        <li><span class="bracket" data-rate="ms500"></span>"Request"</li>
      </ul>
    </div>
    if @found.is_empty() { <p class="muted">"There's nothing to read yet."</p> }
    <div class="stretches">
      for stretch in @found key stretch.span.start { <StretchMap stretch={stretch}/> }
    </div>
    <Listing subject="the words" lines={@found.flat_map(stretch => tips_in(stretch))}/>
  </section>
}

fn zones_in(span: Span) -> List<Zone> {
  workspace.project.controller.forbidden.filter(zone => span.contains(zone.span()))
}

// The values in each group have the same words.
fn groups_in(span: Span) -> List<List<Value>> {
  values = costs.current.values.filter(value => span.contains(value.span))
  var groups = Map<Int, List<Value>>()
  for value in values.sorted_by(it => it.span.start) {
    groups.get_or_insert(value.span.start, []).push(value)
  }

  groups.values()
}

fn zone_tip(zone: Zone) -> Text { "{zone.span().text()} forbidden: {zone.reason}" }

fn group_tip(values: [Value]) -> Text {
  "{values[0].span.text()}: {values.map(value => value.name()).join(", ")}"
}

fn request_tip(request: Request) -> Text {
  "Reads {request.span.text()} every {request.rate.label}"
}

fn tips_in(stretch: Stretch) -> List<Text> {
  stretch.bars.map(bar => request_tip(bar.request))
    + groups_in(stretch.span).map(group => group_tip(group))
    + zones_in(stretch.span).map(zone_tip)
}

view StretchMap(stretch: Stretch) {
  span = stretch.span

  <div class="stretch" style.--words={span.size()}>
    <span class="addresses">
      <span>"{span.start}"</span>
      if span.size() > 4 { <span>"{span.end - 1}"</span> }
    </span>
    <span class="cells"></span>
    for index, zone in zones_in(span) key index {
      <Words within={span} span={zone.span()} class="zone" data-tip={zone_tip(zone)}/>
    }
    for group in groups_in(span) key group[0].span.start {
      <SharedWords within={span} values={group}/>
    }
    for index, bar in stretch.bars key index {
      <RequestBar within={span} request={bar.request} lane={bar.lane}/>
    }
  </div>
}

// The values have the same words. They're drawn once, in the color of the fastest. A click
// is only a shortcut to the widget, which the keyboard reaches on the panel.
view SharedWords(within: Span, values: [Value]) {
  fastest = values.min_by(value => value.rate.period_ms) else return

  <Words
    within={within}
    span={fastest.span}
    class="word"
    role="presentation"
    class.alarm={values.any(value => value.is_alarm)}
    class.chosen={values.any(value => selection.is_selected(value.owner_id))}
    data-rate={fastest.rate}
    data-tip={group_tip(values)}
    on.click={selection.select(fastest.owner_id)}
  />
}

view RequestBar(within: Span, request: Request, lane: Int) {
  <Words
    within={within}
    span={request.span}
    row={lane + 3}
    class="request"
    data-rate={request.rate}
    data-tip={request_tip(request)}
  >
    <span class="bracket"></span>
    <span class="every">{request.rate.label}</span>
  </Words>
}

view Words(within: Span, span: Span, row: Int = 2, children: view(), ...div) {
  <div
    style.grid-row={row}
    style.grid-column="{span.start - within.start + 1} / span {span.size()}"
    ...
  >
    children()
  </div>
}
