// Two seconds on the line, with a block for each exchange.
import ../rules/schedule { Exchange }
import ../rules/simulation { traffic_us }
import ./listing { Listing }

pub view Traffic(title: Str, exchanges: [Exchange], from_us: Int) {
  shown = exchanges.filter(it => it.end_us > from_us and it.start_us < from_us + traffic_us)

  <section class="sheet" aria-label="Traffic">
    <div class="heading">
      <h2>{title}</h2>
      if shown.any(it => it.is_late) { <span class="late-key">"Late"</span> }
    </div>
    <div class="wire">
      <div class="tape" style.translate="{-across(from_us)}%">
        for exchange in shown key exchange.start_us {
          <span
            class="exchange"
            class.late={exchange.is_late}
            data-rate={exchange.request.rate}
            data-tip={tip(exchange)}
            style.left="{across(exchange.start_us)}%"
            style.width="{across(exchange.end_us - exchange.start_us)}%"
          ></span>
        }
      </div>
    </div>
    <Listing subject="the turns" lines={shown.map(tip)}/>
  </section>
}

fn tip(exchange: Exchange) -> Text {
  request = exchange.request
  "{request.span.text()}, every {request.rate.label}{if exchange.is_late { ", late" } else { "" }}"
}

fn across(time_us: Int) -> F64 { (F64(time_us) * 100.0 / F64(traffic_us)).round_to(2) }
