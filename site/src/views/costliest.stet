// The open screen's load, block by block.
import ../rules/link { percent }
import ../rules/shares { Share }
import ../rules/slowing { slow_down }
import ../state/costs
import ../state/navigation
import ../state/selection
import ../state/widgets
import ../state/workspace

const first_few = 6

pub view Costliest() {
  var shows_all = false

  shares = costs.shares

  <section aria-label="Costliest blocks">
    <h2>"Costliest blocks"</h2>
    if shares.is_empty() {
      <p class="muted">"Nothing is read while this screen is open."</p>
    }
    <ol>
      for index, share in shares key share.widget_id else 0 {
        if @shows_all or index < first_few { <ShareRow share={share} most_us={shares[0].busy_us}/> }
      }
    </ol>
    if shares.size > first_few {
      <button class="link" on.click={@shows_all = not @shows_all}>
        if @shows_all { "Show fewer" } else { "Show all {shares.size}" }
      </button>
    }
  </section>
}

view ShareRow(share: Share, most_us: Int) {
  <li class="share" class.alarms={share.widget_id is none}>
    if share.widget_id is some(id) {
      <button
        class="plain share-name"
        class.chosen={selection.is_selected(id)}
        on.click={selection.select(id)}
      >
        {share.name}
      </button>
    } else {
      <button
        class="plain share-name"
        aria-label="Show the alarms"
        on.click={navigation.go_to(:alarms)}
      >
        {share.name}
      </button>
    }
    <span class="share-load">{percent(share.busy_us)}</span>
    <span class="share-bar" style.width="{share.busy_us * 100 / most_us}%"></span>
    if share.widget_id is some(id) and costs.costliest_widgets.has(share) {
      <SlowDown widget_id={id} name={share.name}/>
    }
  </li>
}

view SlowDown(widget_id: Int, name: Str) {
  // Only the last of these plans, and a move or a new name leaves the first two as they were.
  live slowdown = slow_down(workspace.checked, workspace.screen_index, widget_id)
  live busy_us = costs.current.plan.busy_us
  live found = @slowdown?.relief(@busy_us)

  if @found is some(offer) {
    <button
      class="link relief"
      aria-label="Slow {name} to {offer.rate.label}"
      on.click={widgets.change(widget_id, it => it.rate = offer.rate)}
    >
      "Slow to {offer.rate.label} and save {percent(offer.saved_us)}"
    </button>
  }
}
