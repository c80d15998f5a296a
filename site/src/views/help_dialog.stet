// How the builder works, and its keys.
import widgets/dialog { Dialog }
import widgets/shortcuts { Sheet }
import ../state/commands

pub view HelpDialog(on.close) {
  <Dialog class="help" aria-label="Help" on.close={on.close()}>
    <h2>"How Taktwerk works"</h2>
    <p>
      "Everything on a screen reads words of the controller's memory, at a rate that you choose. Each request has a fixed cost, so the builder merges nearby words into the requests that keep the line least busy."
    </p>
    <p>
      "A screen's "
      <b>"load"</b>
      " is the share of the line's time that its requests take. It's "
      <b>"fresh"</b>
      " if each one is answered within its period, "
      <b>"tight"</b>
      " above 80%, "
      <b>"late"</b>
      " if some wait too long behind others, and "
      <b>"overloaded"</b>
      " above 100%."
    </p>
    <p>
      "To see it at work, preview the sample's Conveyors screen, and slow its costliest blocks until nothing is stale."
    </p>
    <h3>"Keys"</h3>
    <Sheet class="keys" commands={commands.all}/>
    <footer><button on.click={on.close()}>"Close"</button></footer>
  </Dialog>
}
