// Taktwerk builds operator screens, and plans how they read their controller.
import icons { Icon }
import ./views/costliest { Costliest }
import ./views/editor { Editor }
import ./views/load { LoadSummary }
import ./views/screen_list { ScreenList }

view Page() {
  <div class="app">
    <header><h1><Icon name={icons.gauge}/>"Taktwerk"</h1></header>
    <aside class="left"><ScreenList/></aside>
    <main><Editor/></main>
    <aside class="right"><LoadSummary/><Costliest/></aside>
  </div>
}
