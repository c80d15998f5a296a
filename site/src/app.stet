// Taktwerk builds operator screens, and plans how they read their controller.
import widgets/shortcuts
import widgets/toasts { ToastList }
import widgets/tooltips { Tooltips }
import ./state/commands
import ./state/costs
import ./state/workspace
import ./views/costliest { Costliest }
import ./views/editor { Editor }
import ./views/inspector { Inspector }
import ./views/load { LoadSummary }
import ./views/traffic { Traffic }
import ./views/memory_map { MemoryMap }
import ./views/palette { Palette }
import ./views/screen_list { ScreenList }
import ./views/top_bar { TopBar }

view Page() {
  var listener = shortcuts.Listener()

  <div
    class="app"
    on.keydown={if @listener.press(event, commands.available) is some(id) { commands.run(id) }}
  >
    <TopBar/>
    <aside class="left"><ScreenList/><Inspector/></aside>
    <main>
      if workspace.is_saved_project_unreadable {
        <p class="alert warning" role="alert">
          "The saved project couldn't be read, so this is the sample."
        </p>
      }
      <Palette/>
      <Editor/>
      <MemoryMap/>
      <Traffic
        title="The first two seconds on the line"
        exchanges={costs.current.exchanges}
        from_us={0}
      />
    </main>
    <aside class="right"><LoadSummary/><Costliest/></aside>
    <ToastList/>
    <Tooltips/>
  </div>
}
