// Taktwerk builds operator screens, and plans how they read their controller.
import widgets/dialog { ConfirmDialog }
import widgets/shortcuts
import widgets/tabs
import widgets/toasts { ToastList }
import widgets/tooltips { Tooltips }
import ./state/commands
import ./state/files
import ./state/navigation
import ./state/tag_files
import ./state/workspace
import ./views/alarms_page { AlarmsPage }
import ./views/blocks_page { BlocksPage }
import ./views/controller_page { ControllerPage }
import ./views/costliest { Costliest }
import ./views/import_dialog { ImportDialog }
import ./views/inspector { Inspector }
import ./views/load { LoadSummary }
import ./views/panel_page { PanelPage }
import ./views/plan_page { PlanPage }
import ./views/screen_list { ScreenList }
import ./views/tags_page { TagsPage }
import ./views/top_bar { TopBar }

view Page() {
  var listener = shortcuts.Listener()

  <div
    class="app"
    on.keydown={if @listener.press(event, commands.available) is some(id) { commands.run(id) }}
  >
    <TopBar/>
    <aside class="left"><ScreenList/><Inspector/></aside>
    <main><OpenSection/></main>
    <aside class="right"><LoadSummary/><Costliest/></aside>
    if tag_files.outcome is some(outcome) { <ImportDialog outcome={outcome}/> }
    <ConfirmDialog/>
    <ToastList/>
    <Tooltips/>
  </div>
}

view OpenSection() {
  <tabs.Panel id="sections" class="section">
    if workspace.is_saved_project_unreadable {
      <p class="alert warning unreadable" role="alert">
        <span>"The saved project couldn't be read, so this is the sample."</span>
        <button on.click={files.download_saved_text()}>"Download the saved text"</button>
      </p>
    }
    match navigation.section {
      :panel => <PanelPage/>
      :plan => <PlanPage/>
      :tags => <TagsPage/>
      :blocks => <BlocksPage/>
      :alarms => <AlarmsPage/>
      :controller => <ControllerPage/>
    }
  </tabs.Panel>
}
