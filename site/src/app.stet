import widgets/dialog
import widgets/shortcuts
import widgets/toasts
import widgets/tooltips
import ./ui/bin_sheet { BinSheet }
import ./ui/books { Books }
import ./ui/counter { Counter }
import ./ui/guide { Guide }
import ./ui/keys
import ./ui/overlay
import ./ui/report { Report }
import ./ui/rounds { Rounds }
import ./ui/sales_chart { SalesChart }
import ./ui/save
import ./ui/scoreboard { Scoreboard }
import ./ui/session
import ./ui/top_bar { TopBar }
import ./ui/wall { Wall }

view Page() {
  var listener = shortcuts.Listener()

  <div on.keydown={if @listener.press(event, keys.commands) is some(id) { keys.run_shortcut(id) }}>
    <TopBar/>
    <main>
      if save.is_unreadable {
        <p id="unread-save" class="alert warning" role="alert">
          "The saved season can't be read, and may be from another version of this page. If you play on, the one below takes its place."
        </p>
      }
      if session.season.is_over() {
        <Report/>
        <Wall/>
      } else {
        <div class="workbench">
          <Scoreboard/>
          <Counter/>
          <Rounds/>
          <Wall/>
        </div>
      }
      <SalesChart/>
      <Books/>
    </main>
    match overlay.shown {
      some(:bin(fitting)) => <BinSheet fitting={fitting}/>
      some(:guide) => <Guide/>
      none => {}
    }
    <dialog.ConfirmDialog/>
    <tooltips.Tooltips/>
    <toasts.ToastList/>
  </div>
}
