import widgets/dialog
import widgets/toasts
import widgets/tooltips
import ./ui/bin_sheet { BinSheet }
import ./ui/books { Books }
import ./ui/counter { Counter }
import ./ui/report { Report }
import ./ui/rounds { Rounds }
import ./ui/sales_chart { SalesChart }
import ./ui/scoreboard { Scoreboard }
import ./ui/session
import ./ui/top_bar { TopBar }
import ./ui/wall { Wall }

view Page() {
  <div>
    <TopBar/>
    <main>
      if session.season.is_over() {
        <Report/>
        <Wall/>
      } else {
        <div class="workbench">
          <Scoreboard/>
          <Rounds/>
          <Counter/>
          <Wall/>
        </div>
      }
      <SalesChart/>
      <Books/>
    </main>
    if session.overlay is some(:bin(fitting)) { <BinSheet fitting={fitting}/> }
    <dialog.ConfirmDialog/>
    <tooltips.Tooltips/>
    <toasts.ToastList/>
  </div>
}
