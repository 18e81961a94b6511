import widgets/toasts
import widgets/tooltips
import ./ui/bin_sheet { BinSheet }
import ./ui/books { Books }
import ./ui/counter { Counter }
import ./ui/rounds { Rounds }
import ./ui/sales_chart { SalesChart }
import ./ui/scoreboard { Scoreboard }
import ./ui/session
import ./ui/top_bar { TopBar }
import ./ui/wall { Wall }

view Page() {
  <div>
    <TopBar/>
    <main>
      <div class="workbench">
        <Scoreboard/>
        <Rounds/>
        <Counter/>
        <Wall/>
      </div>
      <SalesChart/>
      <Books/>
    </main>
    if session.overlay is some(:bin(fitting)) { <BinSheet fitting={fitting}/> }
    <tooltips.Tooltips/>
    <toasts.ToastList/>
  </div>
}
