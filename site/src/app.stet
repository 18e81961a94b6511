import widgets/toasts
import ./ui/rounds { Rounds }
import ./ui/top_bar { TopBar }
import ./ui/wall { Wall }

view Page() {
  <div>
    <TopBar/>
    <main>
      <div class="workbench">
        <Rounds/>
        <Wall/>
      </div>
    </main>
    <toasts.ToastList/>
  </div>
}
