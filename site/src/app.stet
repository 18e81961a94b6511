import widgets/toasts
import ./ui/counter { Counter }
import ./ui/rounds { Rounds }
import ./ui/top_bar { TopBar }
import ./ui/wall { Wall }

view Page() {
  <div>
    <TopBar/>
    <main>
      <div class="workbench">
        <Rounds/>
        <Counter/>
        <Wall/>
      </div>
    </main>
    <toasts.ToastList/>
  </div>
}
