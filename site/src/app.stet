import ./ui/top_bar { TopBar }
import ./ui/wall { Wall }

view Page() {
  <div>
    <TopBar/>
    <main><Wall/></main>
  </div>
}
