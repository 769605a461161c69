// The page: the forest above, and the controls below it.
import ./views/notebook { Notebook }
import ./views/scoreboard { Scoreboard }
import ./views/shaker { Shaker }
import ./views/stage { Stage }
import ./views/workbench { Workbench }

view Page() {
  var shows_notebook = false

  <main class="dark">
    <Stage/>
    <div class="dock">
      <Workbench shows_notebook={edit @shows_notebook}/>
      <div class="shaking"><Shaker/></div>
      <div class="board" class.open={@shows_notebook}>
        if @shows_notebook { <Notebook/> } else { <Scoreboard/> }
      </div>
    </div>
  </main>
}
