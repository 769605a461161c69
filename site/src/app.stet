// The page: the forest above, and the controls below it.
import ./views/scoreboard { Scoreboard }
import ./views/shaker { Shaker }
import ./views/stage { Stage }
import ./views/workbench { Workbench }

view Page() {
  <main class="dark">
    <Stage/>
    <div class="dock">
      <Workbench/>
      <Shaker/>
      <div class="board"><Scoreboard/></div>
    </div>
  </main>
}
