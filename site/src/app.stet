// The page: the forest above, and the controls below it.
import browser
import ./exhibit
import ./views/scoreboard { Scoreboard }
import ./views/shaker { Shaker }
import ./views/workbench { Workbench }

view Page() {
  <main class="dark">
    <section class="stage">
      <canvas
        role="img"
        aria-label="A forest with sunlit clearings"
        on.mount={exhibit.draw_on(element)}
      ></canvas>
      if exhibit.has_gpu == false { <p class="alert" role="alert">"This page needs WebGPU."</p> }
    </section>
    <div class="dock">
      <Workbench/>
      <Shaker/>
      <Scoreboard/>
    </div>
  </main>
}
