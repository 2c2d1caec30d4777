// The page: the square, with the scores and the controls over it.
import browser
import ./ui/play

view Page() {
  <main>
    <canvas
      role="img"
      aria-label="A cobbled square, where three colonies of ants compete for fallen cake."
      on.mount={play.show_on(element)}
    ></canvas>
    if play.has_gpu == false {
      <p class="alert" role="alert">"This page needs a browser that has WebGPU."</p>
    }
  </main>
}
