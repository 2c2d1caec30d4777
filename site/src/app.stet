// The page: the square, with the scores and the controls over it.
import browser
import widgets/shortcuts
import widgets/tooltips
import ./ui/controls
import ./ui/ending
import ./ui/following
import ./ui/hands
import ./ui/help
import ./ui/new_game
import ./ui/play
import ./ui/refusals
import ./ui/scoreboard { Headlines, Scoreboard }

view Page() {
  var keys = shortcuts.Listener()

  <main
    class="light"
    on.keydown={if @keys.press(event, controls.commands) is some(chosen) { controls.run(chosen) }}
    on.mount={hands.watch_presses(element)}
    on.wheel={hands.notice_wheel(event)}
  >
    <canvas
      role="img"
      aria-label="A cobbled square, where three colonies of ants compete for fallen cake."
      class.grab={hands.is_over_parasol}
      on.mount={play.show_on(element)}
      on.pointerdown={hands.press(event)}
      on.pointermove={hands.move(event)}
      on.pointerup={hands.lift(event)}
      on.pointercancel={hands.cancel(event)}
      on.wheel={hands.turn_wheel(event)}
    ></canvas>
    <Scoreboard/>
    <footer>
      <Headlines/>
      <help.Hint/>
      <following.Caption/>
      <controls.Toolbar/>
    </footer>
    <help.Guide/>
    <new_game.Choices/>
    <ending.Result/>
    <refusals.Message/>
    <tooltips.Tooltips/>
    if play.has_gpu == false {
      <p class="alert" role="alert">"This page needs a browser that has WebGPU."</p>
    }
  </main>
}
