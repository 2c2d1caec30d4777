// The result of a match, which the viewer can put aside and get back.
import fields
import extra/data_table
import widgets/dialog { Dialog }
import widgets/shortcuts
import ../rules/outcome { Tally, Verdict }
import ../sim/game { Wager }
import ./controls
import ./help
import ./new_game
import ./readings
import ./shields { ClosingButton }
import ./standings { milligrams }

var is_put_aside = false

pub fn bring_back() { @is_put_aside = false }

table heading(verdict: Verdict) -> Str {
  :win  => "You won"
  :draw => "It's a draw"
  :loss => "You lost"
}

fn signed(number: Int) -> Text {
  if number == 0 {
    "0"
  } else {
    "{if number > 0 { "+" } else { "−" }}{number.abs().with_commas()}"
  }
}

data Row { colony: Text, score: Text, untouched: Text, difference: Text }
Row is fields.Fields

fn Row.of(tally: Tally) -> Row {
  Row {
    colony: standings.name(tally.species),
    score: tally.score.with_commas(),
    untouched: tally.untouched.with_commas(),
    difference: signed(tally.difference()),
  }
}

// It waits for any other dialog to close.
pub view Result() {
  var keys = shortcuts.Listener()

  ended = readings.outcome else return

  if @is_put_aside or new_game.is_open or help.is_open { return }
  <Dialog
    class="result"
    aria-label="Result"
    on.close={@is_put_aside = true}
    on.keydown={if @keys.press(event, controls.commands) is some(:new_game) { new_game.open() }}
  >
    <h2 tabindex="-1" autofocus>{heading(ended.verdict)}</h2>
    <p class="summary">
      "{standings.describe(ended.wager)}. You used {milligrams(ended.used)} of cake."
    </p>
    <Scores tallies={ended.tallies}/>
    <small>"In mg. Untouched is what this morning gives if you do nothing."</small>
    <footer>
      <ClosingButton on.click={new_game.begin(ended.wager)}>"Same morning"</ClosingButton>
      <ClosingButton
        class="primary"
        on.click={new_game.begin(Wager { ..ended.wager, morning: ended.wager.morning + 1 })}
      >
        "Next morning"
      </ClosingButton>
      <ClosingButton on.click={new_game.open()}>"New game"</ClosingButton>
      <ClosingButton on.click={@is_put_aside = true}>"See the square"</ClosingButton>
    </footer>
  </Dialog>
}

view Scores(tallies: List<Tally>) {
  live columns = [
    data_table.column("colony", "Colony", sortable: false),
    data_table.column("score", "Score", sortable: false, numeric: true),
    data_table.column("untouched", "Untouched", sortable: false, numeric: true),
    data_table.column("difference", "Difference", sortable: false, numeric: true),
  ]
  live rows = tallies.map(tally => Row.of(tally))
  live scores = data_table.table(@rows, row => row.colony, @columns)

  <data_table.Table table={@scores} label="Scores at midnight" cards={false}/>
}
