// Offers a colony to back, or the endless game, and begins the one that's chosen.
import widgets/dialog { Dialog }
import ../rules/species { Species }
import ../sim/game { Wager }
import ./ending
import ./hands
import ./help
import ./orders
import ./play
import ./refusals
import ./shields { ClosingButton }
import ./standings
import ./steering

pub var is_open = false

pub fn open() { @is_open = true }

// With no wager, the viewer just watches. Nothing that was done in the last game carries over.
pub fn begin(wager: Wager?) {
  @is_open = false
  hands.start_over()
  orders.start_over()
  steering.start_over()
  refusals.forget()
  ending.bring_back()
  play.begin(wager)
}

pub view Choices() {
  if not @is_open { return }
  <Dialog class="choices" aria-label="New game" on.close={@is_open = false}>
    <h2 tabindex="-1" autofocus>"New game"</h2>
    <p>"Back a colony, and help it to bring home the most cake by midnight."</p>
    for species in Species.all {
      <div class="choice {species.name}">
        <ClosingButton on.click={begin(Wager { backed: species })}>
          {standings.name(species)}
        </ClosingButton>
        <small>"They {help.character(species)}"</small>
      </div>
    }
    <div class="choice">
      <ClosingButton on.click={begin(none)}>"Just watch"</ClosingButton>
      <small>"Drop as much cake as you like, for as long as you like."</small>
    </div>
    <footer><ClosingButton on.click={@is_open = false}>"Close"</ClosingButton></footer>
  </Dialog>
}
