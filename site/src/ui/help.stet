// Explains the square to someone who has just arrived.
import widgets/dialog { Dialog }
import widgets/shortcuts
import ../rules/plate
import ../rules/species { Species }
import ./controls
import ./orders
import ./readings
import ./shields { ClosingButton }
import ./standings

pub var is_open = false

pub fn open() { @is_open = true }

pub table character(species: Species) -> Str {
  :quick  => "smell fresh cake from far off and get there first, but they're easily scared."
  :strong => "come late, drive the others off and leave a mess. Hot stone is too much for them."
  :sun    => "are sluggish until the cobbles heat up. Then they run straight over them to steal the leftovers."
}

// It goes once the viewer has tried both things, or it's too late to.
pub view Hint() {
  if (readings.has_dropped_cake and orders.has_moved_parasol) or readings.outcome is not none {
    return
  }
  <p class="panel hint">
    if not readings.has_dropped_cake { "Tap to drop cake. " }
    if not orders.has_moved_parasol { "Drag the parasol to cool the stone." }
  </p>
}

pub view Guide() {
  if not @is_open { return }
  <Dialog class="guide" aria-label="How it works" on.close={@is_open = false}>
    // Otherwise the focus would go to the first control, and scroll a small window down to it.
    <h2 tabindex="-1" autofocus>"How it works"</h2>
    <p>
      "A scout carries what she can lift, and runs home for help with what she can't. Any ant "
      "retreats (!) when the rivals near her have more might than her side. Her colony then sends "
      "more ants, or withdraws. Its score is the weight that it has brought home."
    </p>
    for species in Species.all {
      <p class="species {species.name}">
        <strong>{standings.name(species)}</strong>
        " {character(species)}"
        <small>
          "Lifts {species.lift} mg · might {species.might} · stands {species.tolerance.to_fixed(0)} °C"
        </small>
      </p>
    }
    <h3>"A match"</h3>
    <p class="rules">
      "Choose New game to back a colony until midnight. You have {standings.milligrams(plate.full_weight)} of cake "
      "on your plate, and each piece that you drop comes off it. You can't send another cake, and nothing of "
      "yours falls inside the ring that's {plate.ring_radius.to_fixed(0)} cm from each nest. You win if your colony has "
      "more at 00:00 than each rival, and draw if it shares the top score. Cake that's still on its way "
      "home counts for nobody."
    </p>
    <p>
      "Each morning goes the same way until you meddle, so the result shows the difference that you "
      "made. Just watch has no plate, rings or end."
    </p>
    <h3>"A slip of the finger"</h3>
    <p class="taking-back">
      "Take back (the curved arrow, or Z) removes what's left of your last drop, even from the ants' "
      "jaws. In a match that goes back on your plate, at any time before midnight. What a colony has "
      "already brought home stays there, and counts as used. It goes back one drop and no farther."
    </p>
    <h3>"Looking around"</h3>
    <p>"Scroll or pinch to look closer, and drag the ground to look around."</p>
    <details>
      <summary>"Keys"</summary>
      <shortcuts.Sheet commands={controls.commands}/>
    </details>
    <footer>
      <ClosingButton class="primary" on.click={@is_open = false}>
        "Back to the square"
      </ClosingButton>
    </footer>
  </Dialog>
}
