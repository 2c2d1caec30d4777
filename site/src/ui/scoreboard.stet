// The title, the weather, the plate, a card for each colony, and the news.
import ./new_game
import ./readings
import ./standings { Standing, milligrams }

pub view Scoreboard() {
  <header>
    <div class="panel title">
      <h1>"Crumbs From the Wedding"</h1>
      if readings.standings is some(now) {
        <p>
          <span class="weather">"{now.clock} · stone {now.stone_heat} °C"</span>
          " · "
          <span class="left">"{milligrams(now.weight_in_square)} left"</span>
        </p>
      }
    </div>
    <Plate/>
    if readings.standings is some(now) {
      <ul class="colonies">
        for colony in now.colonies { <Card colony={colony}/> }
      </ul>
    }
  </header>
}

// While the viewer just watches, an invitation takes the plate's place.
view Plate() {
  <div class="panel game">
    if readings.stake is some(stake) {
      <p class="stake {stake.wager.backed.name}">
        <strong class="plate">"{milligrams(stake.left)} on the plate"</strong>
        <small class="wager">{standings.describe(stake.wager)}</small>
      </p>
    } else {
      <p>
        <strong>"Back a colony"</strong>
        <small>"and play until midnight"</small>
      </p>
    }
    <button class="primary small" on.click={new_game.open()}>"New game"</button>
  </div>
}

view Card(colony: Standing) {
  <li class="panel colony {colony.species.name}">
    <h2>{standings.name(colony.species)}</h2>
    <strong class="score">{milligrams(colony.score)}</strong>
    <small class="doing">{colony.doing}</small>
    <small class="ground">"{colony.ground}% of ground"</small>
    <span class="share" style.width="{colony.ground}%"></span>
  </li>
}

pub view Headlines() {
  now = readings.standings else return

  <ul class="headlines" aria-label="News">
    for index, headline in now.headlines key index {
      <li class="panel {headline.species.name}">{headline.text}</li>
    }
  </ul>
}
