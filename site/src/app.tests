// Page tests of the picture, the scoreboard, the guide and the hint, and of having no GPU.
import shading { Vec2, vec2 }
import test_tabs { BrowserTab, css, open_tab, wait }
import ./draw/lanterns
import ./draw/light { Light }
import ./draw/petals
import ./draw/signs
import ./helpers/games {
  begin_paused, fast_forward, open_phone, open_square, skip_ahead, world_after,
}
import ./helpers/looking { brightness, color_of, hue_of, is_shown_upright, shows_sponge }
import ./helpers/pointing { click_place, drag_place, hover_place, tap_point }
import ./helpers/reading { figure, text_of }
import ./rules/species { Species }
import ./sim/ant { Ant }
import ./sim/day
import ./sim/dice { Dice }
import ./sim/square
import ./sim/world { World }
import ./ui/controls
import ./ui/headlines
import ./ui/standings { Standings }

with test_tabs

test "a browser with no GPU is told so" {
  tab = open_tab("/")
  wait(50ms)
  expect tab.is_visible("This page needs a browser that has WebGPU.")
}

test "a browser with no GPU shows the page's name, and no heat or weight" {
  tab = open_tab("/")
  wait(50ms)
  expect tab.is_visible("Crumbs From the Wedding")
  expect not tab.screen().contains("°C") and not tab.screen().contains("mg left")
}

fn has_figures(tab: BrowserTab) -> Bool { tab.screen().bytes.any(byte => byte.is_digit()) }

// The guide is left out, since its figures are about the species and not about a game.
test "with no game, the page shows no figure at all, whatever the viewer does" {
  set_time_limit(2m)
  commands = controls.commands.filter(command => command.id != :explain)
  tab = open_tab("/")
  expect not has_figures(tab)
  var dice = Dice(1)
  for _ in 0..300 {
    tab.press(commands[dice.whole(0, commands.size - 1)].keys.replace("plus", "+"))
    wait(300ms)
    expect not has_figures(tab)
    if tab.count(css(".choices")) == 0 { continue }
    for _ in 0..dice.whole(1, 5) { tab.press("tab") }
    tab.press("enter")
    wait(300ms)
    expect tab.count(css(".choices")) == 0 and not has_figures(tab)
  }
}

test "once the game starts, the title gives the time, the stone's heat and the weight left" {
  set_time_limit(12m)
  left = world_after(0s).weight_in_square().with_commas()
  expect open_square().texts(css(".title p")) == ["06:50 · stone 26 °C · {left} mg left"]
}

test "the cracks are drawn where the ants believe them to be" {
  set_time_limit(12m)
  tab = open_square()
  places = List.filled_by(120, k => vec2(F32(k) + 20, 90))
  crack = places.min_by(at => square.paving_at(at).depth) else panic("no places")
  cobble = places.max_by(at => square.paving_at(at).depth) else panic("no places")
  expect brightness(color_of(tab, cobble)) > brightness(color_of(tab, crack)) + 15
}

test "the cake is seen crossing, and its slices lie where they fell" {
  set_time_limit(12m)
  tab = open_square()
  world = world_after(0s)
  rose = color_of(tab, world.cake.at())
  slice = world.commons.crumbs.pieces.values()
      .first_where(piece => piece.weight > 1000 and piece.at.x > 60)
    else panic("nothing fell")
  expect rose.r > 180 and rose.r > rose.b + 20
  expect shows_sponge(tab, slice.at, 1)
}

test "dragging the parasol moves it and its shade" {
  set_time_limit(12m)
  tab = open_square()
  (from, to) = (world_after(0s).parasol.at, vec2(140, 15))
  shade = to + vec2(17, 8)
  (canopy_before, sunlit) = (color_of(tab, from + 0.7), color_of(tab, shade))
  hover_place(tab, from + 3)
  tab.pointer_down()
  hover_place(tab, to + 3)
  tab.pointer_up()
  wait(100ms)
  expect brightness(color_of(tab, from + 0.7)) < brightness(canopy_before) - 20
  expect brightness(color_of(tab, to + 0.7)) > 190
  expect brightness(color_of(tab, shade)) < brightness(sunlit) - 30
}

// How far an ant is from anything that could hide her, or be taken for her.
fn clearance(world: World, ant: Ant) -> F32 {
  rivals = world.nests.filter(nest => nest.species() != ant.species).flat_map(nest => nest.ants)
  small =
    rivals.map(rival => rival.at) + world.commons.crumbs.pieces.values().map(piece => piece.at)
  large = [world.parasol.at, world.cake.at(), ant.species.nest()]
  min(
    small.map(at => ant.distance_to(at)).min() else 0,
    (large.map(at => ant.distance_to(at)).min() else 0) - 20,
  )
}

test "each colony's nest and ants are drawn in its color" {
  set_time_limit(12m)
  tab = open_square()
  world = world_after(0s)
  for nest in world.nests {
    home = nest.species().nest()
    expect [vec2(3, 0), vec2(0, 3), vec2(-3, 0)].any(
      side => hue_of(color_of(tab, home + side)) == nest.species()
    )

    ant = nest.ants.max_by(ant => clearance(world, ant)) else panic("no ants")
    expect hue_of(color_of(tab, ant.at - ant.heading * (ant.habits().length * 0.3)))
      == nest.species()
  }
}

// The parasol is put down three times over each thing: just past its rosette, midway and near its
// hem.
test "at noon, ants and cake keep their colors under the parasol" {
  set_time_limit(20m)
  tab = open_square()
  fast_forward(tab, 76s)
  tab.set_gpu_drawing(false)
  tab.press("p")
  world = world_after(76s)
  slice = world.commons.crumbs.pieces.values().max_by(piece => piece.weight) else panic("no cake")
  var held = copy world.parasol.at
  for away in [vec2(0.9, 2.9), vec2(0, 6), vec2(0, 9)] {
    for species in [Species.strong, :sun] {
      ant = world.nests[Int(species)].ants.max_by(ant => clearance(world, ant))
        else panic("no ants")
      gaster = ant.at - ant.heading * (ant.habits().length * 0.3)
      move_parasol(tab, edit held, gaster - away)
      expect hue_of(color_of(tab, gaster)) == species
    }

    move_parasol(tab, edit held, slice.at - away)
    expect shows_sponge(tab, slice.at, 1)
    move_parasol(tab, edit held, Species.quick.nest() - away)
    expect brightness(color_of(tab, Species.quick.nest())) < 45
  }
}

fn move_parasol(tab: BrowserTab, edit held: Vec2, to: Vec2) {
  drag_place(tab, held, to)
  held = to
  skip_ahead(tab, 200ms)
  tab.set_gpu_drawing(false)
}

test "each colony's roads are stained in its color" {
  set_time_limit(12m)
  tab = open_square()
  fast_forward(tab, 28s)
  world = world_after(28s)
  for nest in world.nests {
    places = List.filled_by(120 * 60, k => vec2(F32(k % 120) + 50.5, F32(k / 120) + 20.5))
    clear = places.filter(
      at => (at - nest.species().nest()).length() > 10
        and nest.ants.all(ant => ant.distance_to(at) > 2.5)
    )
    road = clear.max_by(at => world.commons.ground.at(at).stain(nest.species()))
      else panic("nowhere is clear")
    expect hue_of(color_of(tab, road)) == nest.species()
  }
}

test "the scoreboard shows what each colony has brought home, and holds still in a pause" {
  set_time_limit(12m)
  tab = open_square()
  fast_forward(tab, 20s)
  tab.click("Pause")
  skip_ahead(tab, 1s)
  world = world_after(20s)
  scores = [
    world.commons.crumbs.score(:quick), world.commons.crumbs.score(:strong),
    world.commons.crumbs.score(:sun),
  ]
  expect scores.all(score => score > 0)
  expect tab.texts(css(".colony h2")) == ["Quick ants", "Strong ants", "Sun ants"]
  expect tab.texts(css(".score")) == scores.map(score => "{score.with_commas()} mg")
  expect tab.texts(css(".left"))
    == ["{(world.commons.crumbs.fallen - scores.sum()).with_commas()} mg left"]
  expect tab.texts(css(".weather")) == ["08:30 · stone 30 °C"]
}

// The first moment after `start` at which the stone is far too hot for the 48 strong ants, none of
// them is on a raid, and most of them are out, or else aren't.
fn hot_moment(morsels: Int, start: Duration, is_most_out: Bool) -> Duration? {
  var world = world_after(start, morsels)
  for seconds in 2..60 by 2 {
    for _ in 0..2 * day.ticks_per_second { world.step() }
    ants = world.nests[1].ants
    is_idle = world.day().temperature(1) > 50 and ants.all(ant => ant.raid() is none)
    if is_idle and (ants.count(ant => ant.is_out()) > 24) == is_most_out {
      return start + 1s * seconds
    }
  }

  none
}

// Not every noon has both moments, so this tries games that open with a few morsels dropped.
fn hot_game() -> (Int, Duration, Duration) {
  for morsels in 0..12 {
    mostly_out = hot_moment(morsels, 50s, true) else continue
    mostly_in = hot_moment(morsels, mostly_out, false) else continue
    return (morsels, mostly_out, mostly_in)
  }

  panic("there's no such game")
}

test "a card says that a colony shuns the heat only once half of it has gone in" {
  set_time_limit(48m)
  (morsels, mostly_out, mostly_in) = hot_game()
  tab = open_square()
  for _ in 0..morsels { tab.press("d") }
  fast_forward(tab, mostly_out)
  tab.click("Pause")
  skip_ahead(tab, 100ms)
  then = Standings.of(world_after(mostly_out, morsels))
  expect tab.texts(css(".weather")) == ["{then.clock} · stone {then.stone_heat} °C"]
  expect tab.texts(css(".strong .doing")) == ["Scouting"]

  fast_forward(tab, mostly_in - mostly_out)
  tab.click("Pause")
  skip_ahead(tab, 100ms)
  expect tab.texts(css(".strong .doing")) == ["Shunning the heat"]
}

fn plainest_ripple(world: World) -> signs.Ripple? {
  world.commons.news.events
    .filter_map(event => signs.ripple(event, world.commons.tick))
    .first_where(ripple => ripple.opacity > 0.9)
}

// The first moment from 20 seconds on that has a ripple and several headlines.
fn eventful_moment() -> Duration {
  for seconds in 20..60 by 2 {
    world = world_after(1s * seconds)
    if plainest_ripple(world) is not none and headlines.latest(world.commons.news.events).size > 1 {
      return 1s * seconds
    }
  }

  panic("nothing happened")
}

test "retreats and calls for help are marked, and the news is told" {
  set_time_limit(12m)
  moment = eventful_moment()
  tab = open_square()
  fast_forward(tab, moment)
  tab.click("Pause")
  skip_ahead(tab, 100ms)
  world = world_after(moment)

  fleeing = world.nests[0].ants.last_where(ant => ant.fright > 8) else panic("nobody is retreating")
  expect brightness(color_of(tab, fleeing.at + vec2(0.4, -1.7))) > 205

  ripple = plainest_ripple(world) else panic("there's no ripple")
  expect List
    .filled_by(3, k => shading.direction(F32(k) * 2) * ripple.radius)
    .all(offset => brightness(color_of(tab, ripple.at + offset)) > 180)

  told = headlines.latest(world.commons.news.events).map(headline => headline.text)
  expect told.size > 1 and tab.texts(css(".headlines li")) == told[told.size - 1..]

  // A wider window has room for the earlier ones too.
  tab.set_gpu_drawing(false)
  tab.resize(1280, 720)
  expect tab.texts(css(".headlines li")) == told
}

test "the cobbles glow at noon, and the lanterns light a blue square at night" {
  set_time_limit(20m)
  tab = open_square()
  places = List.filled_by(120, k => vec2(F32(k) + 20, 96))
  cobble = places.max_by(at => square.paving_at(at).depth) else panic("no places")
  petal = petals.all.first_where(petal => 90 < petal.at.y < 98) else panic("no petals")
  (morning, pink) = (color_of(tab, cobble), color_of(tab, petal.at))
  expect pink.r > pink.g + 25

  fast_forward(tab, 76s)
  noon = color_of(tab, cobble)
  expect noon.r - noon.b > morning.r - morning.b + 10

  fast_forward(tab, 124s)
  night = color_of(tab, cobble)
  lantern = lanterns.all(Light.new(world_after(200s).day(), 1, 211.3))[13]
  expect night.b > night.r and brightness(night) < brightness(morning) - 30
  expect brightness(color_of(tab, lantern.at)) > 230

  // It's colored paper under a dark cap, and the cord droops from its hook to the next one's.
  (paper, cap) =
    (color_of(tab, lantern.at + vec2(1.6, 0)), color_of(tab, lantern.at - vec2(0.5, 1.9)))
  expect paper.r > 170 and paper.r > paper.b + 70 and brightness(cap) < 60
  next = lanterns.all(Light.new(world_after(200s).day(), 1, 211.3))[14]
  midway = (lantern.at + next.at) / 2 + vec2(0, -0.8)
  across = List.filled_by(11, k => color_of(tab, midway + vec2(0, F32(k - 5) * 0.2)))
  expect 1 <= across.count(color => brightness(color) > 165) <= 3
}

// How much redder than blue a place is, in a window of 1,200 by 400, which goes 62 cm past each end
// of the square.
fn warmth_in_wide_window(tab: BrowserTab, place: Vec2) -> Int {
  color = tab.color_at(css("canvas"), F64(place.x + 62) * 4, F64(place.y) * 4)
  color.r - color.b
}

// The top of a cobble in each row, in the 20 cm to the right of `left`.
fn cobbles_from(left: F32) -> List<Vec2> {
  List
    .filled_by(
      12,
      row => List
          .filled_by(20, k => vec2(left + F32(k), F32(row) * 4 + 25.5))
          .filter(at => petals.all.all(petal => (petal.at - at).length() > 4))
          .max_by(at => square.paving_at(at).depth)
        else panic("no places"),
    )
    .filter(at => square.paving_at(at).exposure() == 1)
}

test "at noon, the cobbles beyond the square glow too, whatever is at its edge" {
  set_time_limit(20m)
  tab = open_square()
  tab.set_gpu_drawing(false)
  tab.resize(1200, 400)
  for _ in 0..6 { tab.press("left") }
  skip_ahead(tab, 200ms)
  cobbles = cobbles_from(-58) + cobbles_from(212)
  morning = cobbles.map(at => warmth_in_wide_window(tab, at))
  expect cobbles.size >= 12

  fast_forward(tab, 76s)
  for index, at in cobbles { expect warmth_in_wide_window(tab, at) > morning[index] + 10 }
}

// The middling brightness of ten places in a row, which leaves out any petal or ant among them.
fn brightness_along(tab: BrowserTab, start: Vec2, step: Vec2) -> Int {
  List.filled_by(10, k => brightness(color_of(tab, start + step * F32(k)))).sorted()[5]
}

test "a pale kerb runs along each side of the square, even where the window ends there" {
  set_time_limit(12m)
  tab = open_square()
  (across, down) = (vec2(8, 0), vec2(0, 8))
  sides = [
    (vec2(52, 0), across, vec2(0, 1)), (vec2(52, 100), across, vec2(0, -1)),
    (vec2(0, 10), down, vec2(1, 0)), (vec2(176, 10), down, vec2(-1, 0)),
  ]
  for (start, step, inward) in sides {
    expect brightness_along(tab, start + inward * 0.3, step)
      > brightness_along(tab, start + inward * 3, step) + 40
  }
}

test "the guide gives each species' figures" {
  tab = open_tab("/")
  tab.click("How it works")
  expect tab.texts(css(".species small")) == [
    "Lifts 10 mg · might 1 · stands 46 °C",
    "Lifts 60 mg · might 6 · stands 39 °C",
    "Lifts 30 mg · might 2 · stands 65 °C",
  ]
  tab.click("Back to the square")
  expect tab.count(css(".species")) == 0
}

test "the guide explains a match, and lists its keys" {
  tab = open_tab("/")
  tab.press("?")
  for words in ["3,000 mg of cake on your plate", "20 cm from each nest", "at 00:00"] {
    expect tab.has_text(css(".guide .rules"), words)
  }

  tab.click("Keys")
  expect tab.has_text(css(".shortcuts"), "New game") and tab.has_text(css(".shortcuts"), "result")
}

test "the guide explains taking back, and lists its key" {
  tab = open_tab("/")
  tab.press("?")
  for words in ["or Z", "your last drop", "already brought home stays there"] {
    expect tab.has_text(css(".guide .taking-back"), words)
  }

  tab.click("Keys")
  expect tab.has_text(css(".shortcuts"), "Take back")
}

test "the hint shrinks as the viewer tries things" {
  tab = open_tab("/")
  expect tab.is_visible("Tap to drop cake. Drag the parasol to cool the stone.")
  tab.press("d")
  expect tab.is_visible("Drag the parasol to cool the stone.")
  tab.press("left")
  expect tab.count(css(".hint")) == 0
}

test "any new game brings back the hint, unless cake is dropped before its first frame" {
  set_time_limit(12m)
  tab = open_phone()
  for is_quick in [false, true] {
    for choice in ["Just watch", "Just watch", "Sun ants", "Sun ants"] {
      tab.press("d")
      wait(100ms)
      tab.press("n")
      tab.click(css(".choice button", text: choice))
      if is_quick { tab.press("d") }
      wait(300ms)
      expect tab.has_text(css(".hint"), "Tap to drop cake.") == not is_quick
    }
  }
}

test "the game goes on from where it was after the GPU is lost" {
  set_time_limit(12m)
  tab = open_square()
  click_place(tab, vec2(160, 88))
  skip_ahead(tab, 700ms)
  tab.click("Pause")
  tab.set_gpu_drawing(false)
  tab.lose_gpu(missing_for: 1s)
  skip_ahead(tab, 3s)
  expect shows_sponge(tab, vec2(160, 88), 1)
}

// The GPU comes back within three seconds.
fn tap_with_no_gpu(tab: BrowserTab) {
  tab.lose_gpu(missing_for: 1s)
  wait(200ms)
  tap_point(tab, vec2(250, 380))
}

test "in a match, a tap while the GPU is lost counts for the hint only once its cake has fallen" {
  set_time_limit(12m)
  tab = open_phone()
  tap_with_no_gpu(tab)
  expect tab.has_text(css(".hint"), "Tap to drop cake.") and figure(tab, ".plate") == 3000
  wait(3s)
  expect text_of(tab, ".hint") == "Drag the parasol to cool the stone."
  expect figure(tab, ".plate") == 2770
}

test "in Just watch, a tap while the GPU is lost counts for the hint at once, and falls later" {
  set_time_limit(12m)
  tab = open_phone()
  begin_paused(tab, "Just watch")
  tap_with_no_gpu(tab)
  expect text_of(tab, ".hint") == "Drag the parasol to cool the stone."
  expect figure(tab, ".left") == 6643
  wait(3s)
  expect figure(tab, ".left") == 6873
}

test "a phone shows the square on its side, with the buttons in one row" {
  set_time_limit(12m)
  tab = open_square()
  tab.set_gpu_drawing(false)
  tab.resize(375, 660)
  expect is_shown_upright(tab)
  expect tab.bounding_box(css(".toolbar")).height < 60
}
