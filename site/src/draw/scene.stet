// Draws a frame, from the ground up.
import browser
import gpu
import graphics { Frame, RenderPass, Texture }
import shading { Camera2d, Rgb, Vec2, black, exp, transparent, vec2 }
import ../sim/ant { Ant }
import ../sim/day
import ../sim/parasol
import ../sim/square
import ../sim/world { World }
import ./ants { Figure }
import ./camera { Camera }
import ./cobbles
import ./ground_map { GroundMap }
import ./kerb
import ./lace
import ./lanterns
import ./light { Light }
import ./mounds { Mound }
import ./petals
import ./rings { Ring }
import ./signs
import ./sponge
import ./trolley { Trolley }

// `followed` is the ant that the viewer is following, if there is one.
pub fn draw(
  canvas: HTMLCanvasElement,
  world: World,
  camera: Camera,
  followed: Ant?,
  has_rings: Bool,
) {
  var frame = Frame.new(canvas)
  (view, is_turned) = (camera.view(), camera.is_turned())
  (width, height) = (max(frame.width, frame.height), min(frame.width, frame.height))

  // An F32 can't count ticks for long, so the shaders' clock starts again each day.
  time = F32(world.commons.tick % day.ticks_per_day) * day.tick_seconds
  light = Light.new(world.day(), view.size.x / F32(width), time)
  map = ground_map.draw(edit frame, world.commons.ground)
  lamplight = draw_lamplight(edit frame, view, light)
  picture = frame.render_to_texture(width, height, transparent, (edit pass) => {
    pass.camera = view
    draw_ground(edit pass, world, map, light)
    draw_mounds(edit pass, world, light)
    draw_cake(edit pass, world, light)
    draw_ants(edit pass, world, light)
    draw_lighting(edit pass, world, lamplight, light)
    if has_rings { draw_rings(edit pass, world, light) }
    draw_signs(edit pass, world, followed, is_turned, light)
    draw_overhead(edit pass, world, camera.zoom, light)
    draw_lanterns(edit pass, is_turned, light)
  })

  frame.render_to_screen(black, (edit pass) => pass.fill(pixel => {
    uv = if is_turned { vec2(pixel.uv.y, pixel.uv.x) } else { pixel.uv }
    develop(pixel.sample(picture, uv).rgb(), uv)
  }))
}

fn draw_ground(edit pass: RenderPass, world: World, map: GroundMap, light: Light) {
  today = world.day()
  shade = world.parasol.shade_center(today)
  pass.fill(pixel => {
    at = pixel.position_2d()
    paving = square.paving_at(at)
    ground = ground_map.tint(
      cobbles.color_at(at, paving, light),
      map.roads,
      map.wash,
      at,
      today.temperature(paving.exposure() * parasol.sunshine((at - shade).length())),
      light.night,
    )
    kerb.lay(ground, at, light)
  })

  pass.draw_quads(
    gpu.Buffer.of(petals.all),
    :premultiplied,
    petal => petal.quad(),
    (pixel, petal) => petal.color_at(pixel.position_2d(), light),
  )
}

fn draw_cake(edit pass: RenderPass, world: World, light: Light) {
  lumps = gpu.Buffer.of(sponge.lumps(world.commons.crumbs, world.commons.tick))
  pass.draw_quads(
    lumps,
    :alpha,
    lump => lump.shadow_quad(light),
    (pixel, lump) => lump.shadow_at(pixel.position_2d(), light),
  )
  pass.draw_quads(
    lumps,
    :alpha,
    lump => lump.quad(),
    (pixel, lump) => lump.color_at(pixel.position_2d(), light),
  )
}

fn draw_mounds(edit pass: RenderPass, world: World, light: Light) {
  mounds = gpu.Buffer.of(world.nests.map(nest => Mound(nest.species())))
  pass.draw_quads(
    mounds,
    :alpha,
    mound => mound.quad(),
    (pixel, mound) => mound.color_at(pixel.position_2d(), light),
  )
}

fn draw_ants(edit pass: RenderPass, world: World, light: Light) {
  figures =
    world.nests.flat_map(nest => nest.ants.filter(ant => ant.is_out()).map(ant => Figure(ant)))
  pass.draw_quads(
    gpu.Buffer.of(figures),
    :premultiplied,
    figure => figure.quad(),
    (pixel, figure) => figure.color_at(pixel.position_2d(), light),
  )
}

// The pools are soft, so a small texture will do.
fn draw_lamplight(edit frame: Frame, view: Camera2d, light: Light) -> Texture {
  frame.render_to_texture(256, 160, transparent, (edit pass) => {
    pass.camera = view
    pass.draw_quads(
      gpu.Buffer.of(lanterns.all(light)),
      :add,
      lantern => lantern.pool_quad(),
      (pixel, lantern) => lantern.pool_at(pixel.position_2d()),
    )
  })
}

// Everything so far was drawn as if in white light.
fn draw_lighting(edit pass: RenderPass, world: World, lamplight: Texture, light: Light) {
  shade = world.parasol.shade_center(world.day())
  pass.fill_with_alpha(:multiply, pixel => {
    sunshine = light.sun * lace.sunshine_at(pixel.position_2d() - shade, light)
    (light.sky + sunshine + pixel.sample(lamplight, pixel.uv).rgb()).opaque()
  })
}

fn draw_rings(edit pass: RenderPass, world: World, light: Light) {
  pass.draw_quads(
    gpu.Buffer.of(world.nests.map(nest => Ring(nest.species()))),
    :alpha,
    ring => ring.quad(),
    (pixel, ring) => ring.color_at(pixel.position_2d(), light),
  )
}

fn draw_signs(edit pass: RenderPass, world: World, followed: Ant?, is_turned: Bool, light: Light) {
  var ripples =
    world.commons.news.events.filter_map(event => signs.ripple(event, world.commons.tick))
  if followed is some(ant) { ripples.push(signs.halo(ant)) }
  pass.draw_quads(
    gpu.Buffer.of(ripples),
    :alpha,
    ripple => ripple.quad(),
    (pixel, ripple) => ripple.color_at(pixel.position_2d(), light),
  )

  badges = world.nests.flat_map(nest => nest.ants.filter_map(ant => signs.badge(ant, is_turned)))
  pass.draw_quads(
    gpu.Buffer.of(badges),
    :alpha,
    badge => badge.quad(),
    (pixel, badge) => badge.color_at(pixel.uv, light),
  )
}

// These are above any shade, so they light themselves.
fn draw_overhead(edit pass: RenderPass, world: World, zoom: F32, light: Light) {
  if not world.cake.is_gone() {
    pass.draw_quads(
      gpu.Buffer.of([Trolley(world.cake)]),
      :premultiplied,
      trolley => trolley.quad(),
      (pixel, trolley) => trolley.color_at(pixel.position_2d(), light),
    )
  }

  pass.draw_quads(
    gpu.Buffer.of([world.parasol.at]),
    :alpha,
    center => lace.quad(center),
    (pixel, center) => lace.canopy_at(pixel.position_2d() - center, zoom, light),
  )
}

fn draw_lanterns(edit pass: RenderPass, is_turned: Bool, light: Light) {
  pass.draw_quads(
    gpu.Buffer.of(lanterns.cords),
    :alpha,
    cord => cord.quad(),
    (pixel, cord) => cord.color_at(pixel.position_2d(), is_turned, light),
  )

  all = gpu.Buffer.of(lanterns.all(light))
  pass.draw_quads(
    all,
    :add,
    lantern => lantern.quad(),
    (pixel, lantern) => lantern.halo_at(pixel.position_2d()),
  )
  pass.draw_quads(
    all,
    :alpha,
    lantern => lantern.quad(),
    (pixel, lantern) => lantern.color_at(pixel.position_2d(), is_turned, light),
  )
}

// Darkens the corners, and lets bright colors fade gently to white, as film does.
fn develop(color: Rgb, uv: Vec2) -> Rgb {
  vignette = 1.05 - (uv - 0.5).length_squared() * 0.6
  (color * vignette).map(amount => max(1 - exp(amount * -1.75), 0).pow(1.45))
}
