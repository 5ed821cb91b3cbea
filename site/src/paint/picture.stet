// Draws the world, from back to front.
import browser
import gpu { Buffer }
import graphics { Frame, RenderPass, Texture }
import shading { Camera2d, black, transparent }
import ../snapshot { Drop, Snapshot }
import ./cloud
import ./cursor { Cursor }
import ./duck
import ./earth { Tiles }
import ./fireworks
import ./fluids
import ./houses { House }
import ./ironwork
import ./markings { Markings }
import ./sky
import ./stage { Stage }

const lamps: List<F32> = [12.0, 36.0, 60.0, 84.0, 108.0, 132.0]

pub fn draw(
  canvas: HTMLCanvasElement,
  seen: Snapshot,
  camera: Camera2d,
  cursor: Cursor?,
  marks: Markings?,
) {
  var frame = Frame.new(canvas)
  stage = Stage {
    pixel: camera.size.y / F32(frame.height),
    time: seen.time,
    storm: seen.storm,
    cloud_x: seen.cloud_x,
  }

  (tiles, water) = (Tiles { dug: Buffer.of(seen.tiles) }, Buffer.of(seen.water))
  density = frame.render_to_texture(frame.width, frame.height, transparent, (edit pass) => {
    pass.camera = camera
    fluids.draw_density(edit pass, water)
  })

  frame.render_to_screen(black, (edit pass) => {
    pass.camera = camera
    draw_backdrop(edit pass, stage, tiles)
    draw_houses(edit pass, stage, seen.wakefulness)
    if marks is some(shown) { draw_markings_behind(edit pass, stage, shown) }
    draw_fluids(edit pass, stage, seen, water, density)
    draw_foreground(edit pass, stage, seen, tiles, marks)
    if cursor is some(shown) {
      pass.draw_quads(
        Buffer.of([shown]),
        :alpha,
        it => it.quad(),
        (pixel, it) => it.color_at(stage, pixel.position_2d()),
      )
    }
  })
}

fn draw_backdrop(edit pass: RenderPass, stage: Stage, tiles: Tiles) {
  pass.fill(pixel => {
    at = pixel.position_2d()
    if earth.outline(at) >= 0.0 { return sky.color_at(stage, at) }
    earth.back_wall(stage, at, tiles.distance(at))
  })
}

fn draw_houses(edit pass: RenderPass, stage: Stage, wakefulness: [F32]) {
  row = List.filled_by(wakefulness.size, k => House { number: i32(k), awake: wakefulness[k] })
  pass.draw_quads(
    Buffer.of(row),
    :alpha,
    house => house.quad(),
    (pixel, house) => house.color_at(stage, pixel.position_2d()),
  )
  pass.draw_quads(
    Buffer.of(lamps),
    :premultiplied,
    x => houses.lamp_quad(x),
    (pixel, x) => houses.lamp_color_at(stage, x, pixel.position_2d()),
  )
}

fn draw_fluids(
  edit pass: RenderPass,
  stage: Stage,
  seen: Snapshot,
  water: Buffer<Drop>,
  density: Texture,
) {
  fluids.draw_haze(edit pass, seen.glows)
  pass.fill_with_alpha(
    :alpha,
    pixel => fluids.water_color(pixel.sample(density, pixel.uv), pixel.position_2d()),
  )
  fluids.draw_mist(edit pass, seen.mist)
  fluids.draw_water_specks(edit pass, stage, water)
  fluids.draw_air_specks(edit pass, Buffer.of(seen.air))
  pass.draw_quads(
    Buffer.of(seen.ducks),
    :alpha,
    it => duck.quad(it),
    (pixel, it) => duck.color_at(stage, it, pixel.position_2d()),
  )
}

fn draw_foreground(
  edit pass: RenderPass,
  stage: Stage,
  seen: Snapshot,
  tiles: Tiles,
  marks: Markings?,
) {
  pass.fill_with_alpha(
    :alpha,
    pixel => earth.color_at(stage, tiles, pixel.position_2d()) else transparent,
  )
  if marks is some(shown) { draw_markings_in_front(edit pass, stage, seen, tiles, shown) }
  pass.draw_quads(
    Buffer.of(seen.fittings),
    :alpha,
    fitting => ironwork.quad(fitting),
    (pixel, fitting) => ironwork.color_at(stage, fitting, pixel.position_2d()),
  )
  pass.draw_quads(
    Buffer.of([stage]),
    :alpha,
    _ => cloud.quad(stage),
    (pixel, _) => cloud.color_at(stage, pixel.position_2d()),
  )
}

fn draw_markings_behind(edit pass: RenderPass, stage: Stage, marks: Markings) {
  pass.draw_quads(
    Buffer.of(marks.added),
    :alpha,
    middle => markings.wall_quad(middle),
    (pixel, _) => markings.wall_color_at(stage, pixel.position_2d()),
  )
  pass.draw_quads(
    Buffer.of(marks.heights),
    :alpha,
    height => markings.line_quad(height),
    (pixel, height) => markings.line_color_at(stage, height, pixel.position_2d()),
  )
  if marks.is_won {
    pass.draw_quads(
      Buffer.of(fireworks.sparks_at(stage.time)),
      :alpha,
      spark => spark.quad(),
      (pixel, spark) => spark.color_at(stage, pixel.position_2d()),
    )
  }
}

fn draw_markings_in_front(
  edit pass: RenderPass,
  stage: Stage,
  seen: Snapshot,
  tiles: Tiles,
  marks: Markings,
) {
  pass.draw_quads(
    Buffer.of(marks.added),
    :alpha,
    middle => markings.lining_quad(middle),
    (pixel, middle) => markings.lining_color_at(stage, tiles, middle, pixel.position_2d()),
  )
  pass.draw_quads(
    Buffer.of(marks.edges(seen.fittings)),
    :alpha,
    edge => ironwork.quad(edge.fitting),
    (pixel, edge) => edge.color_at(stage, pixel.position_2d()),
  )
}
