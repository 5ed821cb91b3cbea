// Draws the world, from back to front.
import browser
import gpu
import graphics { Frame }
import shading { Camera2d, black, transparent }
import ../snapshot { Snapshot }
import ./cloud
import ./ironwork
import ./cursor { Cursor }
import ./earth { Tiles }
import ./fluids
import ./sky
import ./stage { Stage }

pub fn draw(canvas: HTMLCanvasElement, seen: Snapshot, camera: Camera2d, cursor: Cursor?) {
  var frame = Frame.new(canvas)
  stage = Stage {
    camera,
    pixel: camera.size.y / F32(frame.height),
    time: seen.time,
    storm: seen.storm,
    cloud_x: seen.cloud_x,
  }

  tiles = Tiles { dug: gpu.Buffer.of(seen.tiles) }
  water = gpu.Buffer.of(seen.water)
  density = frame.render_to_texture(frame.width, frame.height, transparent, (edit pass) => {
    pass.camera = camera
    fluids.draw_density(edit pass, water)
  })

  frame.render_to_screen(black, (edit pass) => {
    pass.camera = camera
    pass.fill(pixel => {
      at = pixel.position_2d()
      if earth.outline(at) < 0.0 {
        earth.back_wall(stage, at, tiles.distance(at))
      } else {
        sky.color_at(stage, at)
      }
    })

    fluids.draw_haze(edit pass, seen.pockets)
    pass.fill_with_alpha(
      :alpha,
      pixel => fluids.water_color(pixel.sample(density, pixel.uv), pixel.position_2d()),
    )
    fluids.draw_water_specks(edit pass, stage, water)
    fluids.draw_air_specks(edit pass, gpu.Buffer.of(seen.air))
    pass.fill_with_alpha(
      :alpha,
      pixel => earth.color_at(stage, tiles, pixel.position_2d()) else transparent,
    )
    pass.draw_quads(
      gpu.Buffer.of(seen.fittings),
      :alpha,
      fitting => ironwork.quad(fitting),
      (pixel, fitting) => ironwork.color_at(stage, fitting, pixel.position_2d()),
    )
    pass.draw_quads(
      gpu.Buffer.of([stage]),
      :alpha,
      _ => cloud.quad(stage),
      (pixel, _) => cloud.color_at(stage, pixel.position_2d()),
    )
    if cursor is some(shown) {
      pass.draw_quads(
        gpu.Buffer.of([shown]),
        :alpha,
        it => it.quad(),
        (pixel, it) => it.color_at(stage, pixel.position_2d()),
      )
    }
  })
}
