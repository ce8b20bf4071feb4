// Puts a frame together.
import browser
import gpu
import graphics { Frame }
import shading { Camera2d, black, transparent }
import ../world { World }
import ./syrup

pub fn draw(canvas: HTMLCanvasElement, world: World, view: Camera2d) {
  var frame = Frame.new(canvas)
  grains = gpu.Buffer.of(world.light.falling)
  sum = frame.render_to_texture(frame.width, frame.height, transparent, (edit pass) => {
    pass.camera = view
    syrup.add_up(edit pass, grains)
  })

  frame.render_to_screen(black, (edit pass) => {
    pass.fill_with_alpha(:premultiplied, pixel => syrup.color_at(pixel.uv, sum, view))
  })
}
