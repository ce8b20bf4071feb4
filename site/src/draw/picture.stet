// Puts a frame together.
import browser
import gpu
import graphics { Frame, Texture }
import shading { Camera2d, black, transparent, white }
import ../world { World }
import ./film
import ./glassware
import ./lighting { Lighting }
import ./syrup

// `chosen` is the piece of glassware to highlight.
pub fn draw(canvas: HTMLCanvasElement, world: World, view: Camera2d, chosen: Size?) {
  var frame = Frame.new(canvas)
  grains = gpu.Buffer.of(world.light.falling)
  liquid = syrup.render(edit frame, grains, view)
  lighting = Lighting {
    time: world.time(),
    view,
    pixel: view.size.y / F32(frame.height),
    daylight: white,
    glow: film.blur(edit frame, liquid, view, 15),
  }

  scene = frame.render_to_texture(frame.width, frame.height, transparent, (edit pass) => {
    pass.camera = view
    pass.fill_with_alpha(:premultiplied, pixel => liquid.sample(pixel.uv))
    glassware.draw(edit pass, world, chosen, lighting)
  })

  bloom = film.blur(edit frame, scene, view, 6)
  frame.render_to_screen(
    black,
    (edit pass) => pass.fill(pixel => film.develop(pixel.uv, scene, bloom)),
  )
}
