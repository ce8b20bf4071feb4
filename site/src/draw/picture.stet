// Puts a frame together.
import browser
import gpu
import graphics { Frame, Texture }
import shading { Camera2d, Rgb, Vec2, black, gray, transparent, white }
import ../garden/beds { Beds, bed_count }
import ../garden/garden { Garden }
import ../garden/parts { Part }
import ../stage
import ../tools { Tools }
import ../world { World }
import ./blaze
import ./film
import ./fresco { Fresco }
import ./glassware
import ./lighting { Lighting }
import ./marks
import ./plants
import ./sky
import ./soil
import ./syrup
import ./wall
import ./wings

// The plants and the wall's paint stay on the GPU from one frame to the next.
pub type Picture {
  pub readonly seed: Int,
  parts: gpu.Buffer<Part>,
  knots: gpu.Buffer<Vec2>,
  fresco: Fresco,
}

pub fn Picture.new(garden: Garden) -> Picture {
  Picture {
    seed: garden.seed,
    parts: gpu.Buffer.of(garden.parts),
    knots: gpu.Buffer.of(garden.knots),
    fresco: Fresco(),
  }
}

// `chosen` is the piece of glassware to highlight.
pub fn Picture.draw(
  edit self,
  canvas: HTMLCanvasElement,
  world: World,
  view: Camera2d,
  chosen: Size?,
  in_hand: Tools,
) {
  @fresco.catch_up(world.light.wall)
  var frame = Frame.new(canvas)
  painting = @fresco.render(edit frame, world.light.wall, view)
  grains = gpu.Buffer.of(world.light.falling)
  liquid = syrup.render(edit frame, grains, view)
  lighting = Lighting {
    time: world.time(),
    view,
    pixel: view.size.y / F32(frame.height),
    daylight: world.beds.daylight().min(white),
    beds: render_beds(edit frame, world.beds),
    glow: film.blur(edit frame, liquid, view, 15),
  }

  stain = soil.render_stain(edit frame, world.runoff)

  // The scene's alpha is how much of the wall is hidden. The wall's paint is only added at the end,
  // so that none of its bloom falls on a plant.
  scene = frame.render_to_texture(frame.width, frame.height, transparent, (edit pass) => {
    pass.camera = view
    pass.fill_with_alpha(:replace, pixel => {
      at = pixel.position_2d()
      if at.y > stage.ground_y {
        soil.color_at(at, stain, @knots.items(), lighting).opaque()
      } else {
        (backdrop(at, lighting) * (1 - painting.sample(pixel.uv).a)).with_alpha(0)
      }
    })

    plants.draw(edit pass, @parts, world.garden, lighting)
    pass.fill_with_alpha(:premultiplied, pixel => liquid.sample(pixel.uv))
    syrup.draw_glitter(edit pass, grains, view)
    sky.draw_sun(edit pass, lighting)
    for crown in world.garden.crowns { blaze.draw_sparks(edit pass, crown, lighting.time) }
    glassware.draw(edit pass, world, chosen, lighting)
    wings.draw(edit pass, world.swarm, lighting.time)
    marks.draw(edit pass, in_hand, world.glassware, lighting)
  })

  bloom = film.blur(edit frame, scene, view, 6)
  frame.render_to_screen(
    black,
    (edit pass) => pass.fill(pixel => film.develop(pixel.uv, scene, painting, bloom)),
  )
}

// A pour can bring many times the sun's light, which is more than a picture can show.
fn render_beds(edit frame: Frame, soaked: Beds) -> Texture {
  shining = gpu.Buffer.of(soaked.shining)
  frame.render_to_texture(bed_count, 1, transparent, (edit pass) => {
    pass.fill(pixel => shining.items()[pixel.column()].min(gray(3)))
  })
}

fn backdrop(at: Vec2, lighting: Lighting) -> Rgb {
  wall_cover = lighting.cover(-wall.depth_at(at))
  var color = black
  if wall_cover < 1 { color += sky.color_at(at, lighting) * (1 - wall_cover) }
  if wall_cover > 0 { color += wall.color_at(at, lighting) * wall_cover }
  color
}
