// The page: it steps the world 60 times a second, and draws it on each frame.
import browser
import gpu
import graphics
import ./draw/picture { Picture }
import ./footer { Footer }
import ./input
import ./stage
import ./visit { Summary, Visit }

var screen: HTMLCanvasElement? = none
var has_gpu: Bool? = none
var picture: Picture? = none
var summary = Summary {}

// A browser may take its GPU away, as after a long sleep, and then have none for a while. The
// picture is dropped here, since a hidden tab may get no frame until the GPU is back.
task find_gpu {
  loop {
    @has_gpu = await gpu.start()
    if @has_gpu == true {
      await gpu.lost()
      (@has_gpu, @picture) = (none, none)
    }

    await sleep(2s)
  }
}

// Only the picture lives on the GPU, so losing that pauses the world and spills no paint.
task play {
  run while @screen is some(canvas)

  // Filling the world with light takes a moment, so the page is allowed to load first.
  var last_frame = await Window.next_frame(), steps_due = 0.25
  var visit = Visit()
  loop {
    now = await Window.next_frame()
    seconds = (now - replace(edit last_frame, now)) / 1000.0
    if @has_gpu != true {
      // Nobody can see what they're doing. The release may be among what's dropped, so let go.
      _ = input.take_requests()
      visit.grant(:gesture(:cancel))
      continue
    }

    graphics.resize_to_display(canvas, most_pixels: 2_500_000)
    view = stage.view(F32(canvas.width) / F32(max(canvas.height, 1)))
    input.aim_at(view)
    for request in input.take_requests() { visit.grant(request) }

    // A hidden tab gets no frames, so the gap is limited.
    steps_due = min(steps_due + seconds * F64(stage.steps_per_second), 3.25)
    while steps_due >= 1.0 {
      visit.step(view)
      steps_due -= 1.0
    }

    @summary = visit.summary()
    if @picture?.seed != visit.world.garden.seed { @picture = Picture(visit.world.garden) }
    if edit @picture is some(ready) {
      ready.draw(canvas, visit.world, view, visit.chosen(), visit.tools)
    }
  }
}

view Page() {
  <main class="dark" on.keydown={input.press_key(event)}>
    <canvas
      role="img"
      aria-label="Sunlight pours over a wall and through a prism, and its rainbow drips into a garden."
      class.can-grab={@summary.can_grab}
      class.has-tool={@summary.tool is not none}
      on.mount={@screen = element}
      on.pointerdown={input.press(event)}
      on.pointermove={input.move(event)}
      on.pointerup={input.release(event)}
      on.pointercancel={input.cancel(event)}
      on.pointerleave={input.cancel(event)}
      on.wheel={input.turn_wheel(event)}
    ></canvas>
    if @has_gpu == false {
      <p class="alert">"This page needs WebGPU."</p>
    } else {
      <Footer summary={@summary}/>
    }
  </main>
}
