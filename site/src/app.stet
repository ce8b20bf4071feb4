// The page: it steps the world 60 times a second, and draws it on each frame.
import browser
import gpu
import graphics
import ./draw/picture { Picture }
import ./hand { Hand }
import ./input
import ./stage
import ./world { World }

var screen: HTMLCanvasElement? = none
var has_gpu: Bool? = none

// A browser may take its GPU away, as after a long sleep, and then have none for a while.
task find_gpu {
  loop {
    @has_gpu = await gpu.start()
    if @has_gpu == true {
      await gpu.lost()
      @has_gpu = none
    }

    await sleep(2s)
  }
}

task play {
  run while @has_gpu == true and @screen is some(canvas)

  var world = World.new(1), hand = Hand()
  picture = Picture(world.garden)
  var last_frame = await Window.next_frame(), steps_due = 0.25
  loop {
    now = await Window.next_frame()

    // A hidden tab gets no frames, so the gap is limited.
    steps_due = min(steps_due + (now - last_frame) / 1000.0 * F64(stage.steps_per_second), 3.25)
    last_frame = now
    graphics.resize_to_display(canvas, most_pixels: 2_500_000)
    view = stage.view(F32(canvas.width) / F32(max(canvas.height, 1)))
    for gesture in input.take_gestures() { hand.follow(gesture, edit world.glassware) }
    for edit glass in world.glassware { glass.keep_within(view) }
    world.finger = hand.stirring_at()
    while steps_due >= 1.0 {
      world.step()
      steps_due -= 1.0
    }

    picture.draw(canvas, world, view, hand.chosen(world.glassware))
  }
}

view Page() {
  <main>
    <canvas
      role="img"
      aria-label="A stream of sunlight"
      on.mount={@screen = element}
      on.pointerdown={input.press(event)}
      on.pointermove={input.move(event)}
      on.pointerup={input.lift(event, :release)}
      on.pointercancel={input.lift(event, :cancel)}
      on.pointerleave={input.lift(event, :cancel)}
      on.wheel={input.turn_wheel(event)}
    ></canvas>
    if @has_gpu == false { <p>"This page needs WebGPU."</p> }
  </main>
}
