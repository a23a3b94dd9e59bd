// The page's state, and the loop that steps the world and draws it.
import browser
import gpu
import graphics
import extra/gestures { Motion }
import ./camera { Camera }
import ./floor/factory { ticks_per_second }
import ./picture
import ./world

// A hidden tab gets no frames, and the bakery shouldn't race to catch up afterward.
const longest_frame_ms = 250.0

pub var bakery = world.under_way()
pub var eye = Camera(1.0, 1.0)
pub var has_gpu: Bool? = none

// A browser may take its GPU away, as after a long sleep, and then have none for a while. The world
// keeps nothing on the GPU, so it loses nothing.
task find_gpu {
  loop {
    @has_gpu = await gpu.start()
    if @has_gpu == true {
      await gpu.lost()
      @has_gpu = none
    }

    await sleep(2s)
  }
}

pub fn run(canvas: HTMLCanvasElement) {
  var last_frame = await Window.next_frame(), ticks_due = 0.5
  loop {
    now = await Window.next_frame()
    ticks_due += min(now - last_frame, longest_frame_ms) / 1000.0 * F64(ticks_per_second)
    last_frame = now
    while ticks_due >= 1.0 {
      @bakery.step()
      ticks_due -= 1.0
    }

    (width, height) = (F64(canvas.client_width), F64(canvas.client_height))
    if not @eye.has_size(width, height) { @eye = Camera(width, height) }
    if @has_gpu == true {
      graphics.resize_to_display(canvas)
      picture.draw(canvas, @bakery, @eye.view())
    }
  }
}

pub fn look_around(motion: Motion) { @eye.follow(motion) }
