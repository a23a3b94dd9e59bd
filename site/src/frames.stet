// The loop that steps the bakery and draws it, and the GPU that it draws with.
import browser
import gpu
import graphics
import ./floor/factory { ticks_per_second }
import ./picture { Onlooker }
import ./play
import ./viewing

// A hidden tab gets no frames, and the bakery shouldn't race to catch up afterward.
const longest_frame_ms = 250.0

// It's none until the browser has answered.
pub var has_gpu: Bool? = none

// A browser may take its GPU away, as after a long sleep, and then have none for a while. The world
// keeps nothing on the GPU, so it loses nothing.
task find_gpu {
  loop {
    @has_gpu = await gpu.start()
    if @has_gpu == true {
      await gpu.lost()
      @has_gpu = none
    }

    await sleep(2s)
  }
}

pub fn run(canvas: HTMLCanvasElement) {
  var last_frame = await Window.next_frame(), ticks_due = 0.5
  loop {
    now = await Window.next_frame()
    seconds = min(now - last_frame, longest_frame_ms) / 1000.0
    if not viewing.is_paused {
      ticks_due += seconds * viewing.pace.speed * F64(ticks_per_second)
    }

    last_frame = now
    while ticks_due >= 1.0 {
      play.step()
      ticks_due -= 1.0
    }

    viewing.fit_window(F64(canvas.client_width), F64(canvas.client_height))
    if @has_gpu == true {
      graphics.resize_to_display(canvas)
      picture.draw(canvas, play.bakery.shown(), Onlooker {
        view: viewing.eye.view(),
        holder: play.holder,
        can_build: play.can_build,
        is_peeking: viewing.is_peeking,
      })
    }
  }
}
