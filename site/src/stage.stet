// The canvas: its frame loop, its size, and taps on it.
import browser
import ./crayon/paper
import ./playback
import ./rules/cast { Who }
import ./scene/picture { Picture }
import ./scene/pointer { who_is_at }

// A hidden tab gets no frames, and the village shouldn't race to catch up afterward.
const longest_frame = 0.25

fn animate(canvas: HTMLCanvasElement) {
  var picture = Picture(canvas, pixels_for(canvas), playback.village)
  var painted = -1
  var last_frame = await Window.next_frame()
  loop {
    if picture.can_paint() {
      if picture.is_wiped() or picture.pixels() != pixels_for(canvas) {
        picture = Picture(canvas, pixels_for(canvas), playback.village)
        painted = -1
      }

      if painted != playback.village.ticks {
        picture.paint(playback.village, playback.gloom)
        painted = playback.village.ticks
      }
    }

    now = await Window.next_frame()
    playback.pass_time(min((now - last_frame) / 1000.0, longest_frame))
    last_frame = now
  }
}

// The width goes up in steps, so that dragging a window doesn't redraw the scenery on every frame.
fn pixels_for(canvas: HTMLCanvasElement) -> Int {
  350 * (F64(canvas.client_width) * window.device_pixel_ratio / 350.0).ceil().to_int_clamped(2, 6)
}

fn pointed_at(event: PointerEvent) -> Who? {
  scale = paper.width / event.width
  who_is_at(playback.village, (event.x * scale - paper.width / 2.0, paper.top - event.y * scale))
}

// On a phone the picture is wider than the screen, and it starts with the bar in the middle.
fn keep_centered(frame: HTMLElement) {
  ResizeObserver(_ => frame.scroll_left = (frame.scroll_width - frame.client_width) / 2)
    .observe(frame)
}

pub view Stage() {
  var is_over_someone = false
  live day = "a {playback.village.weather().name} day in {playback.village.month().title}"

  <div
    class="stage"
    role="img"
    aria-label="A limbo bar on a crayon village green, on {@day}"
    on.mount={keep_centered(element)}
  >
    // The buttons below do the same job for a keyboard.
    <canvas
      role="presentation"
      class.inviting={@is_over_someone}
      on.mount={await animate(element)}
      on.pointermove={@is_over_someone = pointed_at(event) is not none}
      on.click={if pointed_at(event) is some(who) { playback.send(who) }}
    ></canvas>
  </div>
}
