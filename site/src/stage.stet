// The canvas: its frame loop, its size, and taps on it.
import browser
import ./crayon/paper
import ./playback
import ./rules/cast { Who }
import ./scene/crowd { who_is_at }
import ./scene/picture { Picture }

// A hidden tab gets no frames, and the village shouldn't race to catch up afterward.
const longest_frame = 0.25

fn animate(canvas: HTMLCanvasElement) {
  var picture = Picture(canvas, pixels_for(canvas), playback.village)
  var painted = -1
  var last_frame = await Window.next_frame()
  loop {
    if picture.pixels() != pixels_for(canvas) {
      picture = Picture(canvas, pixels_for(canvas), playback.village)
      painted = -1
    }

    if painted != playback.village.ticks {
      picture.paint(playback.village, playback.gloom)
      painted = playback.village.ticks
    }

    now = await Window.next_frame()
    playback.pass_time(min((now - last_frame) / 1000.0, longest_frame))
    last_frame = now
  }
}

// The width goes up in steps, so that dragging a window doesn't redraw the scenery on every frame.
fn pixels_for(canvas: HTMLCanvasElement) -> Int {
  350 * (F64(canvas.client_width) * window.device_pixel_ratio / 350.0).ceil().to_int_clamped(2, 6)
}

fn pointed_at(event: PointerEvent) -> Who? {
  scale = paper.width / event.width
  who_is_at(playback.village, (event.x * scale - paper.width / 2.0, paper.top - event.y * scale))
}

pub view Stage() {
  var is_over_someone = false

  <div class="stage">
    <canvas
      role="img"
      aria-label="A limbo bar on a crayon village green, on a {playback.village.weather().name} day in {playback.village.month().title}"
      class.inviting={@is_over_someone}
      on.mount={await animate(element)}
      on.pointermove={@is_over_someone = pointed_at(event) is not none}
      on.click={if pointed_at(event) is some(who) { playback.send(who) }}
    ></canvas>
  </div>
}
