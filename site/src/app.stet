import browser
import ./crayon/paper { Sheet }
import ./scenery/land { land }
import ./scenery/sky { day_sky }

fn draw(canvas: HTMLCanvasElement) {
  sheet = Sheet(canvas, 1400)
  sheet.paint(day_sky(:sunny, :june).inked())
  sheet.paint(land(:june).inked(wobble: 1.2))
  sheet.lay(sheet.grain())
}

view Page() {
  <main class="light">
    <h1 class="sr-only">"The Bar Stays Up"</h1>
    <canvas role="img" aria-label="The village green" on.mount={draw(element)}></canvas>
  </main>
}
