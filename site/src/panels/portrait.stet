import browser

import ../cast { Character, Mood }
import ../paint/crew { draw_character }
import ../rules/vector { Vector }

pub view Portrait(who: Character, mood: Mood) {
  <canvas
    class="portrait"
    key="{who.name} {mood.name}"
    aria-hidden="true"
    on.mount={paint(element, who, mood)}
  ></canvas>
}

fn paint(canvas: HTMLCanvasElement, who: Character, mood: Mood) {
  pen = canvas.get_context("2d") else return

  // Twice the pixels that it covers keeps it sharp on a dense screen.
  pixels = max(canvas.client_width * 2, 48)
  canvas.width = pixels
  canvas.height = pixels
  pen.scale(F64(pixels) / 1.2, F64(pixels) / 1.2)
  draw_character(pen, who, Vector(0.6, 0.66), mood)
}
