import browser

import ../cast { Character, Mood }
import ../paint/crew { draw_character }
import ../rules/vector { Vector }

pub view Portrait(who: Character, mood: Mood) {
  <canvas
    class="portrait"
    key="{who.name} {mood.name}"
    width="144"
    height="144"
    aria-hidden="true"
    on.mount={paint(element, who, mood)}
  ></canvas>
}

fn paint(canvas: HTMLCanvasElement, who: Character, mood: Mood) {
  pen = canvas.get_context("2d") else return
  pen.scale(120, 120)
  draw_character(pen, who, Vector(0.6, 0.66), mood)
}
