import browser
import ./rules/journey { Journey }
import ./rules/lines { line_of }
import ./scene/camera { Camera }
import ./scene/scene
import ./scene/theme { theme_of }

fn paint(canvas: HTMLCanvasElement) {
  pen = canvas.get_context("2d") else return
  journey = Journey(line_of(:appia))
  loop {
    now = await Window.next_frame()
    (width, height) = Window.size()
    canvas.width = width
    canvas.height = height
    camera = Camera.on(journey, F64(width), F64(height))
    scene.draw(pen, journey, camera, theme_of(:appia), now / 1_000.0)
  }
}

view Page() {
  <canvas role="img" aria-label="An aqueduct" on.mount={await paint(element)}></canvas>
}
