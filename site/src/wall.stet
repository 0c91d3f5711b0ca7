// The canvas, and the loop that keeps it moving.
import browser
import ./picture/pixels { pixels_across }
import ./picture/scene { Scene }
import ./rules/hanging

fn animate(canvas: HTMLCanvasElement) {
  pen = canvas.get_context("2d", will_read_frequently: true) else return
  var scene = Scene(pen)
  job = hanging.hang(:box_room, 0)
  loop {
    _ = await Window.next_frame()
    scene.draw(job)
  }
}

pub view Wall() {
  <canvas
    width={pixels_across}
    height={pixels_across}
    role="img"
    aria-label="The wallpaper"
    on.mount={await animate(element)}
  ></canvas>
}
