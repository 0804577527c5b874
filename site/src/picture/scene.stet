// Draws the whole plate, frame after frame.
import browser
import ../rules/film { Film }
import ../rules/game { Move }
import ../rules/grid { Point, Square }
import ../rules/peephole { Sight, radius }
import ../rules/rulers { Ruler }
import ./guides { draw_rings, draw_ruler, ruler_ink, slid_out }
import ./holes { Hole, draw_holes }
import ./marks { draw_mark, draw_preview, draw_sketch }
import ./pen { Pen, fit_to_plate }
import ./surfaces { Surfaces, lay }

// All that there is to draw.
pub data Scene {
  sights: List<Sight>,
  rulers: List<Ruler>,
  marks: List<Point>,
  sketch: Film?,
  preview: Move?,
}

const scratch_seconds = 0.45
const ruler_speed = 22.0

// How far each of the scene's animations has got.
data Motion { seconds: F64 = 0.0, ages: Map<Square, F64> = Map() }

fn Motion.advance(edit self, scene: Scene, seconds: F64) {
  @seconds += seconds
  for sight in scene.sights { @ages.get_or_insert(sight.square, 0.0) += seconds }
}

fn Motion.openness(self, square: Square) -> F64 {
  min((@ages.get(square) else 0.0) / scratch_seconds, 1.0)
}

// A ruler starts to slide out once its peephole is nearly open.
fn Motion.reach(self, ruler: Ruler) -> F64 {
  var age = 0.0
  for square, seconds in @ages {
    if square.center().distance_to(ruler.seen) < radius { age = max(age, seconds) }
  }

  max((age - 0.6 * scratch_seconds) * ruler_speed, 0.01)
}

pub fn animate(canvas: HTMLCanvasElement, current_scene: fn() -> Scene) {
  pen = canvas.get_context("2d") else return
  var surfaces = Surfaces(1), motion = Motion {}
  var last_frame = await Window.next_frame()
  loop {
    pixels = (F64(canvas.client_width) * window.device_pixel_ratio).round().to_int_clamped(1, 2400)
    if pixels != surfaces.paint.width {
      canvas.width = pixels
      canvas.height = pixels
      surfaces = Surfaces(pixels)
    }

    now = await Window.next_frame()
    scene = current_scene()
    motion.advance(scene, (now - last_frame) / 1000.0)
    last_frame = now
    draw(pen, scene, motion, surfaces)
  }
}

fn draw(pen: Pen, scene: Scene, motion: Motion, surfaces: Surfaces) {
  fit_to_plate(pen)
  lay(pen, surfaces.paint)
  rulers = scene.rulers.map(ruler => slid_out(ruler, motion.reach(ruler)))
  for ruler in rulers { draw_ruler(pen, ruler) }
  holes = scene.sights.map(sight => Hole { sight, openness: motion.openness(sight.square) })
  draw_holes(pen, holes, surfaces.glass, motion.seconds)
  draw_rings(pen, rulers.map(ruler => ruler.span), ruler_ink)
  if scene.sketch is some(film) { draw_sketch(pen, film) }
  for point in scene.marks { draw_mark(pen, point) }
  if scene.preview is some(move) { draw_preview(pen, move) }
}
