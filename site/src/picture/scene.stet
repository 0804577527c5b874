// Draws the whole plate, frame after frame.
import browser
import ../rules/film { Film }
import ../rules/forks { Fork }
import ../rules/game { Move }
import ../rules/geometry { Vector }
import ../rules/grid { Point, Square }
import ../rules/look_alike { LookAlike }
import ../rules/peephole { Sight }
import ../rules/rulers { Ruler }
import ./guides { draw_fork, draw_rings, draw_ruler, ruler_ink, slid_out }
import ./holes { Hole, draw_holes }
import ./marks { draw_cursor, draw_mark, draw_preview, draw_sketch }
import ./motion { Motion }
import ./overlay { draw_look_alike }
import ./pen { Pen, clear_plate, fit_to_plate }
import ./reveal { Bare, blade_at, clip_behind, draw_bare, draw_squeegee }
import ./surfaces { Surfaces, lay }
import ./target { draw_target }

// All that there is to draw.
pub data Scene {
  number: Int,
  sights: List<Sight>,
  rulers: List<Ruler>,
  forks: List<Fork>,
  ghost_fork: Fork?,
  marks: List<Point>,
  sketch: Film?,
  look_alike: LookAlike?,
  suggested: Square?,
  preview: Move?,
  cursor: Vector?,
  bare: Bare?,
}

pub fn animate(canvas: HTMLCanvasElement, current_scene: fn() -> Scene) {
  pen = canvas.get_context("2d") else return
  var motion = Motion(), last_frame = await Window.next_frame()

  // What the last frame used and showed, once there has been one.
  var last_surfaces: Surfaces? = none, last_plate: Int? = none
  loop {
    now = await Window.next_frame()
    pixels = match_screen(canvas)
    surfaces = match last_surfaces {
      some(kept) if kept.are_usable_at(pixels) => kept
      else => Surfaces(pixels)
    }

    scene = current_scene()
    if scene.number != last_plate { motion = Motion(is_wiped: scene.bare is not none) }
    open = scene.sights.map(sight => sight.square)
    motion.advance(open, scene.bare is not none, (now - last_frame) / 1000.0)
    if Window.matches_media("(prefers-reduced-motion: reduce)") { motion.finish() }
    draw(pen, scene, motion, surfaces)
    last_frame = now
    last_surfaces = surfaces
    last_plate = scene.number
  }
}

// Gives the canvas a pixel for each of the screen's, and returns how many that is across.
fn match_screen(canvas: HTMLCanvasElement) -> Int {
  pixels = (F64(canvas.client_width) * window.device_pixel_ratio).round().to_int_clamped(1, 2400)
  if canvas.width != pixels or canvas.height != pixels {
    canvas.width = pixels
    canvas.height = pixels
  }

  pixels
}

fn draw(pen: Pen, scene: Scene, motion: Motion, surfaces: Surfaces) {
  // Nothing is left from an earlier frame, even if a surface is blank and hides none of it.
  claim before lay(_, _) { clear_plate called }

  fit_to_plate(pen)
  clear_plate(pen)
  if motion.wipe_progress() < 1.0 { draw_painted(pen, scene, motion, surfaces) }
  if scene.bare is some(bare) { draw_wiped(pen, bare, scene.marks, motion, surfaces) }
  if scene.cursor is some(place) { draw_cursor(pen, place) }
}

fn draw_wiped(pen: Pen, bare: Bare, marks: [Point], motion: Motion, surfaces: Surfaces) {
  blade = blade_at(motion.wipe_progress())
  pen.save()
  clip_behind(pen, blade)
  lay(pen, surfaces.glass)
  draw_bare(pen, bare, marks, motion.seconds)
  pen.restore()
  draw_squeegee(pen, blade)
}

fn draw_painted(pen: Pen, scene: Scene, motion: Motion, surfaces: Surfaces) {
  // Every mark is drawn, and no other. So is every fork.
  claim every mark in scene.marks { draw_mark(point: mark) called }
  claim before draw_mark(_, drawn) { scene.marks.has(drawn) }
  claim every placed in scene.forks { draw_fork(fork: placed) called }

  // The suggested square gets a target, and no other does.
  claim if scene.suggested is some(best) { draw_target(square: best) called }
  claim before draw_target(_, drawn) { scene.suggested == drawn }

  lay(pen, surfaces.paint)
  rulers = scene.rulers.map(ruler => slid_out(ruler, motion.reach(ruler)))
  for ruler in rulers { draw_ruler(pen, ruler) }
  holes = scene.sights.map(sight => Hole { sight, openness: motion.openness(sight.square) })
  draw_holes(pen, holes, surfaces.glass, motion.seconds)
  for fork in scene.forks { draw_fork(pen, fork, 1.0) }
  if scene.ghost_fork is some(fork) { draw_fork(pen, fork, 0.45) }
  draw_rings(pen, rulers.map(ruler => ruler.span), ruler_ink)
  if scene.look_alike is some(other) { draw_look_alike(pen, other) }
  if scene.suggested is some(square) { draw_target(pen, square) }
  if scene.sketch is some(film) { draw_sketch(pen, film) }
  for point in scene.marks { draw_mark(pen, point) }
  if scene.preview is some(move) { draw_preview(pen, move) }
}
