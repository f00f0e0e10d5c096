// The canvas on which a finished mask is rocked and relit.
import browser
import ./paint/brush { Brush, size_of }
import ./paint/colors { Material }
import ./paint/layout { Layout }
import ./paint/sculpture { Sculpture }
import ./rules/board { Board }
import ./rules/grid { Corner }
import ./rules/plane { Point }
import ./rules/pose { Pose }
import ./rules/relief { Relief }

type Handle = lamp | mask
data Grip { pointer_id: Int, handle: Handle, last: Point }

// A press within this many pixels of the wall's edge takes hold of the lamp.
const lamp_reach = 26.0
const tilt_a_pixel = 0.003
const tilt_a_key = 0.08

pub var pose = Pose {}
pub var is_drifting = true
pub var is_rigid = false
pub var shows_depths = false

pub fn set_drifting(is_on: Bool) { @is_drifting = is_on }
pub fn set_rigid(is_on: Bool) { @is_rigid = is_on }
pub fn set_showing_depths(is_on: Bool) { @shows_depths = is_on }

pub fn set_lamp(degrees: Int) {
  @is_drifting = false
  @pose.lamp = F64(degrees)
}

fn wants_stillness() -> Bool { Window.matches_media("(prefers-reduced-motion: reduce)") }

fn animate() {
  @is_drifting = not wants_stillness()
  @pose = Pose { lift: if @is_drifting { 0.0 } else { 1.0 } }
  var last_frame = await Window.next_frame()
  loop {
    now = await Window.next_frame()

    // A hidden tab gets no frames, so a long gap counts as a short one.
    seconds = min(now - last_frame, 100.0) / 1000.0
    last_frame = now
    if @is_drifting { @pose.drift(seconds) }
    @pose.settle(seconds, @is_rigid)
  }
}

fn rock(push: Point) {
  @is_drifting = false
  @pose.rock(push)
}

pub view Gallery(title: Str, picture: Board, material: Material, depths: Map<Corner, Int>) {
  var size = Point {}
  var grip: Grip? = none

  live flat = Layout(picture, @size)
  live sculpture = Sculpture(Relief(picture, @flat.mask_center), material)
  live layout = @sculpture.layout(@flat, @pose)

  task move_with_time { await animate() }

  task repaint {
    restart on @layout, @sculpture, @pose, @shows_depths

    await next_draw()
    paint()
  }

  fn paint() {
    brush = Brush.begin(document.element("canvas#gallery"), @layout) else return
    @sculpture.paint(brush, @pose)
    if @shows_depths { @sculpture.paint_depths(brush, @pose, depths) }
  }

  fn set_up(canvas: HTMLCanvasElement) {
    ResizeObserver(_ => @size = size_of(canvas)).observe(canvas)

    // The browser wipes a canvas when its graphics restart.
    canvas.on_contextrestored(_ => paint())
  }

  fn press(event: PointerEvent) {
    pixel = Point { x: event.x, y: event.y }
    from_edge = (@layout.point(pixel).length() - @sculpture.orbit).abs() * @layout.scale
    handle = if from_edge < lamp_reach { Handle.lamp } else { Handle.mask }
    @grip = Grip { pointer_id: event.id, handle, last: pixel }
    @is_drifting = false
    drag(event)
  }

  fn drag(event: PointerEvent) {
    held = @grip else return
    if event.id != held.pointer_id { return }
    pixel = Point { x: event.x, y: event.y }
    match held.handle {
      :lamp => @pose.point_lamp(@layout.point(pixel))
      :mask => rock((pixel - held.last) * tilt_a_pixel)
    }

    @grip = Grip { ..held, last: pixel }
  }

  <canvas
    id="gallery"
    role="application"
    tabindex="0"
    aria-label="The {title} mask in relief. The arrow keys rock it."
    on.mount={set_up(element)}
    on.pointerdown={press(event)}
    on.pointermove={drag(event)}
    on.pointerup={@grip = none}
    on.pointercancel={@grip = none}
    on.contextmenu={@grip = none}
    on.keydown.left.prevent={rock(Point { x: -tilt_a_key })}
    on.keydown.right.prevent={rock(Point { x: tilt_a_key })}
    on.keydown.up.prevent={rock(Point { y: -tilt_a_key })}
    on.keydown.down.prevent={rock(Point { y: tilt_a_key })}
  ></canvas>
}
