// What taps and drags do to a board.
import ./board { Board }
import ./grid { Diamond, Triangle }
import ./plane { Point }

pub type Tool = diamond | pencil

// A press has to move this far to become a drag, since a finger is never quite still.
const tap_slack = 0.22

// A tap this close to a pencil mark is meant for it.
const mark_radius = 0.2

// A stroke works on its own copy of the board, so one that's interrupted can just be dropped.
pub type Stroke {
  pub readonly draft: Board,
  tool: Tool,
  start: Point,
  last: Point,
  is_erasing: Bool,
  is_drag: Bool = false,
}

pub fn Stroke.new(take board: Board, tool: Tool, start: Point) -> Stroke {
  is_erasing = tool == :diamond and board.shades.has(plane.triangle_at(start))
  Stroke { draft: board, tool, start, last: start, is_erasing }
}

pub fn Stroke.move_to(edit self, point: Point) {
  if not @is_drag and point.distance_to(@start) < tap_slack { return }

  // A quick drag skips over triangles, so it's followed in small steps.
  from = @last
  steps = (from.distance_to(point) * 30.0).to_int_clamped(1, 2000)
  for step in 1..=steps {
    next = from.toward(point, F64(step) / F64(steps))
    @cross(plane.triangle_at(@last), plane.triangle_at(next))
    @last = next
  }
}

fn Stroke.cross(edit self, left: Triangle, entered: Triangle) {
  if left == entered { return }
  @is_drag = true
  if @is_erasing {
    for diamond in left.diamonds() + entered.diamonds() { @draft.lift(diamond) }
    return
  }

  crossed = left.diamonds().first_where(diamond => diamond.covers(entered)) else return
  match @tool {
    :diamond => @draft.lay(crossed)
    :pencil => @draft.mark(crossed)
  }
}

// If the stroke is only a tap, this is its tool and the pairing that it's meant for.
pub fn Stroke.tap(self) -> (Tool, Diamond)? {
  if @is_drag { none } else { (@tool, try aim(@draft, @tool, @start)) }
}

// The pairing that a tap at this point would change.
pub fn aim(board: Board, tool: Tool, point: Point) -> Diamond? {
  triangle = plane.triangle_at(point)
  if tool == :diamond and board.diamond_on(triangle) is some(laid) { return laid }

  distance = distance_between(point, _)
  choices = triangle.diamonds().filter(diamond => board.has_room_for(diamond))
  nearest = try choices.min_by(distance)
  if tool == :pencil or distance(nearest) < mark_radius { return nearest }
  choices.filter(diamond => board.is_open(diamond)).min_by(distance) else nearest
}

fn distance_between(point: Point, diamond: Diamond) -> F64 {
  point.distance_to(plane.middle(diamond))
}

// Puts a diamond or a mark on a pairing, or takes it off.
pub fn toggle(edit board: Board, tool: Tool, diamond: Diamond) {
  // A tap never disturbs any other pairing, and never lays a diamond that a mark forbids.
  claim every other: Diamond {
    other == diamond
      or (board.has(other) == old board.has(other)
        and board.marks.has(other) == old board.marks.has(other))
  }

  claim if old board.marks.has(diamond) { not board.has(diamond) }

  // A mark isn't drawn while a diamond covers part of its pairing, and what's unseen stays put.
  spec is_covered =
    old board.shades.has(diamond.upward()) or old board.shades.has(diamond.downward())
  claim if is_covered { board.marks.has(diamond) == old board.marks.has(diamond) }

  // It does put its tool's work on an open pairing, and does take that off again.
  claim if tool == :diamond {
    board.has(diamond) == old board.is_open(diamond) and identical(board.marks, old board.marks)
  }

  claim if tool == :pencil {
    (is_covered or board.marks.has(diamond) == old board.is_open(diamond))
      and identical(board.shades, old board.shades)
  }

  match tool {
    :diamond => if board.has(diamond) { board.lift(diamond) } else { board.lay(diamond) }
    :pencil => if board.shows_mark(diamond) { board.unmark(diamond) } else { board.mark(diamond) }
  }
}
