// Fills an outline at random, favoring pictures that show many whole cubes.
import random { Rng }
import ./board { Board }
import ./grid { Corner, Diamond, Shade }
import ./masks { Mask }
import ./pairing

const drafts = 4
const stirs_per_triangle = 12

// Stirring can't change how deep the border of an eye lies, so each draft starts from a new
// pairing.
pub fn invent(blank: Board, edit rng: Rng) -> Board {
  claim identical(result.outline, blank.outline)

  pictures = List.filled_by(drafts, _ => stirred(filled(blank, edit rng), edit rng))
  pictures.max_by(cube_count) else panic("there's always a draft")
}

// The usual picture to show a mask by. A small mask has so few that this is some puzzles' answer
// too, so the shelf goes through `workshop.portrait_during`.
pub fn portrait(blank: Board) -> Board {
  var rng = random.new(7)
  invent(blank, edit rng)
}

// These are worked out when the page is built. The Deep maker passes over them, so changing one
// would change some Deep puzzles.
pub const portraits = Mask.all.map(mask => portrait(mask.blank_board()).diamonds())

pub spec fn is_unlike(picture: [Diamond], answer: Board) -> Bool {
  any diamond in picture { not answer.has(diamond) }
}

fn filled(take board: Board, edit rng: Rng) -> Board {
  var order = board.outline.keys()
  rng.shuffle(edit order)
  for triangle, shade in pairing.largest(board, order) { board.lay(triangle.diamond(shade)) }

  board
}

// Adds and removes cubes at random.
fn stirred(take board: Board, edit rng: Rng) -> Board {
  corners = board.corners()
  for _ in 0..board.outline.size * stirs_per_triangle {
    flip(edit board, corners[rng.below(corners.size)])
  }

  board
}

pub fn flipped(take board: Board, corner: Corner) -> Board {
  flip(edit board, corner)
  board
}

// Turns a cube at that corner into a nook, or a nook into a cube.
fn flip(edit board: Board, corner: Corner) {
  (cube, nook) = (cube_at(corner), nook_at(corner))
  if shows(board, cube) {
    exchange(edit board, cube, nook)
  } else if shows(board, nook) {
    exchange(edit board, nook, cube)
  }
}

fn exchange(edit board: Board, lifted: [Diamond], laid: [Diamond]) {
  for diamond in lifted { board.lift(diamond) }
  for diamond in laid { board.lay(diamond) }
}

fn cube_count(board: Board) -> Int {
  board.corners().count(corner => shows(board, cube_at(corner)))
}

fn shows(board: Board, diamonds: [Diamond]) -> Bool { diamonds.all(diamond => board.has(diamond)) }

// The three faces that meet at a corner which juts out.
fn cube_at(corner: Corner) -> List<Diamond> { Shade.all.map(shade => corner.seam_arriving(shade)) }

// The three faces that meet at a corner which is sunk.
fn nook_at(corner: Corner) -> List<Diamond> { Shade.all.map(shade => corner.seam_leaving(shade)) }
