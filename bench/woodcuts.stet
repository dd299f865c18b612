// Made-up woodcuts for the benchmark and the tests, either cleanly drawn or like scans.

import math { pi }
import random

// A woodcut has white margins and a frame. Inside, wavy outlines divide it into a grid of areas.
pub type Woodcut {
  pub readonly width: Int,
  pub readonly height: Int,
  pub readonly is_scan: Bool,
  seed: u64,
  areas: List<Area>,
  sways_by_row: List<Int>,
  sways_by_column: List<Int>,
}

type Area = paper | ink | hatched(Lines) | cross_hatched(Lines, Lines)

// Parallel cuts. `across` and `down` are the direction at right angles to them.
type Lines { across: F64, down: F64, pitch: F64, thickness: F64 }

const areas_across = 7
const areas_down = 6
const frame_thickness = 24
const outline_thickness = 8

// In a scan, an edge strays by up to this many dots, and one 4 by 4 square in this many has a
// speck.
const raggedness = 1.0
const squares_per_speck = 500

pub fn Woodcut.new(width: Int, height: Int, is_scan: Bool, seed: u32) -> Woodcut {
  var rng = random.new(seed)
  Woodcut {
    width,
    height,
    is_scan,
    seed: u64(seed),
    areas: List.filled_by(areas_across * areas_down, _ => any_area(edit rng)),
    sways_by_row: sways(height, width / 40, edit rng),
    sways_by_column: sways(width, height / 40, edit rng),
  }
}

fn any_area(edit rng: random.Rng) -> Area {
  angle = pi * rng.float()
  match rng.below(10) {
    0..=1 => :paper
    2..=3 => :ink
    4..=7 => :hatched(any_lines(angle, edit rng))
    else => :cross_hatched(any_lines(angle, edit rng), any_lines(angle + 0.4 * pi, edit rng))
  }
}

fn any_lines(angle: F64, edit rng: random.Rng) -> Lines {
  pitch = F64(6 + rng.below(15))
  Lines {
    across: angle.cos(),
    down: angle.sin(),
    pitch,
    thickness: pitch * (0.25 + rng.float() / 4.0),
  }
}

// Returns how far a wavy outline is from straight, all along it.
fn sways(length: Int, reach: Int, edit rng: random.Rng) -> List<Int> {
  turn = (10.0 + 20.0 * rng.float()) / F64(length)
  List.filled_by(
    length,
    at => (F64(reach) * (1.0 + (F64(at) * turn).sin())).to_int_clamped(0, 2 * reach),
  )
}

pub fn Woodcut.is_black(self, x: Int, y: Int) -> Bool {
  if @is_scan { @is_inked(x, y, @stray(x, y)) != @is_speck(x, y) } else { @is_inked(x, y, 0.0) }
}

// Every line is `stray` dots thicker on each side than it was drawn.
fn Woodcut.is_inked(self, x: Int, y: Int, stray: F64) -> Bool {
  inside = min(min(x, @width - 1 - x), min(y, @height - 1 - y)) - @height / 16
  if F64(inside) < -stray { return false }
  if F64(inside) < F64(frame_thickness) + stray { return true }

  (area_width, area_height) = (@width / areas_across + 1, @height / areas_down + 1)
  (across, down) = (x + @sways_by_row[y], y + @sways_by_column[x])
  from_outline =
    min((across % area_width - area_width / 2).abs(), (down % area_height - area_height / 2).abs())
  if F64(from_outline) < F64(outline_thickness / 2) + stray { return true }

  column = (across + area_width / 2) / area_width % areas_across
  row = (down + area_height / 2) / area_height % areas_down
  match @areas[row * areas_across + column] {
    :paper => false
    :ink => true
    :hatched(lines) => lines.cover(x, y, stray)
    :cross_hatched(first, second) => first.cover(x, y, stray) or second.cover(x, y, stray)
  }
}

fn Lines.cover(self, x: Int, y: Int, stray: F64) -> Bool {
  place = (F64(x) * @across + F64(y) * @down) / @pitch
  (place - place.floor() - 0.5).abs() * @pitch < @thickness / 2.0 + stray
}

// Part of an edge's raggedness is shared with the dots around, and part is each dot's own.
fn Woodcut.stray(self, x: Int, y: Int) -> F64 {
  shared = F64(@hash(x / 3, y / 3, 1) >> 48) / 32_768.0 - 1.0
  own = F64(@hash(x, y, 2) >> 48) / 32_768.0 - 1.0
  raggedness * (0.6 * shared + 0.4 * own)
}

// A speck is dust on the paper or a fleck in the ink, of 1 to 3 dots each way.
fn Woodcut.is_speck(self, x: Int, y: Int) -> Bool {
  hash = @hash(x / 4, y / 4, 3)
  size = 1 + Int(hash % 3)
  (hash >> 32) % squares_per_speck == 0 and x % 4 < size and y % 4 < size
}

fn Woodcut.hash(self, x: Int, y: Int, purpose: u64) -> u64 {
  var hash = (u64.wrap(y) <<% 32) ^ u64.wrap(x) ^ ((4 *% @seed +% purpose) *% 0xd6e8_feb8_6659_fd93)
  for _ in 0..2 { hash = (hash ^ (hash >> 31)) *% 0x9e37_79b9_7f4a_7c15 }
  hash ^ (hash >> 32)
}
