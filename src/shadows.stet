// What the walls take from one sender's signal on its way to every radio.
//
// Seen from the sender, most walls are narrow. So the radios are sorted by their direction, and
// each wall is only tried against those that lie in its own.
import random
import cpu/simd512
import ./scenario { Point, Wall }

const group_size = 16  // Most walls hide no more radios than this.

// From one coordinate to another.
type Offset = i32 where -2_000_000_000 <= it <= 2_000_000_000
data Arrow { x: Offset, y: Offset }

// The radios in the order of their directions, with a group's worth of padding.
data Fan { x: List<Offset>, y: List<Offset>, loss_db: List<F64> }

// Points, with each coordinate in a list of its own, as vector code needs them.
pub data Points { x: List<F64>, y: List<F64> }

pub fn Points.of(points: [Point]) -> Points {
  Points { x: points.map(point => F64(point.x)), y: points.map(point => F64(point.y)) }
}

// What every sender sees.
pub type Site {
  pub readonly places: List<Point>,
  pub readonly walls: List<Wall>,
  pub readonly points: Points,  // The places, then each wall's start, and then each wall's end.
}

pub fn Site.new(take places: List<Point>, take walls: List<Wall>) -> Site {
  // Walls that are listed together tend to hide the same radios, and each would wait for the last.
  var rng = random.new(0)
  rng.shuffle(edit walls)
  points = Points.of(places + walls.map(wall => wall.from) + walls.map(wall => wall.to))
  Site { places, walls, points }
}

// Room to work in, which one sender after another can use.
pub type Shadows {
  sectors: List<u32>,  // The direction of each of the site's points.
  starts: List<u32>,   // For each sector, how many radios are in earlier ones.
  ranks: List<u32>,    // Where each radio is in the fan.
  fan: Fan,
  pub readonly loss_db: List<F64>,  // For each radio.
}

pub fn Shadows.new(site: Site) -> Shadows {
  count = site.places.size
  Shadows {
    sectors: List.filled(site.points.x.size, u32(0)),
    starts: List.filled(4 * sectors_per_quarter(count) + 2, u32(0)),
    ranks: List.filled(count, u32(0)),
    fan: Fan {
      x: List<Offset>.filled(count + group_size, 0),
      y: List<Offset>.filled(count + group_size, 0),
      loss_db: List.filled(count + group_size, 0.0),
    },
    loss_db: List.filled(count, 0.0),
  }
}

fn sectors_per_quarter(radio_count: Size) -> Size { radio_count / 4 + 1 }

// Works out `loss_db` for a sender at `origin`.
pub fn Shadows.cast(edit self, site: Site, origin: Point) {
  if site.walls.is_empty() { return }
  find_sectors(site.points, origin, sectors_per_quarter(site.places.size), edit @sectors)
  @sort_radios(site.places, origin)
  shade(site.walls, origin, @sectors[site.places.size..], @starts, edit @fan)
  for radio, rank in @ranks { @loss_db[radio] = @fan.loss_db[rank] }
}

// Sectors are numbered counterclockwise from straight down. They aren't equally wide, but rounding
// never puts a later direction in an earlier sector.
simd fn find_sectors(points: Points, origin: Point, per_quarter: Size, edit sectors: [u32]) {
  simd512.enable()
  (xs, ys) = (points.x[..sectors.size], points.y[..sectors.size])
  for i in 0..sectors.size {
    (x, y) = (xs[i] - F64(origin.x), ys[i] - F64(origin.y))
    distance = x.abs() + y.abs()
    slope = y / (if distance > 0.0 { distance } else { 1.0 })
    quarters = if x >= 0.0 { 1.0 + slope } else { 3.0 - slope }
    sectors[i] = u32((quarters * F64(per_quarter)).to_int_clamped(0, i32.max_value()))
  }
}

fn Shadows.sort_radios(edit self, places: [Point], origin: Point) {
  @starts.fill(0)
  for sector in @sectors[..places.size] { @starts[sector] += 1 }

  var end: u32 = 0
  for edit start in @starts {
    end += start
    start = end
  }

  for radio, place in places {
    edit rank = @starts[@sectors[radio]]
    rank -= 1
    @ranks[radio] = rank
    path = between(origin, place)
    (@fan.x[rank], @fan.y[rank]) = (path.x, path.y)
  }

  @fan.loss_db.fill(0.0)
}

simd fn shade(walls: [Wall], origin: Point, sectors: [u32], starts: [u32], edit fan: Fan) {
  require sectors.size == 2 * walls.size
  require fan.y.size == fan.x.size, fan.loss_db.size == fan.x.size

  for i, wall in walls {
    turn = cross(between(origin, wall.from), between(origin, wall.to))
    if turn == 0 { continue }  // The wall is seen edge on.

    // From `right` to `left` is counterclockwise.
    ends = [wall.from, wall.to]
    (right, left) = (Int(turn < 0), Int(turn > 0))
    (first, last) = (sectors[right * walls.size + i], sectors[left * walls.size + i])
    (low, high) = (Int(starts[first]), Int(starts[Int(last) + 1]))
    shadow = Shadow {
      right: between(origin, ends[right]),
      left: between(origin, ends[left]),
      along: between(ends[right], ends[left]),
      wall_line: -turn.abs(),
      loss_db: wall.loss_db,
    }

    if first <= last {
      _ = shadow.fall_on(edit fan, low, high)
    } else {
      done = shadow.fall_on(edit fan, 0, high)
      _ = shadow.fall_on(edit fan, max(low, done), fan.x.size - group_size)
    }
  }
}

// A radio is beyond the wall if its path's cross product with `along` is below `wall_line`.
data Shadow { right: Arrow, left: Arrow, along: Arrow, wall_line: Int, loss_db: F64 }

// Tries the radios from `low` to `high`, in whole groups, and returns where it stopped.
inline fn Shadow.fall_on(self, edit fan: Fan, low: Size, high: Size) -> Size {
  var at = low
  while at < high {
    (xs, ys) = (fan.x[at..at + group_size], fan.y[at..at + group_size])
    edit losses = fan.loss_db[at..at + group_size]
    for k in 0..group_size {
      path = Arrow { x: xs[k], y: ys[k] }
      (to_right, to_left) = (cross(path, @right), cross(path, @left))
      is_crossed = (to_right <= 0) & (to_left >= 0) & (cross(@along, path) < @wall_line)
      touches_end = (to_right == 0) | (to_left == 0)
      loss_db = if touches_end { @loss_db / 2.0 } else { @loss_db }
      losses[k] = if is_crossed { losses[k] + loss_db } else { losses[k] }
    }

    at += group_size
  }

  at
}

inline fn between(from: Point, to: Point) -> Arrow {
  Arrow { x: i32(to.x - from.x), y: i32(to.y - from.y) }
}

// This is positive if `b` points to the left of `a`.
inline fn cross(a: Arrow, b: Arrow) -> Int { Int(a.x) * Int(b.y) - Int(a.y) * Int(b.x) }
