// What the walls take from one sender's signal on its way to every radio.
//
// Seen from the sender, most walls are narrow. So the radios are sorted by their direction, and
// each wall is only tried against those that lie in its own.
import ./scenario { Point, Wall }

const group_size = 8

// From one coordinate to another.
type Offset = i32 where -2_000_000_000 <= it <= 2_000_000_000
data Arrow { x: Offset, y: Offset }

// Radios in nearly the same direction, and what each has lost so far.
data Group { x: [Offset; group_size], y: [Offset; group_size], loss_db: [F64; group_size] }

const empty_group = Group { x: [0; group_size], y: [0; group_size], loss_db: [0.0; group_size] }

// Points, with each coordinate in a list of its own, as vector code needs them.
pub data Points { x: List<F64>, y: List<F64> }

pub fn Points.of(points: [Point]) -> Points {
  Points { x: points.map(point => F64(point.x)), y: points.map(point => F64(point.y)) }
}

// What every sender sees.
pub type Site {
  pub readonly places: List<Point>,
  pub readonly walls: [Wall],
  pub readonly points: Points,  // The places, then each wall's start, and then each wall's end.
}

pub fn Site.new(take places: List<Point>, walls: [Wall]) -> Site {
  points = Points.of(places + walls.map(wall => wall.from) + walls.map(wall => wall.to))
  Site { places, walls, points }
}

// Room to work in, which one sender after another can use.
pub type Shadows {
  sectors: List<u32>,  // The direction of each of the site's points.
  starts: List<u32>,   // For each sector, how many radios are in earlier ones.
  ranks: List<u32>,    // Where each radio is among the groups.
  groups: List<Group>,
  pub readonly loss_db: List<F64>,  // For each radio.
}

pub fn Shadows.new(site: Site) -> Shadows {
  count = site.places.size
  Shadows {
    sectors: List.filled(site.points.x.size, u32(0)),
    starts: List.filled(4 * sectors_per_quarter(count) + 2, u32(0)),
    ranks: List.filled(count, u32(0)),
    groups: List.filled(count.ceil_div(group_size), empty_group),
    loss_db: List.filled(count, 0.0),
  }
}

fn sectors_per_quarter(radio_count: Size) -> Size { radio_count / 2 + 1 }

// Works out `loss_db` for a sender at `origin`.
pub fn Shadows.cast(edit self, site: Site, origin: Point) {
  if site.walls.is_empty() { return }
  find_sectors(site.points, origin, sectors_per_quarter(site.places.size), edit @sectors)
  @sort_radios(site.places, origin)
  shade(site.walls, origin, @sectors[site.places.size..], @starts, edit @groups)
  for radio, rank in @ranks {
    @loss_db[radio] = @groups[rank / group_size].loss_db[rank % group_size]
  }
}

// Sectors are numbered counterclockwise from straight down. They aren't equally wide, but rounding
// never puts a later direction in an earlier sector.
simd fn find_sectors(points: Points, origin: Point, per_quarter: Size, edit sectors: [u32]) {
  (xs, ys) = (points.x[..sectors.size], points.y[..sectors.size])
  for i in 0..sectors.size {
    (x, y) = (xs[i] - F64(origin.x), ys[i] - F64(origin.y))
    distance = x.abs() + y.abs()
    slope = y / (if distance > 0.0 { distance } else { 1.0 })
    quarters = if x >= 0.0 { 1.0 + slope } else { 3.0 - slope }
    sectors[i] = u32((quarters * F64(per_quarter)).to_int_clamped(0, i32.max_value()))
  }
}

fn Shadows.sort_radios(edit self, places: [Point], origin: Point) {
  @starts.fill(0)
  for sector in @sectors[..places.size] { @starts[sector] += 1 }

  var end: u32 = 0
  for edit start in @starts {
    end += start
    start = end
  }

  for radio, place in places {
    edit rank = @starts[@sectors[radio]]
    rank -= 1
    @ranks[radio] = rank
    edit group = @groups[rank / group_size]
    (arrow, k) = (between(origin, place), rank % group_size)
    (group.x[k], group.y[k], group.loss_db[k]) = (arrow.x, arrow.y, 0.0)
  }
}

simd fn shade(walls: [Wall], origin: Point, sectors: [u32], starts: [u32], edit groups: [Group]) {
  require sectors.size == 2 * walls.size

  for i, wall in walls {
    turn = cross(between(origin, wall.from), between(origin, wall.to))
    if turn == 0 { continue }  // The wall is seen edge on.

    // From `right` to `left` is counterclockwise.
    ends = [wall.from, wall.to]
    (right, left) = (Int(turn < 0), Int(turn > 0))
    (first, last) = (sectors[right * walls.size + i], sectors[left * walls.size + i])
    (low, high) = (Int(starts[first]) / group_size, Int(starts[Int(last) + 1]).ceil_div(group_size))
    shadow = Shadow {
      right: between(origin, ends[right]),
      left: between(origin, ends[left]),
      along: between(ends[right], ends[left]),
      loss_db: wall.loss_db,
    }

    if first <= last {
      shadow.fall_on(edit groups[low..high])
    } else {
      shadow.fall_on(edit groups[low..])
      shadow.fall_on(edit groups[..min(high, low)])
    }
  }
}

data Shadow { right: Arrow, left: Arrow, along: Arrow, loss_db: F64 }

inline fn Shadow.fall_on(self, edit groups: [Group]) {
  wall_line = cross(@along, @right)
  for edit group in groups {
    var losses = group.loss_db
    for k in 0..group_size {
      path = Arrow { x: group.x[k], y: group.y[k] }

      // A path that touches an end of the wall passes on the same side in both directions.
      touching = if (path.x > 0) | ((path.x == 0) & (path.y > 0)) { 0 } else { -1 }
      is_crossed = (cross(path, @right) <= touching)
        & (cross(path, @left) > touching)
        & (cross(@along, path) < wall_line)
      losses[k] = if is_crossed { losses[k] + @loss_db } else { losses[k] }
    }

    group.loss_db = losses
  }
}

inline fn between(from: Point, to: Point) -> Arrow {
  Arrow { x: i32(to.x - from.x), y: i32(to.y - from.y) }
}

// This is positive if `b` points to the left of `a`.
inline fn cross(a: Arrow, b: Arrow) -> Int { Int(a.x) * Int(b.y) - Int(a.y) * Int(b.x) }
