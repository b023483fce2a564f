import ./angle { degrees }

fn pose(azimuth: i16, elevation: i16) -> Pose {
  Pose { azimuth: degrees(azimuth), elevation: degrees(elevation) }
}

test "a marked arc blocks its bearings on any turn of the cable, up to its height" {
  var skyline = Skyline()
  skyline.block(degrees(170), degrees(-170), degrees(50))
  expect skyline.blocks(pose(each(170, 180, 190, -175, 535), each(-20, 49)))
  expect not skyline.blocks(pose(each(168, 192, 0), 10)) and not skyline.blocks(pose(180, 50))
}

test "every bearing of a marked arc is blocked" (from: Angle, to: Angle, along: u16) {
  var skyline = Skyline()
  skyline.block(from, to, 1)
  bearing = from.floor_mod(turn) + (to - from).floor_mod(turn) * along / u16.max_value()
  expect skyline.blocks(Pose { azimuth: bearing, elevation: 0 })
}

// This goes clockwise a degree at a time, until it has passed the arc's end on some turn.
test "an arc blocks just the sectors that a walk along it visits" (from: i16, length: i16) {
  (start, end) = (Int(from) % 1000, Int(from) % 1000 + Int(length) % 1000)
  var skyline = Skyline(), visited = Set<Int>(), last = end
  while last < start { last += 360 }
  for bearing in start..=last { visited.add(sector_of(degrees(i16(bearing)))) }
  skyline.block_either_way(start, end)
  expect sector_count.all_below(
    at => (skyline.height_at(at * sector_width) == degrees(10)) == visited.has(at)
  )
}

test "an arc of a whole turn blocks every bearing, and one of no length blocks just its sector" {
  var skyline = Skyline()
  from = degrees(each(0, -180, 77))
  skyline.block(from, from, degrees(5))
  expect skyline.sectors.count(sector => sector.blocked_below != open) == 1
  skyline.block(from, from + turn, degrees(5))
  expect sector_count.all_below(at => skyline.height_at(at * sector_width) == degrees(5))
}

// The test runs once with each kind of mark, below 10 degrees.
fn Skyline.block_either_way(edit self, from: Int, to: Int) {
  if each(true, false) {
    @block(degrees(i16(from)), degrees(i16(to)), degrees(10))
  } else {
    @block_permanently(degrees(i16(from)), degrees(i16(to)), degrees(10))
  }
}

test "a rail that goes all round the ship is still there once it has a margin" {
  var skyline = Skyline()
  (from, to) = each((0, 361), (0, 720), (-10, 370))
  skyline.block_either_way(from, to)
  expect sector_count.all_below(at => skyline.height_at(at * sector_width) == degrees(10))
}

test "an arc that ends before it starts crosses the bow, and leaves the stern open" {
  var skyline = Skyline()
  (from, to) = each((350, 10), (360, 0))
  skyline.block_either_way(from, to)
  expect skyline.height_at(0) == degrees(10) and skyline.height_at(degrees(180)) is none
}

test "a second of strong signal reopens a sector, and shorter glints don't" {
  var skyline = Skyline()
  skyline.block(degrees(10), degrees(20), degrees(50))
  for tick in 1..=500 { recheck(edit skyline, pose(15, 30), tick % 100 != 0) }
  expect skyline.blocks(pose(15, 30))
  for _ in 0..100 { recheck(edit skyline, pose(15, 30), true) }
  expect not skyline.blocks(pose(15, 30)) and skyline.blocks(pose(12, 30))
}

test "a signal from within 10 degrees of a sector's top lowers it, and one from further down opens it" {
  var skyline = Skyline()
  skyline.block(degrees(15), degrees(15), degrees(50))
  (heard_at, is_kept) = each((49, true), (41, true), (39, false))
  dish = pose(15, i16(heard_at))
  for _ in 0..100 { recheck(edit skyline, dish, true) }
  expect skyline.height_at(degrees(15)) == if is_kept { dish.elevation - degrees(3) } else { none }
}

test "a sector is blocked once it has been dark in two outages" {
  var skyline = Skyline()
  for _ in 0..1000 { note_dark(edit skyline, pose(15, 30)) }
  end_outage(edit skyline)
  expect not skyline.blocks(pose(15, 30))
  note_lock(edit skyline, pose(15, 40))
  note_dark(edit skyline, pose(15, 30))
  expect skyline.blocks(pose(15, 32)) and not skyline.blocks(pose(15, 34))
}

test "a dark place that a lock has cleared stays clear through later outages elsewhere" {
  var skyline = Skyline()
  note_dark(edit skyline, pose(15, 30))
  end_outage(edit skyline)
  note_lock(edit skyline, pose(15, 30))
  note_dark(edit skyline, pose(90, 30))
  end_outage(edit skyline)
  note_dark(edit skyline, pose(15, 30))
  expect skyline.height_at(degrees(15)) is none
}

test "a lock between two outages clears the suspicion" {
  var skyline = Skyline()
  note_dark(edit skyline, pose(15, 30))
  end_outage(edit skyline)
  note_lock(edit skyline, pose(15, 30))
  note_dark(edit skyline, pose(15, 30))
  expect skyline.height_at(degrees(15)) is none
}

test "nearness to a permanent mark goes by the angle across the sky, on any turn of the cable" {
  var skyline = Skyline()
  skyline.block(0, turn, degrees(90))
  skyline.block_permanently(0, 0, degrees(85))
  (place, is_near) = each(
    (pose(-1, 0), true),
    (pose(-3, 0), false),
    (pose(363, 0), true),
    (pose(364, 0), false),
    (pose(-3, 60), true),
    (pose(-5, 60), false),
    (pose(-11, 80), true),
    (pose(-16, 80), false),
    (pose(0, 86), true),
    (pose(0, 88), false),
  )

  expect is_near_permanent(skyline, place, degrees(2)) == is_near
}
