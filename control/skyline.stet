// The bearings that the ship's own funnel, masts and cargo block. These all stand on the deck, so
// each sector of bearing just has a height, below which it's blocked.
//
// Rain looks just like a funnel while it lasts. So a place only counts as blocked once it has been
// dark in two separate outages, with no lock there in between. A steady signal reopens it, since
// cargo comes and goes. Interference looks just like that, so a permanent mark is never reopened.
import ./aim { Pose }
import ./angle { Angle, cos, degrees, one, quarter_turn, turn }

pub const sector_count = 256
pub const sector_width = turn / sector_count

// No elevation is below this.
const open = i32.min_value()

// A sector reopens after this many strong readings in it, with no weak one between them.
const ticks_to_reopen = 100

// A dark reading counts for this much above it, and a reopening for this much below it, or a
// rolling ship would learn a height bit by bit.
const headroom = degrees(3)

// A height may be this much too high, so a signal from that near the top may be coming over it. One
// from any lower shows that the obstruction has gone.
const max_height_error = degrees(10)

data Sector {
  blocked_below: i32 = open,
  // This much of that height is permanent.
  permanent_below: i32 = open,
  // The heights below which it has been dark in this outage, and in earlier ones.
  dark_below: i32 = open,
  suspect_below: i32 = open,
  strong_ticks: u8 = 0,
} where permanent_below <= blocked_below

pub type Skyline { sectors: [Sector; sector_count] = [Sector {}; sector_count] }

pub fn Skyline.new() -> Skyline { Skyline {} }

pub fn Skyline.blocks(self, pose: Pose) -> Bool {
  claim result == (@height_at(pose.azimuth) is some(height) and pose.elevation < height)

  pose.elevation < @sectors[sector_of(pose.azimuth)].blocked_below
}

pub fn blocks_permanently(skyline: Skyline, pose: Pose) -> Bool {
  claim if result { skyline.blocks(pose) }

  pose.elevation < skyline.sectors[sector_of(pose.azimuth)].permanent_below
}

// Whether a pose is inside a permanent mark, or within about this angle of one across the sky.
pub fn is_near_permanent(skyline: Skyline, pose: Pose, distance: Angle) -> Bool {
  require distance >= 0
  claim if blocks_permanently(skyline, pose) { result }
  claim if result {
    skyline.sectors.any(sector => sector.permanent_below != open)
  }

  // Bearings crowd together toward the zenith, so the same angle spans more of them.
  across = distance * one / max(cos(pose.elevation.abs() + distance), 1)
  first = (pose.azimuth - across).floor_div(sector_width)
  last = (pose.azimuth + across).floor_div(sector_width)
  for step in 0..min(last - first + 1, sector_count) {
    invariant if (pose.azimuth.floor_div(sector_width) - first).floor_mod(sector_count) < step {
      not blocks_permanently(skyline, pose)
    }

    height = skyline.sectors[(first + step).floor_mod(sector_count)].permanent_below
    if height != open and pose.elevation - distance < height { return true }
  }

  false
}

// The elevation below which a bearing is blocked, or none if it's open.
pub fn Skyline.height_at(self, bearing: Angle) -> Angle? {
  height = @sectors[sector_of(bearing)].blocked_below
  if height == open { none } else { Int(height) }
}

// Whether a dish could meet an obstruction in moving from one pose to another. Either motor may
// get there first, so it could pass any of the bearings at the lower elevation.
pub fn blocks_on_the_way(skyline: Skyline, from: Pose, to: Pose) -> Bool {
  claim result == not is_open_between(skyline, from, to)

  first = min(from.azimuth, to.azimuth).floor_div(sector_width)
  last = max(from.azimuth, to.azimuth).floor_div(sector_width)
  lowest = min(from.elevation, to.elevation)
  for step in 0..min(last - first + 1, sector_count) {
    // A faulty counter can be thousands of turns out, and that mustn't make a tick late.
    invariant step <= sector_count
    invariant every azimuth in min(from.azimuth, to.azimuth)..=max(from.azimuth, to.azimuth) {
      if (azimuth.floor_div(sector_width) - first).floor_mod(sector_count) < step {
        lowest >= skyline.sectors[sector_of(azimuth)].blocked_below
      }
    }

    if lowest < skyline.sectors[(first + step).floor_mod(sector_count)].blocked_below {
      // The dish passes this bearing, and it's in that sector.
      spec met = max((first + step) * sector_width, min(from.azimuth, to.azimuth))
      prove sector_of(met) == (first + step).floor_mod(sector_count)
      return true
    }
  }

  false
}

pub spec fn is_open_between(skyline: Skyline, from: Pose, to: Pose) -> Bool {
  every azimuth in min(from.azimuth, to.azimuth)..=max(from.azimuth, to.azimuth) {
    not skyline.blocks(Pose { azimuth, elevation: from.elevation })
      and not skyline.blocks(Pose { azimuth, elevation: to.elevation })
  }
}

// Marks every sector that the arc touches, going clockwise from one bearing to the other. An arc
// that ends a turn or more after it starts goes all the way round. A steady signal can reopen it.
pub fn Skyline.block(edit self, from: Angle, to: Angle, below: Angle) {
  // Every bearing on the arc is blocked, on any turn of the cable, and nothing is reopened.
  claim every pose: Pose {
    if (old self).blocks(pose) or is_under_arc(pose, from, to, below) { @blocks(pose) }
  }

  claim has_same_permanent_marks(self, old self)

  @mark(from, to, below, is_permanent: false)
}

// Marks an arc as `block` does, but no reading ever lowers or removes it.
pub fn Skyline.block_permanently(edit self, from: Angle, to: Angle, below: Angle) {
  claim every pose: Pose {
    if blocks_permanently(old self, pose) or is_under_arc(pose, from, to, below) {
      blocks_permanently(self, pose)
    }
  }

  claim every pose: Pose {
    if (old self).blocks(pose) { @blocks(pose) }
  }

  @mark(from, to, below, is_permanent: true)
}

fn Skyline.mark(edit self, from: Angle, to: Angle, below: Angle, is_permanent: Bool) {
  claim every pose: Pose {
    if is_under_arc(pose, from, to, below) {
      @blocks(pose) and (blocks_permanently(self, pose) or not is_permanent)
    }
  }

  arc = if to - from >= turn { turn } else { (to - from).floor_mod(turn) }
  touched = (from.floor_mod(sector_width) + arc) / sector_width + 1
  permanent_below = if is_permanent { i32(below) } else { open }
  for step in 0..touched {
    invariant every at in 0..sector_count {
      @sectors[at].blocked_below >= (old self).sectors[at].blocked_below
        and @sectors[at].permanent_below >= (old self).sectors[at].permanent_below
        and (is_permanent or @sectors[at].permanent_below == (old self).sectors[at].permanent_below)
        and ((at - sector_of(from)).floor_mod(sector_count) >= step
          or (@sectors[at].blocked_below >= below
            and @sectors[at].permanent_below >= permanent_below))
    }

    edit sector = @sectors[(sector_of(from) + step) % sector_count]
    sector.blocked_below = max(sector.blocked_below, i32(below))
    sector.permanent_below = max(sector.permanent_below, permanent_below)
  }

  // So the loop reached the sector of every bearing on the arc.
  prove every bearing: Angle {
    (sector_of(bearing) - sector_of(from)).floor_mod(sector_count)
      <= (from.floor_mod(sector_width) + (bearing - from).floor_mod(turn)) / sector_width
  }
}

spec fn is_under_arc(pose: Pose, from: Angle, to: Angle, below: Angle) -> Bool {
  length = if from <= to { to - from } else { (to - from).floor_mod(turn) }
  (pose.azimuth - from).floor_mod(turn) <= length and pose.elevation < below
}

// Notes that nothing is heard from a satellite that's in this direction.
pub fn note_dark(edit skyline: Skyline, satellite: Pose) {
  require satellite.elevation.abs() <= quarter_turn

  // It blocks the satellite's sector up to 3 degrees above it, where an earlier outage was dark
  // too.
  claim every pose: Pose {
    skyline.blocks(pose)
      == ((old skyline).blocks(pose)
        or (was_dark_before(old skyline, pose)
          and is_same_sector(pose, satellite)
          and pose.elevation < satellite.elevation + degrees(3)))
  }

  edit sector = skyline.sectors[sector_of(satellite.azimuth)]
  height = i32(satellite.elevation + headroom)
  sector.dark_below = max(sector.dark_below, height)
  sector.blocked_below = max(sector.blocked_below, min(height, sector.suspect_below))
}

pub fn end_outage(edit skyline: Skyline) {
  claim has_same_permanent_marks(skyline, old skyline)
  claim has_learned_nothing(skyline, old skyline)
  claim every at in 0..sector_count {
    skyline.sectors[at].blocked_below == (old skyline).sectors[at].blocked_below
  }

  for edit sector in skyline.sectors {
    sector.suspect_below = max(sector.suspect_below, sector.dark_below)
    sector.dark_below = open
  }
}

// Notes a lock in this direction. One from above a dark place says nothing about that place.
pub fn note_lock(edit skyline: Skyline, dish: Pose) {
  claim has_learned_nothing(skyline, old skyline)

  edit sector = skyline.sectors[sector_of(dish.azimuth)]
  if dish.elevation < sector.suspect_below { sector.suspect_below = open }
}

// Takes a reading from a blocked sector as evidence of whether it's still blocked.
pub fn recheck(edit skyline: Skyline, dish: Pose, is_strong: Bool) {
  proved require not blocks_permanently(skyline, dish)

  // The hundredth strong reading in a row reopens the sector, or just its top, apart from what's
  // permanent. Nothing else is changed.
  spec run = (old skyline).sectors[sector_of(dish.azimuth)].strong_ticks
  spec reopens = is_strong and run >= 99
  spec has_gone = is_far_below_top(old skyline, dish)
  claim skyline.sectors[sector_of(dish.azimuth)].strong_ticks
    == if is_strong and not reopens { run + 1 } else { 0 }
  claim every pose: Pose {
    skyline.blocks(pose)
      == ((old skyline).blocks(pose)
        and not (reopens
          and is_same_sector(pose, dish)
          and not blocks_permanently(old skyline, pose)
          and (has_gone or pose.elevation >= dish.elevation - degrees(3))))
  }

  claim has_learned_nothing(skyline, old skyline)
  claim has_same_permanent_marks(skyline, old skyline)

  edit sector = skyline.sectors[sector_of(dish.azimuth)]
  permanent_below = sector.permanent_below
  if not is_strong {
    sector.strong_ticks = 0
  } else if sector.strong_ticks < ticks_to_reopen - 1 {
    sector.strong_ticks += 1
  } else if sector.blocked_below > dish.elevation + max_height_error {
    sector = Sector { blocked_below: permanent_below, permanent_below }
  } else {
    top = i32(max(dish.elevation - headroom, open))
    sector = Sector {
      blocked_below: max(min(sector.blocked_below, top), permanent_below),
      permanent_below,
      dark_below: min(sector.dark_below, top),
      suspect_below: min(sector.suspect_below, top),
    }
  }
}

fn sector_of(bearing: Angle) -> Int {
  claim 0 <= result < sector_count
  claim (bearing - result * sector_width).floor_mod(turn) < sector_width

  bearing.floor_mod(turn) / sector_width
}

pub spec fn is_same_sector(a: Pose, b: Pose) -> Bool {
  (a.azimuth.floor_div(sector_width) - b.azimuth.floor_div(sector_width)) % sector_count == 0
}

// An earlier outage was dark in this sector, with the satellite above the pose or just below it.
pub spec fn was_dark_before(skyline: Skyline, pose: Pose) -> Bool {
  pose.elevation < skyline.sectors[sector_of(pose.azimuth)].suspect_below
}

pub spec fn is_far_below_top(skyline: Skyline, pose: Pose) -> Bool {
  skyline.height_at(pose.azimuth) is some(top) and top - pose.elevation > degrees(10)
}

pub spec fn has_same_permanent_marks(now: Skyline, before: Skyline) -> Bool {
  every at in 0..sector_count {
    now.sectors[at].permanent_below == before.sectors[at].permanent_below
  }
}

// No sector is blocked any higher than it was, or has been found dark any higher.
pub spec fn has_learned_nothing(now: Skyline, before: Skyline) -> Bool {
  every at in 0..sector_count {
    now.sectors[at].blocked_below <= before.sectors[at].blocked_below
      and now.sectors[at].dark_below <= before.sectors[at].dark_below
      and now.sectors[at].suspect_below
        <= max(before.sectors[at].suspect_below, before.sectors[at].dark_below)
  }
}
