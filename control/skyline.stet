// The bearings that the ship's own funnel, masts and cargo block. These all stand on the deck, so
// each sector of bearing just has a height, below which it's blocked.
import ./aim { Pose }
import ./angle { Angle, turn }

pub const sector_count = 256
pub const sector_width = turn / sector_count

// No elevation is below this.
const open = i32.min_value()

// A sector reopens after this many strong readings in it, with no weak one between them.
const ticks_to_reopen = 100

data Sector { blocked_below: i32 = open, strong_ticks: u8 = 0 }

pub type Skyline { sectors: [Sector; sector_count] = [Sector {}; sector_count] }

pub fn Skyline.new() -> Skyline { Skyline {} }

pub fn Skyline.blocks(self, pose: Pose) -> Bool {
  claim result == (@height_at(pose.azimuth) is some(height) and pose.elevation < height)

  pose.elevation < @sectors[sector_of(pose.azimuth)].blocked_below
}

// The elevation below which a bearing is blocked, or none if it's open.
pub fn Skyline.height_at(self, bearing: Angle) -> Angle? {
  height = @sectors[sector_of(bearing)].blocked_below
  if height == open { none } else { Int(height) }
}

// Marks every sector that the arc touches, going clockwise from one bearing to the other.
pub fn Skyline.block(edit self, from: Angle, to: Angle, below: Angle) {
  arc = (to - from).floor_mod(turn)
  last = (from.floor_mod(sector_width) + arc) / sector_width
  for step in 0..=last {
    edit sector = @sectors[(sector_of(from) + step) % sector_count]
    sector.blocked_below = max(sector.blocked_below, i32(below))
  }
}

// Takes a reading from a blocked sector as evidence of whether it's still blocked.
pub fn recheck(edit skyline: Skyline, dish: Pose, is_strong: Bool) {
  edit sector = skyline.sectors[sector_of(dish.azimuth)]
  if not is_strong {
    sector.strong_ticks = 0
  } else if sector.strong_ticks < ticks_to_reopen - 1 {
    sector.strong_ticks += 1
  } else {
    sector = Sector {}
  }
}

fn sector_of(bearing: Angle) -> Int { bearing.floor_mod(turn) / sector_width }
