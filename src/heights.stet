// Heights. They're whole numbers, so that 14.4 is exactly 2 under 16.4, which in floats it isn't.

// In billionths of a millimetre.
pub type Height = Int

pub const per_mm = 1_000_000_000

// A layout file can't give a height that's farther from zero than this.
pub const max_height = 5000 * per_mm

pub fn of_mm(mm: F64) -> Height {
  (mm * F64(per_mm)).round().to_int() else panic("heights and gaps are a few metres at most")
}

// An object's underside and top, or the lowest and highest that a route's rails may be.
pub data Heights { low: Height, high: Height } where -max_height <= low <= high <= max_height

pub const baseboard = Heights { low: 0, high: 0 }

// All the heights that something may take up. With no `high`, it goes up without limit.
pub data Extent { low: Height, high: Height? }

pub fn Heights.extent(self) -> Extent { Extent { low: @low, high: @high } }

pub spec fn Extent.has(self, height: Int) -> Bool {
  @low <= height and not (@high is some(top) and top < height)
}

pub spec fn is_enough(space: Int, gap: Height) -> Bool { space >= gap and space > 0 }

// True if one is over the other, with at least the gap between them, and more than nothing.
pub fn Extent.passes(self, other: Extent, gap: Height) -> Bool {
  claim result
    == (@high is some(top) and is_enough(other.low - top, gap)
      or other.high is some(other_top) and is_enough(@low - other_top, gap))

  // No part of one is level with any part of the other, or within the gap of that.
  claim every here: Int {
    every there: Int {
      if result and @has(here) and other.has(there) {
        here != there and (here - there).abs() >= gap
      }
    }
  }

  @is_under(other, gap) or other.is_under(self, gap)
}

fn Extent.is_under(self, other: Extent, gap: Height) -> Bool {
  @high is some(top) and other.low - top >= least_space(gap)
}

// Even with no gap, two things mustn't touch.
pub fn least_space(gap: Height) -> Height { max(gap, 1) }
