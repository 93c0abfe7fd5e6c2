// Heights. They're whole numbers, so that 14.4 is exactly 2 under 16.4, which in floats it isn't.

// In billionths of a millimetre.
pub type Height = Int

const per_mm = 1_000_000_000

pub fn of_mm(mm: F64) -> Height {
  (mm * F64(per_mm)).round().to_int() else panic("heights and gaps are a few metres at most")
}

// An object's underside and top, or the lowest and highest that a route's rails may be.
pub data Heights { low: Height, high: Height }

pub const baseboard = Heights { low: 0, high: 0 }
