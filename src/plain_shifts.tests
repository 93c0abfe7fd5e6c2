// The slow model of a raise or a lowering, which tries each in turn.
import ./plain { Slab }

// Tries every tenth, as far as the generated heights go.
pub fn plain_shift(object: Slab, too_near: [(Slab, F64)], gap: F64) -> Int? {
  for size in 1..2000 {
    for tenths in [size, -size] {
      if plain_shift_works(object, too_near, gap, tenths) { return tenths }
    }
  }

  none
}

// Tries that shift rounded to the nearest millimetre, then rounded up, and then every millimetre.
pub fn plain_whole_shift(object: Slab, too_near: [(Slab, F64)], gap: F64) -> Int? {
  fine = try plain_shift(object, too_near, gap)
  var tries: List<Int> = [(fine + 5 * fine.sign()) / 10, (fine + 9 * fine.sign()) / 10]
  for mm in 1..=200 { tries.extend([mm, -mm]) }
  tries.map(mm => mm * 10).first_where(tenths => plain_shift_works(object, too_near, gap, tenths))
}

// Each tier comes with its highest rails.
fn plain_shift_works(object: Slab, too_near: [(Slab, F64)], gap: F64, tenths: Int) -> Bool {
  barred = too_near.filter(((slab, _)) => not plain.pass(slab, object, gap))
  rails = barred.map(((_, highest)) => highest).max() else return false
  by = F64(tenths) / 10.0
  shifted = Slab { low: object.low + by, high: object.high + by }
  counts = if tenths > 0 {
    object.low > rails and shifted.low <= 5000.0
  } else {
    shifted.high > rails
  }

  counts and too_near.all(((slab, _)) => plain.pass(slab, shifted, gap))
}
