// What the suggestions are given in: tenths of a millimetre, or whole ones for a steel rule.
//
// `places` is how many decimal places an amount has, and `in_tenths` is the smallest amount.
pub table Precision | places: Int | in_tenths: Int {
  tenths            | 1           | 1
  whole             | 0           | 10
}

pub fn Precision.in_mm(self) -> F64 { F64(@in_tenths) / 10.0 }
