// How far a joint opens when its cuts are off.
//
// Both boards are taken to be off by the same amount, held at their proper angles and pushed
// together until they touch. The gap is then the widest opening between their sawn surfaces, in the
// board's unit.
import vectors { Vec3, vec3 }
import extra/dual { Dual, Elementary }
import extra/space { Quat }
import ./board { Board }
import ./joint { Cut }

// How much the gap widens for each tenth of a degree that a dial is off.
pub data Sensitivity { miter: F64, bevel: F64 }

fn blade_normal<T: Elementary>(miter: T, bevel: T) -> Vec3<T> {
  Quat.from_euler(:zyx, miter, bevel, 0.0).rotate(vec3<T>(1.0, 0.0, 0.0))
}

// Returns how far a cut runs along the board for each unit of its width, and of its thickness.
fn runs<T: Elementary>(miter: T, bevel: T) -> (T, T) {
  normal = blade_normal(miter, bevel)
  (-normal.y / normal.x, -normal.z / normal.x)
}

// Returns the gap when the two runs of `cut` are off by these amounts. The sawn surface is flat, so
// it touches at one corner and is farthest off at the opposite one.
fn opening(stock: Board, cut: Cut, width_error: F64, thickness_error: F64) -> F64 {
  along_board = F64(stock.width) * width_error.abs() + F64(stock.thickness) * thickness_error.abs()
  across_joint = along_board * blade_normal(cut.miter, cut.bevel).x
  2.0 * across_joint
}

// The gap itself has a kink at the true cut, since it opens whichever way a dial is off. So this
// differentiates the runs, which are smooth.
pub fn sensitivity(stock: Board, cut: Cut) -> Sensitivity {
  [miter, bevel] = Dual.variables([cut.miter, cut.bevel])
  (width_run, thickness_run) = runs(miter, bevel)
  tenth = 0.1.to_radians()
  Sensitivity {
    miter: opening(stock, cut, width_run.d[0], thickness_run.d[0]) * tenth,
    bevel: opening(stock, cut, width_run.d[1], thickness_run.d[1]) * tenth,
  }
}
