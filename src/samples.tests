// The boards, saws and plans that tests share.
import ./board { Board }
import ./ending { Ending }
import ./saw { Saw, Travel }

pub const plank = Board { width: 100, thickness: 19, unit: :millimeters }

pub const single_bevel = Saw {
  miter: Travel { left: 50, right: 50 },
  bevel: Travel { left: 45, right: 0 },
}

// A generated saw seldom bevels as far each way, which gives a cut that's out of reach a choice.
pub fn with_even_bevel(tool: Saw) -> Saw {
  Saw { ..tool, bevel: Travel { left: tool.bevel.left, right: tool.bevel.left } }
}

// The walls are named w0, w1 and so on, and are long enough for the plank at any corner.
pub fn plan_with(endings: [Ending]) -> Text {
  var plan = ""
  for at, ending in endings {
    plan.add(match ending {
      :inside(degrees) => "w{at} 3000mm inside {degrees}\n"
      :outside(degrees) => "w{at} 3000mm outside {degrees}\n"
      :butt => "w{at} 3000mm butt\n"
    })
  }

  plan
}
