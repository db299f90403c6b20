// Takes a lab as far as its first order of strands, for the tests of other modules.
import ./harness { Harness }
import ./lab { Lab }
import ./placement { Placement, place }
import ./walls { Walls, arrange }

// The harness starts with the strands in the order in which their networks were declared.
pub data Setup { lab: Lab, placement: Placement, walls: Walls, harness: Harness }

pub fn Setup.new(take lab: Lab) -> Setup {
  placement = place(lab)
  walls = arrange(lab, placement)
  Setup { harness: Harness(lab, walls), lab, placement, walls }
}
