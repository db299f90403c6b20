// Decides which cable lies on top where two cross.
import ./lab { Cable, Lab }

// A cable has a strand, whole or broken, for each network that either of its ports allows.
fn strand_count(lab: Lab, cable: Cable) -> Int {
  lab.ports[cable.from].allowed.union(lab.ports[cable.to].allowed).size
}

// Returns the cables in the order in which they're painted.
pub fn bottom_to_top(lab: Lab) -> List<Cable> {
  proved require lab.has_sound_cabling()
  claim is_permutation(result, lab.cables)

  // No strand is covered by an empty cable, or by one with more strands.
  claim every at, lower in result {
    every upper in result[at + 1..] {
      strand_count(lab, lower) == 0 or 0 < strand_count(lab, upper) <= strand_count(lab, lower)
    }
  }

  // In a tie, the cable that was declared later is on top.
  claim keeps_ties(result, lab.cables, (a, b) => strand_count(lab, a) < strand_count(lab, b))

  // The empty cables go first, and then the others from the widest to the thinnest.
  lab.cables.sorted_by(cable => {
    count = strand_count(lab, cable)
    (count > 0, -count)
  })
}
