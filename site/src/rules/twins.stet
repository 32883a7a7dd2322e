// Twins are configurations with exactly the same parts. They're the same car, so a difference
// between them is scatter.
import ./comparison { gain_between }
import ./evidence { Mark }
import ./evidence_spec { are_all_twin_gaps }
import ./family { ConfigId, Family }
import ./runs { Amount }

// The size of the later-added twin's gain over the earlier.
pub data TwinGap { earlier: ConfigId, later: ConfigId, size: Amount }

// There's a gap for each pair of twins that the marks let be compared.
pub fn find_twin_gaps(family: Family, marks: [Mark]) -> List<TwinGap> {
  claim are_all_twin_gaps(result, family, marks)

  var gaps = List<TwinGap>()
  for later, config in family.configs {
    for earlier, other in family.configs {
      if earlier >= later or not other.parts.same_as(config.parts) { continue }
      gain = gain_between(marks, earlier, later) else continue
      gaps.push(TwinGap { earlier, later, size: gain.abs() })
    }
  }

  gaps
}
