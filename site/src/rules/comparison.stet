// The gain from one configuration to another.
import ./evidence { Evidence, Mark, Spot }
import ./family { ConfigId }
import ./runs { Amount }
import ./scatter { gaps_between, scatter_of }
import ./verdict { Finding }

// What one run says that the gain is.
pub data Sample { spot: Spot, gain: Amount }

pub data Comparison { finding: Finding, samples: List<Sample> }

// Returns none if the two have never been run against each other, or against the same reference.
pub fn compare(evidence: Evidence, from: ConfigId, to: ConfigId) -> Comparison? {
  // Provisional runs play no part in a result that isn't provisional.
  claim if result is some(found) and not found.finding.is_provisional {
    found.samples == samples_in(evidence.corrected, from, to)
      and mean(found.samples.map(sample => sample.gain)) == found.finding.gain
  }

  // A real gain beats the season's scatter, each car's own, and that of the comparison's repeats.
  claim if result is some(found) and found.finding.verdict.is_real() {
    spec size = found.finding.gain.abs()
    evidence.scatter is some(overall)
      and size > overall
      and size > (evidence.own_scatter(from) else 0)
      and size > (evidence.own_scatter(to) else 0)
      and size > (spread(found.samples) else 0)
  }

  var samples = samples_in(evidence.corrected, from, to)
  is_provisional = samples.is_empty()
  if is_provisional {
    samples = samples_in(evidence.corrected + evidence.provisional, from, to)
  }

  gain = try mean(samples.map(sample => sample.gain))

  own = max(evidence.own_scatter(from) else 0, evidence.own_scatter(to) else 0)
  scatter = evidence.scatter.map(overall => max(overall, max(own, spread(samples) else 0)))
  Comparison { finding: Finding(gain, scatter, is_provisional), samples }
}

fn spread(samples: [Sample]) -> Amount? {
  scatter_of(gaps_between(samples.map(sample => sample.gain)))
}

fn samples_in(marks: [Mark], from: ConfigId, to: ConfigId) -> List<Sample> {
  claim every sample in result {
    any mark in marks { mark.spot == sample.spot }
  }

  from_marks = marks.filter(mark => mark.config == from)
  marks.filter_map(mark => {
    gain = try gain_shown_by(mark, from, to, from_marks)
    Sample { spot: mark.spot, gain }
  })
}

fn gain_shown_by(mark: Mark, from: ConfigId, to: ConfigId, from_marks: [Mark]) -> Amount? {
  if mark.config == from and mark.reference == to { return -mark.gain }
  if mark.config != to { return none }
  if mark.reference == from { return mark.gain }

  // Neither car was the reference, so they're compared through it.
  alike = from_marks.filter(other => other.reference == mark.reference)
  mark.gain - try mean(alike.map(other => other.gain))
}

fn mean(amounts: [Amount]) -> Amount? {
  if amounts.is_empty() { none } else { amounts.sum().div(amounts.size, :half_even) }
}
