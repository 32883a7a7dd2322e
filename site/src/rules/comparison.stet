// The gain from one configuration to another.
import ./evidence { Evidence, Mark, Spot }
import ./evidence_spec { beats_gaps }
import ./family { ConfigId }
import ./runs { Amount }
import ./scatter { gaps_between, scatter_of }
import ./verdict { Finding }

// What one run says that the gain is.
pub data Sample { spot: Spot, gain: Amount }

pub data Comparison { finding: Finding, samples: List<Sample> }

// Returns none if the two have never been run against each other, or against the same reference.
pub fn compare(evidence: Evidence, from: ConfigId, to: ConfigId) -> Comparison? {
  // Provisional runs play no part in a result that isn't provisional.
  claim if result is some(found) and not found.finding.is_provisional {
    found.samples == samples_in(evidence.corrected, from, to)
      and mean(found.samples.map(sample => sample.gain)) == found.finding.gain
  }

  // A real gain beats the season's scatter, each car's own, and that of the comparison's repeats.
  claim if result is some(found) and found.finding.verdict.is_real() {
    spec size = found.finding.gain.abs()
    evidence.scatter is some(overall)
      and size > overall
      and size > (evidence.own_scatter(from) else 0)
      and size > (evidence.own_scatter(to) else 0)
      and size > (spread(found.samples) else 0)
  }

  // So it beats each gap between either car and a twin.
  claim if result is some(found) and found.finding.verdict.is_real() {
    beats_gaps(found.finding.gain, from, evidence.twin_gaps)
      and beats_gaps(found.finding.gain, to, evidence.twin_gaps)
  }

  // However quiet the rest of the season was, it also beats the scatter of what it rests on. That's
  // the runs of both cars, each reference car that they ran against, and each of their sessions.
  claim if result is some(found) and found.finding.verdict.is_real() {
    spec size = found.finding.gain.abs()
    size > (spread(samples_in(evidence.corrected, to, from)) else 0)
      and every mark in evidence.corrected {
        if rests_on(mark, from, to, evidence.corrected) {
          size > (evidence.own_scatter(mark.reference) else 0)
            and size > (evidence.session_scatter(mark.spot.session) else 0)
        }
      }
  }

  // A result is provisional only if the corrected runs show nothing, and then all the runs count.
  spec settled = samples_in(evidence.corrected, from, to)
  spec all = samples_in(evidence.corrected + evidence.provisional, from, to)
  claim (result is none) == (settled.is_empty() and all.is_empty())
  claim if result is some(found) {
    found.finding.is_provisional == settled.is_empty()
      and found.samples == (if settled.is_empty() { all } else { settled })
      and mean(found.samples.map(sample => sample.gain)) == found.finding.gain
  }

  claim (result is some(found) and not found.finding.is_provisional)
    == can_be_compared(evidence.corrected, from, to)

  claim if result is some(found) {
    (found.finding.scatter is none) == (evidence.scatter is none)
  }

  // The scatter is the largest of all those, so a gain that beats them all is real.
  claim if result is some(found) {
    spec used = if settled.is_empty() {
      evidence.corrected + evidence.provisional
    } else {
      evidence.corrected
    }

    spec own = max(evidence.own_scatter(from) else 0, evidence.own_scatter(to) else 0)
    spec repeats = max(spread(found.samples) else 0, spread(samples_in(used, to, from)) else 0)
    spec references = reference_scatter(evidence, used, from, to)
    found.finding.scatter
      == evidence.scatter.map(overall => max(max(overall, own), max(repeats, references)))
  }

  if compare_by(evidence.corrected, evidence, from, to, false) is some(found) { return found }
  compare_by(evidence.corrected + evidence.provisional, evidence, from, to, true)
}

// The gain that these runs show, with no verdict.
pub fn gain_between(marks: [Mark], from: ConfigId, to: ConfigId) -> Amount? {
  claim (result is not none) == can_be_compared(marks, from, to)

  mean(samples_in(marks, from, to).map(sample => sample.gain))
}

fn compare_by(
  marks: [Mark],
  evidence: Evidence,
  from: ConfigId,
  to: ConfigId,
  is_provisional: Bool,
) -> Comparison? {
  samples = samples_in(marks, from, to)
  gain = try mean(samples.map(sample => sample.gain))

  own = max(evidence.own_scatter(from) else 0, evidence.own_scatter(to) else 0)

  // Through a third car, the samples have only the mean of `from`, which hides how its runs differ.
  repeats = max(spread(samples) else 0, spread(samples_in(marks, to, from)) else 0)
  references = reference_scatter(evidence, marks, from, to)
  scatter = evidence.scatter.map(overall => max(max(overall, own), max(repeats, references)))
  Comparison { finding: Finding(gain, scatter, is_provisional), samples }
}

// The largest scatter of a reference car that the comparison rests on, whether over the season or
// in one of the comparison's sessions.
fn reference_scatter(evidence: Evidence, marks: [Mark], from: ConfigId, to: ConfigId) -> Amount {
  claim every mark in marks {
    if rests_on(mark, from, to, marks) {
      result >= (evidence.own_scatter(mark.reference) else 0)
        and result >= (evidence.session_scatter(mark.spot.session) else 0)
    }
  }

  // No other car or session counts against it.
  claim result == 0 or any mark in marks {
    rests_on(mark, from, to, marks)
      and (evidence.own_scatter(mark.reference) == result
        or evidence.session_scatter(mark.spot.session) == result)
  }

  scatters = marks_behind(marks, from, to).map(mark => {
    max(
      evidence.own_scatter(mark.reference) else 0,
      evidence.session_scatter(mark.spot.session) else 0,
    )
  })

  scatters.max() else 0
}

fn marks_behind(marks: [Mark], from: ConfigId, to: ConfigId) -> List<Mark> {
  claim result == marks.filter(mark => rests_on(mark, from, to, marks))

  (from_links, to_links) = (links_of(from, marks), links_of(to, marks))
  marks.filter(mark => {
    (mark.config == from and to_links.has(mark.reference))
      or (mark.config == to and from_links.has(mark.reference))
  })
}

// The car itself, and each reference car that it has run against.
fn links_of(car: ConfigId, marks: [Mark]) -> Set<ConfigId> {
  claim every link: ConfigId {
    result.has(link)
      == (link == car or any mark in marks { mark.config == car and mark.reference == link })
  }

  var cars = Set.of([car])
  for mark in marks {
    if mark.config == car { cars.add(mark.reference) }
  }

  cars
}

fn spread(samples: [Sample]) -> Amount? {
  claim result == scatter_of(gaps_between(samples.map(sample => sample.gain)))

  scatter_of(gaps_between(samples.map(sample => sample.gain)))
}

// Whether the run set one car against the other, or set `to` against a reference that `from` has
// been set against too.
spec fn shows_gain(mark: Mark, from: ConfigId, to: ConfigId, marks: [Mark]) -> Bool {
  (mark.config == from and mark.reference == to)
    or (mark.config == to and mark.reference == from)
    or (mark.config == to
      and any other in marks { other.config == from and other.reference == mark.reference })
}

pub spec fn can_be_compared(marks: [Mark], from: ConfigId, to: ConfigId) -> Bool {
  any mark in marks { shows_gain(mark, from, to, marks) }
}

// Whether this run's reading goes into the gain between the two cars.
spec fn rests_on(mark: Mark, from: ConfigId, to: ConfigId, marks: [Mark]) -> Bool {
  shows_gain(mark, from, to, marks) or shows_gain(mark, to, from, marks)
}

spec fn is_gain_shown(
  gain: Amount,
  mark: Mark,
  from: ConfigId,
  to: ConfigId,
  marks: [Mark],
) -> Bool {
  if mark.config == from and mark.reference == to { return gain.units == -mark.gain.units }
  if mark.config != to { return false }
  if mark.reference == from { return gain == mark.gain }
  alike =
    marks.filter(other => other.config == from).filter(other => other.reference == mark.reference)
  is_mean(mark.gain.units - gain.units, alike.map(other => other.gain))
}

// Whether this many hundredths is the mean of the amounts, to the nearest one.
pub spec fn is_mean(hundredths: Int, amounts: [Amount]) -> Bool {
  amounts.size > 0
    and 2 * (hundredths * amounts.size - amounts.sum(amount => amount.units)).abs() <= amounts.size
}

fn samples_in(marks: [Mark], from: ConfigId, to: ConfigId) -> List<Sample> {
  claim every sample in result {
    any mark in marks { mark.spot == sample.spot }
  }

  // There's a sample for each run that shows the gain, and it has the gain that the run shows.
  claim result.map(sample => sample.spot)
    == marks.filter(mark => shows_gain(mark, from, to, marks)).map(mark => mark.spot)
  claim every sample in result {
    any mark in marks {
      mark.spot == sample.spot and is_gain_shown(sample.gain, mark, from, to, marks)
    }
  }

  from_marks = marks.filter(mark => mark.config == from)
  var samples = List<Sample>()
  for at, mark in marks {
    invariant samples.map(sample => sample.spot)
      == marks[..at].filter(done => shows_gain(done, from, to, marks)).map(done => done.spot)

    gain = gain_shown_by(mark, from, to, from_marks) else continue
    samples.push(Sample { spot: mark.spot, gain })
  }

  samples
}

fn gain_shown_by(mark: Mark, from: ConfigId, to: ConfigId, from_marks: [Mark]) -> Amount? {
  if mark.config == from and mark.reference == to { return -mark.gain }
  if mark.config != to { return none }
  if mark.reference == from { return mark.gain }

  // Neither car was the reference, so they're compared through it.
  alike = from_marks.filter(other => other.reference == mark.reference)
  mark.gain - try mean(alike.map(other => other.gain))
}

fn mean(amounts: [Amount]) -> Amount? {
  claim (result is none) == amounts.is_empty()
  claim if result is some(average) { is_mean(average.units, amounts) }

  if amounts.is_empty() { none } else { amounts.sum().div(amounts.size, :half_even) }
}
