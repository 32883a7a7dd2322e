// How far apart two runs of the same car usually land, and how that builds up in a sum.
import ./runs { Amount }
import ./verdict { Finding }

// The difference between each amount and the next.
pub fn gaps_between(amounts: [Amount]) -> List<Amount> {
  claim result.size == max(amounts.size - 1, 0)
  claim every i, gap in result { gap.units == amounts[i + 1].units - amounts[i].units }

  List.filled_by(max(amounts.size - 1, 0), i => amounts[i + 1] - amounts[i])
}

// Whether `root` is the square root of `total / count` hundredths, rounded up by less than one.
pub spec fn is_root_mean(root: Amount, total: Int, count: Int) -> Bool {
  root >= 0
    and root.units * root.units * count >= total
    and (root == 0 or (root.units - 1) * (root.units - 1) * count < total)
}

// The root mean square of the gaps. It's rounded up, so that rounding can't make a gain real.
pub fn scatter_of(gaps: [Amount]) -> Amount? {
  claim (result is none) == gaps.is_empty()
  claim if result is some(scatter) {
    is_root_mean(scatter, gaps.sum(gap => gap.units * gap.units), gaps.size)
  }

  if gaps.is_empty() { return none }
  root_up(gaps.sum(square), gaps.size)
}

fn square(amount: Amount) -> i128 { i128(amount.units) * amount.units }

// The least amount whose square, taken `count` times, reaches `total`.
fn root_up(total: i128, count: Size) -> Amount {
  require count > 0
  claim result >= 0 and result.units * result.units * count >= total
  claim result == 0 or (result.units - 1) * (result.units - 1) * count < total

  var high: i128 = 1
  while high * high * count < total { high *= 2 }
  var low: i128 = 0
  while low < high {
    // `high` is always large enough.
    invariant 0 <= low <= high and high * high * count >= total

    // Nothing below `low` is.
    invariant low == 0 or (low - 1) * (low - 1) * count < total

    middle = (low + high) / 2
    if middle * middle * count >= total { high = middle } else { low = middle + 1 }
  }

  Amount.units(Int(high))
}

pub spec fn squared_scatter(finding: Finding?) -> Int {
  if finding?.scatter is some(scatter) { scatter.units * scatter.units } else { 0 }
}

// Adds findings up. Their errors are taken to be independent, so the scatters add as squares.
pub fn total_of(findings: [Finding]) -> Finding {
  claim result.gain == findings.sum(finding => finding.gain)
  claim result.is_provisional == findings.any(finding => finding.is_provisional)
  claim (result.scatter is none) == findings.any(finding => finding.scatter is none)
  claim every finding in findings {
    if result.scatter is some(whole) { finding.scatter is some(part) and whole >= part }
  }

  // The scatter is the root of the sum of their squares, rounded up.
  claim if result.scatter is some(whole) {
    is_root_mean(whole, findings.sum(finding => squared_scatter(finding)), 1)
  }

  is_known = findings.all(finding => finding.scatter is not none)
  scatter = if is_known {
    root_up(findings.sum(finding => square(finding.scatter else 0)), 1)
  } else {
    none
  }

  Finding(
    findings.sum(finding => finding.gain),
    scatter,
    findings.any(finding => finding.is_provisional),
  )
}

test "scatter is the root mean square of the gaps, rounded up" {
  expect gaps_between([1, 1.3, 0.9]) == [0.3, -0.4]
  expect scatter_of([0.3, -0.4]) == 0.36
  expect scatter_of([-0.3]) == 0.3
  expect scatter_of([0, 0]) == 0
  expect scatter_of([]) is none
}

test "a total is as doubtful as its parts" {
  expect total_of([Finding(1, 0.3, false), Finding(-0.5, 0.4, false)]) == Finding(0.5, 0.5, false)
  expect total_of([Finding(1, 0.3, false), Finding(1, 0.4, true)]).verdict == :provisional
  expect total_of([Finding(1, 0.3, false), Finding(1, none, false)]).verdict == :unrepeated
}
