// When a difference may be called real.
import ./runs { Amount }

pub table Verdict | label: Str {
  gain            | "Real gain"
  loss            | "Real loss"
  noise           | "Within scatter"
  unrepeated      | "Scatter unknown"
  provisional     | "Provisional"
}

pub fn Verdict.is_real(self) -> Bool { self is :gain | :loss }

// A difference, with what can honestly be said about it. Every verdict on the page is read from one
// of these, and only this module can make one.
pub type Finding {
  pub readonly gain: Amount,
  pub readonly scatter: Amount?,
  pub readonly is_provisional: Bool,
  pub readonly verdict: Verdict,
}
  claim (@verdict == :provisional) == @is_provisional
  claim if @verdict.is_real() {
    @scatter is some(scatter) and @gain.units.abs() > scatter.units
  }
  claim if @verdict == :gain { @gain > 0 }
  claim if @verdict == :loss { @gain < 0 }
  claim (@verdict == :unrepeated) == (not @is_provisional and @scatter is none)
  claim if @verdict == :noise {
    @scatter is some(scatter) and @gain.units.abs() <= max(scatter.units, 0)
  }

pub fn Finding.new(gain: Amount, scatter: Amount?, is_provisional: Bool) -> Finding {
  claim result.gain == gain
    and result.scatter == scatter
    and result.is_provisional == is_provisional
  claim if not is_provisional and scatter is some(limit) and gain.abs() > limit and limit >= 0 {
    result.verdict.is_real()
  }

  Finding { gain, scatter, is_provisional, verdict: judge(gain, scatter, is_provisional) }
}

fn judge(gain: Amount, scatter: Amount?, is_provisional: Bool) -> Verdict {
  if is_provisional { return :provisional }
  limit = scatter else return :unrepeated
  if gain == 0 or gain.abs() <= limit { :noise } else if gain > 0 { :gain } else { :loss }
}

// The same finding, seen from the other car.
pub fn Finding.reversed(self) -> Finding { Finding(-@gain, @scatter, @is_provisional) }

test "a gain has to beat the scatter, and a tie doesn't" {
  expect Finding(0.31, 0.30, false).verdict == :gain
  expect Finding(0.30, 0.30, false).verdict == :noise
  expect Finding(-0.30, 0.30, false).verdict == :noise
  expect Finding(-0.31, 0.30, false).verdict == :loss
}

test "no gain is large enough to be real without repeats or references" {
  expect Finding(99, none, false).verdict == :unrepeated
  expect Finding(99, 0.30, true).verdict == :provisional
}
