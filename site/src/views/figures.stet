// How amounts and verdicts are written.
import ../rules/runs { Amount }
import ../rules/verdict { Finding }

pub fn signed(amount: Amount) -> Text {
  if amount > 0 { "+{amount}" } else if amount < 0 { "−{-amount}" } else { "{amount}" }
}

pub fn to_float(amount: Amount) -> F64 { F64(amount.units) / 100.0 }

// A gain in the color of its verdict, or a dash if there's none.
pub view Gain(finding: Finding?) {
  <span class="figure" data-verdict={finding?.verdict else :noise}>
    if finding is some(found) { {signed(found.gain)} } else { "–" }
  </span>
}

pub view Scatter(finding: Finding?) {
  if finding?.scatter is some(scatter) { <span class="scatter">" ± {scatter}"</span> }
}

pub view VerdictBadge(finding: Finding?) {
  <span class="verdict" data-verdict={finding?.verdict else :noise}>
    {finding?.verdict.label else "Not measured"}
  </span>
}

// Maps amounts onto a line that's 100 long.
pub data Scale { low: F64, high: F64 }

// The scale that just covers these amounts and zero.
pub fn scale_for(amounts: [Amount]) -> Scale {
  low = min(amounts.min() else 0, 0)
  high = max(amounts.max() else 0, 0)
  Scale { low: to_float(low), high: if low == high { 1.0 } else { to_float(high) } }
}

pub fn Scale.at(self, amount: Amount) -> F64 { (to_float(amount) - @low) * 100.0 / (@high - @low) }

// The stretch of a track from one amount to another. Its class says how it looks.
pub view Span(scale: Scale, from: Amount, to: Amount, ...span) {
  left = scale.at(min(from, to))
  width = scale.at(max(from, to)) - left
  <span
    style.left="{(left * 10.0).round() / 10.0}%"
    style.width="{(width * 10.0).round() / 10.0}%"
    ...
  ></span>
}

// A box for spans, with a line at zero.
pub view Track(scale: Scale, children: view()) {
  <span class="track" aria-hidden="true">
    children()
    <Span class="zero" scale={scale} from={0} to={0}/>
  </span>
}
