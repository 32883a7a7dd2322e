// The answer to the season's question, with the three totals that it rests on.
import ../rules/family { baseline }
import ../rules/ledger { Answer, Check, Ledger, booked_in, promised_in }
import ../rules/promises { Step }
import ../state
import ./figures { Scatter, Span, Track, scale_for, signed }

table headline(answer: Answer) -> Str {
  :nothing_adopted => "Nothing has been adopted yet."
  :unchecked       => "The whole car hasn't been checked."
  :too_early       => "It's too early to say."
  :falls_short     => "The gains don't add up."
  :no_real_gain    => "The whole car shows no real gain."
  :adds_up         => "The gains add up."
  :exceeds         => "The car beats the sum of its parts."
}

fn explanation(ledger: Ledger, baseline_name: Str, unit: Str) -> Text {
  check = ledger.check else {
    if ledger.steps.is_empty() {
      return "Log some runs, and then adopt a configuration in the family tree."
    }

    return "Run today's car and {baseline_name} in one session, to see whether these gains are really there."
  }

  gap = "{check.surplus.gain.abs()} {unit}"
  limit = check.surplus.scatter else 0
  match check.surplus.verdict {
    :provisional => what_to_settle(ledger.steps[..check.depth])
    :unrepeated => "Nothing has been repeated, so there's no scatter to judge by."
    :loss => "{gap} of what the parts promised is missing from the whole car. Scatter could explain only {limit}."
    :gain =>
      "The whole car has {gap} more than its parts promised. Scatter could explain only {limit}."
    :noise =>
      "The whole car is {gap} from what its parts promised, and scatter could explain {limit}."
  }
}

fn what_to_settle(steps: [Step]) -> Text {
  step_to_measure(steps) else "The check of the whole car needs a reference run on both sides."
}

fn step_to_measure(steps: [Step]) -> Text? {
  step = try steps.first_where(it => not it.is_booked())
  "{state.name_of(step.config)} still has to be measured against its parent, between two reference runs."
}

fn what_it_waits_for(check: Check, steps: [Step]) -> Text {
  name = state.name_of(check.config)
  opening = if check.whole_car.finding.is_provisional {
    "The check of {name} needs a reference run on both sides."
  } else {
    "The check of {name} isn't settled."
  }

  if step_to_measure(steps[..check.depth]) is some(need) { "{opening} {need}" } else { opening }
}

pub view SeasonAnswer(ledger: Ledger) {
  depth = ledger.check?.depth else ledger.steps.size
  later = ledger.steps[depth..]

  <div class="answer">
    <p class="question">"Do the wind tunnel's small gains add up on the whole car?"</p>
    <h1>{headline(ledger.answer())}</h1>
    <p class="explanation">{explanation(ledger, state.name_of(baseline), state.unit)}</p>
    if not ledger.steps.is_empty() { <Totals ledger={ledger} depth={depth}/> }
    if not later.is_empty() {
      <p class="later">
        "This covers the car up to {state.name_of(ledger.steps[depth - 1].config)}. "
        "Not yet checked: {later.size.with_noun("later step")}, booked at {signed(booked_in(later))}."
      </p>
    }
    if ledger.passed_over is some(check) {
      <p class="waiting">{what_it_waits_for(check, ledger.steps)}</p>
    }
  </div>
}

view Totals(ledger: Ledger, depth: Size) {
  (promised, booked) = (promised_in(ledger.steps[..depth]), booked_in(ledger.steps[..depth]))
  measured = ledger.check?.whole_car.finding
  (gain, scatter) = (measured?.gain else 0, measured?.scatter else 0)
  scale = scale_for([promised, booked, gain - scatter, gain + scatter])

  <dl class="totals">
    <div>
      <dt>"Promised by the parts"</dt>
      <dd class="figure">{signed(promised)}</dd>
      <dd>
        <Track scale={scale}><Span class="outline" scale={scale} from={0} to={promised}/></Track>
      </dd>
    </div>
    <div>
      <dt>"Booked step by step"</dt>
      <dd class="figure">{signed(booked)}</dd>
      <dd><Track scale={scale}><Span class="solid" scale={scale} from={0} to={booked}/></Track></dd>
    </div>
    <div data-verdict={measured?.verdict else :noise}>
      <dt>
        "Measured on the whole car"
        if measured is some(found) and not found.verdict.is_real() {
          " ({found.verdict.label.lower_ascii()})"
        }
      </dt>
      <dd class="figure">
        if measured is none { "Not yet" } else { {signed(gain)} <Scatter finding={measured}/> }
      </dd>
      <dd>
        <Track scale={scale}>
          if ledger.answer() == :falls_short {
            <Span class="lost" scale={scale} from={gain} to={promised}/>
          }
          if measured is some(found) {
            <Span class="solid" data-verdict={found.verdict} scale={scale} from={0} to={gain}/>
            <Span class="whisker" scale={scale} from={gain - scatter} to={gain + scatter}/>
          }
        </Track>
      </dd>
    </div>
  </dl>
}
