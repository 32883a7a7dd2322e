// What parts gained apart, against what they gained together.
import ../rules/family
import ../place
import ../rules/combinations { Combination, Outcome }
import ../rules/verdict { Verdict }
import ../state
import ./figures { Scatter, Span, Track, scale_for, signed }

table tone_of(outcome: Outcome) -> Verdict {
  :vanished  => :loss
  :better    => :gain
  :adds_up   => :noise
  :unsettled => :provisional
}

fn summary_of(combination: Combination) -> Text {
  surplus = combination.surplus()
  gap = "{surplus.gain.abs()} {state.unit}"
  limit = surplus.scatter else 0
  match combination.outcome() {
    :vanished => "{gap} went missing, and scatter could explain only {limit}."
    :better => "It gave {gap} more than promised, and scatter could explain only {limit}."
    :adds_up => "It's {gap} from its promise, and scatter could explain {limit}."
    :unsettled if surplus.is_provisional => "It hasn't been measured between two reference runs."
    :unsettled => "Nothing has been repeated, so there's no scatter to judge by."
  }
}

pub view CombinationsScreen() {
  found = state.analysis.combinations

  <hgroup>
    <h1>"Combinations"</h1>
    <p>
      "Two parts can work the same air, so that their gains overlap. Here is every change that was tried both by itself and in other company."
    </p>
  </hgroup>
  if found.is_empty() {
    <div class="empty">
      <h2>"Nothing has been combined yet"</h2>
      <p>
        "Measure two parts separately, and then add a configuration that borrows both changes. Or try one part again on a later car."
      </p>
    </div>
  }
  <div class="combinations">
    for combination in found { <CombinationCard combination={combination}/> }
  </div>
}

view CombinationCard(combination: Combination) {
  outcome = combination.outcome()
  name = state.name_of(combination.config)

  <article class="card stack combination" aria-label={name}>
    <div class="row">
      <h2><a href={place.of_config(combination.config)}>{name}</a></h2>
      if state.season.family.lineage(state.season.current).has(combination.config) {
        <span class="badge">"Adopted"</span>
      }
      <strong class="outcome end" data-verdict={tone_of(outcome)}>{outcome.label}</strong>
    </div>
    <Bars combination={combination}/>
    <p class="summary">{summary_of(combination)}</p>
  </article>
}

// The members are stacked end to end, so that the eye can compare their reach with the last bar's.
view Bars(combination: Combination) {
  (members, delivered) = (combination.members, combination.delivered)
  ends =
    List.filled_by(members.size + 1, count => members[..count].sum(member => member.finding.gain))
  scale = scale_for(ends + [delivered.gain])

  <dl class="bars">
    for i, member in members key member.config {
      <div>
        <dt><a href={place.of_config(member.config)}>{state.name_of(member.config)}</a>" alone"</dt>
        <dd>
          <Track scale={scale}>
            <Span class="outline" scale={scale} from={ends[i]} to={ends[i + 1]}/>
          </Track>
        </dd>
        <dd class="figure">{signed(member.finding.gain)}</dd>
      </div>
    }
    <div class="together">
      <dt>{company_of(combination)}</dt>
      <dd>
        <Track scale={scale}>
          if combination.outcome() == :vanished {
            <Span class="lost" scale={scale} from={delivered.gain} to={ends[members.size]}/>
          }
          <Span
            class="solid"
            data-verdict={delivered.verdict}
            scale={scale}
            from={0}
            to={delivered.gain}
          />
        </Track>
      </dd>
      <dd class="figure" data-verdict={delivered.verdict}>{signed(delivered.gain)}</dd>
    </div>
  </dl>
}

fn company_of(combination: Combination) -> Text {
  parent = state.name_of(state.season.family.entry(combination.config).parent else family.baseline)
  if combination.is_undoing { return "Still worth, on {parent}" }
  if combination.members.size > 1 { "Together" } else { "On {parent}" }
}
