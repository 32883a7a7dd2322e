// All that's known about one configuration.
import ../place
import ../rules/comparison { Comparison, compare }
import ../rules/evidence { gather }
import ../rules/family { Config, ConfigId }
import ../rules/lens { Lens, Measure }
import ../rules/parts { Change }
import ../state
import ./config_actions { ConfigActions }
import ./figures { Gain, Scatter, VerdictBadge, signed }
import ./parts_views { PartsList }

pub view ConfigPanel(config: Config) {
  entry = config.entry

  <article class="card stack panel" aria-label={entry.name}>
    <hgroup>
      <h2>
        {entry.name}
        if entry.id == state.season.current {
          " " <span class="badge primary">"Today's car"</span>
        } else if state.season.family.lineage(state.season.current).has(entry.id) {
          " " <span class="badge">"Adopted"</span>
        }
      </h2>
      <p>
        if entry.parent is some(parent) {
          "Built on "
          <a href={place.of_config(parent)}>{state.name_of(parent)}</a>
          " · {entry.area.label}"
        } else {
          "The car that the season began with"
        }
      </p>
    </hgroup>
    <ConfigActions entry={entry}/>
    if entry.parent is some(parent) {
      <Gains from={parent} to={entry.id}/>
      <Samples trial={state.analysis.trials.by_config.get(entry.id)} parent={parent}/>
    }
    <h3>"Parts list"</h3>
    <PartsList
      parts={config.parts}
      change={if entry.parent is none { Change {} } else { entry.change }}
    />
  </article>
}

// A part can gain downforce and still cost more in drag, so this shows every measure at once.
view Gains(from: ConfigId, to: ConfigId) {
  <dl class="gains">
    for measure in Measure.all {
      finding = compare(gather(state.season, Lens { ..state.lens, measure }), from, to)?.finding
      <div>
        <dt>{measure.label}</dt>
        <dd><Gain finding={finding}/><Scatter finding={finding}/></dd>
        <dd><VerdictBadge finding={finding}/></dd>
      </div>
    }
  </dl>
}

view Samples(trial: Comparison?, parent: ConfigId) {
  if trial is some(found) {
    <h3>"{state.measure.label}, run by run"</h3>
    <ul class="samples">
      for sample in found.samples key sample.spot.label() {
        <li>
          <a href={place.of_session(state.season.sessions[sample.spot.session].id)}>
            "Run {sample.spot.label()}"
          </a>
          " {signed(sample.gain)}"
        </li>
      }
    </ul>
  } else {
    <p class="muted">
      "To measure it, run it in a session that has {state.name_of(parent)} and a reference run."
    </p>
  }
}
