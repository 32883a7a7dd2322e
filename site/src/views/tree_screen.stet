// The family tree, and the configuration that's picked from it.
import icons { Icon }
import router
import widgets/tabs
import ../place
import ../rules/config_draft { ConfigDraft }
import ../state
import ./config_dialog { open_config }
import ./config_panel { ConfigPanel }
import ./tree_chart { TreeChart }
import ./tree_outline { TreeOutline }

table Layout | label: Str {
  chart      | "Chart"
  list       | "List"
}

var layout = Layout.chart

pub view TreeScreen() {
  family = state.season.family
  selected = if place.config is some(id) and family.has(id) { id } else { state.season.current }

  <div class="row">
    <hgroup>
      <h1>"Family tree"</h1>
      <p>
        "Each configuration is its parent with a change made, and stands as high as the gains that lead to it."
      </p>
    </hgroup>
    <button class="end" on.click={open_config(ConfigDraft { parent: state.season.current })}>
      <Icon name={icons.plus}/>"New configuration"
    </button>
  </div>
  <div class="family">
    <div class="stack">
      <tabs.Tabs
        id="layouts"
        aria-label="Layout"
        items={Layout.all}
        selected={@layout}
        on.select={@layout = value}
      >
        view label(tab) { {tab.label} }
      </tabs.Tabs>
      <tabs.Panel id="layouts">
        match @layout {
          :chart => <TreeChart selected={selected}/>
          :list => <TreeOutline
            selected={selected}
            on.select={router.replace(place.of_config(value))}
          />
        }
      </tabs.Panel>
    </div>
    <ConfigPanel config={family.config(selected)}/>
  </div>
}
