// The family tree as a list. The adopted branch runs down the left, so a long season doesn't march
// off to the right, and whatever else was tried hangs from it.
import extra/tree_view
import extra/viewers/trees
import ../rules/family { ConfigId }
import ../state
import ./figures { Gain, VerdictBadge }

pub view TreeOutline(selected: ConfigId, on.select: ConfigId) {
  live branch = state.season.family.lineage(state.season.current)
  live outline = trees.from_records(
    state.season.family.entries(),
    entry => trees.Item { id: "{entry.id}", label: entry.name, starts_open: true },
    entry => if @branch.has(entry.id) { none } else { entry.parent.map(id => "{id}") },
  )
  live tree = tree_view.tree(
    @outline,
    selected: "{selected}",
    selects_branches: true,
    on.select: on.select(id_of(value)),
  )

  <tree_view.Rows tree={@tree} label="Configurations" class="outline">
    view row(it) {
      finding = state.analysis.trials.finding(id_of(it.id))
      <tree_view.TreeRow tree={@tree} row={it}>
        <span class="name" class.adopted={it.depth == 0}>{it.label}</span>
        if id_of(it.id) != family.baseline {
          <span class="wide-only"><VerdictBadge finding={finding}/></span>
          <span class="amount"><Gain finding={finding}/></span>
        }
      </tree_view.TreeRow>
    }
  </tree_view.Rows>
}

fn id_of(row_id: Str) -> ConfigId { row_id.to_int() else panic("each row is named by its id") }
