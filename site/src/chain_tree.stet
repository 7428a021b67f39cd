// An original defect, with each follow-up drawn under the repair that caused it.
import router
import extra/tree_view
import extra/viewers/trees
import ../../src/chains { Chain }
import ../../src/repairs { RepairSummary }
import ./names { RepairName, with_trade }
import ./repair_status { StatusBadge }

pub view ChainTree(chain: Chain, current: Int? = none) {
  live repairs = [chain.defect] + chain.follow_ups
  live by_id = Map.of(@repairs, repair => (id_of(repair.number), repair))
  live outline = trees.from_records(
    @repairs,
    repair => trees.Item { id: id_of(repair.number), label: repair.title },
    repair => repair.ancestry.map(it => id_of(it.cause.number)),
  )

  // The current row isn't passed as `selected`, since the tree would scroll the page down to it.
  live tree = tree_view.tree(
    @outline,
    open: @by_id.keys(),
    selects_branches: true,
    on.select: router.push("/repairs/{value}"),
    on.open: unfold(),
  )

  // A key can fold a branch, which could hide work that's still to do.
  fn unfold() {
    for position in copy @tree.shown.rows {
      if @tree.row(position).is_open == false { @tree.toggle(position) }
    }
  }

  <tree_view.Rows tree={@tree} class="chain" label="Follow-ups from #{chain.defect.number}">
    view row(it) {
      <tree_view.TreeRow
        tree={@tree}
        row={it}
        aria-current={if it.id == current.map(id_of) { "page" }}
      >
        if @by_id.get(it.id) is some(repair) { <ChainLink repair={repair}/> }
      </tree_view.TreeRow>
    }
  </tree_view.Rows>
}

fn id_of(number: Int) -> Text { "{number}" }

view ChainLink(repair: RepairSummary) {
  <span class="chain-link" class.follow-up={repair.ancestry is not none}>
    <span class="about">
      <strong><RepairName number={repair.number} title={repair.title}/></strong>
      <small class="muted">
        "{repair.room} · {with_trade(repair.contractor)} · "
        if repair.ancestry is some(ancestry) {
          "caused by #{ancestry.cause.number}"
        } else {
          "original defect"
        }
      </small>
    </span>
    <StatusBadge status={repair.status}/>
  </span>
}
