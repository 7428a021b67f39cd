// Every follow-up on the site, traced to the defect that began it.
import icons { Icon }
import extra/data_table
import ../../src/chains { Chain, KnockOn }
import ./chain_tree { ChainTree }
import ./layout { Shell }

view FollowUpsScreen() at "/follow-ups" in Shell {
  live all_chains = await Server.chains.all()
  live knock_ons = await Server.chains.knock_ons()

  <title>"Follow-ups"</title>
  <hgroup>
    <h1>"Follow-ups"</h1>
    <p>"Each original defect, and the work that its repair left for other trades."</p>
  </hgroup>
  if @all_chains.is_empty() {
    <div class="empty">
      <Icon name={icons.git_branch}/>
      <h2>"No repair has caused another yet"</h2>
      <p>"Contractors record any damage as they mark a repair done."</p>
    </div>
  }
  <Chains heading="Still going" chains={@all_chains.filter(chain => not is_settled(chain))}/>
  <Chains heading="Settled" chains={@all_chains.filter(is_settled)}/>
  if not @knock_ons.is_empty() { <KnockOns knock_ons={@knock_ons}/> }
}

fn is_settled(chain: Chain) -> Bool {
  ([chain.defect] + chain.follow_ups).all(repair => repair.status is :accepted | :withdrawn)
}

view Chains(heading: Str, chains: List<Chain>) {
  if not chains.is_empty() {
    <section aria-label={heading}>
      <h2>"{heading} " <span class="count">{chains.size}</span></h2>
      for chain in chains key chain.defect.number { <ChainTree chain={chain}/> }
    </section>
  }
}

view KnockOns(knock_ons: List<KnockOn>) {
  live columns = [
    data_table.column("caused_by", "Caused by"),
    data_table.column("left_for", "Left for"),
    data_table.column("total", "Follow-ups"),
    data_table.column("open", "Still open"),
  ]
  live table =
    data_table.table(knock_ons, it => it.id, @columns, default_sort: "-total", is_paged: false)

  <section>
    <h2>"Who left work for whom"</h2>
    <data_table.Table table={@table} label="Who left work for whom"/>
  </section>
}
