// Original defects, each with all of the follow-ups that trace back to it.
import fields
import server/backend { User }
import ./access { Caller }
import ./people
import ./repairs { RepairSummary }
import ./state { State }

// The follow-ups are oldest first, so each comes after its cause.
pub data Chain { defect: RepairSummary, follow_ups: List<RepairSummary> }

fn chain_from(db: State, caller: Caller, origin: Int) -> Chain {
  Chain {
    defect: repairs.summarize(db, caller, origin, access.repair(db, caller, origin)),
    follow_ups: repairs.summarize_all(db, caller, access.descendants_of(db, caller, origin)),
  }
}

export query containing(user: User, db: State, number: Int) -> Chain {
  caller = access.viewer(user)
  chain_from(db, caller, access.repair(db, caller, number).cause?.origin else number)
}

// Leaves out the defects that have caused nothing.
export query all(user: User, db: State) -> List<Chain> {
  caller = access.viewer(user)
  origins = Set.of(access.all_repairs(db, caller).filter_map(row => row.1.cause?.origin))
  var chains = List<Chain>()
  for origin in origins { chains.push(chain_from(db, caller, origin)) }
  chains.sorted_by(chain => chain.defect.number)
}

// How many follow-ups one contractor has left for another.
pub data KnockOn { id: Text, caused_by: Text, left_for: Text, total: Int = 0, open: Int = 0 }

pub KnockOn is fields.Fields

export query knock_ons(user: User, db: State) -> List<KnockOn> {
  var pairs = Map<Text, KnockOn>()
  for (_, repair) in access.all_repairs(db, access.viewer(user)) {
    cause = repair.cause else continue
    if repair.status is :withdrawn { continue }
    blank = KnockOn(db, cause.contractor_id, repair.work.contractor_id)
    edit pair = pairs.get_or_insert(blank.id, blank)
    pair.total += 1
    if repair.status is :open { pair.open += 1 }
  }

  pairs.values()
}

fn KnockOn.new(db: State, from_id: Str, to_id: Str) -> KnockOn {
  KnockOn {
    id: "{from_id} {to_id}",
    caused_by: people.name_tag(db, from_id).name,
    left_for: people.name_tag(db, to_id).name,
  }
}
