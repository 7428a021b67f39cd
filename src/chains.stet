// Original defects, each with all of the follow-ups that trace back to it.
import fields
import server/backend { User }
import ./access { Caller }
import ./lineage { end_of_trail, is_traceable }
import ./people
import ./repairs { RepairSummary }
import ./state { State }

// The follow-ups are oldest first, so each comes after its cause.
pub data Chain { defect: RepairSummary, follow_ups: List<RepairSummary> }

// A chain has an original defect, and then each repair whose trail ends there, once and in order.
spec fn is_whole(db: State, chain: Chain) -> Bool {
  Chain { defect, follow_ups } = chain
  repairs.is_truthful(db, defect)
    and defect.ancestry is none
    and (every shown in follow_ups {
      repairs.is_truthful(db, shown) and descends_from(db, shown.number, defect.number)
    })
    and (every i in 1..follow_ups.size { follow_ups[i - 1].number < follow_ups[i].number })
    and every number: Int {
      if descends_from(db, number, defect.number) { has_follow_up(chain, number) }
    }
}

spec fn descends_from(db: State, number: Int, defect: Int) -> Bool {
  db.repairs.row(number)?.cause is not none and end_of_trail(db, number) == defect
}

spec fn has_follow_up(chain: Chain, number: Int) -> Bool {
  any shown in chain.follow_ups { shown.number == number }
}

fn chain_from(db: State, caller: Caller, origin: Int) -> Chain {
  claim if is_traceable(db) and db.repairs.row(origin) is some(defect) and defect.cause is none {
    succeeds and result.defect.number == origin and is_whole(db, result)
  }

  proof lineage.saved_origins_are_right(db)
  Chain {
    defect: repairs.summarize(db, caller, origin, access.repair(db, caller, origin)),
    follow_ups: repairs.summarize_all(db, caller, access.descendants_of(db, caller, origin)),
  }
}

export query containing(user: User, db: State, number: Int) -> Chain {
  claim if is_traceable(db) and db.repairs.row(number) is not none {
    succeeds
      and is_whole(db, result)
      and (result.defect.number == number or has_follow_up(result, number))
  }

  proof lineage.saved_origins_are_right(db)
  caller = access.viewer(user)
  chain_from(db, caller, access.repair(db, caller, number).cause?.origin else number)
}

// Leaves out the defects that have caused nothing.
export query all(user: User, db: State) -> List<Chain> {
  claim if is_traceable(db) {
    succeeds and every chain in result { is_whole(db, chain) }
  }

  // No follow-up is missing from the screen that's meant to have them all.
  claim if is_traceable(db) {
    succeeds and every number: Int {
      if db.repairs.row(number)?.cause is not none {
        any chain in result { has_follow_up(chain, number) }
      }
    }
  }

  proof lineage.saved_origins_are_right(db)
  caller = access.viewer(user)
  origins = saved_origins(db, caller)
  var chains = List<Chain>()
  for origin in origins {
    invariant if is_traceable(db) {
      every chain in chains { is_whole(db, chain) }
    }

    invariant if is_traceable(db) {
      every done in origins {
        _rest.has(done) or any chain in chains { chain.defect.number == done }
      }
    }

    chains.push(chain_from(db, caller, origin))
  }

  chains.sorted_by(chain => chain.defect.number)
}

fn saved_origins(db: State, caller: Caller) -> Set<Int> {
  claim every number: Int {
    if db.repairs.row(number)?.cause is some(cause) { result.has(cause.origin) }
  }

  claim if is_traceable(db) {
    every origin in result {
      db.repairs.row(origin) is some(defect) and defect.cause is none
    }
  }

  Set.of(access.all_repairs(db, caller).filter_map(row => row.1.cause?.origin))
}

// How many follow-ups one contractor has left for another.
pub data KnockOn { id: Text, caused_by: Text, left_for: Text, total: Int = 0, open: Int = 0 }

pub KnockOn is fields.Fields

export query knock_ons(user: User, db: State) -> List<KnockOn> {
  var pairs = Map<Text, KnockOn>()
  for (_, repair) in access.all_repairs(db, access.viewer(user)) {
    cause = repair.cause else continue
    if repair.status is :withdrawn { continue }
    blank = KnockOn(db, cause.contractor_id, repair.work.contractor_id)
    edit pair = pairs.get_or_insert(blank.id, blank)
    pair.total += 1
    if repair.status is :open { pair.open += 1 }
  }

  pairs.values()
}

fn KnockOn.new(db: State, from_id: Str, to_id: Str) -> KnockOn {
  KnockOn {
    id: "{from_id} {to_id}",
    caused_by: people.name_tag(db, from_id).name,
    left_for: people.name_tag(db, to_id).name,
  }
}
