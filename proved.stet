// Laws about several calls. Nothing imports this file, which is only here for its proofs.
import ./contest { Contest, overruled }
import ./repair { Repair }

// Whatever repairs are entered, in whatever order, the leader is one that overrules the least. It's
// tied exactly when a different one overrules as little.
pub fn run_contest(entries: [Repair], confidence: [u8; 256]) -> Contest {
  claim is_fair(result, entries, confidence)

  var held = Contest()
  for entry in entries {
    invariant if held.leader is some(leader) { held.cost == overruled(leader, confidence) }

    held.enter(entry, confidence)
  }

  held
}

spec fn is_fair(held: Contest, entries: [Repair], confidence: [u8; 256]) -> Bool {
  leader = held.leader else return entries.is_empty()
  least = overruled(leader, confidence)
  entries.has(leader)
    and (every entry in entries { overruled(entry, confidence) >= least })
    and held.is_tied
      == any entry in entries { entry != leader and overruled(entry, confidence) == least }
}
