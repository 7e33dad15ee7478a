// Decides which contents have to be sent. The same rule serves an update, which is for many ships,
// and a request, which is for one.
import ./listing { Content, Listing }

// Whether each of the target's files has its content in `held` or in `sent`.
pub spec fn is_enough(target: Listing, held: Set<Content>, sent: Set<Content>) -> Bool {
  every entry in target.entries {
    if entry.node is :file(_, content) { held.has(content) or sent.has(content) }
  }
}

// Returns the target's contents that some ship lacks. `fleet` has what each ship holds.
pub fn lacking(target: Listing, fleet: [Set<Content>]) -> Set<Content> {
  // No ship is left short.
  claim every held in fleet { is_enough(target, held, result) }

  // Nothing is sent in vain.
  claim every content in result {
    target.has_file(content) and any held in fleet { not held.has(content) }
  }

  var lacked = Set<Content>()
  for entry in target.entries {
    if entry.node is :file(_, content) and fleet.any(held => not held.has(content)) {
      lacked.add(content)
    }
  }

  lacked
}
