// Why undoing events and applying them again leaves a directory as if each had been applied once.
// Only proofs use this module.
import ./directory { Directory, Undo }
import ./events { Event }
import ./history { applied, empty, is_outcome }

// Whether the directory has come from applying these events in turn to an empty one, and the undos
// lead back through the last of them. An undo restores a map's entries but not its hash table, so
// each step only has to have the same entries.
pub spec fn is_reached(directory: Directory, events: [Event], undos: [Undo]) -> Bool {
  opaque

  last = events.last()
    else return undos.size == 0
      and empty(directory.region_count) is some(start)
      and directory.has_entries_of(start)

  any before: Directory {
    is_reached(before, events[..events.size - 1], undos[..max(undos.size - 1, 0)])
      and applied(before, last) is some(after)
      and directory.has_entries_of(after)
      and if undos.last() is some(undo) { undo.leads_back(directory, before) }
  }
}

// However often it was undone and redone, it's what applying each event once would have given.
pub proof fn reached_is_outcome(directory: Directory, events: [Event], undos: [Undo]) {
  require is_reached(directory, events, undos)
  claim is_outcome(directory, events)

  if events.size > 0 {
    spec earlier = events[..events.size - 1]
    spec earlier_undos = undos[..max(undos.size - 1, 0)]
    prove every before: Directory {
      if is_reached(before, earlier, earlier_undos) { is_outcome(before, earlier) }
    } by {
      reached_is_outcome(before, earlier, earlier_undos)
    }
  }
}

proof fn same_entries_are_reached(a: Directory, b: Directory, events: [Event], undos: [Undo]) {
  require is_reached(a, events, undos), b.has_entries_of(a)
  claim is_reached(b, events, undos)
}

pub proof fn fewer_undos_lead_back(
  directory: Directory,
  events: [Event],
  undos: [Undo],
  count: Int,
) {
  require is_reached(directory, events, undos), 0 <= count <= undos.size
  claim is_reached(directory, events, undos[count..])
  decreases events.size

  if count > 0 and events.size > 0 {
    spec earlier = events[..events.size - 1]
    spec earlier_undos = undos[..undos.size - 1]
    spec fewer = undos[count..]
    prove every before: Directory {
      if is_reached(before, earlier, earlier_undos) {
        is_reached(before, earlier, fewer[..max(fewer.size - 1, 0)])
      }
    } by {
      fewer_undos_lead_back(before, earlier, earlier_undos, min(count, earlier_undos.size))
    }
  }
}

// Undoing the latest event only touches the holdings that it changed.
pub proof fn undoing_steps_back(
  before: Directory,
  after: Directory,
  events: [Event],
  undos: [Undo],
) {
  require is_reached(before, events, undos), undos.size > 0, events.size > 0
  require every origin: Directory {
    if undos[undos.size - 1].leads_back(before, origin) { after.has_entries_of(origin) }
  }

  claim is_reached(after, events[..events.size - 1], undos[..undos.size - 1])
  claim after.region_count == before.region_count
  claim every owner, held in before.holdings {
    held.changed == events[events.size - 1].stamp.time or after.holdings.get(owner) == held
  }

  spec earlier = events[..events.size - 1]
  spec earlier_undos = undos[..undos.size - 1]
  prove every origin: Directory {
    if is_reached(origin, earlier, earlier_undos) and after.has_entries_of(origin) {
      is_reached(after, earlier, earlier_undos)
    }
  } by {
    same_entries_are_reached(origin, after, earlier, earlier_undos)
  }
}
