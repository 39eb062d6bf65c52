// Lets a directory take in events that arrive late, by undoing just those that come after them.
import ./directory { Changes, Directory, Undo }
import ./events { Event }
import ./history { applied, empty, is_outcome }

// How to undo each of the latest events that one directory was given. The latest is last.
pub type Trail { pub readonly undos: List<Undo> = [] }

pub fn Trail.new() -> Trail { Trail {} }

// Whether the directory has come from applying these events in turn to an empty one, and the undos
// lead back through the last of them. An undo restores a map's entries but not its hash table, so
// each step only has to have the same entries.
pub spec fn is_reached(directory: Directory, events: [Event], undos: [Undo]) -> Bool {
  opaque

  last = events.last()
    else return undos.size == 0
      and empty(directory.region_count) is some(start)
      and directory.has_entries_of(start)

  any before: Directory {
    is_reached(before, events[..events.size - 1], undos[..max(undos.size - 1, 0)])
      and applied(before, last) is some(after)
      and directory.has_entries_of(after)
      and if undos.last() is some(undo) { undo.leads_back(directory, before) }
  }
}

proof fn same_entries_are_identical(a: Directory, b: Directory) {
  require a.has_entries_of(b)
  claim identical(a, b)

  maps_go_by_entries()
}

// However often it was undone and redone, it's what applying each event once would have given.
pub proof fn reached_is_outcome(directory: Directory, events: [Event], undos: [Undo]) {
  require is_reached(directory, events, undos)
  claim is_outcome(directory, events)

  prove every other: Directory {
    if directory.has_entries_of(other) { identical(directory, other) }
  } by {
    same_entries_are_identical(directory, other)
  }

  if events.size > 0 {
    spec earlier = events[..events.size - 1]
    spec earlier_undos = undos[..max(undos.size - 1, 0)]
    prove every before: Directory {
      if is_reached(before, earlier, earlier_undos) { is_outcome(before, earlier) }
    } by {
      reached_is_outcome(before, earlier, earlier_undos)
    }
  }
}

proof fn same_entries_are_reached(a: Directory, b: Directory, events: [Event], undos: [Undo]) {
  require is_reached(a, events, undos), b.has_entries_of(a)
  claim is_reached(b, events, undos)
}

pub proof fn fewer_undos_lead_back(
  directory: Directory,
  events: [Event],
  undos: [Undo],
  count: Int,
) {
  require is_reached(directory, events, undos), 0 <= count <= undos.size
  claim is_reached(directory, events, undos[count..])
  decreases events.size

  if count > 0 and events.size > 0 {
    spec earlier = events[..events.size - 1]
    spec earlier_undos = undos[..undos.size - 1]
    spec fewer = undos[count..]
    prove every before: Directory {
      if is_reached(before, earlier, earlier_undos) {
        is_reached(before, earlier, fewer[..max(fewer.size - 1, 0)])
      }
    } by {
      fewer_undos_lead_back(before, earlier, earlier_undos, min(count, earlier_undos.size))
    }
  }
}

// `history` is all the events that the directory has had.
pub fn Trail.apply(
  edit self,
  edit directory: Directory,
  event: Event,
  history: ProofOnly<List<Event>>,
) {
  proved require is_reached(directory, history, @undos)
  claim is_reached(directory, history + [event], @undos) and @undos.size == old @undos.size + 1
  claim every owner, held in old directory.holdings {
    if held.is_firm() and not event.is_request_by(owner) { directory.holdings.get(owner) == held }
  }

  @undos.push(directory.apply(event))
}

fn Trail.undo_last(
  edit self,
  edit directory: Directory,
  edit changes: Changes,
  history: ProofOnly<List<Event>>,
) {
  proved require is_reached(directory, history, @undos) and @undos.size > 0 and history.size > 0
  claim is_reached(directory, history[..history.size - 1], @undos)
    and @undos.size == old @undos.size - 1
  claim directory.region_count == old directory.region_count
  claim every owner, held in old directory.holdings {
    held.changed == history[history.size - 1].stamp.time or directory.holdings.get(owner) == held
  }

  undo = @undos.pop() else panic("there's an event to undo")
  changes.note(undo)
  directory.undo(undo)
  prove every before: Directory {
    if is_reached(before, history[..history.size - 1], @undos)
        and directory.has_entries_of(before) {
      is_reached(directory, history[..history.size - 1], @undos)
    }
  } by {
    same_entries_are_reached(before, directory, history[..history.size - 1], @undos)
  }
}

// Undoes all but the first `kept` of the trail's events, and adds what that changes.
pub fn Trail.rewind(
  edit self,
  edit directory: Directory,
  kept: Size,
  edit changes: Changes,
  earlier: ProofOnly<List<Event>>,
  undone: ProofOnly<List<Event>>,
) {
  proved require is_reached(directory, earlier + undone, @undos)
    and @undos.size == kept + undone.size
  claim is_reached(directory, earlier, @undos) and @undos.size == kept
  claim directory.region_count == old directory.region_count
  claim every owner, held in old directory.holdings {
    undone.any(event => event.stamp.time == held.changed) or directory.holdings.get(owner) == held
  }

  while @undos.size > kept {
    // Each undo leaves the directory as it was one event earlier.
    invariant is_reached(directory, earlier + undone[..@undos.size - kept], @undos)

    spec left = @undos.size - kept
    @undo_last(edit directory, edit changes, proof_only(earlier + undone[..left]))
  }
}

// Applies these events, and adds what that changes.
pub fn Trail.replay(
  edit self,
  edit directory: Directory,
  events: [Event],
  edit changes: Changes,
  earlier: ProofOnly<List<Event>>,
) {
  proved require is_reached(directory, earlier, @undos)
  claim is_reached(directory, earlier + events, @undos)
    and @undos.size == old @undos.size + events.size
  claim directory.region_count == old directory.region_count
  claim every owner, held in old directory.holdings {
    if held.is_firm() and not events.any(event => event.is_request_by(owner)) {
      directory.holdings.get(owner) == held
    }
  }

  for done, event in events {
    @apply(edit directory, event, proof_only(earlier + events[..done]))
    changes.note(@undos[@undos.size - 1])
  }
}

// Gives up on undoing the first `count` of the trail's events.
pub fn Trail.forget(edit self, count: Size) {
  claim identical(@undos, (old @undos)[count..])

  @undos.remove_range(0, count)
}
