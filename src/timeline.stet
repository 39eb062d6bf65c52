// The events that one region knows of, in order of their stamps, and the directories that they
// give. When an event arrives late, just those that come after it are undone and applied again.
import ./directory { Changes, Directory, Undo }
import ./events { Event, has_request_by, is_in_order, precedes }
import ./history { is_outcome }
import ./trail { is_reached }

pub type Timeline {
  pub readonly settled: Directory,  // The outcome of the events that nothing can come before.
  pub readonly settled_events: ProofOnly<List<Event>> = proof_only([]),
  pub readonly pending: List<Event> = [],  // The later events.
  pub readonly shown: Directory,           // The outcome of both.
  undos: List<Undo> = [],                  // How to take each pending event back out of that.
}
  claim is_in_order(@history())
  claim is_reached(@shown, @history(), @undos) and @undos.size == @pending.size
  claim is_outcome(@settled, @settled_events) and @settled.region_count == @shown.region_count
  claim every event in @pending { @is_after_settled(event) }

pub spec fn Timeline.history(self) -> [Event] { @settled_events + @pending }

pub spec fn Timeline.is_after_settled(self, event: Event) -> Bool {
  every earlier in @settled_events { earlier.stamp.time < event.stamp.time }
}

// Whether the owner's name is firm and settled, and they have no request that's still open.
pub spec fn Timeline.is_anchored(self, owner: Text) -> Bool {
  @shown.holdings.get(owner) is some(held)
    and held.is_firm()
    and @settled.holdings.get(owner) == held
    and not has_request_by(@pending, owner)
}

pub spec fn stays_anchored(before: Timeline, after: Timeline, owner: Text) -> Bool {
  if before.is_anchored(owner) {
    after.is_anchored(owner) and after.shown.holdings.get(owner) == before.shown.holdings.get(owner)
  }
}

spec fn has_same_settled(a: Timeline, b: Timeline) -> Bool {
  identical(a.settled, b.settled) and identical(a.settled_events, b.settled_events)
}

pub fn Timeline.new(region_count: Size) -> Timeline {
  empty = Directory.new(region_count)
  Timeline { settled: empty, shown: empty }
}

// Adds an event that comes after all the others.
pub fn Timeline.push(edit self, take event: Event) {
  proved require @is_after_settled(event)
    and every earlier in @pending { precedes(earlier.stamp, event.stamp) }
  claim identical(@pending, old @pending + [old event]) and has_same_settled(old self, self)
  claim every owner: Text {
    (old event).is_request_by(owner) or stays_anchored(old self, self, owner)
  }

  @undos.push(@shown.apply(event))
  @pending.push(event)
}

// Puts new events in their places among the pending ones, and returns what that changes.
pub fn Timeline.merge(edit self, fresh: [Event]) -> Changes {
  proved require every event in fresh {
    @is_after_settled(event) and every other in @pending { event.stamp != other.stamp }
  }

  proved require every later in 0..fresh.size {
    every earlier in 0..later { fresh[earlier].stamp != fresh[later].stamp }
  }

  claim has_same_settled(old self, self)
  claim every event: Event {
    @pending.has(event) == ((old @pending).has(event) or fresh.has(event))
  }

  claim every event: Event {
    @history().has(event) == ((old self).history().has(event) or fresh.has(event))
  }

  claim every owner: Text {
    has_request_by(fresh, owner) or stays_anchored(old self, self, owner)
  }

  var changes = Changes {}
  earliest = fresh.min_by(event => event.stamp) else return changes
  kept = @pending.partition_point(event => event.stamp < earliest.stamp)
  var later = @rewind(kept, edit changes)
  later.extend(fresh)
  later.sort_by(event => event.stamp)
  @replay(later, edit changes)
  changes
}

// Takes out all but the first `kept` of the pending events, and returns them.
fn Timeline.rewind(edit self, kept: Size, edit changes: Changes) -> List<Event> {
  proved require kept <= @pending.size
  claim identical(@pending, (old @pending)[..kept]) and identical(result, (old @pending)[kept..])
  claim has_same_settled(old self, self)
  claim every owner: Text { stays_anchored(old self, self, owner) }

  proof anchored_predates_pending(self)
  undone = @pending.split_off(kept)
  while @undos.size > kept {
    // Each undo leaves the directory as it was one event earlier.
    invariant is_reached(@shown, @settled_events + (old @pending)[..@undos.size], @undos)
    invariant every owner: Text {
      if (old self).is_anchored(owner) {
        @shown.holdings.get(owner) == (old @shown).holdings.get(owner)
      }
    }

    spec events = @settled_events + (old @pending)[..@undos.size]
    spec before = @shown
    spec undos = @undos
    undo = @undos.pop() else panic("there's an event to undo")
    changes.note(undo)
    @shown.undo(undo)
    proof trail.undoing_steps_back(before, @shown, events, undos)
  }

  undone
}

// Adds events that are in order, and come after all the others.
fn Timeline.replay(edit self, take events: List<Event>, edit changes: Changes) {
  proved require is_in_order(@pending + events)
    and every event in events { @is_after_settled(event) }
  claim identical(@pending, old @pending + old events) and has_same_settled(old self, self)
  claim every owner: Text {
    has_request_by(old events, owner) or stays_anchored(old self, self, owner)
  }

  for done, event in events {
    invariant is_reached(@shown, (old self).history() + events[..done], @undos)
    invariant every owner, held in old @shown.holdings {
      if held.is_firm() and not has_request_by(events, owner) { @shown.holdings.get(owner) == held }
    }

    undo = @shown.apply(event)
    changes.note(undo)
    @undos.push(undo)
  }

  @pending.append(events)
}

// Settles the events up to a time that no more will come before. Returns what has changed in the
// settled directory, or none if there were no such events.
pub fn Timeline.settle(edit self, through: Int) -> Changes? {
  claim @history() == (old self).history() and identical(@shown, old @shown)
  claim every event in @pending { through < event.stamp.time }
  claim every event in @settled_events {
    (old @settled_events).has(event) or event.stamp.time <= through
  }

  claim every owner: Text { stays_anchored(old self, self, owner) }

  count = @pending.find_where(event => event.stamp.time > through) else @pending.size
  if count == 0 { return none }

  var changes = Changes {}
  for done, event in @pending[..count] {
    invariant is_outcome(@settled, @settled_events + @pending[..done])
    invariant every owner, held in old @settled.holdings {
      if held.is_firm() and not has_request_by(@pending, owner) {
        @settled.holdings.get(owner) == held
      }
    }

    changes.note(@settled.apply(event))
  }

  proof trail.fewer_undos_lead_back(@shown, (old self).history(), @undos, count)
  @settled_events = proof_only(@settled_events + @pending[..count])
  @pending.remove_range(0, count)
  @undos.remove_range(0, count)
  changes
}

// So undoing pending events leaves an anchored name alone.
proof fn anchored_predates_pending(timeline: Timeline) {
  claim every owner, held in timeline.shown.holdings {
    if timeline.is_anchored(owner) {
      every event in timeline.pending { held.changed < event.stamp.time }
    }
  } by {
    history.times_are_of_events(timeline.shown.region_count, timeline.settled_events, owner)
  }
}

// What's shown is what applying each event once, in order, would give.
pub proof fn shown_is_outcome(timeline: Timeline) {
  claim is_outcome(timeline.shown, timeline.history())

  trail.reached_is_outcome(timeline.shown, timeline.history(), timeline.undos)
}
