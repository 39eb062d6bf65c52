// The plain rule that the first to ask for a name gets it, and the proof that fallbacks make no
// difference to that. Only proofs use this module.
import ./directory { Directory, is_taken }
import ./events { Event, is_in_order }
import ./history { applied, holding_after, is_outcome, up_to }
import ./names { Name }
import ./promises { respects_promises }

// Who has which name after these events, in a world that has no fallbacks and no promises.
pub spec fn winners(events: [Event]) -> SpecMap<Text, Name> {
  last = events.last() else return SpecMap<Text, Name>()
  before = winners(events[..events.size - 1])
  match last.action {
    :choose(name) => if any other, held in before { other != last.owner and held.key == name.key } {
      before
    } else {
      before.with_entry(last.owner, name)
    }
    :release => before.without(last.owner)
    :reserve(_) | :farewell(_, _) | :seal => before
  }
}

// Whether the event comes no later than any seal that its region has.
pub spec fn respects_seal(event: Event, events: [Event]) -> Bool {
  every seal in events {
    if seal.is_seal_of(event.stamp.region) { event.stamp.time <= seal.stamp.time }
  }
}

// Whether each event came from one of the regions, and kept that region's promises.
pub spec fn is_honest(region_count: Size, events: [Event]) -> Bool {
  every event in events {
    event.stamp.region < region_count
      and event.horizon < event.stamp.time
      and respects_promises(event, region_count, events)
      and respects_seal(event, events)
  }
}

pub proof fn chosen_names_are_winners(directory: Directory, events: [Event]) {
  require is_in_order(events), is_honest(directory.region_count, events)
  require is_outcome(directory, events)
  claim every owner: Text { directory.chosen_name(owner) == winners(events).get(owner) }
  decreases events.size

  if events.last() is some(last) {
    spec earlier = events[..events.size - 1]

    // Leaving off the last event breaks no promise, so the rule already holds of the rest.
    earlier_events_are_honest(directory.region_count, events)
    prove every before: Directory {
      if before.region_count == directory.region_count
          and is_outcome(before, earlier)
          and applied(before, last) is some(after) {
        every owner: Text { after.chosen_name(owner) == winners(events).get(owner) }
      }
    } by {
      chosen_names_are_winners(before, earlier)
      last_event_keeps_winners(before, events)
    }
  }
}

proof fn last_event_keeps_winners(before: Directory, events: [Event]) {
  require is_in_order(events), is_honest(before.region_count, events), events.size > 0
  require is_outcome(before, events[..events.size - 1])
  require every owner: Text {
    before.chosen_name(owner) == winners(events[..events.size - 1]).get(owner)
  }

  claim if applied(before, events[events.size - 1]) is some(after) {
    every owner: Text { after.chosen_name(owner) == winners(events).get(owner) }
  }

  spec last = events[events.size - 1]
  if last.action is :choose(name) {
    prove every other, held in before.holdings {
      if other != last.owner and held.name.key == name.key and held.is_firm() {
        held.fallback is none
      }
    } by {
      last_request_meets_no_firm_fallback(before.region_count, events, other)
    }

    prove is_taken(before, last.owner, name)
      == any other, held in winners(events[..events.size - 1]) {
        other != last.owner and held.key == name.key
      }
  }
}

proof fn earlier_events_are_honest(region_count: Size, events: [Event]) {
  require is_in_order(events), is_honest(region_count, events), events.size > 0
  claim is_honest(region_count, events[..events.size - 1])
}

// If the fallback were firm, the request's own region would have reserved it. It would then have
// had it settled when the request came, and refused that.
proof fn last_request_meets_no_firm_fallback(region_count: Size, events: [Event], other: Text) {
  require is_in_order(events), is_honest(region_count, events)
  claim if events.last() is some(last)
      and last.action is :choose(name)
      and other != last.owner
      and holding_after(region_count, events[..events.size - 1], other) is some(held)
      and held.fallback is not none
      and held.is_firm() {
    held.name.key != name.key
  }

  if events.last() is some(last) {
    spec earlier = events[..events.size - 1]
    history.awaits_missing_promises(region_count, earlier, other, last.stamp.region)
    fallback_dates_from_its_stamp(region_count, earlier, other, last.horizon)
  }
}

// A fallback has had its name ever since it was given.
proof fn fallback_dates_from_its_stamp(
  region_count: Size,
  events: [Event],
  owner: Text,
  time: Int,
) {
  require is_in_order(events)
  claim if holding_after(region_count, events, owner) is some(held)
      and held.fallback is some(fallback)
      and fallback.given.time <= time {
    holding_after(region_count, up_to(events, time), owner) is some(then)
      and then.name == held.name
      and then.fallback is not none
  }

  if events.size > 0 {
    history.last_is_in_or_out(events, time)
    fallback_dates_from_its_stamp(region_count, events[..events.size - 1], owner, time)
  }
}
