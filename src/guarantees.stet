// What's proved of the regions together. Each of these holds for any simulation, and so at every
// moment of every script, whatever the network and the clocks do. A retired region has no directory
// to speak of, and its lost events don't count as recorded.
import ./agreement { is_remaining, was_recorded }
import ./events { Event, RegionId, Stamp }
import ./first_come
import ./history { is_bound, up_to }
import ./journal
import ./promises { respects_promises }
import ./region { Region }
import ./simulation { Simulation }

spec fn is_up_to_date(region: Region, regions: [Region]) -> Bool {
  every event: Event {
    if was_recorded(event, regions) { region.journal.has_heard_past(event) }
  }
}

// Whether the region knows of a request by this owner that's later than this time.
spec fn knows_later_request(region: Region, owner: Text, time: Int) -> Bool {
  any event in region.history() { event.is_request_by(owner) and event.stamp.time > time }
}

// A region applies only events that really happened, and all of those that it has heard past.
pub proof fn no_event_is_missed(simulation: Simulation, id: RegionId, event: Event) {
  require is_remaining(id, simulation.regions)
  claim simulation.regions[id].history().has(event)
    == (was_recorded(event, simulation.regions)
      and simulation.regions[id].journal.has_heard_past(event))
}

pub proof fn regions_agree_on_the_past(
  simulation: Simulation,
  a: RegionId,
  b: RegionId,
  time: Int,
) {
  require is_remaining(a, simulation.regions), is_remaining(b, simulation.regions)
  require simulation.regions[a].has_reports_past(time), simulation.regions[b].has_reports_past(time)
  claim identical(
    up_to(simulation.regions[a].history(), time),
    up_to(simulation.regions[b].history(), time),
  )

  history.pasts_are_equal(simulation.regions[a].history(), simulation.regions[b].history(), time)
}

// Two regions that have heard past every event show the same directory, in the same order.
pub proof fn regions_agree(simulation: Simulation, a: RegionId, b: RegionId) {
  require is_remaining(a, simulation.regions), is_remaining(b, simulation.regions)
  require is_up_to_date(simulation.regions[a], simulation.regions)
  require is_up_to_date(simulation.regions[b], simulation.regions)
  claim simulation.regions[a].timeline.shown.has_entries_of(simulation.regions[b].timeline.shown)

  region.shown_is_outcome(simulation.regions[a])
  region.shown_is_outcome(simulation.regions[b])
  history.order_is_unique(simulation.regions[a].history(), simulation.regions[b].history())
}

// A final name has no request open, so the claims that keep a name at rest cover every final name.
pub proof fn final_name_is_at_rest(simulation: Simulation, id: RegionId, owner: Text) {
  require is_remaining(id, simulation.regions), simulation.regions[id].is_final(owner)
  claim region.is_at_rest(simulation.regions[id], owner)

  region.shown_is_outcome(simulation.regions[id])
  history.asked_is_latest_request(simulation.regions.size, simulation.regions[id].history(), owner)
}

// Once a region calls a name final, all that it has yet to learn of was done in a region that had
// heard of the request for that name. Only such a request of the owner's can still take it.
pub proof fn no_older_request_is_on_its_way(
  simulation: Simulation,
  id: RegionId,
  owner: Text,
  event: Event,
) {
  require is_remaining(id, simulation.regions), simulation.regions[id].is_final(owner)
  require event.action is not :seal
  require was_recorded(event, simulation.regions), not simulation.regions[id].history().has(event)
  claim simulation.regions[id].timeline.shown.holdings.get(owner) is some(held)
    and event.receipt.covers(held.asked)
}

// Once a region calls a name final, every region knows of the request for it. So none still shows
// the outcome of an earlier request of the owner's, which it might tell them of.
pub proof fn no_region_is_behind_a_final_name(
  simulation: Simulation,
  a: RegionId,
  b: RegionId,
  owner: Text,
) {
  require is_remaining(a, simulation.regions), is_remaining(b, simulation.regions)
  require simulation.regions[a].is_final(owner)
  claim simulation.regions[a].timeline.shown.holdings.get(owner) is some(held)
    and any event in simulation.regions[b].history() {
      event.is_request_by(owner) and event.stamp == held.asked
    }

  region.shown_is_outcome(simulation.regions[a])
  history.asked_is_a_request(simulation.regions.size, simulation.regions[a].history(), owner)
  if simulation.regions[a].timeline.shown.holdings.get(owner) is some(held) {
    prove simulation.regions[a].journal.receipts[b].covers(held.asked)
    prove simulation.regions[b].journal.receipts[b].covers(held.asked)
    prove every event in simulation.regions[a].history() {
      if event.stamp == held.asked { simulation.regions[b].history().has(event) }
    } by {
      no_event_is_missed(simulation, a, event)
      no_event_is_missed(simulation, b, event)
    }
  }
}

// A name that's final in one region is its owner's in every region that has heard as far, unless
// the owner has asked for something else since.
pub proof fn final_name_holds_everywhere(
  simulation: Simulation,
  a: RegionId,
  b: RegionId,
  owner: Text,
) {
  require is_remaining(a, simulation.regions), is_remaining(b, simulation.regions)
  require simulation.regions[a].is_final(owner)
  claim simulation.regions[a].timeline.shown.holdings.get(owner) is some(held)
    and if simulation.regions[b].has_reports_past(held.changed) {
      simulation.regions[b].timeline.shown.holdings.get(owner) == held
        or knows_later_request(simulation.regions[b], owner, held.asked.time)
    }

  spec here = simulation.regions[a]
  spec there = simulation.regions[b]
  spec count = simulation.regions.size
  region.shown_is_outcome(here)
  region.shown_is_outcome(there)
  region.final_name_is_reported_past(here, owner)
  if here.timeline.shown.holdings.get(owner) is some(held)
      and there.has_reports_past(held.changed)
      and not knows_later_request(there, owner, held.asked.time) {
    history.times_are_of_events(count, here.history(), owner)
    history.dates_from_its_change(count, here.history(), owner, held.changed)
    regions_agree_on_the_past(simulation, a, b, held.changed)
    history.firm_holding_lasts(count, there.history(), owner, held.changed)
  }
}

// Two regions never call a name final for different owners, unless one of them is behind, and has
// yet to hear that its owner asked for something else.
pub proof fn no_name_is_final_for_two(
  simulation: Simulation,
  a: RegionId,
  b: RegionId,
  first: Text,
  second: Text,
) {
  require is_remaining(a, simulation.regions), is_remaining(b, simulation.regions), first != second
  require simulation.regions[a].is_final(first), simulation.regions[b].is_final(second)
  claim simulation.regions[a].timeline.shown.holdings.get(first) is some(firsts)
    and simulation.regions[b].timeline.shown.holdings.get(second) is some(seconds)
    and if firsts.name.key == seconds.name.key {
      knows_later_request(simulation.regions[b], first, firsts.asked.time)
        or knows_later_request(simulation.regions[a], second, seconds.asked.time)
    }

  region.final_name_is_reported_past(simulation.regions[a], first)
  region.final_name_is_reported_past(simulation.regions[b], second)

  // Whichever name changed later, its region has heard past the other one's change.
  final_name_holds_everywhere(simulation, a, b, first)

  // That may be either of the two.
  final_name_holds_everywhere(simulation, b, a, second)
}

// In every region, provisional or not, the chosen names are those that the plain rule gives. So the
// earliest claim wins, and no fallback ever costs anyone a name that they chose.
pub proof fn earliest_claim_wins(simulation: Simulation, id: RegionId, owner: Text) {
  require is_remaining(id, simulation.regions)
  claim simulation.regions[id].timeline.shown.chosen_name(owner)
    == first_come.winners(simulation.regions[id].history()).get(owner)

  spec events = simulation.regions[id].history()
  prove every event in events { respects_promises(event, simulation.regions.size, events) } by {
    promises_add_up(simulation, id, event)
  }

  prove every event in events { first_come.respects_seal(event, events) }
  region.shown_is_outcome(simulation.regions[id])
  first_come.chosen_names_are_winners(simulation.regions[id].timeline.shown, events)
}

// What justified a grant in the region that made it is known wherever that grant has arrived.
proof fn promises_add_up(simulation: Simulation, id: RegionId, event: Event) {
  require is_remaining(id, simulation.regions), simulation.regions[id].history().has(event)
  claim respects_promises(event, simulation.regions.size, simulation.regions[id].history())

  spec origin = event.stamp.region
  no_event_is_missed(simulation, id, event)
  if event.action is :choose(_) {
    history.pasts_are_equal(
      simulation.regions[id].history(),
      simulation.regions[origin].history(),
      event.horizon,
    )
    prove every earlier in simulation.regions[id].history() {
      if earlier.stamp.region == origin and earlier.action is not :seal {
        simulation.regions[origin].history().has(earlier)
      }
    }
  }
}

// A name waits for somebody until it's final, and no longer.
pub proof fn waits_until_final(simulation: Simulation, id: RegionId, owner: Text) {
  require id < simulation.regions.size, simulation.regions[id].timeline.shown.holdings.has(owner)
  claim simulation.regions[id].waiting_for(owner).is_empty()
    == simulation.regions[id].is_final(owner)

  spec here = simulation.regions[id]
  if here.is_final(owner) { region.final_name_is_reported_past(here, owner) }
  region.shown_is_outcome(here)
  region.settled_is_up_to_horizon(here)
  history.times_are_of_events(simulation.regions.size, here.history(), owner)
  if here.timeline.shown.holdings.get(owner) is some(held) and here.waiting_for(owner).is_empty() {
    prove here.needed_for(owner).is_empty()
    prove held.is_firm() and here.journal.unconfirmed(held.asked).is_empty()
    prove held.changed <= here.journal.horizon()
    history.dates_from_its_change(
      simulation.regions.size,
      here.history(),
      owner,
      here.journal.horizon(),
    )
    prove here.timeline.settled.holdings.get(owner) == held
  }
}

// It lists the regions that it needs a word from, as the next two claims give them. But in place of
// a retired one that's still waited for, it lists those whose reports would end that wait.
pub proof fn waits_for_farewells(
  simulation: Simulation,
  id: RegionId,
  owner: Text,
  peer: RegionId,
) {
  require id < simulation.regions.size, peer < simulation.regions.size
  claim if simulation.regions[id].waiting_for(owner) returns listed {
    listed.has(peer)
      == simulation.regions[id].lists_for(simulation.regions[id].needed_for(owner), peer)
  }
}

// Whether the peer's latest receipt covers the request, or the peer is no longer waited for.
spec fn has_vouched(region: Region, peer: Int, asked: Stamp) -> Bool {
  region.journal.heard.get(peer) == journal.end_of_time
    or (region.journal.receipts.get(peer) is some(receipt) and receipt.covers(asked))
}

// A name waits for every region that hasn't reported past its request. A chosen name also waits for
// each whose report was made before it had heard of that request, and for no other.
pub proof fn waits_for_reports(simulation: Simulation, id: RegionId, owner: Text, peer: RegionId) {
  require id < simulation.regions.size, peer < simulation.regions.size
  claim if simulation.regions[id].timeline.shown.holdings.get(owner) is some(held) {
    is_listed = simulation.regions[id].needed_for(owner).has(peer)
    if simulation.regions[id].journal.heard[peer] < held.asked.time {
      is_listed
    } else {
      held.fallback is not none
        or is_listed != has_vouched(simulation.regions[id], peer, held.asked)
    }
  }

  region.shown_is_outcome(simulation.regions[id])
  history.times_are_of_events(simulation.regions.size, simulation.regions[id].history(), owner)
}

// A fallback waits for the regions that haven't reported past its latest change. When there are
// none, it waits for just those that aren't known to have reserved it. When there are none of those
// either, it waits as a chosen name does.
pub proof fn waits_for_promises(simulation: Simulation, id: RegionId, owner: Text, peer: RegionId) {
  require id < simulation.regions.size, peer < simulation.regions.size
  claim if simulation.regions[id].timeline.shown.holdings.get(owner) is some(held)
      and held.fallback is some(fallback) {
    here = simulation.regions[id]
    (not held.is_firm() or is_bound(here.history(), peer, owner, fallback.given))
      and here.needed_for(owner).has(peer)
        == if not here.has_reports_past(held.changed) {
          here.journal.heard[peer] < held.changed
        } else if not held.is_firm() {
          not is_bound(here.history(), peer, owner, fallback.given)
        } else {
          not has_vouched(here, peer, held.asked)
        }
  }

  region.shown_is_outcome(simulation.regions[id])
  history.times_are_of_events(simulation.regions.size, simulation.regions[id].history(), owner)
  history.awaits_missing_promises(
    simulation.regions.size,
    simulation.regions[id].history(),
    owner,
    peer,
  )
}
