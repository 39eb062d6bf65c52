// Why a fully reserved fallback never stands in the way of a name that someone chose: the region
// that granted the name would have had to break its promise. Only proofs use this module.
import ./directory { Directory, is_others_fallback }
import ./events { Event }
import ./history { is_outcome, up_to }
import ./region { Region }

// Whether every fallback that this event's region had reserved before it was settled by then.
spec fn follows_settled_promises(event: Event, events: [Event]) -> Bool {
  every earlier in events {
    if earlier.stamp.region == event.stamp.region
        and earlier.stamp.time < event.stamp.time
        and earlier.action is :reserve(given) {
      given.time <= event.horizon
    }
  }
}

// Whether a claim or a rename kept clear of the fallbacks that its region had settled, and so of
// all that it had reserved.
pub spec fn respects_promises(event: Event, region_count: Size, events: [Event]) -> Bool {
  if event.action is :choose(name) {
    follows_settled_promises(event, events) and any settled: Directory {
      settled.region_count == region_count
        and is_outcome(settled, up_to(events, event.horizon))
        and not is_others_fallback(name, event.owner, settled)
    }
  }
}

// Whether this region has only reserved what it has settled, and has granted none of that.
pub spec fn keeps_promises(region: Region) -> Bool {
  opaque

  every event in region.history() {
    if event.stamp.region == region.journal.id {
      respects_promises(event, region.journal.heard.size, region.history())
        and if event.action is :reserve(given) { region.has_reports_past(given.time) }
    }
  }
}

// What a region has settled stays as it is, so its earlier grants stay justified.
proof fn settled_past_is_kept(before: Region, after: Region) {
  require before.is_followed_by(after)
  claim every event in before.history() {
    identical(up_to(after.history(), event.horizon), up_to(before.history(), event.horizon))
  } by {
    history.pasts_are_equal(after.history(), before.history(), event.horizon)
  }
}

// Whether all that the region has recorded since is due promises and farewells.
pub spec fn records_no_request(before: Region, after: Region) -> Bool {
  every event: Event {
    if event.stamp.region == after.journal.id and after.journal.knows(event) {
      before.journal.knows(event) or after.is_due_promise(event) or event.action is :farewell(_, _)
    }
  }
}

pub proof fn reserving_keeps_promises(before: Region, after: Region) {
  require keeps_promises(before), before.is_followed_by(after), records_no_request(before, after)
  claim keeps_promises(after)

  settled_past_is_kept(before, after)
}

pub proof fn granting_keeps_promises(before: Region, after: Region) {
  require keeps_promises(before), before.is_followed_by(after), before.is_caught_up()
  require before.has_granted_one(after)
  claim keeps_promises(after)

  settled_past_is_kept(before, after)
  if after.history().last() is some(event) {
    region.settled_is_up_to_horizon(before)
    history.pasts_are_equal(after.history(), before.history(), event.horizon)
  }
}

pub proof fn retiring_keeps_promises(before: Region, after: Region) {
  require keeps_promises(before), before.is_same_but_retired(after)
  claim keeps_promises(after)
}
