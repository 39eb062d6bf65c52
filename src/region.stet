// The rules that one region follows. It has no clock or network of its own, and is given the time
// and its messages. This file has its state, and the steps that its parts share.
part region/finality, region/gossip, region/granting, region/retirement

import ./directory { Changes, Directory, is_others_fallback }
import ./events { Action, Event, RegionId, has_request_by }
import ./history { is_outcome, up_to }
import ./journal {
  Journal, Message, has_advanced, has_only_recorded, has_receipts_from, has_taken_in, keeps_word,
}
import ./names { Name }
import ./releases { Releases }
import ./roster { Roster }
import ./timekeeper { Reading, Timekeeper, keeps_pace }
import ./timeline { Timeline }

pub type Region {
  pub readonly journal: Journal,
  pub readonly timeline: Timeline,
  pub readonly roster: Roster = Roster(),
  pub readonly releases: Releases = Releases(),
  // Once this region is retired, how far the others had heard from it. Its later events are lost.
  pub readonly kept_through: Int? = none,
  timekeeper: Timekeeper = Timekeeper(),
  unanswered: List<Int>,  // How many messages each peer has been sent since one came from it.
}
  claim is_within(@timeline.settled, @journal.heard)
  claim every method { keeps_pace(old @timekeeper, @timekeeper) }

  // The timeline has just the events that have arrived, and has only settled those that every
  // region has reported past.
  claim every event: Event { @history().has(event) == @journal.knows(event) }
  claim @timeline.shown.region_count == @journal.heard.size
  claim every event in @timeline.settled_events {
    @journal.heard.all(time => event.stamp.time <= time)
  }

  // The roster names only real regions, and has only farewells that have arrived.
  claim every region in @roster.retired { region < @journal.heard.size }
  claim every _, farewell in @roster.farewells { @journal.knows(farewell) }

  claim every _, release in @releases.latest { @journal.knows(release) }

// Every event that this region knows of.
pub spec fn Region.history(self) -> [Event] { @timeline.history() }

// Whether every region has reported at least as far as this time.
pub spec fn Region.has_reports_past(self, time: Int) -> Bool {
  every heard in @journal.heard { time <= heard }
}

// Whether every event that could be settled has been.
pub spec fn Region.is_caught_up(self) -> Bool {
  every event in @timeline.pending { not @has_reports_past(event.stamp.time) }
}

// Whether a later state has all of this one's events, and no others that it had heard past.
pub spec fn Region.is_followed_by(self, after: Region) -> Bool {
  keeps_word(@journal, after.journal) and every event: Event {
    if @journal.has_heard_past(event) { after.journal.knows(event) == @journal.knows(event) }
  }
}

pub spec fn Region.is_due_promise(self, event: Event) -> Bool {
  event.action is :reserve(given) and @has_reports_past(given.time)
}

// Whether every region has reported past the request behind every holding.
spec fn is_within(directory: Directory, heard: [Int]) -> Bool {
  every _, holding in directory.holdings { heard.all(time => holding.asked.time <= time) }
}

pub fn Region.new(id: RegionId, region_count: Size) -> Region {
  // It has had no reports, so none can push back its first request, however slow its clock is.
  claim every time: Int {
    time <= Int.min_value() or not result.journal.heard.has(time)
  }

  Region {
    journal: Journal.new(id, region_count),
    timeline: Timeline(region_count),
    unanswered: List.filled(region_count, 0),
  }
}

// Records an event of this region's own, and shows its outcome at once.
fn Region.record(edit self, now: Reading, owner: Str, take action: Action) {
  proved require action is not :seal
  claim @roster.retired == old @roster.retired
  claim every other: Text {
    (other == owner and old action is :choose(_) | :release) or stays_final(old self, self, other)
  }

  claim if @journal.has_peer() and (old self).is_caught_up() { @is_caught_up() }

  time = @timekeeper.catch_up(now.clock, now.timer)
  event = @journal.record(time, owner, action)
  @roster.note([event])
  @releases.note([event])
  @timeline.push(event)
}

// Returns what has changed in the settled directory, or none if no event was ready to be settled.
fn Region.settle(edit self) -> Changes? {
  claim every owner: Text { stays_final(old self, self, owner) }
  claim @history() == (old self).history() and @is_caught_up()

  @timeline.settle(through: @journal.horizon())
}

// Promises to refuse the fallbacks that have just been settled, which are among these owners'. It
// goes in the directory's order, which decides whose promises are in the first piece of a backlog.
fn Region.reserve_fallbacks(edit self, now: Reading, owners: Set<Text>, given_after: Int) {
  claim every owner: Text { stays_final(old self, self, owner) }
  claim @roster.retired == old @roster.retired
  claim only_reserves(old self, self) and has_only_recorded(old @journal, @journal)
  claim has_receipts_from(old @journal, @journal, [])
  claim if @journal.has_peer() and (old self).is_caught_up() { @is_caught_up() }

  proof settled_is_reported_past(self)
  due = @timeline.settled.positions(owners).filter_map(position => {
    given = (try @timeline.settled.holdings.value_at(position).fallback).given
    if given.time > given_after {
      (copy @timeline.settled.holdings.key_at(position), given)
    } else {
      none
    }
  })

  // These steps only make the proof quicker.
  prove every (_, given) in due { @has_reports_past(given.time) }
  for (owner, given) in due {
    invariant has_advanced(old @journal.heard, @journal.heard) and only_reserves(old self, self)

    @record(now, owner, :reserve(given))
  }
}

spec fn only_reserves(before: Region, after: Region) -> Bool {
  every event: Event {
    after.journal.knows(event) == before.journal.knows(event)
      or (after.journal.knows(event) and after.is_due_promise(event))
  }
}

proof fn settled_is_reported_past(region: Region) {
  claim every owner, held in region.timeline.settled.holdings {
    region.has_reports_past(held.changed)
      and if held.fallback is some(fallback) { region.has_reports_past(fallback.given.time) }
  } by {
    history.times_are_of_events(region.journal.heard.size, region.timeline.settled_events, owner)
  }
}

// What's shown is what applying each event once, in order, would give.
pub proof fn shown_is_outcome(region: Region) {
  claim is_outcome(region.timeline.shown, region.history())

  timeline.shown_is_outcome(region.timeline)
}

pub proof fn settled_is_up_to_horizon(region: Region) {
  require region.is_caught_up()
  claim is_outcome(region.timeline.settled, up_to(region.history(), region.journal.horizon()))
}
