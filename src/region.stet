// The rules that one region follows. It has no clock or network of its own, and is given the time
// and its messages.
import ./directory { Changes, Directory, is_others_fallback }
import ./events { Action, Event, RegionId, has_request_by }
import ./history { is_outcome, up_to }
import ./journal {
  Journal, Message, has_advanced, has_only_recorded, has_receipts_from, has_taken_in, keeps_word,
}
import ./names { Name }
import ./releases { Releases }
import ./roster { Roster }
import ./timekeeper { Reading, Timekeeper, keeps_pace }
import ./timeline { Timeline }

pub type Request = claim_name(Name) | rename(Name) | release

pub type Refusal =
  | has_name(Name)      // A claim from an owner who should rename.
  | has_no_name         // A rename or a release from an owner who isn't known here.
  | taken_by(Text)      // Another owner has the name.
  | reserved_for(Text)  // It's another owner's fallback, until their giving it up is settled.
  | retired             // The region has stopped.

// The time is the sender's as it sends. The message can't stand in for it, since a piece of a
// backlog stops short of that time, and a burst of events is stamped a little past it.
pub data Gossip { time: Int, message: Message }

pub type Region {
  pub readonly journal: Journal,
  pub readonly roster: Roster = Roster(),
  pub readonly releases: Releases = Releases(),
  // Once this region is retired, how far the others had heard from it. Its later events are lost.
  pub readonly kept_through: Int? = none,
  timekeeper: Timekeeper = Timekeeper(),
  unanswered: List<Int>,  // How many messages each peer has been sent since one came from it.
  pub readonly timeline: Timeline,
}
  claim is_within(@timeline.settled, @journal.heard)
  claim every method { keeps_pace(old @timekeeper, @timekeeper) }

  // The timeline has just the events that have arrived, and has only settled those that every
  // region has reported past.
  claim every event: Event { @history().has(event) == @journal.knows(event) }
  claim @timeline.shown.region_count == @journal.heard.size
  claim every event in @timeline.settled_events {
    @journal.heard.all(time => event.stamp.time <= time)
  }

  // The roster names only real regions, and has only farewells that have arrived.
  claim every region in @roster.retired { region < @journal.heard.size }
  claim every _, farewell in @roster.farewells { @journal.knows(farewell) }

  claim every _, release in @releases.latest { @journal.knows(release) }

// Every event that this region knows of.
pub spec fn Region.history(self) -> [Event] { @timeline.history() }

// Whether every region has reported at least as far as this time.
pub spec fn Region.has_reports_past(self, time: Int) -> Bool {
  every heard in @journal.heard { time <= heard }
}

// Whether every event that could be settled has been.
pub spec fn Region.is_caught_up(self) -> Bool {
  every event in @timeline.pending { not @has_reports_past(event.stamp.time) }
}

// Whether a later state has all of this one's events, and no others that it had heard past.
pub spec fn Region.is_followed_by(self, after: Region) -> Bool {
  keeps_word(@journal, after.journal) and every event: Event {
    if @journal.has_heard_past(event) { after.journal.knows(event) == @journal.knows(event) }
  }
}

pub spec fn Region.is_due_promise(self, event: Event) -> Bool {
  event.action is :reserve(given) and @has_reports_past(given.time)
}

// Whether a later state knows of no more retirements, and has recorded nothing but due promises.
pub spec fn Region.has_only_promised(self, after: Region) -> Bool {
  after.roster.retired == @roster.retired and every event: Event {
    if event.stamp.region == @journal.id and after.journal.knows(event) {
      @journal.knows(event) or after.is_due_promise(event)
    }
  }
}

// Whether a later state knows of one more retirement, and has recorded nothing but its farewell.
pub spec fn Region.has_bid_farewell(self, after: Region, retired: RegionId) -> Bool {
  after.roster.retired == @roster.retired + [retired] and every event: Event {
    if after.journal.knows(event) and not @journal.knows(event) {
      event.action is :farewell(region, heard)
        and region == retired
        and @journal.heard.get(retired) == heard
    }
  }
}

// Whether the other region is retired too, or its farewell has arrived with all that it had heard
// from this one.
pub spec fn Region.has_report_on(self, retired: RegionId, other: RegionId) -> Bool {
  @roster.retired.has(other)
    or (@roster.farewells.get(other) is some(event)
      and event.action is :farewell(region, heard)
      and region == retired
      and @journal.heard.get(retired) is some(through)
      and heard <= through)
}

pub spec fn Region.has_farewells_to(self, retired: RegionId) -> Bool {
  every other in 0..@journal.heard.size { @has_report_on(retired, other) }
}

// Whether a later state has one more request, which is for no fallback that's settled in this one.
pub spec fn Region.has_granted_one(self, after: Region) -> Bool {
  after.history().last() is some(event)
    and after.history() == @history() + [event]
    and event.horizon == @journal.horizon()
    and match event.action {
      :choose(name) => not is_others_fallback(name, event.owner, @timeline.settled)
      :release => true
      :reserve(_) | :farewell(_, _) | :seal => false
    }
}

// Whether every region has reported past the request behind every holding.
spec fn is_within(directory: Directory, heard: [Int]) -> Bool {
  every _, holding in directory.holdings { heard.all(time => holding.asked.time <= time) }
}

spec fn brings_request_by(message: Message, heard: [Int], owner: Text) -> Bool {
  any event: Event {
    event.is_request_by(owner) and journal.is_new_in(message, heard, event)
  }
}

// Whether this owner has a final name, and no request that's still open.
pub spec fn is_at_rest(region: Region, owner: Text) -> Bool {
  region.is_final(owner) and not has_request_by(region.timeline.pending, owner)
}

spec fn stays_final(before: Region, after: Region, owner: Text) -> Bool {
  if is_at_rest(before, owner) {
    is_at_rest(after, owner)
      and after.timeline.shown.holdings.get(owner) == before.timeline.shown.holdings.get(owner)
  }
}

// Whether nobody else is shown with this name, or has it as a settled fallback.
spec fn is_open_to(region: Region, owner: Text, name: Name) -> Bool {
  (every other, held in region.timeline.shown.holdings {
    other == owner or held.name.key != name.key
  }) and not is_others_fallback(name, owner, region.timeline.settled)
}

// Whether the region grants this request, as `Region.request` claims.
pub spec fn is_allowed(region: Region, owner: Text, request: Request) -> Bool {
  has_name = region.timeline.shown.holdings.has(owner)
  region.kept_through is none and match request {
    :claim_name(name) => not has_name and is_open_to(region, owner, name)
    :rename(name) => has_name and is_open_to(region, owner, name)
    :release => has_name
  }
}

spec fn is_event_of(event: Event, region: RegionId, owner: Text, request: Request) -> Bool {
  event.stamp.region == region and event.owner == owner and match request {
    :claim_name(name) | :rename(name) => event.action is :choose(chosen) and chosen == name
    :release => event.action is :release
  }
}

pub fn Region.new(id: RegionId, region_count: Size) -> Region {
  // It has had no reports, so none can push back its first request, however slow its clock is.
  claim every time: Int {
    time <= Int.min_value() or not result.journal.heard.has(time)
  }

  Region {
    journal: Journal.new(id, region_count),
    unanswered: List.filled(region_count, 0),
    timeline: Timeline(region_count),
  }
}

// Grants or refuses a request at once, without asking any other region.
pub fn Region.request(edit self, now: Reading, owner: Str, request: Request) fails Refusal {
  // Nobody's request disturbs anyone else's final name.
  claim every other: Text { other == owner or stays_final(old self, self, other) }

  // A request is only refused for a good reason, and a refusal changes nothing.
  claim succeeds == is_allowed(old self, owner, request)
  claim if succeeds and request is :claim_name(name) | :rename(name) {
    @timeline.shown.holdings.get(owner)?.name == name
  }

  claim if fails { identical(self, old self) }
  claim @roster.retired == old @roster.retired
  claim has_only_recorded(old @journal, @journal) and has_receipts_from(old @journal, @journal, [])
  claim if succeeds { (old self).has_granted_one(self) and @is_caught_up() }

  // A claim or a rename comes after all that's been reported here. It also comes after any time
  // that was read or heard, by at least as long as has passed since.
  claim if succeeds and request is not :release {
    @timeline.shown.holdings.get(owner) is some(held)
      and journal.is_after_reports(held.asked.time, old @journal.heard)
      and (old @timekeeper).is_not_ahead_of(held.asked.time, now.timer)
  }

  // The same goes for a release. Every request adds just its own event, at the end of the history.
  claim if succeeds {
    @history().last() is some(event)
      and @history() == (old self).history() + [event]
      and is_event_of(event, @journal.id, owner, request)
      and journal.is_after_reports(event.stamp.time, old @journal.heard)
      and (old @timekeeper).is_not_ahead_of(event.stamp.time, now.timer)
  }

  // Its receipt covers only what this region had heard of.
  claim if succeeds and @history().last() is some(event) {
    journal.is_true_of(event.receipt, old @journal.heard)
  }

  // A request is stamped no later than the clock, the time or the reports call for.
  claim if succeeds and @history().last() is some(event) {
    time = event.stamp.time
    time == now.clock
      or (time > now.clock
        and ((old @timekeeper).has_reached(time, now.timer)
          or (old @journal.heard).any(heard => heard + 1 == time)))
  }

  if @refusal(owner, request) is some(reason) { fail reason }
  @record(now, owner, match request {
    :claim_name(name) | :rename(name) => :choose(name)
    :release => :release
  })

  // This step only makes the proof quicker.
  prove request is :release
    or @timeline.shown.holdings.get(owner)?.asked.time == @journal.heard[@journal.id]
  _ = @settle()  // A region that has no peers needn't wait.
}

// Returns true if this owner could have the name now, by a claim or a rename.
pub fn Region.would_grant(self, owner: Str, name: Name) -> Bool {
  claim result == (@kept_through is none and is_open_to(self, owner, name))

  not @is_retired() and @obstacle(owner, name) is none
}

fn Region.refusal(self, owner: Str, request: Request) -> Refusal? {
  if @is_retired() { return :retired }

  held = @timeline.shown.holdings.get(owner)
  match request {
    :claim_name(name) => if held is some(holding) {
      :has_name(holding.name)
    } else {
      @obstacle(owner, name)
    }
    :rename(name) => if held is none { :has_no_name } else { @obstacle(owner, name) }
    :release => if held is none { :has_no_name } else { none }
  }
}

fn Region.obstacle(self, owner: Str, name: Name) -> Refusal? {
  if @timeline.shown.rival(owner, name) is some(rival) { return :taken_by(rival) }

  // This keeps the promise of a `reserve`. The fallback's owner seems to have moved on, but would
  // be back if that rename lost.
  rival = try @timeline.settled.rival(owner, name)
  if @timeline.settled.holdings[rival].fallback is none { none } else { :reserved_for(rival) }
}

// Reports to a peer that this region has got as far as its present time.
pub fn Region.gossip(edit self, now: Reading, peer: RegionId) -> Gossip {
  claim every owner: Text { stays_final(old self, self, owner) }
  claim @history() == (old self).history() and has_only_recorded(old @journal, @journal)
  claim result.message.is_taken_from(@journal) and result.message.is_made_for(peer, @journal)
  claim result.message.has_due_receipts(@journal) and @journal.receipts == old @journal.receipts
  claim if @journal.has_peer() and (old self).is_caught_up() { @is_caught_up() }
  claim result.time >= now.clock and @timekeeper.has_reached(result.time, now.timer)
  claim (old @timekeeper).is_not_ahead_of(result.time, now.timer)

  time = @timekeeper.catch_up(now.clock, now.timer)
  @journal.advance_clock(time)
  @unanswered[peer] += 1
  Gossip { time, message: @journal.message_for(peer, batch_size(@unanswered[peer])) }
}

// A peer that doesn't answer may still be listening, and would only ever get the first batch. So
// every 8th message to it holds twice as much, every 16th four times as much, and so on. Any
// backlog gets through in the end, and a peer that's really cut off costs little more.
fn batch_size(unanswered: Int) -> Size {
  journal.default_batch_size << max(unanswered.trailing_zeros() - 2, 0)
}

// Returns what may have changed, in what's shown or settled. It's none if nothing has, and no name
// whose owner hears from this region can have become final.
pub fn Region.receive(edit self, now: Reading, gossip: Gossip) -> Changes? {
  proved require gossip.message.leaves_no_gap(@journal)
  claim journal.only_credits_sender(old @journal, @journal, gossip.message)
  claim has_receipts_from(old @journal, @journal, gossip.message.reports)
  claim @roster.retired == old @roster.retired

  // No message disturbs a final name, unless it brings a new request from that name's owner.
  claim every owner: Text {
    brings_request_by(gossip.message, old @journal.heard, owner)
      or stays_final(old self, self, owner)
  }

  claim @timekeeper.has_reached(gossip.time, now.timer)

  // No event is lost, and no request is made up.
  claim has_taken_in(old @journal, @journal, gossip.message)
  claim every event: Event {
    if (old @journal).knows(event) {
      @journal.knows(event)
    } else if @journal.knows(event) {
      not (old @journal).has_heard_past(event)
        and (gossip.message.carries(event) or @is_due_promise(event))
    }
  }

  claim if @journal.has_peer() { @is_caught_up() }

  _ = @timekeeper.catch_up(gossip.time, now.timer)
  @unanswered[gossip.message.from] = 0
  old_horizon = @journal.horizon()
  old_receipted = @receipted()
  in_shown = @take_in(gossip.message)
  in_settled = @settle()
  if in_shown is none and in_settled is none and @receipted() <= old_receipted { return none }

  var changes = in_shown else Changes {}
  if in_settled is some(settled) {
    @reserve_fallbacks(now, settled.owners, given_after: old_horizon)
    changes.add_all(settled)
  }

  changes
}

// Returns what has changed in what's shown, or none if the message has no new event.
fn Region.take_in(edit self, message: Message) -> Changes? {
  proved require message.leaves_no_gap(@journal)
  claim journal.only_credits_sender(old @journal, @journal, message)
  claim has_receipts_from(old @journal, @journal, message.reports)
  claim has_taken_in(old @journal, @journal, message) and @roster.retired == old @roster.retired
  claim every owner: Text {
    brings_request_by(message, old @journal.heard, owner) or stays_final(old self, self, owner)
  }

  claim every event: Event {
    if (old @journal).knows(event) {
      @journal.knows(event)
    } else if @journal.knows(event) {
      not (old @journal).has_heard_past(event) and message.carries(event)
    }
  }

  fresh = @journal.receive(message)
  if fresh.is_empty() { return none }

  @roster.note(fresh)
  @releases.note(fresh)
  @timeline.merge(fresh)
}

// This grows whenever the receipts cover more of this region's own requests, or of those that it
// has taken over.
fn Region.receipted(self) -> i128 {
  var total = i128(@journal.receipted_through(@journal.id))
  for region in @roster.inherited_by(@journal.id) { total += @journal.receipted_through(region) }
  total
}

pub fn Region.is_retired(self) -> Bool { @kept_through is not none }

pub spec fn Region.is_same_but_retired(self, after: Region) -> Bool {
  identical(after, Region { ..self, kept_through: after.kept_through })
}

// Stops this region for good, and returns its requests that are lost, in the order made.
pub fn Region.retire(edit self, kept_through: Int) -> List<Event> {
  claim @kept_through == kept_through and (old self).is_same_but_retired(self)
  claim every event: Event {
    result.has(event)
      == (event.stamp.region == @journal.id
        and @journal.knows(event)
        and event.stamp.time > kept_through
        and event.action is :choose(_) | :release)
  }

  @kept_through = kept_through
  @journal.feeds[@journal.id].filter(event => {
    event.stamp.time > kept_through and event.action is :choose(_) | :release
  })
}

// Learns that another region is retired. No earlier retirement may be unfinished.
pub fn Region.bid_farewell(edit self, now: Reading, retired: RegionId) {
  require retired != @journal.id and not @journal.is_closed(retired)
  claim every owner: Text { stays_final(old self, self, owner) }
  claim (old self).has_bid_farewell(self, retired)
  claim has_only_recorded(old @journal, @journal) and has_receipts_from(old @journal, @journal, [])
  claim if (old self).is_caught_up() { @is_caught_up() }

  @roster.retire(retired)
  @record(now, "", :farewell(retired, @journal.heard[retired]))
}

// Stops waiting for a retired region if no report is missing, and returns true if it did. This is
// due after each farewell and each message.
pub fn Region.stop_waiting(edit self, now: Reading) -> Bool {
  claim every owner: Text { stays_final(old self, self, owner) }
  claim result
    == ((old @roster).awaited(old @journal) is some(retired)
      and (old self).has_farewells_to(retired))
  claim if result {
    (old @roster.retired).last() is some(retired)
      and journal.has_closed(old @journal, @journal, retired)
  } else {
    identical(self, old self)
  }

  claim (old self).has_only_promised(self) and (not result or @is_caught_up())
  claim has_receipts_from(old @journal, @journal, [])
    and @journal.heard_by_peers == old @journal.heard_by_peers

  retired = @roster.awaited(@journal) else return false
  if not @roster.missing(retired, @journal).is_empty() { return false }

  old_horizon = @journal.horizon()
  @close(retired)
  if @settle() is some(changes) {
    @reserve_fallbacks(now, changes.owners, given_after: old_horizon)
  }

  _ = @settle()  // The last region's promises needn't wait.
  true
}

fn Region.close(edit self, retired: RegionId) {
  claim every owner: Text { stays_final(old self, self, owner) }
  claim journal.has_closed(old @journal, @journal, retired)
    and has_receipts_from(old @journal, @journal, [])
  claim @journal.heard_by_peers == old @journal.heard_by_peers
  claim every event: Event {
    event.stamp.region != @journal.id or @journal.knows(event) == (old @journal).knows(event)
  }

  seal = @journal.close(retired) else return
  _ = @timeline.merge([seal])  // Any name may depend on a retirement, so these aren't passed on.
}

// Returns what has changed in the settled directory, or none if no event was ready to be settled.
fn Region.settle(edit self) -> Changes? {
  claim every owner: Text { stays_final(old self, self, owner) }
  claim @history() == (old self).history() and @is_caught_up()

  @timeline.settle(through: @journal.horizon())
}

// Promises to refuse the fallbacks that have just been settled, which are among these owners'. It
// goes in the directory's order, which decides whose promises are in the first piece of a backlog.
fn Region.reserve_fallbacks(edit self, now: Reading, owners: Set<Text>, given_after: Int) {
  claim every owner: Text { stays_final(old self, self, owner) }
  claim @roster.retired == old @roster.retired
  claim only_reserves(old self, self) and has_only_recorded(old @journal, @journal)
  claim has_receipts_from(old @journal, @journal, [])
  claim if @journal.has_peer() and (old self).is_caught_up() { @is_caught_up() }

  proof settled_is_reported_past(self)
  due = @timeline.settled.positions(owners).filter_map(position => {
    given = (try @timeline.settled.holdings.value_at(position).fallback).given
    if given.time > given_after {
      (copy @timeline.settled.holdings.key_at(position), given)
    } else {
      none
    }
  })

  // These steps only make the proof quicker.
  prove every (_, given) in due { @has_reports_past(given.time) }
  for (owner, given) in due {
    invariant has_advanced(old @journal.heard, @journal.heard) and only_reserves(old self, self)

    @record(now, owner, :reserve(given))
  }
}

spec fn only_reserves(before: Region, after: Region) -> Bool {
  every event: Event {
    after.journal.knows(event) == before.journal.knows(event)
      or (after.journal.knows(event) and after.is_due_promise(event))
  }
}

fn Region.record(edit self, now: Reading, owner: Str, take action: Action) {
  proved require action is not :seal
  claim @roster.retired == old @roster.retired
  claim every other: Text {
    (other == owner and old action is :choose(_) | :release) or stays_final(old self, self, other)
  }

  claim if @journal.has_peer() and (old self).is_caught_up() { @is_caught_up() }

  time = @timekeeper.catch_up(now.clock, now.timer)
  event = @journal.record(time, owner, action)
  @roster.note([event])
  @releases.note([event])
  @timeline.push(event)
}

// A name is final if it's firm and settled, and its owner hasn't since asked to change it. Every
// region also has to have confirmed the request, since one that the owner made there before that
// may have any stamp.
pub fn Region.is_final(self, owner: Str) -> Bool {
  // Every region that's still waited for has reported past the owner's request, and had heard of
  // it.
  claim if result {
    @timeline.shown.holdings.get(owner) is some(held)
      and @journal.heard.all(time => held.asked.time <= time)
      and every region, receipt in @journal.receipts {
        receipt.covers(held.asked) or @journal.is_closed(region)
      }
  }

  holding = @timeline.shown.holdings.get(owner) else return false
  holding.is_firm()
    and @timeline.settled.holdings.get(owner) == holding
    and @journal.unconfirmed(holding.asked).is_empty()
}

// Every region has also reported past the last event that a final name depends on.
pub proof fn final_name_is_reported_past(region: Region, owner: Text) {
  require region.is_final(owner)
  claim region.timeline.shown.holdings.get(owner) is some(held)
    and held.is_firm()
    and region.has_reports_past(held.changed)

  settled_is_reported_past(region)
}

proof fn settled_is_reported_past(region: Region) {
  claim every owner, held in region.timeline.settled.holdings {
    region.has_reports_past(held.changed)
      and if held.fallback is some(fallback) { region.has_reports_past(fallback.given.time) }
  } by {
    history.times_are_of_events(region.journal.heard.size, region.timeline.settled_events, owner)
  }
}

// What's shown is what applying each event once, in order, would give.
pub proof fn shown_is_outcome(region: Region) {
  claim is_outcome(region.timeline.shown, region.history())

  timeline.shown_is_outcome(region.timeline)
}

pub proof fn settled_is_up_to_horizon(region: Region) {
  require region.is_caught_up()
  claim is_outcome(region.timeline.settled, up_to(region.history(), region.journal.horizon()))
}

// Returns the regions that have to be heard from next, before this owner's name can be final.
pub fn Region.waiting_for(self, owner: Str) -> List<RegionId> {
  @without_retired(@needed_for(owner))
}

pub spec fn Region.lists_for(self, needed: [RegionId], region: RegionId) -> Bool {
  if @roster.awaited(@journal) is some(retired)
      and needed.has(retired)
      and not @has_farewells_to(retired) {
    (needed.has(region) and region != retired) or not @has_report_on(retired, region)
  } else {
    needed.has(region)
  }
}

// In place of a retired region, this lists those whose reports would end the wait for it.
fn Region.without_retired(self, needed: [RegionId]) -> List<RegionId> {
  claim result.is_empty() == needed.is_empty()
  claim every region in 0..@journal.heard.size { result.has(region) == @lists_for(needed, region) }

  retired = @roster.awaited(@journal) else return needed
  missing = @roster.missing(retired, @journal)
  if missing.is_empty() or not needed.has(retired) { return needed }

  (needed.filter(region => region != retired and not missing.has(region)) + missing).sorted()
}

// Returns the regions, retired or not, that this owner's name next needs a word from.
pub fn Region.needed_for(self, owner: Str) -> List<RegionId> {
  holding = @timeline.shown.holdings.get(owner) else return []
  if holding.fallback is some(fallback) {
    behind = @journal.behind(holding.changed)
    if not behind.is_empty() { return behind }
    if not fallback.awaited.is_empty() { return fallback.awaited }
  }

  @journal.unconfirmed(holding.asked)
}
