// One region's copy of every region's events, and the gossip that keeps the copies in step.
//
// Regions send each other whatever the other isn't known to have, including third regions' events,
// until it says that it has them. So a message may be lost, repeated or overtaken without harm.
import ./events { Action, Event, Receipt, RegionId, Stamp, has_seal }

// A long backlog is sent in pieces of this many events from each region.
pub const default_batch_size = 500

// How far a region has reported until it first does. A slow clock can show a time before 0.
const unreported = Int.min_value()

// How far a retired region has reported once its feed is closed. No clock gets this far.
pub const end_of_time = Int.max_value()

// All the events that one region recorded with `after < time <= through`, in order. That region
// will record no more in that span. It records any later event having heard all that the receipt
// covers.
pub data Report { after: Int, through: Int, events: List<Event>, receipt: Receipt }

// Both lists have an item for each region.
pub type Message {
  pub readonly from: RegionId,
  // How far the sender has heard from each, which acknowledges earlier messages.
  pub readonly heard: List<Int>,
  pub readonly reports: List<Report>,
}
  claim every region, report in @reports { is_feed(report.events, region, report.through) }
  claim every event: Event {
    if @carries(event) {
      event.horizon < event.stamp.time
        and every report in @reports { event.horizon <= report.through }
    }
  }

pub type Journal {
  pub readonly id: RegionId,
  // The time through which each region has reported. This region's own is its clock.
  pub readonly heard: List<Int>,
  pub readonly feeds: List<List<Event>>,         // Each region's events up to that time, in order.
  pub readonly heard_by_peers: List<List<Int>>,  // The latest `heard` that each region has sent.
  pub readonly receipts: List<Receipt>,          // The latest that each region's reports have had.
}
  claim @id < @heard.size and @heard[@id] < end_of_time
  claim every time in @heard { time <= @heard[@id] or time == end_of_time }
  claim every event: Event {
    if @knows(event) { event.stamp.time <= @heard[@id] }
  }

  claim @feeds.size == @heard.size
    and every region, feed in @feeds { is_feed(feed, region, @heard[region]) }

  // No event arrives ahead of what its region had settled when it recorded it.
  claim every event: Event {
    if @knows(event) {
      event.horizon < event.stamp.time and every time in @heard { event.horizon <= time }
    }
  }

  // This region's own receipt covers only what it has heard of.
  claim @receipts.size == @heard.size and is_true_of(@receipts[@id], @heard)
  claim every event in @feeds[@id] { @stands_by(event.receipt, event.stamp.time) }

  // Only the remaining regions make a seal.
  claim not has_seal(@feeds[@id], @id)

// Whether these are events of one region, in order, and none is later than `through`.
pub spec fn is_feed(feed: [Event], region: Int, through: Int) -> Bool {
  (every event in feed { event.stamp.region == region and event.stamp.time <= through })
    and every later in 0..feed.size {
      every earlier in 0..later { feed[earlier].stamp.time < feed[later].stamp.time }
    }
}

pub spec fn Journal.knows(self, event: Event) -> Bool {
  event.stamp.region < @feeds.size and @feeds[event.stamp.region].has(event)
}

// Whether the receipt covers only events that have been heard of.
pub spec fn is_true_of(receipt: Receipt, heard: [Int]) -> Bool {
  every stamp: Stamp {
    if receipt.covers(stamp) { heard.get(stamp.region) is some(time) and stamp.time <= time }
  }
}

// Whether this region has heard of all that the receipt covers, and already had when it recorded
// each event after this time.
pub spec fn Journal.stands_by(self, receipt: Receipt, after: Int) -> Bool {
  @receipts.get(@id) is some(own) and own.includes(receipt) and every event: Event {
    if event.stamp.region == @id and event.stamp.time > after and @knows(event) {
      event.receipt.includes(receipt)
    }
  }
}

// Whether no receipt covers less than it did, and each of the region's new events has its receipt.
pub spec fn keeps_receipts(before: Journal, after: Journal) -> Bool {
  after.receipts.size == before.receipts.size
    and (every region, receipt in before.receipts { after.receipts[region].includes(receipt) })
    and every event: Event {
      if event.stamp.region == before.id and after.knows(event) and not before.knows(event) {
        event.receipt.includes(before.receipts[before.id])
      }
    }
}

// Whether each other region's receipt is the one from before, or the one in its report.
pub spec fn has_receipts_from(before: Journal, after: Journal, reports: [Report]) -> Bool {
  keeps_receipts(before, after) and every region, receipt in after.receipts {
    region == before.id
      or receipt == before.receipts[region]
      or (reports.get(region) is some(report) and receipt == report.receipt)
  }
}

// Whether the report has the receipt of an event that's no later than any that it stops short of,
// or the latest receipt if there are none of those.
pub spec fn Report.has_due_receipt(self, feed: [Event], latest: Receipt) -> Bool {
  reach = max(@after, @through)
  (@receipt == latest and every event in feed { event.stamp.time <= reach }) or any first in feed {
    @receipt == first.receipt and every event in feed {
      event.stamp.time <= reach or event.stamp.time >= first.stamp.time
    }
  }
}

pub spec fn Message.has_due_receipts(self, sender: Journal) -> Bool {
  @reports.size == sender.heard.size and every region, report in @reports {
    report.has_due_receipt(sender.feeds[region], sender.receipts[region])
  }
}

// Whether the message's report for the event's region spans the event's time.
pub spec fn Message.covers(self, event: Event) -> Bool {
  @reports.get(event.stamp.region) is some(report)
    and report.after < event.stamp.time <= report.through
}

pub spec fn Message.carries(self, event: Event) -> Bool {
  @reports.get(event.stamp.region) is some(report) and report.events.has(event)
}

pub spec fn Journal.has_heard_past(self, event: Event) -> Bool {
  @heard.get(event.stamp.region) is some(time) and event.stamp.time <= time
}

// Whether the message reports no further than the journal has heard, and has every event that its
// reports cover, even if it's a piece of a backlog.
pub spec fn Message.is_taken_from(self, sender: Journal) -> Bool {
  @from == sender.id
    and @reports.size == sender.heard.size
    and (every region, report in @reports { report.through <= sender.heard[region] })
    and every event: Event { @carries(event) == (sender.knows(event) and @covers(event)) }
}

// Whether no region's report has gone back.
pub spec fn has_advanced(before: [Int], after: [Int]) -> Bool {
  after.size == before.size and every region in 0..before.size { before[region] <= after[region] }
}

// Whether there's another region that this one still waits for.
pub spec fn Journal.has_peer(self) -> Bool {
  any region, time in @heard { region != @id and time < end_of_time }
}

pub spec fn is_after_reports(time: Int, heard: [Int]) -> Bool {
  every through in heard { through < time or through == end_of_time }
}

pub spec fn only_clock_advanced(before: Journal, after: Journal) -> Bool {
  has_advanced(before.heard, after.heard) and every region in 0..before.heard.size {
    region == before.id or after.heard[region] == before.heard[region]
  }
}

// Whether a region has added none of its own events to the time that it could have reported on, and
// has dropped none.
pub spec fn keeps_word(before: Journal, after: Journal) -> Bool {
  after.id == before.id and has_advanced(before.heard, after.heard) and every event: Event {
    if event.stamp.region == before.id and before.has_heard_past(event) {
      after.knows(event) == before.knows(event)
    }
  }
}

pub spec fn has_only_recorded(before: Journal, after: Journal) -> Bool {
  keeps_word(before, after)
    and only_clock_advanced(before, after)
    and after.heard_by_peers == before.heard_by_peers
    and every event: Event {
      event.stamp.region == before.id or after.knows(event) == before.knows(event)
    }
}

// Whether the region's feed has been closed, and given a seal if it had none, and nothing else has
// come from any other region.
pub spec fn has_closed(before: Journal, after: Journal, retired: Int) -> Bool {
  keeps_word(before, after)
    and 0 <= retired < before.heard.size
    and retired != before.id
    and after.heard[retired] == end_of_time
    and (every region in 0..before.heard.size {
      region == before.id or region == retired or after.heard[region] == before.heard[region]
    })
    and every event: Event {
      event.stamp.region == before.id
        or after.knows(event)
          == (before.knows(event)
            or (not has_seal(before.feeds[retired], retired)
              and event.is_seal_at(retired, before.heard[retired])))
    }
}

// Whether the other regions' reports have been joined to what was heard before, with no gap.
pub spec fn has_taken_in(before: Journal, after: Journal, message: Message) -> Bool {
  keeps_word(before, after)
    and message.reports.size == before.heard.size
    and (every region, report in message.reports {
      region == before.id
        or (report.after <= before.heard[region]
          and after.heard[region] == max(before.heard[region], report.through))
    })
    and every event: Event {
      event.stamp.region == before.id
        or after.knows(event)
          == if before.has_heard_past(event) { before.knows(event) } else { message.carries(event) }
    }
}

// Whether each report starts no later than what the journal has already heard.
pub spec fn Message.leaves_no_gap(self, receiver: Journal) -> Bool {
  @reports.size == receiver.heard.size
    and every region, report in @reports { report.after <= receiver.heard[region] }
}

// Whether this journal takes it that the peer has heard just this far from the region.
pub spec fn Journal.credits(self, peer: Int, region: Int, time: Int) -> Bool {
  @heard_by_peers.get(peer) is some(known) and known.get(region) is some(heard) and heard == time
}

// Whether the message acknowledges what its sender has heard, and starts from what the peer has
// acknowledged.
pub spec fn Message.is_made_for(self, peer: Int, sender: Journal) -> Bool {
  @heard == sender.heard
    and every region, report in @reports { sender.credits(peer, region, report.after) }
}

// Whether a peer only counts as having heard more if it says so in this message.
pub spec fn only_credits_sender(before: Journal, after: Journal, message: Message) -> Bool {
  every peer: Int, region: Int, time: Int {
    if after.credits(peer, region, time) {
      before.credits(peer, region, time)
        or (peer == message.from and message.heard.get(region) is some(heard) and heard == time)
    }
  }
}

pub fn Journal.new(id: RegionId, region_count: Size) -> Journal {
  require id < region_count
  claim result.heard.size == region_count and result.heard.all(time => time == unreported)
  claim result.id == id and every event: Event { not result.knows(event) }

  heard = List.filled(region_count, unreported)
  Journal {
    id,
    heard,
    feeds: List.filled(region_count, List<Event>()),
    heard_by_peers: List.filled(region_count, heard),
    receipts: List.filled(region_count, Receipt.of(heard)),
  }
}

// Returns the time that every region has reported past. No event up to it is still to come.
pub fn Journal.horizon(self) -> Int {
  claim @heard.has(result) and every time in @heard { result <= time }

  @heard.min() else panic("a journal has its own region")
}

// Returns the regions that haven't reported as far as this time.
pub fn Journal.behind(self, time: Int) -> List<RegionId> {
  claim every region: RegionId {
    result.has(region) == (region < @heard.size and @heard[region] < time)
  }

  claim result.is_empty() == @heard.all(heard => time <= heard)

  var regions = List<RegionId>()
  for region, heard in @heard {
    if heard < time { regions.push(region) }
  }

  regions
}

// Returns true if the region is retired, and this journal no longer waits for it.
pub fn Journal.is_closed(self, region: RegionId) -> Bool { @heard[region] == end_of_time }

// Returns true if this journal has a report that the region made after it had heard of this event,
// or needs none. Whatever that region did without knowing of the event has then arrived.
pub fn Journal.has_confirmation(self, region: RegionId, stamp: Stamp) -> Bool {
  @is_closed(region) or (@heard[region] >= stamp.time and @receipts[region].covers(stamp))
}

// Returns the regions that haven't confirmed this event.
pub fn Journal.unconfirmed(self, stamp: Stamp) -> List<RegionId> {
  claim every region: RegionId {
    result.has(region) == (region < @heard.size and not @has_confirmation(region, stamp))
  }

  claim result.is_empty() == every region in 0..@heard.size { @has_confirmation(region, stamp) }

  var regions = List<RegionId>()
  for region in 0..@heard.size {
    if not @has_confirmation(region, stamp) { regions.push(region) }
  }

  regions
}

// Returns the time up to which each receipt that's waited for covers the origin's events.
pub fn Journal.receipted_through(self, origin: RegionId) -> Int {
  var through = Int.max_value()
  for region, receipt in @receipts {
    if not @is_closed(region) { through = min(through, receipt.heard.value[origin]) }
  }

  through
}

// Returns the origin's events with `after < time <= through`.
pub fn Journal.events_between(self, origin: RegionId, after: Int, through: Int) -> [Event] {
  later = events_after(@feeds[origin], after)
  later[..later.partition_point(event => event.stamp.time <= through)]
}

// Returns this region's first event after this time that some other may not have heard of.
pub fn Journal.first_unshared(self, after: Int) -> read Event? {
  events_after(@feeds[@id], max(after, @receipted_through(@id))).first()
}

// The clock follows `now`, but never goes back, since other regions rely on what it has reported.
pub fn Journal.advance_clock(edit self, now: Int) {
  claim only_clock_advanced(old self, self) and @feeds == old @feeds

  @heard[@id] = advanced(@heard[@id], now)
}

fn advanced(clock: Int, time: Int) -> Int {
  require time < end_of_time

  max(clock, time)
}

// Records an event of this region's, which comes after every event that it knows of.
pub fn Journal.record(edit self, now: Int, owner: Str, take action: Action) -> Event {
  proved require action is not :seal
  claim is_after_reports(result.stamp.time, old @heard)
  claim only_clock_advanced(old self, self)
  claim result.owner == owner and result.action == old action
  claim result.stamp.region == @id and result.stamp.time == @heard[@id]
  claim result.horizon == (old self).horizon()
  claim is_true_of(result.receipt, old @heard) and has_receipts_from(old self, self, [])
  claim every event: Event {
    @knows(event) == ((old self).knows(event) or event == result)
  }

  horizon = @horizon()
  @heard[@id] = advanced(@heard[@id], max(@heard[@id] + 1, now))
  stamp = Stamp { time: @heard[@id], region: @id }
  event = Event { stamp, owner, action, horizon, receipt: @receipts[@id] }
  @feeds[@id].push(event)
  @receipts[@id] = Receipt.of(@heard)
  event
}

// Stops waiting for a retired region, whose feed has to have all that any remaining region heard
// from it. Returns the seal that ends the feed, unless a piece of a backlog has already brought it.
pub fn Journal.close(edit self, region: RegionId) -> Event? {
  require region != @id
  claim has_closed(old self, self, region) and has_receipts_from(old self, self, [])
  claim @heard_by_peers == old @heard_by_peers
  claim every event: Event {
    @knows(event) == ((old self).knows(event) or result == event)
  }

  claim if result is some(seal) { seal.is_seal_at(region, (old @heard)[region]) }

  kept_through = replace(edit @heard[region], end_of_time)
  if @feeds[region].any(event => event.action is :seal) { return none }

  seal = Event.seal_of(region, kept_through)
  @feeds[region].push(seal)
  @heard[@id] = advanced(@heard[@id], seal.stamp.time)
  seal
}

pub fn Journal.message_for(self, peer: RegionId, batch_size: Size = default_batch_size) -> Message {
  require batch_size > 0
  claim result.is_taken_from(self) and result.is_made_for(peer, self)
  claim result.has_due_receipts(self)

  // Every report is cut at the same time, so that no event arrives before one that led to it.
  known = @heard_by_peers[peer]
  var cutoff = Int.max_value()
  for region, feed in @feeds {
    // The cutoff only moves earlier, so the feeds that are done still fit.
    invariant every done in 0..region {
      fits_in_batch(events_after(@feeds[done], known[done]), cutoff, batch_size)
    }

    if events_after(feed, known[region]).get(batch_size - 1) is some(last) {
      cutoff = min(cutoff, last.stamp.time)
    }
  }

  reports =
    List.filled_by(@feeds.size, region => { @report_on(region, known[region], cutoff, batch_size) })

  Message { from: @id, heard: @heard, reports }
}

// Whether a batch has room for all of these events that are no later than the cutoff.
spec fn fits_in_batch(unsent: [Event], cutoff: Int, batch_size: Int) -> Bool {
  if unsent.get(batch_size - 1) is some(last) { cutoff <= last.stamp.time }
}

fn Journal.report_on(self, region: RegionId, after: Int, cutoff: Int, batch_size: Size) -> Report {
  require batch_size > 0
  proved require region < @feeds.size
    and fits_in_batch(events_after(@feeds[region], after), cutoff, batch_size)
  claim result.after == after and result.through == min(@heard[region], cutoff)
  claim is_feed(result.events, region, result.through)
  claim result.has_due_receipt(@feeds[region], @receipts[region])
  claim every event in result.events { @feeds[region].has(event) and after < event.stamp.time }
  claim every event in @feeds[region] {
    if after < event.stamp.time <= cutoff { result.events.has(event) }
  }

  unsent = events_after(@feeds[region], after)
  events = unsent.first_items(batch_size).filter(event => event.stamp.time <= cutoff)

  // A piece of a backlog only vouches for what was known before the first event that it leaves out.
  receipt = if unsent.first_where(event => event.stamp.time > cutoff) is some(left_out) {
    left_out.receipt
  } else {
    @receipts[region]
  }

  Report { after, through: min(@heard[region], cutoff), events, receipt }
}

// Whether the message has this event, and it's later than what was heard from its report's region.
pub spec fn is_new_in(message: Message, heard: [Int], event: Event) -> Bool {
  any region, report in message.reports {
    report.events.has(event) and region < heard.size and event.stamp.time > heard[region]
  }
}

// Returns the events that are new to this region.
pub fn Journal.receive(edit self, message: Message) -> List<Event> {
  require message.reports.size == @heard.size and message.heard.size == @heard.size
  proved require message.leaves_no_gap(self)
  claim only_credits_sender(old self, self, message)
  claim every event in result { is_new_in(message, old @heard, event) }
  claim has_advanced(old @heard, @heard)
  claim has_receipts_from(old self, self, message.reports)

  // Another region only counts as having reported as far as a message says that it has.
  claim every region in 0..@heard.size {
    region == @id or @heard[region] == max((old @heard)[region], message.reports[region].through)
  }

  // Every new event is kept, and is returned once.
  claim has_taken_in(old self, self, message)
  claim every event: Event {
    @knows(event) == ((old self).knows(event) or result.has(event))
  }

  claim every later in 0..result.size {
    every earlier in 0..later { result[earlier].stamp != result[later].stamp }
  }

  var fresh = List<Event>()
  for region, report in message.reports {
    invariant every other in 0..@heard.size {
      before = (old @heard)[other]
      other == @id
        or @heard[other]
          == if other < region { max(before, message.reports[other].through) } else { before }
    }

    invariant every event: Event {
      @knows(event) == ((old self).knows(event) or fresh.has(event))
    }

    invariant every event in fresh {
      message.carries(event) and not (old self).has_heard_past(event) and event.stamp.region != @id
    }

    invariant every event: Event {
      if event.stamp.region < region
          and message.carries(event)
          and not (old self).has_heard_past(event)
          and event.stamp.region != @id {
        fresh.has(event)
      }
    }

    if region == @id { continue }  // Nobody knows more of this region's events than it does.
    unheard = report.events.filter(event => event.stamp.time > @heard[region])
    @feeds[region].extend(unheard)
    fresh.extend(unheard)
    @heard[region] = max(@heard[region], report.through)

    // A slow clock catches up, so that this region's next event comes after those.
    @heard[@id] = advanced(@heard[@id], report.latest_time())
  }

  for region, edit known in @heard_by_peers[message.from] {
    known = max(known, message.heard[region])
  }

  take_receipts(edit @receipts, message.reports, @id)
  if not fresh.is_empty() { @receipts[@id] = Receipt.of(@heard) }
  fresh
}

// A closed feed's report runs to the end of time, so only its events show a time to catch up with.
fn Report.latest_time(self) -> Int {
  if @through < end_of_time { @through } else { @events.last()?.stamp.time else unreported }
}

// A message may have been overtaken, so a receipt only replaces an older one.
fn take_receipts(edit receipts: List<Receipt>, reports: [Report], own: RegionId) {
  proved require reports.size == receipts.size
  claim receipts.size == reports.size and every region, receipt in receipts {
    receipt.includes((old receipts)[region])
      and (receipt == (old receipts)[region]
        or (region != own and receipt == reports[region].receipt))
  }

  for region, report in reports {
    if region != own and report.receipt.is_newer_than(receipts[region]) {
      receipts[region] = report.receipt
    }
  }
}

fn events_after(feed: [Event], time: Int) -> [Event] {
  feed[feed.partition_point(event => event.stamp.time <= time)..]
}
