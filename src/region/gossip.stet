// What a region sends its peers, and what it does with what they send.
part of region

// The time is the sender's as it sends. The message can't stand in for it, since a piece of a
// backlog stops short of that time, and a burst of events is stamped a little past it.
pub data Gossip { time: Int, message: Message }

spec fn brings_request_by(message: Message, heard: [Int], owner: Text) -> Bool {
  any event: Event {
    event.is_request_by(owner) and journal.is_new_in(message, heard, event)
  }
}

// Reports to a peer that this region has got as far as its present time.
pub fn Region.gossip(edit self, now: Reading, peer: RegionId) -> Gossip {
  claim every owner: Text { stays_final(old self, self, owner) }
  claim @history() == (old self).history() and has_only_recorded(old @journal, @journal)
  claim result.message.is_taken_from(@journal) and result.message.is_made_for(peer, @journal)
  claim result.message.has_due_receipts(@journal) and @journal.receipts == old @journal.receipts
  claim if @journal.has_peer() and (old self).is_caught_up() { @is_caught_up() }
  claim result.time >= now.clock and @timekeeper.has_reached(result.time, now.timer)
  claim (old @timekeeper).is_not_ahead_of(result.time, now.timer)

  time = @timekeeper.catch_up(now.clock, now.timer)
  @journal.advance_clock(time)
  @unanswered[peer] += 1
  Gossip { time, message: @journal.message_for(peer, batch_size(@unanswered[peer])) }
}

// A peer that doesn't answer may still be listening, and would only ever get the first batch. So
// every 8th message to it holds twice as much, every 16th four times as much, and so on. Any
// backlog gets through in the end, and a peer that's really cut off costs little more.
fn batch_size(unanswered: Int) -> Size {
  journal.default_batch_size << max(unanswered.trailing_zeros() - 2, 0)
}

// Returns what may have changed in the directories, or none if no event was new or newly settled.
pub fn Region.receive(edit self, now: Reading, gossip: Gossip) -> Changes? {
  proved require gossip.message.leaves_no_gap(@journal)
  claim journal.only_credits_sender(old @journal, @journal, gossip.message)
  claim has_receipts_from(old @journal, @journal, gossip.message.reports)
  claim @roster.retired == old @roster.retired

  // No message disturbs a final name, unless it brings a new request from that name's owner.
  claim every owner: Text {
    brings_request_by(gossip.message, old @journal.heard, owner)
      or stays_final(old self, self, owner)
  }

  claim @timekeeper.has_reached(gossip.time, now.timer)

  // No event is lost, and no request is made up.
  claim has_taken_in(old @journal, @journal, gossip.message)
  claim every event: Event {
    if (old @journal).knows(event) {
      @journal.knows(event)
    } else if @journal.knows(event) {
      not (old @journal).has_heard_past(event)
        and (gossip.message.carries(event) or @is_due_promise(event))
    }
  }

  claim if @journal.has_peer() { @is_caught_up() }

  _ = @timekeeper.catch_up(gossip.time, now.timer)
  @unanswered[gossip.message.from] = 0
  old_horizon = @journal.horizon()
  in_shown = @take_in(gossip.message)
  in_settled = @settle() else return in_shown
  @reserve_fallbacks(now, in_settled.owners, given_after: old_horizon)

  var changes = in_shown else Changes {}
  changes.add_all(in_settled)
  changes
}

// Returns what has changed in what's shown, or none if the message has no new event.
fn Region.take_in(edit self, message: Message) -> Changes? {
  proved require message.leaves_no_gap(@journal)
  claim journal.only_credits_sender(old @journal, @journal, message)
  claim has_receipts_from(old @journal, @journal, message.reports)
  claim has_taken_in(old @journal, @journal, message) and @roster.retired == old @roster.retired
  claim every owner: Text {
    brings_request_by(message, old @journal.heard, owner) or stays_final(old self, self, owner)
  }

  claim every event: Event {
    if (old @journal).knows(event) {
      @journal.knows(event)
    } else if @journal.knows(event) {
      not (old @journal).has_heard_past(event) and message.carries(event)
    }
  }

  fresh = @journal.receive(message)
  if fresh.is_empty() { return none }

  @roster.note(fresh)
  @releases.note(fresh)
  @timeline.merge(fresh)
}
