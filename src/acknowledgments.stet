// Why no message leaves a gap: a report starts from what its receiver has acknowledged, and a
// region never forgets what it has heard. Only proofs use this module.
import ./agreement { only_one_moved, only_one_retired }
import ./journal { Message, has_advanced, only_credits_sender }
import ./region { Region }

spec fn has_heard(peer: Int, origin: Int, time: Int, regions: [Region]) -> Bool {
  regions.get(peer) is some(region)
    and region.journal.heard.get(origin) is some(heard)
    and time <= heard
}

// Whether each region has really heard all that any other takes it to have heard.
pub spec fn are_credits_true(regions: [Region]) -> Bool {
  opaque

  every region in regions {
    every peer: Int, origin: Int, time: Int {
      if region.journal.credits(peer, origin, time) { has_heard(peer, origin, time, regions) }
    }
  }
}

// Whether the message acknowledges only what its sender has heard, and would leave no gap.
pub spec fn can_arrive(message: Message, to: Int, regions: [Region]) -> Bool {
  opaque

  regions.get(message.from) is some(sender)
    and has_advanced(message.heard, sender.journal.heard)
    and regions.get(to) is some(receiver)
    and message.leaves_no_gap(receiver.journal)
}

pub proof fn messages_can_arrive_later(before: [Region], after: [Region], moved: Int) {
  require only_one_moved(before, after, moved)
  claim every message: Message, to: Int {
    if can_arrive(message, to, before) { can_arrive(message, to, after) }
  }
}

pub proof fn recording_keeps_credits(before: [Region], after: [Region], moved: Int) {
  require are_credits_true(before), only_one_moved(before, after, moved)
  require after[moved].journal.heard_by_peers == before[moved].journal.heard_by_peers
  claim are_credits_true(after)
}

pub proof fn receiving_keeps_credits(
  before: [Region],
  after: [Region],
  moved: Int,
  message: Message,
) {
  require are_credits_true(before), only_one_moved(before, after, moved)
  require can_arrive(message, moved, before)
  require only_credits_sender(before[moved].journal, after[moved].journal, message)
  claim are_credits_true(after)
}

pub proof fn retiring_keeps_credits(before: [Region], after: [Region], retired: Int) {
  require are_credits_true(before), only_one_retired(before, after, retired)
  claim are_credits_true(after)
  claim every message: Message, to: Int {
    if can_arrive(message, to, before) { can_arrive(message, to, after) }
  }
}

pub proof fn sent_message_can_arrive(regions: [Region], from: Int, to: Int, message: Message) {
  require are_credits_true(regions),
    agreement.are_in_step(regions),
    0 <= from < regions.size,
    0 <= to < regions.size
  require message.is_taken_from(regions[from].journal),
    message.is_made_for(to, regions[from].journal)
  claim can_arrive(message, to, regions)
}
