// What holds between regions, and between them and the messages on their way. A region's own
// journal is the truth about its events, and every other copy is judged against that. Only proofs
// use this module.
import ./events { Event }
import ./journal { Journal, Message, has_only_recorded, has_taken_in, keeps_word }
import ./region { Region }

pub spec fn was_recorded(event: Event, regions: [Region]) -> Bool {
  regions.get(event.stamp.region) is some(origin) and origin.journal.knows(event)
}

// Whether no region counts as having reported further than it has, and the journal has just the
// events that were recorded up to each report.
pub spec fn is_true_copy(copied: Journal, regions: [Region]) -> Bool {
  copied.heard.size == regions.size
    and (every id in 0..regions.size { has_reported(id, copied.heard[id], regions) })
    and every event: Event {
      if copied.has_heard_past(event) { copied.knows(event) == was_recorded(event, regions) }
    }
}

// The same, for a message. A region that has no peers never gets one.
pub spec fn is_true_message(message: Message, regions: [Region]) -> Bool {
  opaque

  message.reports.size == regions.size
    and regions.size > 1
    and (every id in 0..regions.size { has_reported(id, message.reports[id].through, regions) })
    and every event: Event {
      message.carries(event) == (message.covers(event) and was_recorded(event, regions))
    }
}

spec fn has_reported(id: Int, time: Int, regions: [Region]) -> Bool {
  regions.get(id) is some(origin) and origin.journal.heard.get(id) is some(clock) and time <= clock
}

pub spec fn are_in_step(regions: [Region]) -> Bool {
  opaque

  every id, region in regions {
    region.journal.id == id and is_true_copy(region.journal, regions)
  }
}

// Whether one region has kept its word, and the others haven't changed.
pub spec fn only_one_moved(before: [Region], after: [Region], moved: Int) -> Bool {
  after.size == before.size
    and 0 <= moved < before.size
    and keeps_word(before[moved].journal, after[moved].journal)
    and every id in 0..before.size { id == moved or identical(after[id], before[id]) }
}

// A message may arrive at any later time, since what was true of the past stays true.
pub proof fn messages_stay_true(before: [Region], after: [Region], moved: Int) {
  require are_in_step(before), only_one_moved(before, after, moved)
  claim every message: Message {
    if is_true_message(message, before) { is_true_message(message, after) }
  }
}

pub proof fn recording_keeps_step(before: [Region], after: [Region], moved: Int) {
  require are_in_step(before), only_one_moved(before, after, moved)
  require has_only_recorded(before[moved].journal, after[moved].journal)
  claim are_in_step(after)
}

pub proof fn receiving_keeps_step(before: [Region], after: [Region], moved: Int, message: Message) {
  require are_in_step(before), only_one_moved(before, after, moved)
  require is_true_message(message, before)
  require has_taken_in(before[moved].journal, after[moved].journal, message)
  claim are_in_step(after)
}

pub proof fn sent_message_is_true(regions: [Region], sender: Int, message: Message) {
  require are_in_step(regions), 0 <= sender < regions.size, regions.size > 1
  require message.is_taken_from(regions[sender].journal)
  claim is_true_message(message, regions)
}
