// What holds between regions, and between them and the messages on their way. A region's own
// journal is the truth about its events, and every other copy is judged against that. Only proofs
// use this module.
import ./events { Event, has_seal }
import ./journal { Journal, Message, has_closed, has_only_recorded, has_taken_in, keeps_word }
import ./region { Region }

pub spec fn is_remaining(id: Int, regions: [Region]) -> Bool {
  regions.get(id) is some(region) and region.kept_through is none
}

pub spec fn is_retired(id: Int, regions: [Region]) -> Bool {
  regions.get(id) is some(region) and region.kept_through is not none
}

// Whether the event happened and counts. A retired region's seal takes the place of its lost
// events.
pub spec fn was_recorded(event: Event, regions: [Region]) -> Bool {
  regions.get(event.stamp.region) is some(origin)
    and if origin.kept_through is some(time) {
      (origin.journal.knows(event) and event.stamp.time <= time)
        or event.is_seal_at(event.stamp.region, time)
    } else {
      origin.journal.knows(event)
    }
}

// Whether no region counts as having reported further than it has, and the journal has just the
// events that were recorded up to each report.
pub spec fn is_true_copy(copied: Journal, regions: [Region]) -> Bool {
  copied.heard.size == regions.size
    and (every id in 0..regions.size { has_reported(id, copied.heard[id], regions) })
    and every event: Event {
      if copied.has_heard_past(event) { copied.knows(event) == was_recorded(event, regions) }
    }
}

// The same, for a message, unless it will be dropped because its sender is retired.
pub spec fn is_true_message(message: Message, regions: [Region]) -> Bool {
  opaque

  regions.get(message.from) is some(sender)
    and if sender.kept_through is none {
      message.reports.size == regions.size
        and (every id in 0..regions.size {
          has_reported(id, message.reports[id].through, regions)
            and sender.journal.heard.get(id) is some(heard)
            and message.reports[id].through <= heard
        })
        and every event: Event {
          message.carries(event) == (message.covers(event) and was_recorded(event, regions))
        }
    }
}

// Whether the region will record nothing more up to this time.
pub spec fn has_reported(id: Int, time: Int, regions: [Region]) -> Bool {
  regions.get(id) is some(origin)
    and (origin.kept_through is not none
      or (origin.journal.heard.get(id) is some(clock) and time <= clock))
}

pub spec fn are_in_step(regions: [Region]) -> Bool {
  opaque

  every id, region in regions {
    region.journal.id == id
      and region.journal.heard.size == regions.size
      and (region.kept_through is not none or is_true_copy(region.journal, regions))
  }
}

// Whether one remaining region has kept its word, and the others haven't changed.
pub spec fn only_one_moved(before: [Region], after: [Region], moved: Int) -> Bool {
  after.size == before.size
    and 0 <= moved < before.size
    and before[moved].kept_through is none
    and after[moved].kept_through is none
    and keeps_word(before[moved].journal, after[moved].journal)
    and every id in 0..before.size { id == moved or identical(after[id], before[id]) }
}

// A message may arrive at any later time, since what was true of the past stays true.
pub proof fn messages_stay_true(before: [Region], after: [Region], moved: Int) {
  require are_in_step(before), only_one_moved(before, after, moved)
  claim every message: Message {
    if is_true_message(message, before) { is_true_message(message, after) }
  }
}

pub proof fn recording_keeps_step(before: [Region], after: [Region], moved: Int) {
  require are_in_step(before), only_one_moved(before, after, moved)
  require has_only_recorded(before[moved].journal, after[moved].journal)
  claim are_in_step(after)
}

pub proof fn receiving_keeps_step(before: [Region], after: [Region], moved: Int, message: Message) {
  require are_in_step(before), only_one_moved(before, after, moved)
  require is_true_message(message, before), is_remaining(message.from, before)
  require has_taken_in(before[moved].journal, after[moved].journal, message)
  claim are_in_step(after)
}

pub proof fn closing_keeps_step(before: [Region], after: [Region], moved: Int, retired: Int) {
  require are_in_step(before), only_one_moved(before, after, moved)
  require has_closed(before[moved].journal, after[moved].journal, retired)
  require before.get(retired) is some(gone)
    and gone.kept_through is some(time)
    and time <= before[moved].journal.heard[retired]
  claim are_in_step(after)

  spec copied = before[moved].journal
  if before[retired].kept_through is some(time) {
    // Either the copy stops just where the seal belongs, or it has the seal.
    prove if copied.heard[retired] == time { not has_seal(copied.feeds[retired], retired) }
    if time < copied.heard[retired] { prove copied.knows(Event.seal_of(retired, time)) }

    prove every event: Event {
      if event.stamp.region == retired {
        after[moved].journal.knows(event) == was_recorded(event, before)
      }
    }
  }
}

// Whether one region has been retired, and keeps all that any remaining one had heard from it.
pub spec fn only_one_retired(before: [Region], after: [Region], retired: Int) -> Bool {
  after.size == before.size
    and 0 <= retired < before.size
    and before[retired].kept_through is none
    and before[retired].is_same_but_retired(after[retired])
    and after[retired].kept_through is some(time)
    and every id in 0..before.size {
      id == retired
        or (identical(after[id], before[id])
          and (before[id].kept_through is not none
            or (before[id].journal.heard.get(retired) is some(heard) and heard <= time)))
    }
}

// No remaining region has a lost event, and none is in a message that can still arrive.
pub proof fn retiring_keeps_step(before: [Region], after: [Region], retired: Int) {
  require are_in_step(before), only_one_retired(before, after, retired)
  claim are_in_step(after)
  claim every message: Message {
    if is_true_message(message, before) { is_true_message(message, after) }
  }
}

pub proof fn sent_message_is_true(regions: [Region], sender: Int, message: Message) {
  require are_in_step(regions), 0 <= sender < regions.size
  require message.is_taken_from(regions[sender].journal)
  claim is_true_message(message, regions)
}
