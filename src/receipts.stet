// Why a receipt can be trusted, however it came: its region stands by it for every event that the
// report doesn't reach. Only proofs use this module.
import ./agreement { are_in_step, is_remaining, only_one_moved, only_one_retired }
import ./events { Event, Receipt }
import ./journal { Journal, Message, Report, has_receipts_from, has_taken_in, keeps_receipts }
import ./region { Region }

// A retired region has no event that counts after its seal.
spec fn is_upheld(receipt: Receipt, id: Int, after: Int, regions: [Region]) -> Bool {
  regions.get(id) is some(maker)
    and (maker.journal.stands_by(receipt, after)
      or (maker.kept_through is some(time) and time < after))
}

// Whether each region has all that any other recorded before it had heard what its receipt covers.
pub spec fn are_receipts_true(regions: [Region]) -> Bool {
  opaque

  every region in regions {
    every id, receipt in region.journal.receipts {
      is_upheld(receipt, id, region.journal.heard[id], regions)
    }
  }
}

// The same, for whoever gets this message.
pub spec fn has_true_receipts(message: Message, regions: [Region]) -> Bool {
  opaque

  every id, report in message.reports {
    is_upheld(report.receipt, id, max(report.after, report.through), regions)
  }
}

proof fn receipts_stay_upheld(before: [Region], after: [Region], moved: Int) {
  require only_one_moved(before, after, moved)
  require keeps_receipts(before[moved].journal, after[moved].journal)
  claim every receipt: Receipt, id: Int, time: Int {
    if is_upheld(receipt, id, time, before) { is_upheld(receipt, id, time, after) }
  }
}

pub proof fn messages_keep_true_receipts(before: [Region], after: [Region], moved: Int) {
  require only_one_moved(before, after, moved)
  require keeps_receipts(before[moved].journal, after[moved].journal)
  claim every message: Message {
    if has_true_receipts(message, before) { has_true_receipts(message, after) }
  }

  receipts_stay_upheld(before, after, moved)
}

pub proof fn recording_keeps_receipts(before: [Region], after: [Region], moved: Int) {
  require are_in_step(before), are_receipts_true(before), only_one_moved(before, after, moved)
  require has_receipts_from(before[moved].journal, after[moved].journal, [])
  claim are_receipts_true(after)

  receipts_stay_upheld(before, after, moved)
}

pub proof fn receiving_keeps_receipts(
  before: [Region],
  after: [Region],
  moved: Int,
  message: Message,
) {
  require are_in_step(before), are_receipts_true(before), only_one_moved(before, after, moved)
  require has_true_receipts(message, before)
  require has_taken_in(before[moved].journal, after[moved].journal, message)
  require has_receipts_from(before[moved].journal, after[moved].journal, message.reports)
  claim are_receipts_true(after)

  receipts_stay_upheld(before, after, moved)
}

pub proof fn retiring_keeps_receipts(before: [Region], after: [Region], retired: Int) {
  require are_receipts_true(before), only_one_retired(before, after, retired)
  claim are_receipts_true(after)
  claim every message: Message {
    if has_true_receipts(message, before) { has_true_receipts(message, after) }
  }
}

pub proof fn sent_receipts_are_true(regions: [Region], sender: Int, message: Message) {
  require are_in_step(regions), are_receipts_true(regions), is_remaining(sender, regions)
  require message.has_due_receipts(regions[sender].journal)
  claim has_true_receipts(message, regions)

  prove every id, report in message.reports {
    is_upheld(report.receipt, id, max(report.after, report.through), regions)
  } by {
    if regions[id].kept_through is some(time) and time < regions[sender].journal.heard[id] {
      spec seal = Event.seal_of(id, time)
      sealed_receipt_is_upheld(regions[sender].journal, regions[id].journal, report, seal)
    } else {
      due_receipt_is_upheld(regions[sender].journal, regions[id].journal, report)
    }
  }
}

// An event that the report doesn't reach is either in the sender's copy of the maker's feed, or is
// later than all of that.
proof fn due_receipt_is_upheld(sender: Journal, maker: Journal, report: Report) {
  require maker.id < sender.heard.size
  require every event: Event {
    if event.stamp.region == maker.id and sender.has_heard_past(event) {
      sender.knows(event) == maker.knows(event)
    }
  }

  require maker.stands_by(sender.receipts[maker.id], sender.heard[maker.id])
  require report.has_due_receipt(sender.feeds[maker.id], sender.receipts[maker.id])
  claim maker.stands_by(report.receipt, max(report.after, report.through))
}

// A report that stops short of a seal has the seal's receipt, which covers nothing, or that of an
// event that comes before all the lost ones.
proof fn sealed_receipt_is_upheld(sender: Journal, maker: Journal, report: Report, seal: Event) {
  require maker.id < sender.heard.size,
    sender.knows(seal),
    seal.is_seal_at(maker.id, seal.stamp.time - 1)
  require every event: Event {
    if event.stamp.region == maker.id and event != seal {
      sender.knows(event) == (maker.knows(event) and event.stamp.time < seal.stamp.time)
    }
  }

  require report.has_due_receipt(sender.feeds[maker.id], sender.receipts[maker.id])
  claim seal.stamp.time <= max(report.after, report.through)
    or maker.stands_by(report.receipt, max(report.after, report.through))
}
