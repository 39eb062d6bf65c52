// All that holds of the regions together and of the messages on their way, and why each thing that
// a region can do keeps it so. Only proofs use this module.
import ./acknowledgments { are_credits_true, can_arrive }
import ./agreement { are_in_step, is_remaining, is_true_message, only_one_moved, only_one_retired }
import ./farewells { are_retirements_sound, has_honest_farewells, is_finished }
import ./journal { Message, has_closed, has_only_recorded, has_receipts_from, has_taken_in }
import ./network { Link }
import ./promises { keeps_promises, records_no_request }
import ./receipts { are_receipts_true, has_true_receipts }
import ./region { Region }

// Whatever has been lost, repeated or overtaken:
// - a region has every event that it has heard past, and has really heard all that it's credited
//   with;
// - no word that a region has heard of a request has arrived ahead of what it did before that;
// - no region has stopped waiting for a retired one before it had all of its events that count;
// - each region has settled all that it can, and has kept its promises.
pub spec fn are_sound(regions: [Region]) -> Bool {
  are_in_step(regions)
    and are_credits_true(regions)
    and are_receipts_true(regions)
    and are_retirements_sound(regions)
    and every region in regions { region.is_caught_up() and keeps_promises(region) }
}

// Whether the message is true, and would leave no gap in what its receiver has heard, whenever it
// arrives.
pub spec fn can_cross(message: Message, link: Link, regions: [Region]) -> Bool {
  message.from == link.from
    and link.from != link.to
    and is_true_message(message, regions)
    and can_arrive(message, link.to, regions)
    and has_true_receipts(message, regions)
}

// Whether the regions are sound after a change, and any message that could arrive still can.
spec fn stay_sound(before: [Region], after: [Region]) -> Bool {
  are_sound(after) and every message: Message, link: Link {
    if can_cross(message, link, before) { can_cross(message, link, after) }
  }
}

// Whether one region has moved, and has kept the rules that hold whatever it does.
spec fn is_fair_move(before: [Region], after: [Region], moved: Int) -> Bool {
  only_one_moved(before, after, moved)
    and journal.keeps_receipts(before[moved].journal, after[moved].journal)
    and has_honest_farewells(before[moved], after[moved], before)
    and before[moved].is_followed_by(after[moved])
    and after[moved].is_caught_up()
    and (before[moved].has_granted_one(after[moved])
      or records_no_request(before[moved], after[moved]))
}

// What's left to show depends on the kind of move.
proof fn moving_keeps_sound(before: [Region], after: [Region], moved: Int) {
  require are_sound(before), is_fair_move(before, after, moved)
  require are_in_step(after), are_credits_true(after), are_receipts_true(after)
  claim stay_sound(before, after)

  agreement.messages_stay_true(before, after, moved)
  acknowledgments.messages_can_arrive_later(before, after, moved)
  receipts.messages_keep_true_receipts(before, after, moved)
  farewells.moving_keeps_retirements(before, after, moved)
  if before[moved].has_granted_one(after[moved]) {
    promises.granting_keeps_promises(before[moved], after[moved])
  } else {
    promises.reserving_keeps_promises(before[moved], after[moved])
  }
}

// A region has recorded a request or a farewell, or has just moved its clock on.
pub proof fn recording_keeps_sound(before: [Region], after: [Region], moved: Int) {
  require are_sound(before), is_fair_move(before, after, moved)
  require has_only_recorded(before[moved].journal, after[moved].journal)
  require has_receipts_from(before[moved].journal, after[moved].journal, [])
  claim stay_sound(before, after)

  agreement.recording_keeps_step(before, after, moved)
  acknowledgments.recording_keeps_credits(before, after, moved)
  receipts.recording_keeps_receipts(before, after, moved)
  moving_keeps_sound(before, after, moved)
}

pub proof fn sending_keeps_sound(before: [Region], after: [Region], link: Link, message: Message) {
  require are_sound(before), is_fair_move(before, after, link.from)
  require link.to < before.size, link.to != link.from
  require has_only_recorded(before[link.from].journal, after[link.from].journal)
  require has_receipts_from(before[link.from].journal, after[link.from].journal, [])
  require message.is_taken_from(after[link.from].journal),
    message.is_made_for(link.to, after[link.from].journal),
    message.has_due_receipts(after[link.from].journal)
  claim stay_sound(before, after) and can_cross(message, link, after)

  recording_keeps_sound(before, after, link.from)
  agreement.sent_message_is_true(after, link.from, message)

  // The new message starts from what its receiver has acknowledged, so it leaves no gap.
  acknowledgments.sent_message_can_arrive(after, link.from, link.to, message)
  receipts.sent_receipts_are_true(after, link.from, message)
}

pub proof fn receiving_keeps_sound(
  before: [Region],
  after: [Region],
  link: Link,
  message: Message,
) {
  require are_sound(before), is_fair_move(before, after, link.to)
  require can_cross(message, link, before), is_remaining(link.from, before)
  require has_taken_in(before[link.to].journal, after[link.to].journal, message)
  require journal.only_credits_sender(before[link.to].journal, after[link.to].journal, message)
  require has_receipts_from(before[link.to].journal, after[link.to].journal, message.reports)
  claim stay_sound(before, after)

  agreement.receiving_keeps_step(before, after, link.to, message)
  acknowledgments.receiving_keeps_credits(before, after, link.to, message)
  receipts.receiving_keeps_receipts(before, after, link.to, message)
  moving_keeps_sound(before, after, link.to)
}

// A region has stopped waiting for the latest one that was retired.
pub proof fn closing_keeps_sound(before: [Region], after: [Region], moved: Int) {
  require are_sound(before), is_fair_move(before, after, moved)
  require before[moved].roster.retired.last() is some(retired)
    and before[moved].has_farewells_to(retired)
    and has_closed(before[moved].journal, after[moved].journal, retired)
  require has_receipts_from(before[moved].journal, after[moved].journal, [])
  require after[moved].journal.heard_by_peers == before[moved].journal.heard_by_peers
  claim stay_sound(before, after)

  if before[moved].roster.retired.last() is some(retired) {
    farewells.farewells_bring_all_that_counts(before, moved, retired)
    agreement.closing_keeps_step(before, after, moved, retired)
  }

  acknowledgments.recording_keeps_credits(before, after, moved)
  receipts.recording_keeps_receipts(before, after, moved)
  moving_keeps_sound(before, after, moved)
}

// The witness is a remaining region that had heard all of the retired one's events that are kept.
pub proof fn retiring_keeps_sound(before: [Region], after: [Region], retired: Int, witness: Int) {
  require are_sound(before), only_one_retired(before, after, retired)
  require every id in 0..before.size { is_remaining(id, before) or is_finished(id, before) }
  require is_remaining(witness, before), witness != retired
  require before[witness].journal.heard.get(retired) == after[retired].kept_through
  claim stay_sound(before, after)

  agreement.retiring_keeps_step(before, after, retired)
  acknowledgments.retiring_keeps_credits(before, after, retired)
  receipts.retiring_keeps_receipts(before, after, retired)
  farewells.retiring_keeps_retirements(before, after, retired, witness)
  promises.retiring_keeps_promises(before[retired], after[retired])
}
