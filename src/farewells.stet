// Why the remaining regions agree on a retired region's events, and why its grants stay justified.
// Only proofs use this module.
import ./agreement {
  are_in_step, has_reported, is_remaining, is_retired, only_one_moved, only_one_retired,
  was_recorded,
}
import ./events { Event, RegionId }
import ./journal { Journal, end_of_time }
import ./region { Region }

// Whether the region has heard this far from the retired one, and its farewell says so.
spec fn is_witness(region: Region, retired: Int, time: Int) -> Bool {
  region.kept_through is none
    and region.journal.heard.get(retired) is some(through)
    and time <= through
    and every event: Event {
      if event.stamp.region == region.journal.id
          and region.journal.knows(event)
          and event.action is :farewell(named, heard)
          and named == retired {
        time <= heard
      }
    }
}

pub spec fn is_finished(retired: Int, regions: [Region]) -> Bool {
  every region in regions {
    region.kept_through is not none or region.journal.heard.get(retired) == end_of_time
  }
}

// Whether no region takes another to be retired before it is.
pub spec fn are_rosters_true(regions: [Region]) -> Bool {
  opaque

  every region in regions {
    (every id in region.roster.retired { is_retired(id, regions) }) and every event: Event {
      if event.stamp.region == region.journal.id
          and region.journal.knows(event)
          and event.action is :farewell(named, _) {
        is_retired(named, regions)
      }
    }
  }
}

// Whether some remaining region answers for all that's kept, until a retirement is finished.
pub spec fn have_witnesses(regions: [Region]) -> Bool {
  opaque

  every id, gone in regions {
    if gone.kept_through is some(time) {
      is_finished(id, regions) or any region in regions { is_witness(region, id, time) }
    }
  }
}

// Whether the journal has just the events that count up to this time, and there will be no more.
spec fn is_true_up_to(journal: Journal, time: Int, regions: [Region]) -> Bool {
  (every id in 0..regions.size { has_reported(id, time, regions) }) and every event: Event {
    if event.stamp.time <= time { journal.knows(event) == was_recorded(event, regions) }
  }
}

// Whether nothing is lost of what a retired region had settled when it recorded a kept event.
pub spec fn are_pasts_kept(regions: [Region]) -> Bool {
  opaque

  every id, gone in regions {
    if gone.kept_through is some(time) {
      every event: Event {
        if event.stamp.region == id and gone.journal.knows(event) and event.stamp.time <= time {
          is_true_up_to(gone.journal, event.horizon, regions)
        }
      }
    }
  }
}

pub spec fn are_retirements_sound(regions: [Region]) -> Bool {
  are_rosters_true(regions) and have_witnesses(regions) and are_pasts_kept(regions)
}

// Whether the region has only learned of real retirements, and said truly how far it had heard.
pub spec fn has_honest_farewells(before: Region, after: Region, regions: [Region]) -> Bool {
  (every id in after.roster.retired { before.roster.retired.has(id) or is_retired(id, regions) })
    and every event: Event {
      if event.stamp.region == before.journal.id
          and after.journal.knows(event)
          and not before.journal.knows(event)
          and event.action is :farewell(named, heard) {
        is_retired(named, regions) and before.journal.heard.get(named) == heard
      }
    }
}

pub proof fn moving_keeps_retirements(before: [Region], after: [Region], moved: Int) {
  require are_in_step(before), are_retirements_sound(before), only_one_moved(before, after, moved)
  require has_honest_farewells(before[moved], after[moved], before)
  claim are_rosters_true(after)
  claim have_witnesses(after)
  claim are_pasts_kept(after)

  prove every id, region in before {
    every retired: Int, time: Int {
      if is_witness(region, retired, time) { is_witness(after[id], retired, time) }
    }
  }
}

pub proof fn retiring_keeps_retirements(
  before: [Region],
  after: [Region],
  retired: Int,
  witness: Int,
) {
  require are_in_step(before),
    are_retirements_sound(before),
    only_one_retired(before, after, retired)
  require every id in 0..before.size { is_remaining(id, before) or is_finished(id, before) }
  require is_remaining(witness, before), witness != retired
  require before[witness].journal.heard.get(retired) == after[retired].kept_through
  claim are_rosters_true(after)
  claim have_witnesses(after) by {
    prove if after[retired].kept_through is some(time) { is_witness(after[witness], retired, time) }
  }

  claim are_pasts_kept(after) by {
    // The witness has every kept event of the earlier retirements, and had heard past its horizon.
    prove every id, gone in before {
      every event: Event {
        if gone.kept_through is some(time)
            and event.stamp.region == id
            and gone.journal.knows(event)
            and event.stamp.time <= time {
          before[witness].journal.knows(event)
        }
      }
    }
  }
}

// One of the farewells is the witness's.
pub proof fn farewells_bring_all_that_counts(regions: [Region], id: Int, retired: RegionId) {
  require are_in_step(regions), are_retirements_sound(regions), is_remaining(id, regions)
  require regions[id].roster.retired.has(retired), regions[id].has_farewells_to(retired)
  claim regions.get(retired) is some(gone)
    and gone.kept_through is some(time)
    and time <= regions[id].journal.heard[retired]

  prove is_retired(retired, regions)

  if regions[retired].kept_through is some(time) {
    prove every other in 0..regions.size {
      if is_witness(regions[other], retired, time) { time <= regions[id].journal.heard[retired] }
    } by {
      prove not regions[id].roster.retired.has(other)
      prove regions[id].roster.farewells.get(other) is some(event)
        and regions[other].journal.knows(event)
    }
  }
}
