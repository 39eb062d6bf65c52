// Whether a region grants an owner's request, which it decides without asking any other.
part of region

pub type Request = claim_name(Name) | rename(Name) | release

pub type Refusal =
  | has_name(Name)      // A claim from an owner who should rename.
  | has_no_name         // A rename or a release from an owner who isn't known here.
  | taken_by(Text)      // Another owner has the name.
  | reserved_for(Text)  // It's another owner's fallback, until their giving it up is settled.
  | retired             // The region has stopped.

// Whether nobody else is shown with this name, or has it as a settled fallback.
spec fn is_open_to(region: Region, owner: Text, name: Name) -> Bool {
  (every other, held in region.timeline.shown.holdings {
    other == owner or held.name.key != name.key
  }) and not is_others_fallback(name, owner, region.timeline.settled)
}

// Whether the region grants this request, as `Region.request` claims.
pub spec fn is_allowed(region: Region, owner: Text, request: Request) -> Bool {
  has_name = region.timeline.shown.holdings.has(owner)
  region.kept_through is none and match request {
    :claim_name(name) => not has_name and is_open_to(region, owner, name)
    :rename(name) => has_name and is_open_to(region, owner, name)
    :release => has_name
  }
}

spec fn is_event_of(event: Event, region: RegionId, owner: Text, request: Request) -> Bool {
  event.stamp.region == region and event.owner == owner and match request {
    :claim_name(name) | :rename(name) => event.action is :choose(chosen) and chosen == name
    :release => event.action is :release
  }
}

// Whether a later state has one more request, which is for no fallback that's settled in this one.
pub spec fn Region.has_granted_one(self, after: Region) -> Bool {
  after.history().last() is some(event)
    and after.history() == @history() + [event]
    and event.horizon == @journal.horizon()
    and match event.action {
      :choose(name) => not is_others_fallback(name, event.owner, @timeline.settled)
      :release => true
      :reserve(_) | :farewell(_, _) | :seal => false
    }
}

// Grants or refuses a request at once.
pub fn Region.request(edit self, now: Reading, owner: Str, request: Request) fails Refusal {
  // Nobody's request disturbs anyone else's final name.
  claim every other: Text { other == owner or stays_final(old self, self, other) }

  // A request is only refused for a good reason, and a refusal changes nothing.
  claim succeeds == is_allowed(old self, owner, request)
  claim if succeeds and request is :claim_name(name) | :rename(name) {
    @timeline.shown.holdings.get(owner)?.name == name
  }

  claim if fails { identical(self, old self) }
  claim @roster.retired == old @roster.retired
  claim has_only_recorded(old @journal, @journal) and has_receipts_from(old @journal, @journal, [])
  claim if succeeds { (old self).has_granted_one(self) and @is_caught_up() }

  // A claim or a rename comes after all that's been reported here. It also comes after any time
  // that was read or heard, by at least as long as has passed since.
  claim if succeeds and request is not :release {
    @timeline.shown.holdings.get(owner) is some(held)
      and journal.is_after_reports(held.asked.time, old @journal.heard)
      and (old @timekeeper).is_not_ahead_of(held.asked.time, now.timer)
  }

  // The same goes for a release. Every request adds just its own event, at the end of the history.
  claim if succeeds {
    @history().last() is some(event)
      and @history() == (old self).history() + [event]
      and is_event_of(event, @journal.id, owner, request)
      and journal.is_after_reports(event.stamp.time, old @journal.heard)
      and (old @timekeeper).is_not_ahead_of(event.stamp.time, now.timer)
  }

  // Its receipt covers only what this region had heard of.
  claim if succeeds and @history().last() is some(event) {
    journal.is_true_of(event.receipt, old @journal.heard)
  }

  // A request is stamped no later than the clock, the time or the reports call for.
  claim if succeeds and @history().last() is some(event) {
    time = event.stamp.time
    time == now.clock
      or (time > now.clock
        and ((old @timekeeper).has_reached(time, now.timer)
          or (old @journal.heard).any(heard => heard + 1 == time)))
  }

  if @refusal(owner, request) is some(reason) { fail reason }
  @record(now, owner, match request {
    :claim_name(name) | :rename(name) => :choose(name)
    :release => :release
  })

  // This step only makes the proof quicker.
  prove request is :release
    or @timeline.shown.holdings.get(owner)?.asked.time == @journal.heard[@journal.id]
  _ = @settle()  // A region that has no peers needn't wait.
}

// Returns true if this owner could have the name now, by a claim or a rename.
pub fn Region.would_grant(self, owner: Str, name: Name) -> Bool {
  claim result == (@kept_through is none and is_open_to(self, owner, name))

  not @is_retired() and @name_refusal(owner, name) is none
}

fn Region.refusal(self, owner: Str, request: Request) -> Refusal? {
  if @is_retired() { return :retired }

  held = @timeline.shown.holdings.get(owner)
  match request {
    :claim_name(name) => if held is some(holding) {
      :has_name(holding.name)
    } else {
      @name_refusal(owner, name)
    }
    :rename(name) => if held is none { :has_no_name } else { @name_refusal(owner, name) }
    :release => if held is none { :has_no_name } else { none }
  }
}

fn Region.name_refusal(self, owner: Str, name: Name) -> Refusal? {
  if @timeline.shown.rival(owner, name) is some(rival) { return :taken_by(rival) }

  // This keeps the promise of a `reserve`. The fallback's owner seems to have moved on, but would
  // be back if that rename lost.
  rival = try @timeline.settled.rival(owner, name)
  if @timeline.settled.holdings[rival].fallback is none { none } else { :reserved_for(rival) }
}
