// Random requests on a random bad network. The rules in NOTES.md are checked after every message,
// against a record of what every region has granted.
import random
import ./events { RegionId }
import ./helpers { name, plain }
import ./model { LatestReport, Model, Retirement }
import ./network { Faults, Link }
import ./notices { Notice }
import ./region { Refusal, Region, Request }
import ./report
import ./simulation { SentNotice, Simulation }

const owners: List<Text> = ["ann", "bob", "cat", "dan", "eve", "fay"]

// These collide with each other and with each other's fallbacks.
const spellings: List<Text> = [
  "acme", "ACME", "a.c.m.e", "acme-2", "Acme2", "acme 3", "acme22", "b",
]

// A request that some region granted.
data Grant {
  time: Int,
  region: RegionId,
  owner: Text,
  wanted: Text?,     // This is none for a release.
  heard: List<Int>,  // How far its region had heard from each, just before.
}

// A region called this name final, for the request that was made at `asked`.
data FinalName { region: RegionId, owner: Text, name: Text, asked: (Int, RegionId) }

type Trial {
  simulation: Simulation,
  rng: random.Rng,
  grants: List<Grant> = [],  // The earliest is first. Those that are lost are taken out.
  finals: Set<FinalName> = Set(),
  told_finals: Set<FinalName> = Set(),  // Those that were also sent to their owners.
  retirements: List<Retirement> = [],
  misinformed: Set<Text> = Set(),  // The owners who've had a request lost, and none granted since.
  // The last thing that each owner was told by any region, unless it was that they have no name.
  beliefs: Map<Text, SentNotice> = Map(),
  models: Map<(RegionId, Int), Model> = Map(),  // By region, and by how many events it had.
  // How far a region had heard from each, when its own clock first showed a time.
  heard_at: Map<(RegionId, Int), List<Int>> = Map(),
  reserved_refusals: Int = 0,
  // Who has been told by which region that their lost name is free, while that's still news.
  told_free: Set<(RegionId, Text)> = Set(),
  retaken: Int = 0,        // How often such a name was then taken again.
  checked_ahead: Int = 0,  // How many of the unread notices have been checked against that.
  own_releases: Int = 0,   // How often a region said that a name was gone by a release made there.
}

fn Trial.new(region_count: Size, seed: Int, take rng: random.Rng) -> Trial {
  var trial = Trial { simulation: Simulation(region_count, seed), rng }
  trial.note_clocks(trial.simulation.regions)
  trial
}

// Who has which chosen name at a time, according to the model.
fn chosen_at(grants: [Grant], time: Int) -> Map<Text, Text> {
  var chosen = Map<Text, Text>()
  for grant in grants {
    if grant.time <= time { helpers.grant(edit chosen, grant.owner, grant.wanted) }
  }

  chosen
}

fn Trial.is_retired(self, id: RegionId) -> Bool { @retirements.any(past => past.region == id) }

fn Trial.remaining(self) -> List<RegionId> {
  List.filled_by(@simulation.regions.size, id => RegionId(id)).filter(id => not @is_retired(id))
}

// Returns the retirement that keeps this region waiting, and whose reports it lacks.
fn Trial.open_retirement(self, id: RegionId) -> (RegionId, List<RegionId>)? {
  latest = try @retirements.last()
  missing = latest.missing(id, @simulation.regions[id].journal.heard)
  if missing.is_empty() { none } else { (latest.region, missing) }
}

fn Trial.note_clocks(edit self, regions: [Region]) {
  for id, region in regions {
    _ = @heard_at.get_or_insert((id, region.journal.heard[id]), region.journal.heard)
  }
}

// A region's clock moves on as it reports, so how far a report goes tells when it was made.
fn Trial.latest_reports(self, id: RegionId, heard: [Int]) -> List<LatestReport> {
  awaited = @open_retirement(id).map(open => open.0)
  makers = List.filled_by(heard.size, maker => RegionId(maker))
  makers.filter(maker => not @is_retired(maker) or maker == awaited).map(maker => LatestReport {
    maker,
    through: heard[maker],
    maker_had_heard: if maker == id { copy heard } else { @heard_at[(maker, heard[maker])] },
  })
}

// Every name, provisional or not, is the model's, and waits for the regions that the model says.
fn Trial.check_against_model(edit self, id: RegionId, region: Region) {
  feeds = region.journal.feeds
  reports = @latest_reports(id, region.journal.heard)
  open = @open_retirement(id)
  model = @models.get_or_insert_by((id, feeds.sum(feed => feed.size)), () => Model.of(feeds))
  expect region.timeline.shown.holdings.size == model.seats.size
  for owner, seat in model.seats {
    expect region.timeline.shown.holdings.get(owner)?.name.text == seat.name
    expect region.timeline.shown.holdings[owner].loss?.wanted.text == seat.lost
    var waiting = seat.waiting_for(reports)
    if open is some((retired, missing)) and waiting.has(retired) {
      waiting = Set.of(waiting.filter(other => other != retired) + missing).keys().sorted()
    }

    expect region.waiting_for(owner) == waiting
  }
}

// The model's answer to a request, in a region that had the events up to this time.
fn due_refusal(region: Region, through: Int, owner: Str, request: Request) -> Refusal? {
  shown = Model.of(region.journal.feeds, through)
  if shown.seats.get(owner) is some(seat) {
    if request is :claim_name(_) { return :has_name(name(seat.name)) }
  } else if request is not :claim_name(_) {
    return :has_no_name
  }

  :claim_name(wanted) | :rename(wanted) = request else return none
  if shown.holder(wanted.text) is some(rival) and rival != owner { return :taken_by(rival) }

  horizon = region.journal.heard.min() else panic("there's a region")
  settled = Model.of(region.journal.feeds, horizon)
  rival = try settled.holder(wanted.text)
  if rival != owner and settled.seats[rival].stem is not none { :reserved_for(rival) } else { none }
}

fn final_in(region: Region, owner: Str) -> FinalName {
  holding = region.timeline.shown.holdings[owner]
  asked = (holding.asked.time, holding.asked.region)
  FinalName { region: region.journal.id, owner, name: holding.name.text, asked }
}

fn Trial.check_region(edit self, id: RegionId, region: Region) {
  holdings = region.timeline.shown.holdings
  expect Set.of(holdings.map((_, holding) => plain(holding.name.text))).size == holdings.size

  for owner, holding in holdings {
    expect region.is_final(owner) == region.waiting_for(owner).is_empty()
    if not region.is_final(owner) { continue }

    // Nothing that any region has granted, or still can, comes before a final name's request.
    asked = holding.asked
    expect @remaining().all(other => @simulation.regions[other].journal.heard[other] >= asked.time)
    chosen: Text? = if holding.fallback is none { holding.name.text } else { none }
    expect chosen_at(@grants, asked.time).get(owner) == chosen
    called = final_in(region, owner)
    if not @finals.has(called) { @add_final(called) }
  }

  for called in @finals {
    if called.region != id or @has_asked_since(called) { continue }
    expect holdings.get(called.owner)?.name.text == called.name and region.is_final(called.owner)
  }
}

// No two regions call a name final for different owners, unless one of those has moved on.
fn Trial.add_final(edit self, called: FinalName) {
  for other in @finals {
    if other.owner != called.owner and plain(other.name) == plain(called.name) {
      expect @has_asked_since(other) or @has_asked_since(called)
    }
  }

  @finals.add(called)
}

// Only a request in a region that had heard of the final one counts, whatever its stamp.
fn Trial.has_asked_since(self, called: FinalName) -> Bool {
  (time, region) = called.asked
  @grants.any(grant => grant.owner == called.owner and grant.heard[region] >= time)
}

fn Trial.check(edit self) {
  @note_clocks(@simulation.regions)
  for id, region in copy @simulation.regions {
    if @is_retired(id) { continue }
    @check_region(id, region)
    @check_against_model(id, region)

    // A region only looks at some owners after a message, but looking at all would find no more.
    var notifier = copy @simulation.notifiers[id]
    expect notifier.after_retirement(region) == []
  }

  @read_notices()
}

// The region that sends an owner's notices, if this one took their latest claim or rename.
fn Trial.speaker(self, taker: RegionId) -> RegionId {
  if @is_retired(taker) { @remaining()[0] } else { taker }
}

// Checks the notices of one message, request or retirement, against the regions just after it.
fn Trial.check_notices(edit self, regions: [Region], notices: [SentNotice]) {
  @check_free_names(regions, notices)
  for sent in notices {
    if sent.notice.news is :gone(_) { @check_release(regions[sent.region], sent.notice) }
  }
}

// The notice says truly where the owner made the latest release that its region has heard of.
fn Trial.check_release(edit self, region: Region, notice: Notice) {
  latest = @grants.last_where(grant => {
    grant.owner == notice.owner
      and grant.wanted is none
      and grant.time <= region.journal.heard[grant.region]
  }) else panic("the owner has made a release")

  is_here = latest.region == region.journal.id
  ending = if is_here { "after your release" } else { "after your release in another region" }
  expect report.wording(notice) == "you no longer have \"{notice.name.text}\", {ending}"
  if is_here { @own_releases += 1 }
}

fn Trial.check_free_names(edit self, regions: [Region], notices: [SentNotice]) {
  for sent in notices {
    owner = sent.notice.owner
    if sent.notice.news is :lost(_) { _ = @told_free.swap_remove((sent.region, owner)) }
    :free(wanted) = sent.notice.news else continue
    region = regions[sent.region]
    seat = Model.of(region.journal.feeds).seats[owner]
    expect seat.lost == wanted.text and @speaker(seat.asked.region) == sent.region
    expect due_refusal(region, Int.max_value(), owner, :rename(wanted)) is none
    expect not @told_free.has((sent.region, owner))
    @told_free.add((sent.region, owner))
  }

  // Nobody is kept waiting for the news.
  for id, region in regions {
    for owner, holding in region.timeline.shown.holdings {
      loss = holding.loss else continue
      if @speaker(holding.asked.region) != id { continue }
      if region.would_grant(owner, loss.wanted) {
        expect @told_free.has((id, owner))
      } else if @told_free.has((id, owner)) {
        _ = @told_free.swap_remove((id, owner))
        @retaken += 1
      }
    }
  }
}

fn Trial.read_notices(edit self) {
  notices = @simulation.take_notices()
  @check_notices(@simulation.regions, notices[replace(edit @checked_ahead, 0)..])
  for sent in notices {
    region = @simulation.regions[sent.region]
    if sent.notice.news is :final and region.is_final(sent.notice.owner) {
      @told_finals.add(final_in(region, sent.notice.owner))
    }

    if sent.notice.news is not :released | :gone(_) {
      @beliefs[sent.notice.owner] = sent
    } else {
      _ = @beliefs.swap_remove(sent.notice.owner)
    }
  }
}

fn Trial.run_for(edit self, duration: Duration) {
  deadline = @simulation.now + duration.micros()
  while @simulation.step(deadline) { @check() }
}

fn Trial.any_region(edit self) -> RegionId { @rng.below(@simulation.regions.size) }

// Regions may gossip in the millisecond that a request takes, which can't be run a step at a time.
fn Trial.watch_next_request(edit self) {
  var ahead = copy @simulation
  while ahead.step(@simulation.now + 1000) {
    @note_clocks(ahead.regions)
    notices = ahead.take_notices()
    @check_notices(ahead.regions, notices)
    @checked_ahead += notices.size
  }
}

fn Trial.make_request(edit self, texts: [Text]) {
  region = @any_region()
  owner = owners[@rng.below(owners.size)]
  text = texts[@rng.below(texts.size)]
  request: Request = if not @simulation.regions[region].timeline.shown.holdings.has(owner) {
    :claim_name(name(text))
  } else if @rng.chance(0.6) {
    :rename(name(text))
  } else {
    :release
  }

  @watch_next_request()
  @simulation.request(region, owner, request) catch reason {
    expect reason
      == if @is_retired(region) {
        :retired
      } else {
        due_refusal(@simulation.regions[region], Int.max_value(), owner, request)
      }

    if reason is :reserved_for(_) { @reserved_refusals += 1 }
    @read_notices()
    return
  }

  expect not @is_retired(region)
  _ = @misinformed.swap_remove(owner)
  @read_notices()
  expect @beliefs.has(owner) == (request is not :release)

  var heard = copy @simulation.regions[region].journal.heard
  time = heard[region]
  heard[region] = time - 1
  expect due_refusal(@simulation.regions[region], time - 1, owner, request) is none

  // The request comes after every one that its region took or has heard of.
  known = @grants.filter(grant => grant.region == region or grant.time <= heard[grant.region])
  expect known.all(grant => grant.time < time)
  wanted: Text? = if request is :release { none } else { text }
  @grants.push(Grant { time, region, owner, wanted, heard })
  @grants.sort_by(grant => (grant.time, grant.region))
}

// Tries to retire any region, and checks the answer.
fn Trial.retire(edit self) {
  region = @any_region()
  others = @remaining().filter(id => id != region)
  if @is_retired(region) {
    expect @simulation.retire(region) fails :already_retired
  } else if others.is_empty() {
    expect @simulation.retire(region) fails :last_region
  } else if @remaining().filter_map(id => @open_retirement(id)).first() is some((earlier, _)) {
    expect @simulation.retire(region) fails :unfinished(id) and id == earlier
  } else {
    retirement = Retirement.of(region, others.map(id => @simulation.regions[id].journal))
    lost = @grants.filter(grant => grant.region == region and grant.time > retirement.kept_through)
    expect @simulation.retire(region).map(event => (event.stamp.time, event.owner))
      == lost.map(grant => (grant.time, grant.owner))

    @retirements.push(retirement)
    @grants.retain(grant => not lost.has(grant))
    @misinformed.extend(lost.map(grant => grant.owner))

    // What only the retired region's own directory called final may rest on a lost request.
    @finals.retain(called => called.region != region or @told_finals.has(called))
  }

  @check()
}

fn Trial.act(edit self) {
  match @rng.below(20) {
    0..=9 => @make_request(spellings)
    10..=14 => @run_for(@rng.below(400) * 1ms)
    15 | 16 => @simulation.cut(Link { from: @any_region(), to: @any_region() })
    17 => @simulation.heal()
    18 => @simulation.set_skew(@any_region(), @rng.between(-500, 500) * 1ms)
    else => @simulation.set_faults(Faults {
      loss: @rng.below(70),
      duplicate: @rng.below(50),
      delay: @rng.below(400) * 1ms,
    })
  }

  @check()
}

fn Trial.check_outcome(self) {
  expected = chosen_at(@grants, Int.max_value())
  remaining = @remaining()
  for id in remaining {
    region = @simulation.regions[id]
    expect region.timeline.shown.holdings
      == @simulation.regions[remaining[0]].timeline.shown.holdings
    for called in @finals.union(@told_finals) {
      expect @has_asked_since(called)
        or region.timeline.shown.holdings.get(called.owner)?.name.text == called.name
    }

    for owner in owners {
      latest = @grants.last_where(grant => grant.owner == owner)
      if latest is some(grant) and grant.wanted is not none {
        holding = region.timeline.shown.holdings[owner]
        chosen: Text? = if holding.fallback is none { holding.name.text } else { none }
        expect chosen == expected.get(owner)
        expect region.is_final(owner)
        if holding.loss is some(loss) {
          is_free = due_refusal(region, Int.max_value(), owner, :rename(loss.wanted)) is none
          expect @told_free.has((@speaker(grant.region), owner)) == is_free
        }

        if @misinformed.has(owner) { continue }
        expect @beliefs.get(owner)?.notice == Notice { owner, name: holding.name, news: :final }
        expect @beliefs[owner].region == @speaker(grant.region)
      } else {
        expect not region.timeline.shown.holdings.has(owner)
        expect not @beliefs.has(owner) or @misinformed.has(owner)
      }
    }
  }
}

fn Trial.finish(edit self) {
  @simulation.heal()
  @simulation.set_faults(Faults {})
  @run_for(2s)
  @check_outcome()
}

fn run_trial(seed: Int) {
  var trial = Trial(2 + seed % 3, seed, random.stream(seed, 1))
  for _ in 0..60 { trial.act() }
  trial.finish()
}

test "the rules hold throughout, and the regions end up agreeing with the model" {
  set_time_limit(120s)
  for seed in 0..300 { run_trial(seed) }
}

// As many regions as can be may be retired along the way.
fn run_retiring_trial(seed: Int) -> Trial {
  var trial = Trial(2 + seed % 3, seed, random.stream(seed, 3))
  for step in 0..60 {
    if step >= 15 and trial.rng.chance(0.06) { trial.retire() } else { trial.act() }
  }

  trial.finish()
  trial
}

test "the rules hold while regions are retired" {
  set_time_limit(120s)
  var with_losses = 0, with_several = 0, own_releases = 0
  for seed in 0..300 {
    trial = run_retiring_trial(seed)
    if not trial.misinformed.is_empty() { with_losses += 1 }
    if trial.retirements.size > 1 { with_several += 1 }
    own_releases += trial.own_releases
  }

  // These are the cases that this test is for, so it has to go on reaching them.
  expect with_losses >= 10 and with_several >= 10 and own_releases >= 3
}

// Bursts of requests for two names and their fallbacks, with pauses in which some of those
// fallbacks get some or all of their promises.
fn run_crowded_trial(seed: Int) -> Trial {
  var trial = Trial(2 + seed % 2, seed, random.stream(seed, 2))
  trial.simulation.set_faults(Faults { loss: 10, duplicate: 10, delay: 50ms })
  for _ in 0..14 {
    for _ in 0..8 { trial.make_request(["a", "A", "b", "B", "a2", "b2"]) }
    trial.check()
    trial.run_for(if trial.rng.chance(0.6) { 110ms } else { 500ms })
  }

  trial.finish()
  trial
}

test "the rules hold while fallbacks are being reserved, given up and asked for" {
  set_time_limit(120s)
  var reserved_refusals = 0, stale_promises = 0, retaken = 0
  for seed in 0..100 {
    trial = run_crowded_trial(seed)
    reserved_refusals += trial.reserved_refusals
    retaken += trial.retaken
    stale_promises += Model.of(trial.simulation.regions[0].journal.feeds).stale_promises
  }

  // These are the cases that this test is for, so it has to go on reaching them.
  expect reserved_refusals >= 10 and stale_promises >= 10 and retaken >= 10
}
