import random
import ./events { Action, Receipt }
import ./helpers { listing, name }

// A directory doesn't look at an event's horizon or its receipt.
fn event_at(time: Int, owner: Str, take action: Action, region: RegionId = 0) -> Event {
  Event { stamp: Stamp { time, region }, owner, action, horizon: 0, receipt: Receipt.of([]) }
}

fn choose(owner: Str, text: Str, time: Int) -> Event { event_at(time, owner, :choose(name(text))) }

// Applies steps such as "ann acme", which chooses a name, and "ann", which releases it. Their times
// are 1, 2 and so on.
fn after(steps: [Str]) -> Directory {
  var directory = Directory.new(2)
  for index, step in steps {
    (owner, wanted) = step.cut(' ')
    action: Action = if wanted is some(text) { :choose(name(text)) } else { :release }
    directory.apply(event_at(index + 1, owner, action))
  }

  directory
}

test "the earlier claim wins, and the loser gets a fallback in their own spelling" {
  directory = after(["ann Acme", "bob a.c.m.e"])
  expect listing(directory) == "ann=Acme bob=a.c.m.e-2"
  expect directory.holdings["bob"].loss == Loss { wanted: name("a.c.m.e"), winner: "ann" }
}

test "a fallback skips chosen names and other fallbacks" {
  expect listing(after(["ann acme", "bob ACME2", "cat acme", "dan acme"]))
    == "ann=acme bob=ACME2 cat=acme-3 dan=acme-4"
}

test "a fallback gives way to a name that's chosen later, as often as it has to" {
  expect listing(after(["ann acme", "bob acme", "cat acme2", "dan acme3"]))
    == "ann=acme bob=acme-4 cat=acme2 dan=acme3"
}

test "a rename frees the old name" {
  expect listing(after(["ann acme", "ann beta", "bob acme"])) == "ann=beta bob=acme"
}

test "an owner can respell a name, or choose their own fallback" {
  expect listing(after(["ann acme", "ann A-C-M-E"])) == "ann=A-C-M-E"
  expect listing(after(["ann acme", "bob acme", "bob acme-2", "cat acme2"]))
    == "ann=acme bob=acme-2 cat=acme2-2"
}

test "the loser of a rename keeps the old name, against later claims too" {
  expect listing(after(["ann acme", "bob beta", "bob acme", "cat beta"]))
    == "ann=acme bob=beta cat=beta-2"
}

test "an owner who loses twice gets a fallback for the name that they wanted last" {
  expect listing(after(["ann acme", "bob beta", "cat acme", "cat beta"]))
    == "ann=acme bob=beta cat=beta-2"
}

test "a release frees the name, and doesn't hand it to the loser" {
  expect listing(after(["ann acme", "bob acme", "ann"])) == "bob=acme-2"
  expect listing(after(["ann acme", "bob acme", "ann", "cat acme"])) == "bob=acme-2 cat=acme"
}

test "two regions may both release the same name" {
  expect listing(after(["ann acme", "ann", "bob acme", "ann"])) == "bob=acme"
}

fn reserve_for_bob(edit directory: Directory, region: RegionId, given_at: Int) {
  directory.apply(event_at(100, "bob", :reserve(Stamp { time: given_at, region: 0 }), region))
}

test "a fallback is firm once every region has reserved it" {
  var directory = after(["ann acme", "bob acme"])
  reserve_for_bob(edit directory, region: 1, given_at: 2)
  reserve_for_bob(edit directory, region: 1, given_at: 2)
  expect not directory.holdings["bob"].is_firm()
  reserve_for_bob(edit directory, region: 0, given_at: 2)
  expect directory.holdings["bob"].is_firm()
}

test "promises about an earlier fallback don't count, even for the same name" {
  var directory = after(["ann acme", "bob acme", "bob", "bob acme"])
  for region in 0..2 { reserve_for_bob(edit directory, region, given_at: 2) }
  expect listing(directory) == "ann=acme bob=acme-2"
  expect not directory.holdings["bob"].is_firm()
}

test "a fallback stops awaiting a region at its seal, and only that one" {
  var directory = after(["ann acme", "bob acme"])
  directory.apply(Event.seal_of(1, kept_through: 50))
  expect directory.holdings["bob"].fallback?.awaited == [0]
  expect directory.holdings["bob"].changed == 51 and directory.holdings["ann"].changed == 1
  reserve_for_bob(edit directory, region: 0, given_at: 2)
  expect directory.holdings["bob"].is_firm()
}

test "a fallback that's given after a seal never awaits that region" {
  var directory = after(["ann acme"])
  directory.apply(Event.seal_of(1, kept_through: 50))
  directory.apply(choose("bob", "acme", 60))
  expect directory.holdings["bob"].fallback?.awaited == [0]
}

// Few enough owners and names that they often collide, with each other and with fallbacks.
fn random_event(edit rng: random.Rng, directory: Directory, time: Int) -> Event {
  owner = "o{rng.below(8)}"
  stamp = Stamp { time, region: rng.below(2) }
  given = directory.holdings.get(owner)?.fallback?.given else stamp
  action: Action = match rng.below(40) {
    0 => :seal
    1..=5 => :release
    6..=15 => :reserve(given)
    else => :choose(name(["a", "A", "a2", "a3", "b"][rng.below(5)]))
  }

  event_at(time, owner, action, stamp.region)
}

test "undoing events puts a directory back as it was, in the same order" (seed: Int) {
  var rng = random.new(seed), directory = Directory.new(2), steps = List<(Directory, Undo)>()
  for time in 0..100 {
    if rng.chance(0.3) and steps.pop() is some((before, undo)) {
      directory.undo(undo)
      expect directory == before and directory.holdings.keys() == before.holdings.keys()
    } else {
      before = copy directory
      steps.push((before, directory.apply(random_event(edit rng, before, time))))
    }
  }
}

test "an event's changes name every owner whose holding it alters, and their keys" (seed: Int) {
  var rng = random.new(seed), directory = Directory.new(2)
  for time in 0..100 {
    before = copy directory
    event = random_event(edit rng, before, time)
    var changes = Changes {}
    changes.note(directory.apply(event))
    for owner in before.holdings.keys() + directory.holdings.keys() {
      was = before.holdings.get(owner)
      now = directory.holdings.get(owner)
      if was == now { continue }
      expect changes.owners.has(owner)
      if event.action is :reserve(_) | :seal { continue }  // These only change who is awaited.
      if was is some(holding) { expect changes.keys.has(holding.name.key) }
      if now is some(holding) { expect changes.keys.has(holding.name.key) }
    }
  }
}

// The stems are each other's fallbacks, and most of the numbers up to 1,200 or so are taken.
test "a loser gets the first free number, whatever has been taken, freed and undone" {
  set_time_limit(120s)
  var rng = random.new(each(0..8)), directory = Directory.new(2), undos = List<Undo>()
  last = rng.between(1100, 1300)
  var numbers = List.filled_by(last, number => number)
  rng.shuffle(edit numbers)
  for number in numbers { directory.apply(choose("o{number}", "é{number}", 0)) }
  directory.apply(choose("ann", "é", 0))

  for time in 1..200 {
    number = if rng.chance(0.5) { rng.below(last) } else { last + rng.below(9) }
    event = choose("o{number}", "é{number}", time)
    match rng.below(10) {
      0 | 1 => undos.push(directory.apply(event_at(time, event.owner, :release)))
      2..=6 => undos.push(directory.apply(event))
      else => while rng.chance(0.8) and undos.pop() is some(undo) { directory.undo(undo) }
    }

    stem = name(["É", "é-1", "É1.0", "é0", "é11"][rng.below(5)])
    taken = Set.of(directory.holdings.map((_, holding) => holding.name.key))
    if not taken.has(stem.key) { continue }
    var expected = 2
    while taken.has("{stem.key}{expected}") { expected += 1 }
    undos.push(directory.apply(choose("loser{time}", stem.text, time)))
    if directory.holdings["loser{time}"].fallback is not none {
      expect directory.holdings["loser{time}"].name.text == "{stem.text}-{expected}"
    }
  }
}
