import ./directory { Directory }
import ./events { RegionId }
import ./names { Name }
import ./region { Region, Request }
import ./timekeeper { Reading }

pub fn name(text: Str) -> Name { names.parse(text) else panic("a test's names are valid") }

// Lists a directory by owner, as in "ann=Acme bob=acme-2".
pub fn listing(directory: Directory) -> Text {
  directory.holdings.map((owner, holding) => "{owner}={holding.name.text}").sorted().join(" ")
}

// Each owner's name, leaving out fallbacks.
pub fn chosen_names(directory: Directory) -> Map<Text, Text> {
  var chosen = Map<Text, Text>()
  for owner, holding in directory.holdings {
    if holding.fallback is none { chosen[owner] = holding.name.text }
  }

  chosen
}

pub fn plain(text: Str) -> Text {
  text.lower_ascii().replace("-", "").replace(".", "").replace(" ", "")
}

// The model: the first to ask for a name gets it, and `none` releases it. It knows nothing of
// fallbacks, so it only agrees with the regions if those never cost anyone a chosen name.
pub fn grant(edit chosen: Map<Text, Text>, owner: Str, wanted: Text?) {
  if wanted is some(text) {
    if not chosen.any((other, held) => other != owner and plain(held) == plain(text)) {
      chosen[owner] = text
    }
  } else {
    _ = chosen.swap_remove(owner)
  }
}

pub const eu: RegionId = 0
pub const us: RegionId = 1
pub const ap: RegionId = 2
pub const sa: RegionId = 3

// What a region reads at this time, if its clock is right.
pub fn right_at(time: Int) -> Reading { Reading { clock: time, timer: time } }

// Regions whose messages are carried by hand.
pub data Regions { all: List<Region>, now: Int = 0 }

pub fn Regions.new(count: Size) -> Regions {
  Regions { all: List.filled_by(count, id => Region.new(id, count)) }
}

pub fn Regions.ask(edit self, at: RegionId, owner: Str, request: Request) {
  @now += 1000
  @all[at].request(right_at(@now), owner, request)
}

pub fn Regions.claim_name(edit self, at: RegionId, owner: Str, text: Str) {
  @ask(at, owner, :claim_name(name(text)))
}

pub fn Regions.send(edit self, from: RegionId, to: RegionId) {
  @now += 1000
  gossip = @all[from].gossip(right_at(@now), to)
  _ = @all[to].receive(right_at(@now), gossip)
  _ = @all[to].stop_waiting(right_at(@now))
}

pub fn Regions.retire(edit self, retired: RegionId, remaining: [RegionId]) {
  for id in remaining {
    @all[id].bid_farewell(right_at(@now), retired)
    _ = @all[id].stop_waiting(right_at(@now))
  }
}

// Lets these regions talk until they have nothing new to say.
pub fn Regions.sync(edit self, group: [RegionId]) {
  for _ in 0..4 {
    for from in group {
      for to in group {
        if from != to { @send(from, to) }
      }
    }
  }
}
