import ./events { Receipt, Stamp }

test "releases count the same in whatever order they arrive" (drawn: List<(Bool, u8, u8)>) {
  var releases = Releases(), events = List<Event>()
  for region, (is_ann, time, horizon) in drawn {
    owner = if is_ann { "ann" } else { "bob" }
    stamp = Stamp { time, region }
    events.push(Event { stamp, owner, action: :release, horizon, receipt: Receipt.of([]) })
  }

  releases.note(events)
  anns = events.filter(event => event.owner == "ann")
  expect releases.latest.get("ann")?.stamp == anns.map(event => event.stamp).max()
  for time in -1..256 {
    expect releases.has_one_after("ann", time) == anns.any(event => event.horizon > time)
  }
}
