// What a list of events comes to. Only proofs use this module.
import ./directory { Directory }
import ./events { Event }

// The directory that these events give, if they're applied in turn to an empty one. It's none only
// if memory would run out.
pub spec fn outcome(region_count: Size, events: [Event]) -> Directory? {
  opaque

  last = events.last() else return empty(region_count)
  applied(try outcome(region_count, events[..events.size - 1]), last)
}

pub spec fn is_outcome(directory: Directory, events: [Event]) -> Bool {
  outcome(directory.region_count, events) is some(expected) and identical(directory, expected)
}

pub fn empty(region_count: Size) -> Directory? { Directory.new(region_count) }

pub fn applied(directory: Directory, event: Event) -> Directory? {
  var next = copy directory
  next.apply(event)
  next
}
