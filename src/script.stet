// Reads the script that drives a simulation. README.md describes its commands.
import time
import unicode
import ./events { RegionId }
import ./names { Name }
import ./network { Faults, Link, Percent }
import ./region { Request }

// This keeps the simulated clocks far from overflowing.
const max_duration = 365 * 24h

pub type Command =
  | request(region: RegionId, owner: Text, Request)
  | partition(List<Link>)  // The links between the sides.
  | cut(Link)
  | heal
  | faults(Faults)
  | skew(RegionId, Duration)
  | retire(RegionId)
  | wait(Duration)
  | show

pub data Script { regions: List<Text>, commands: List<Command> }

pub data InvalidScript { line_number: Int, reason: Text }

data Mistake { reason: Text }

const regions_come_first = "a script begins with a line such as: regions eu us ap"

pub fn parse(text: Str) -> Script fails InvalidScript {
  var regions = List<Text>(), commands = List<Command>()
  for index, padded in text.trim_prefix("\u{feff}").lines() {
    typed = padded.trim()
    if typed.is_empty() or typed.starts_with("#") { continue }
    {
      line = printable(typed)
      if regions.is_empty() {
        regions = parse_regions(line)
      } else {
        commands.push(parse_command(line, regions))
      }
    } catch mistake {
      fail InvalidScript { line_number: index + 1, reason: mistake.reason }
    }
  }

  if regions.is_empty() {
    fail InvalidScript { line_number: 1, reason: regions_come_first }
  }

  Script { regions, commands }
}

// Returns the line without the direction marks in its name. Any other control character but a tab
// is a mistake.
fn printable(line: Str) -> Text {
  controls = line.chars.filter(c => c != '\t' and c.is_unsafe_to_print())
  if controls.is_empty() { return line }

  if controls.all(is_direction_mark) and line.words().list() is ["claim" | "rename", _, _, _, ..] {
    name_start = line.size - after_words(line, 3).size
    if not line[..name_start].chars.any(is_direction_mark) {
      return unicode.split_where(line, is_direction_mark).join("").trim()
    }
  }

  fail Mistake { reason: "it has a control character" }
}

// These come along unseen with pasted Hebrew and Arabic.
fn is_direction_mark(c: Char) -> Bool { c is '\u{200e}' | '\u{200f}' | '\u{61c}' }

fn parse_regions(line: Str) -> List<Text> {
  words = line.words().list()
  ["regions", _, ..] = words else fail Mistake { reason: regions_come_first }
  var regions = List<Text>()
  for word in words[1..] {
    if word.has('|') { fail Mistake { reason: "a region's name can't have a |" } }
    if regions.has(word) { fail Mistake { reason: "{word} is listed twice" } }
    regions.push(word)
  }

  regions
}

fn parse_command(line: Str, regions: [Text]) -> Command {
  words = line.words().list()
  match words {
    ["claim", at, owner, _, ..] =>
      :request(find(regions, at), owner, :claim_name(parse_name(after_words(line, 3))))
    ["rename", at, owner, _, ..] =>
      :request(find(regions, at), owner, :rename(parse_name(after_words(line, 3))))
    ["release", at, owner] => :request(find(regions, at), owner, :release)
    ["partition", _, ..] => :partition(parse_partition(after_words(line, 1), regions))
    ["cut", from, to] if from != to =>
      :cut(Link { from: find(regions, from), to: find(regions, to) })
    ["heal"] => :heal
    ["faults", ..] => :faults(parse_faults(words[1..]))
    ["skew", at, amount] => :skew(find(regions, at), parse_duration(amount, -max_duration))
    ["retire", at] => :retire(find(regions, at))
    ["wait", length] => :wait(parse_duration(length, 0s))
    ["show"] => :show
    else => fail Mistake { reason: expected_form(words[0]) }
  }
}

table expected_form(command: Str) -> Str {
  "claim"     => "expected: claim REGION OWNER NAME"
  "rename"    => "expected: rename REGION OWNER NAME"
  "release"   => "expected: release REGION OWNER"
  "partition" => "expected: partition REGION... | REGION..."
  "cut"       => "expected: cut FROM TO, with two different regions"
  "heal"      => "expected nothing after heal"
  "skew"      => "expected: skew REGION DURATION"
  "retire"    => "expected: retire REGION, with just one region"
  "wait"      => "expected: wait DURATION"
  "show"      => "expected nothing after show"
  else        =>
    "expected claim, rename, release, partition, cut, heal, faults, skew, retire, wait or show"
}

fn after_words(line: Str, count: Int) -> Str {
  var rest = line
  for word in line.words().list()[..count] { rest = rest[word.size..].trim_start() }
  rest
}

fn find(regions: [Text], word: Str) -> RegionId {
  regions.find(word) else fail Mistake { reason: "there's no region {word}" }
}

fn parse_name(text: Str) -> Name {
  names.parse(text)
    else fail Mistake { reason: "a name needs a letter or a digit, and has no tabs" }
}

// The regions that aren't listed make up one more side.
fn parse_partition(text: Str, regions: [Text]) -> List<Link> {
  var sides = Map<RegionId, Int>()
  for side, members in text.split('|').list() {
    if members.is_blank() { fail Mistake { reason: expected_form("partition") } }
    for word in members.words() {
      if sides.put(find(regions, word), side) is not none {
        fail Mistake { reason: "{word} is listed twice" }
      }
    }
  }

  var links = List<Link>()
  for from in 0..regions.size {
    for to in 0..regions.size {
      if sides.get(from) != sides.get(to) { links.push(Link { from, to }) }
    }
  }

  if links.is_empty() {
    fail Mistake { reason: "that leaves every region on one side" }
  }

  links
}

fn parse_faults(settings: [Str]) -> Faults {
  var faults = Faults {}
  for setting in settings {
    match setting.cut('=') {
      ("loss", some(value)) => faults.loss = parse_percent(value)
      ("duplicate", some(value)) => faults.duplicate = parse_percent(value)
      ("delay", some(value)) => faults.delay = parse_duration(value, 0s)
      else => fail Mistake { reason: "expected: faults loss=N% duplicate=N% delay=DURATION" }
    }
  }

  faults
}

fn parse_percent(word: Str) -> Percent {
  if word.trim_suffix("%").to_int() is some(number) and Percent.of(number) is some(percent) {
    return percent
  }

  fail Mistake { reason: "{word} isn't a whole percentage from 0 to 100" }
}

fn parse_duration(word: Str, least: Duration) -> Duration {
  duration = time.parse_duration(word)
    else fail Mistake { reason: "{word} isn't a duration, such as 250ms or 2s" }
  if duration.abs() > max_duration { fail Mistake { reason: "{word} is more than a year" } }
  if duration < least { fail Mistake { reason: "{word} is negative" } }
  duration
}
