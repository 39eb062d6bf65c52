import random
import unicode
import ./helpers { ap, eu, name, us }

fn command(line: Str) -> Command { parse("regions eu us ap\n{line}").commands[0] }

fn mistake(line: Str) -> Text {
  _ = command(line) catch e { return "{e.line_number}: {e.reason}" }
  "accepted"
}

test "a name is the rest of its line" {
  expect command(" claim\tus  us  Acme  #1, Inc. ")
    == :request(us, "us", :claim_name(name("Acme  #1, Inc.")))
  expect command("rename eu ann b") == :request(eu, "ann", :rename(name("b")))
  expect command("release ap ann") == :request(ap, "ann", :release)
}

test "the regions that a partition leaves out stay together" {
  expect command("partition ap") == command("partition eu us|ap")
  expect command("partition eu | us") is :partition(links) and links.size == 6
}

test "faults, clocks and waits" {
  expect command("cut us eu") == :cut(Link { from: us, to: eu })
  expect command("faults delay=1.5s loss=30%") == :faults(Faults { loss: 30, delay: 1500ms })
  expect command("faults") == :faults(Faults {})
  expect command("skew ap -2s") == :skew(ap, -2s)
  expect command("wait 1m") == :wait(60s)
}

test "retire takes one region" {
  expect command("retire ap") == :retire(ap)
  expect mistake("retire mars") == "2: there's no region mars"
  expect mistake(each("retire", "retire eu us"))
    == "2: expected: retire REGION, with just one region"
}

test "comments, blank lines and Windows line endings are skipped" {
  expect parse("\u{feff}# Hello\r\n\r\nregions eu\r\n  # show\r\nheal\r\n")
    == Script { regions: ["eu"], commands: [:heal] }
}

test "a script begins by listing its regions, once each" {
  expect parse(each("", "show", "regions", "regions eu eu", "regions a|b")) fails InvalidScript {
    line_number: 1,
    ..,
  }
}

test "a mistake is reported with its line" {
  expect mistake("\nclaim mars ann acme") == "3: there's no region mars"
  expect mistake("claim eu ann") == "2: expected: claim REGION OWNER NAME"
  expect mistake("claim eu ann ?!") == "2: a name needs a letter or a digit, and has no tabs"
  expect mistake("release eu a\u{1b}b") == "2: it has a control character"
  expect mistake("partition eu | eu") == "2: eu is listed twice"
  expect mistake("partition eu |") == "2: expected: partition REGION... | REGION..."
  expect mistake("partition eu us ap") == "2: that leaves every region on one side"
  expect mistake("cut eu eu") == "2: expected: cut FROM TO, with two different regions"
  expect mistake("faults loss=101") == "2: 101 isn't a whole percentage from 0 to 100"
  expect mistake("faults delay=-1s") == "2: -1s is negative"
  expect mistake("wait soon") == "2: soon isn't a duration, such as 250ms or 2s"
  expect mistake("skew eu -2y") == "2: -2y is more than a year"
  expect mistake("dance").starts_with("2: expected claim, rename")
}

const direction_marks = "\u{200e}\u{200f}\u{61c}"

test "a line means the same with any direction marks anywhere in its name" (seed: Int) {
  var rng = random.new(seed)
  var plain = each("claim eu ann ", " rename\tus  claim\t")
  var marked = copy plain
  marks = direction_marks.char_list()
  chars = "aש1-#  \t\u{a0}\u{301}\u{202e}".char_list()
  for _ in 0..8 {
    if rng.chance(0.5) {
      marked.push_char(marks[rng.below(marks.size)])
    } else {
      c = chars[rng.below(chars.size)]
      plain.push_char(c)
      marked.push_char(c)
    }

    expect mistake(marked) == mistake(plain)
    if mistake(plain) == "accepted" { expect command(marked) == command(plain) }
  }
}

test "a direction mark is a mistake anywhere else" {
  (line, name_text) = each(
    ("claim eu ann", " Acme"),
    ("rename eu ann", " Acme"),
    ("release eu ann ", ""),
    ("faults loss=1% delay=1s duplicate=1% ", ""),
    ("regions claim eu ann b", ""),
  )

  at = each(0..=line.size)
  mark = direction_marks.char_list()[each(0..3)]
  expect mistake("{line[..at]}{mark}{line[at..]}{name_text}") == "2: it has a control character"
}

test "a name may have any invisible character but a control other than those marks" {
  for code in 0..0x10000 {
    c = Char.of(u32(code)) else continue
    if c is '\t' | '\n' or not (c.is_unsafe_to_print() or unicode.is_default_ignorable(c)) {
      continue
    }

    is_control = c.is_unsafe_to_print() and not direction_marks.chars.has(c)
    expect mistake("claim eu ann a{c}b")
      == if is_control { "2: it has a control character" } else { "accepted" }
  }
}

test "no line makes the parser panic" (rest: Text) {
  start = each("", "claim eu ann ", "rename eu ", "partition ", "faults delay=", "skew eu ")
  _ = parse("regions eu us\n{start}{rest}") catch _ { return }
}
