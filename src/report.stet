// Words what the simulation has done. Unless it says otherwise, each function returns whole lines.
import unicode
import ./directory { Holding }
import ./events { Event, RegionId }
import ./notices { Notice }
import ./region { Refusal, Region }
import ./simulation { RetirementRefusal, SentNotice }

// Shows each region's directory, its displaced owners and the regions that finality is waiting for.
pub fn directories(now: Int, regions: [Region], region_names: [Text]) -> Text {
  var text = "\n== Directories at {seconds(now)} ==\n"
  for id, region in regions {
    text.add("{region_names[id]}\n")
    for line in directory_lines(region, region_names) { text.add("  {line}\n") }
  }

  text + "\n"
}

fn directory_lines(region: Region, region_names: [Text]) -> List<Text> {
  if region.is_retired() { return ["(retired)"] }

  entries = region.timeline.shown.holdings.entry_list().sorted_by(entry => entry.value.name.key[..])
  if entries.is_empty() { return ["(no names)"] }

  rows = entries.map(entry => row(region, entry.key, entry.value, region_names))
  var lines = unicode.format_table(rows, []).lines().map(line => "{line}")
  for entry in entries {
    if entry.value.loss is some(loss) {
      lines.push("displaced: {entry.key} lost \"{loss.wanted.text}\" to {loss.winner}")
    }
  }

  lines
}

fn row(region: Region, owner: Str, holding: Holding, region_names: [Text]) -> List<Text> {
  source = if holding.fallback is none { "chosen" } else { "fallback" }
  status = if region.is_final(owner) {
    "final"
  } else {
    "provisional, waiting for {listed(region.waiting_for(owner), region_names)}"
  }

  [holding.name.text, owner, source, status]
}

fn listed(ids: [RegionId], region_names: [Text]) -> Text {
  ids.map(id => region_names[id]).join(", ")
}

pub fn notice(sent: SentNotice, region_names: [Text]) -> Text {
  told(sent.time, region_names[sent.region], sent.notice.owner, wording(sent.notice))
}

// Returns what a notice says, which is only the end of a line.
pub fn wording(said: Notice) -> Text {
  name = said.name.text
  match said.news {
    :granted => "\"{name}\" is yours for now"
    :lost(loss) => "\"{loss.wanted.text}\" went to {loss.winner}, so you have \"{name}\" for now"
    :moved(was) => "you have \"{name}\" for now, in place of \"{was.text}\""
    :free(wanted) => "\"{wanted.text}\" is free again, so you may ask for it"
    :final => "\"{name}\" is final"
    :released => "your name is released"
    :gone(:here) => "you no longer have \"{name}\", after your release"
    :gone(:elsewhere) => "you no longer have \"{name}\", after your release in another region"
  }
}

pub fn refusal(now: Int, region_name: Str, owner: Str, reason: Refusal) -> Text {
  why = match reason {
    :has_name(name) => "you already have \"{name.text}\", which you can rename"
    :has_no_name => "you have no name here"
    :taken_by(rival) => "{rival} has that name"
    :reserved_for(rival) => "that name is still reserved for {rival}"
    :retired => "{region_name} is retired"
  }

  told(now, region_name, owner, "refused, since {why}")
}

pub fn retirement(now: Int, region_name: Str, lost: [Event]) -> Text {
  var text = "{seconds(now)} {region_name} is retired\n"
  for event in lost {
    deed = match event.action {
      :choose(name) => "asked for \"{name.text}\""
      :release => "released their name"
      else => panic("only requests are listed")
    }

    text.add("{seconds(now)} lost with {region_name}: {event.owner} {deed}\n")
  }

  text
}

pub fn retirement_refusal(
  now: Int,
  region: RegionId,
  reason: RetirementRefusal,
  region_names: [Text],
) -> Text {
  why = match reason {
    :already_retired => "it's already retired"
    :last_region => "it's the last region"
    :unfinished(earlier) => "{region_names[earlier]}'s retirement isn't finished"
  }

  "{seconds(now)} can't retire {region_names[region]}, since {why}\n"
}

fn told(now: Int, region_name: Str, owner: Str, message: Str) -> Text {
  "{seconds(now)} {region_name} to {owner}: {message}\n"
}

fn seconds(micros: Int) -> Text {
  ms = micros / 1000
  "{ms / 1000}.{(ms % 1000).zero_pad(3)}s"
}
