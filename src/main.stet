// names [SCRIPT] [--seed N]
//
// Plays a script on simulated regions, and prints what they tell owners and what they show.
import cli
import io
import system
import ./events { RegionId }
import ./region { Request }
import ./report
import ./script { Command, InvalidScript, Script }
import ./simulation { Simulation }

// Simulates regions that grant unique names while they're apart. It plays SCRIPT, or standard
// input. A script begins with "regions NAME...", and then has one of these on each line:
//
//   claim REGION OWNER NAME     rename REGION OWNER NAME     release REGION OWNER
//   partition REGION... | ...   cut FROM TO                  heal
//   skew REGION DURATION        wait DURATION                show
//   faults loss=N% duplicate=N% delay=DURATION              retire REGION
data Options {
  script: cli.FileOrDash?,
  seed: Int = 1,  // chooses the network's faults
}

Options is cli.Cli { script as "SCRIPT", seed as "--seed N" }

fn read_script(file: cli.FileOrDash?) -> Script {
  bytes = io.reader_or_stdin(file?.path()).read_all()
  text = bytes.utf8() else {
    line_number = bytes.split('\n').list().find_where(line => line.utf8() is none)
      else panic("some line isn't UTF-8")
    fail InvalidScript { line_number: line_number + 1, reason: "it isn't UTF-8" }
  }

  script.parse(text)
}

fn play(played: Script, seed: Int, print: fn([u8]) fails io.Error) {
  var simulation = Simulation(played.regions.size, seed)
  for command in played.commands {
    reply = perform(edit simulation, command, played.regions)

    // A retirement takes no time, so its notices follow from it. Others were sent in the meantime.
    replies_first = command is :retire(_)
    if replies_first { print(reply) }
    for sent in simulation.take_notices() { print(report.notice(sent, played.regions)) }
    if not replies_first { print(reply) }
  }
}

// Returns what the command has to print, apart from notices.
fn perform(edit simulation: Simulation, command: Command, region_names: [Text]) -> Text {
  match command {
    :request(at, owner, request) =>
      return ask(edit simulation, at, region_names[at], owner, request)
    :partition(links) => {
      simulation.heal()
      for link in links { simulation.cut(link) }
    }
    :cut(link) => simulation.cut(link)
    :heal => simulation.heal()
    :faults(faults) => simulation.set_faults(faults)
    :skew(at, skew) => simulation.set_skew(at, skew)
    :retire(at) => return retire(edit simulation, at, region_names)
    :wait(duration) => simulation.wait(duration)
    :show => return report.directories(simulation.now, simulation.regions, region_names)
  }

  ""
}

fn ask(
  edit simulation: Simulation,
  at: RegionId,
  region_name: Str,
  owner: Str,
  request: Request,
) -> Text {
  simulation.request(at, owner, request) catch reason {
    return report.refusal(simulation.now, region_name, owner, reason)
  }

  ""
}

fn retire(edit simulation: Simulation, at: RegionId, region_names: [Text]) -> Text {
  lost = simulation.retire(at) catch reason {
    return report.retirement_refusal(simulation.now, at, reason, region_names)
  }

  report.retirement(simulation.now, region_names[at], lost)
}

fn main() -> u8 {
  options = cli.read<Options>("names") catch e { return cli.report(e) }
  played = read_script(options.script) catch e {
    return match e {
      InvalidScript(mistake) =>
        io.report(1, "names: line {mistake.line_number}: {system.unquoted_line(mistake.reason)}")
      io.Error(reason) => io.report(2, "names: {reason}")
    }
  }

  io.with_stdout(print => play(played, options.seed, print)) catch e {
    return io.report(3, "names: the output is incomplete: {e}")
  }

  0
}
