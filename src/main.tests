// The command itself: its input, its output and its exit codes. The tests in src/end_to_end/ take
// the rules through it, a subject to a file.
import server/scenarios { CommandResult, run_command, start_command }
import ./end_to_end/tool { expect_output, with_tool }

test "show prints each directory, who was displaced and what finality waits for" with scenarios {
  input = """
    regions eu us ap
    partition ap
    claim eu ann Acme
    claim us bob a.c.m.e
    wait 1s
    show
    heal
    wait 1s
    """
  output = """
    0.001s eu to ann: "Acme" is yours for now
    0.002s us to bob: "a.c.m.e" is yours for now
    0.110s us to bob: "a.c.m.e" went to ann, so you have "a.c.m.e-2" for now

    == Directories at 1.002s ==
    eu
      Acme       ann  chosen    provisional, waiting for ap
      a.c.m.e-2  bob  fallback  provisional, waiting for ap
      displaced: bob lost "a.c.m.e" to ann
    us
      Acme       ann  chosen    provisional, waiting for ap
      a.c.m.e-2  bob  fallback  provisional, waiting for ap
      displaced: bob lost "a.c.m.e" to ann
    ap
      (no names)

    1.210s us to bob: "a.c.m.e-2" is final
    1.210s eu to ann: "Acme" is final

    """
  expect_output(input, output)
}

test "a refusal is an ordinary answer, and the script goes on" with scenarios {
  input = """
    regions eu
    claim eu ann Acme
    claim eu bob ACME
    claim eu ann Beta
    rename eu bob Beta
    show
    release eu ann
    """
  output = """
    0.001s eu to ann: "Acme" is yours for now
    0.001s eu to ann: "Acme" is final
    0.002s eu to bob: refused, since ann has that name
    0.003s eu to ann: refused, since you already have "Acme", which you can rename
    0.004s eu to bob: refused, since you have no name here

    == Directories at 0.004s ==
    eu
      Acme  ann  chosen  final

    0.005s eu to ann: your name is released

    """
  expect_output(input, output)
}

test "a seed changes when things happen, but not how they end" with scenarios {
  with_tool(() => {
    first = run_command("storm --seed 1").stdout
    second = run_command("storm --seed 2").stdout
    expect first == run_command("storm").stdout and first != second
    expect first.split_text("==").last() == second.split_text("==").last()
  })
}

test "a script's file may have comments, tabs and Windows line endings" with scenarios {
  lines = [
    "# Every message is lost, and later every one is repeated.",
    "",
    "regions eu us",
    "faults loss=100%",
    "claim\teu\tann\tAcme",
    "wait 1s",
    "show",
    "  # This also turns the loss off.",
    "faults duplicate=100%",
    "wait 1s",
  ]
  output = """
    0.001s eu to ann: "Acme" is yours for now

    == Directories at 1.001s ==
    eu
      Acme  ann  chosen  provisional, waiting for us
    us
      (no names)

    1.210s eu to ann: "Acme" is final

    """
  with_tool(() => {
    scenarios.write_file("outage.txt", lines.join("\r\n") + "\r\n")
    expect run_command("outage.txt --seed 7") == CommandResult { stdout: output }
  })
}

test "a mistake stops the script before any of it runs" with scenarios {
  with_tool(() => {
    expect run_command("", input: "regions eu\nshow\nclaim us ann acme")
      == CommandResult { exit_code: 1, stderr: "names: line 3: there's no region us\n" }
    expect run_command("", input: "regions eu us\nclaim eu ann Acme\nretire ap\n")
      == CommandResult { exit_code: 1, stderr: "names: line 3: there's no region ap\n" }
    scenarios.write_file("bad", concat(["regions eu\n", [0xff]]))
    expect run_command("bad")
      == CommandResult { exit_code: 1, stderr: "names: line 2: it isn't UTF-8\n" }
    expect run_command("x")
      == CommandResult { exit_code: 2, stderr: "names: \"x\": no such file or folder\n" }
  })
}

test "a direction mark outside a name is a mistake, as is another control character in one"
    with scenarios {
  line = each("claim eu bob\u{200e} Zed", "claim eu bob Z\u{202e}ed")
  with_tool(() => {
    expect run_command("", input: "regions eu\nclaim eu ann Acme\n{line}\n")
      == CommandResult { exit_code: 1, stderr: "names: line 3: it has a control character\n" }
  })
}

test "a missing file is reported by name, with exit code 2" with scenarios {
  with_tool(() => {
    expect run_command("missing.txt")
      == CommandResult { exit_code: 2, stderr: "names: \"missing.txt\": no such file or folder\n" }
  })
}

test "a reader that goes away ends the tool with 141" with scenarios {
  with_tool(() => {
    process = start_command("storm")
    process.close_output()
    expect process.wait_for_exit(1m) == 141
  })
}
