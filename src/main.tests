// The command itself: its input, its output and its exit codes. The tests in src/end_to_end/ take
// the rules through it, a subject to a file.
import server/scenarios { CommandResult, run_command, start_command }
import ./end_to_end/tool { expect_output, with_tool }

test "it shows each directory, who was displaced and what finality waits for" with scenarios {
  input = """
    regions eu us ap
    partition ap
    claim eu ann Acme
    claim us bob a.c.m.e
    wait 1s
    show
    heal
    wait 1s
    """
  output = """
    0.001s eu to ann: "Acme" is yours for now
    0.002s us to bob: "a.c.m.e" is yours for now
    0.110s us to bob: "a.c.m.e" went to ann, so you have "a.c.m.e-2" for now

    == Directories at 1.002s ==
    eu
      Acme       ann  chosen    provisional, waiting for ap
      a.c.m.e-2  bob  fallback  provisional, waiting for ap
      displaced: bob lost "a.c.m.e" to ann
    us
      Acme       ann  chosen    provisional, waiting for ap
      a.c.m.e-2  bob  fallback  provisional, waiting for ap
      displaced: bob lost "a.c.m.e" to ann
    ap
      (no names)

    1.210s us to bob: "a.c.m.e-2" is final
    1.210s eu to ann: "Acme" is final

    """
  expect_output(input, output)
}

test "a refusal is an ordinary answer, and the script goes on" with scenarios {
  input = """
    regions eu
    claim eu ann Acme
    claim eu bob ACME
    claim eu ann Beta
    rename eu bob Beta
    show
    release eu ann
    """
  output = """
    0.001s eu to ann: "Acme" is yours for now
    0.001s eu to ann: "Acme" is final
    0.002s eu to bob: refused, since ann has that name
    0.003s eu to ann: refused, since you already have "Acme", which you can rename
    0.004s eu to bob: refused, since you have no name here

    == Directories at 0.004s ==
    eu
      Acme  ann  chosen  final

    0.005s eu to ann: your name is released

    """
  expect_output(input, output)
}

test "names become final once a region that was cut off is retired" with scenarios {
  input = """
    regions eu us ap
    partition ap
    claim eu ann Acme
    claim us bob a.c.m.e
    claim ap cat Contoso
    wait 1m
    retire ap
    wait 1s
    heal
    claim ap cat Contoso
    claim us dan CONTOSO
    wait 1s
    show
    """
  output = """
    0.001s eu to ann: "Acme" is yours for now
    0.002s us to bob: "a.c.m.e" is yours for now
    0.003s ap to cat: "Contoso" is yours for now
    0.110s us to bob: "a.c.m.e" went to ann, so you have "a.c.m.e-2" for now
    60.003s ap is retired
    60.003s lost with ap: cat asked for "Contoso"
    60.110s eu to ann: "Acme" is final
    60.210s us to bob: "a.c.m.e-2" is final
    61.004s ap to cat: refused, since ap is retired
    61.005s us to dan: "CONTOSO" is yours for now
    61.210s us to dan: "CONTOSO" is final

    == Directories at 62.005s ==
    eu
      Acme       ann  chosen    final
      a.c.m.e-2  bob  fallback  final
      CONTOSO    dan  chosen    final
      displaced: bob lost "a.c.m.e" to ann
    us
      Acme       ann  chosen    final
      a.c.m.e-2  bob  fallback  final
      CONTOSO    dan  chosen    final
      displaced: bob lost "a.c.m.e" to ann
    ap
      (retired)


    """
  expect_output(input, output)
}

test "the last region can't be retired, and its names are final at once" with scenarios {
  input = """
    regions eu us
    cut eu us
    claim us ann Acme
    claim eu bob ACME
    release us ann
    wait 1s
    retire us
    retire us
    retire eu
    claim eu cat Contoso
    show
    """
  output = """
    0.001s us to ann: "Acme" is yours for now
    0.002s eu to bob: "ACME" is yours for now
    0.003s us to ann: your name is released
    0.110s eu to bob: "ACME" went to ann, so you have "ACME-2" for now
    0.110s eu to bob: "ACME" is free again, so you may ask for it
    1.003s us is retired
    1.003s eu to bob: "ACME-2" is final
    1.003s can't retire us, since it's already retired
    1.003s can't retire eu, since it's the last region
    1.004s eu to cat: "Contoso" is yours for now
    1.004s eu to cat: "Contoso" is final

    == Directories at 1.004s ==
    eu
      ACME-2   bob  fallback  final
      Contoso  cat  chosen    final
      displaced: bob lost "ACME" to ann
    us
      (retired)


    """
  expect_output(input, output)
}

test "a retired region's messages are dropped on their way, and it may still be named"
    with scenarios {
  input = """
    regions eu us
    claim us ann Acme
    wait 104ms
    retire us
    partition us
    cut eu us
    skew us 1h
    heal
    wait 1s
    release us ann
    claim eu bob ACME
    """
  output = """
    0.001s us to ann: "Acme" is yours for now
    0.105s us is retired
    0.105s lost with us: ann asked for "Acme"
    1.106s us to ann: refused, since us is retired
    1.107s eu to bob: "ACME" is yours for now
    1.107s eu to bob: "ACME" is final

    """
  expect_output(input, output)
}

test "a retired region's claim counts if one remaining region had heard of it" with scenarios {
  input = """
    regions eu us ap
    partition us
    claim ap ann Acme
    claim us bob ACME
    wait 1s
    retire ap
    wait 1s
    show
    heal
    cut us eu
    wait 1s
    heal
    wait 1s
    """
  output = """
    0.001s ap to ann: "Acme" is yours for now
    0.002s us to bob: "ACME" is yours for now
    1.002s ap is retired

    == Directories at 2.002s ==
    eu
      Acme  ann  chosen  provisional, waiting for us
    us
      ACME  bob  chosen  provisional, waiting for eu
    ap
      (retired)

    2.110s us to bob: "ACME" went to ann, so you have "ACME-2" for now
    3.110s eu to ann: "Acme" is final
    3.210s us to bob: "ACME-2" is final

    """
  expect_output(input, output)
}

test "lost requests are listed, and then the first remaining region takes over" with scenarios {
  input = """
    regions ap eu us
    claim ap ann Acme
    wait 1s
    claim us bob Contoso
    wait 1s
    rename ap ann Blue Sky
    release ap bob
    wait 100ms
    retire ap
    wait 1s
    show
    """
  output = """
    0.001s ap to ann: "Acme" is yours for now
    0.210s ap to ann: "Acme" is final
    1.002s us to bob: "Contoso" is yours for now
    1.210s us to bob: "Contoso" is final
    2.003s ap to ann: "Blue Sky" is yours for now
    2.004s ap to bob: your name is released
    2.104s ap is retired
    2.104s lost with ap: ann asked for "Blue Sky"
    2.104s lost with ap: bob released their name
    2.104s eu to ann: "Acme" is final

    == Directories at 3.104s ==
    ap
      (retired)
    eu
      Acme     ann  chosen  final
      Contoso  bob  chosen  final
    us
      Acme     ann  chosen  final
      Contoso  bob  chosen  final


    """
  expect_output(input, output)
}

test "a retired region's claim moves a fallback, which then needs no promise from it"
    with scenarios {
  input = """
    regions eu us ap
    cut us ap
    claim eu ann Acme
    claim us bob ACME
    wait 150ms
    cut eu ap
    wait 1s
    claim ap cat Acme 2
    wait 1s
    retire ap
    wait 1s
    show
    """
  output = """
    0.001s eu to ann: "Acme" is yours for now
    0.002s us to bob: "ACME" is yours for now
    0.110s us to bob: "ACME" went to ann, so you have "ACME-2" for now
    0.210s eu to ann: "Acme" is final
    1.153s ap to cat: "Acme 2" is yours for now
    1.210s us to bob: you have "ACME-3" for now, in place of "ACME-2"
    2.153s ap is retired
    2.153s eu to cat: "Acme 2" is final
    2.210s us to bob: "ACME-3" is final

    == Directories at 3.153s ==
    eu
      Acme    ann  chosen    final
      Acme 2  cat  chosen    final
      ACME-3  bob  fallback  final
      displaced: bob lost "ACME" to ann
    us
      Acme    ann  chosen    final
      Acme 2  cat  chosen    final
      ACME-3  bob  fallback  final
      displaced: bob lost "ACME" to ann
    ap
      (retired)


    """
  expect_output(input, output)
}

test "regions are retired one at a time, and their owners are handed on" with scenarios {
  input = """
    regions eu us ap sa
    claim sa ann Acme
    wait 1s
    partition eu
    retire sa
    wait 1s
    retire eu
    heal
    wait 1s
    retire eu
    rename ap ann Blue Sky
    wait 1s
    show
    """
  output = """
    0.001s sa to ann: "Acme" is yours for now
    0.210s sa to ann: "Acme" is final
    1.001s sa is retired
    1.001s eu to ann: "Acme" is final
    2.001s can't retire eu, since sa's retirement isn't finished
    3.001s eu is retired
    3.001s us to ann: "Acme" is final
    3.002s ap to ann: "Blue Sky" is yours for now
    3.210s ap to ann: "Blue Sky" is final

    == Directories at 4.002s ==
    eu
      (retired)
    us
      Blue Sky  ann  chosen  final
    ap
      Blue Sky  ann  chosen  final
    sa
      (retired)


    """
  expect_output(input, output)
}

test "an owner hears that a name is free as they hear that they lost it, and can have it"
    with scenarios {
  input = """
    regions eu us
    partition eu | us
    claim eu ann Acme
    claim us bob a.c.m.e
    release eu ann
    heal
    wait 1s
    rename us bob a.c.m.e
    wait 1s
    show
    """
  output = """
    0.001s eu to ann: "Acme" is yours for now
    0.002s us to bob: "a.c.m.e" is yours for now
    0.003s eu to ann: your name is released
    0.110s us to bob: "a.c.m.e" went to ann, so you have "a.c.m.e-2" for now
    0.110s us to bob: "a.c.m.e" is free again, so you may ask for it
    0.210s us to bob: "a.c.m.e-2" is final
    1.004s us to bob: "a.c.m.e" is yours for now
    1.210s us to bob: "a.c.m.e" is final

    == Directories at 2.004s ==
    eu
      a.c.m.e  bob  chosen  final
    us
      a.c.m.e  bob  chosen  final


    """
  expect_output(input, output)
}

test "a name comes free when it's renamed away, but not when it's respelled" with scenarios {
  input = """
    regions eu us ap
    partition ap
    claim eu ann Acme
    claim us bob acme
    wait 1s
    rename eu ann A-C-M-E
    wait 1s
    rename eu ann Zenith
    wait 1s
    show
    """
  output = """
    0.001s eu to ann: "Acme" is yours for now
    0.002s us to bob: "acme" is yours for now
    0.110s us to bob: "acme" went to ann, so you have "acme-2" for now
    1.003s eu to ann: "A-C-M-E" is yours for now
    2.004s eu to ann: "Zenith" is yours for now
    2.110s us to bob: "acme" is free again, so you may ask for it

    == Directories at 3.004s ==
    eu
      acme-2  bob  fallback  provisional, waiting for ap
      Zenith  ann  chosen    provisional, waiting for ap
      displaced: bob lost "acme" to ann
    us
      acme-2  bob  fallback  provisional, waiting for ap
      Zenith  ann  chosen    provisional, waiting for ap
      displaced: bob lost "acme" to ann
    ap
      (no names)


    """
  expect_output(input, output)
}

test "each loser of a name hears from their own region, and nothing is held for them"
    with scenarios {
  input = """
    regions eu us ap sa
    partition eu | us | ap | sa
    claim eu ann Acme
    claim us bob ACME
    claim ap cat acme
    partition eu us | ap | sa
    wait 1s
    partition sa
    wait 1s
    partition eu us | ap | sa
    release eu ann
    wait 1s
    partition sa
    wait 1s
    rename ap cat acme
    wait 1s
    rename us bob ACME
    show
    """
  output = """
    0.001s eu to ann: "Acme" is yours for now
    0.002s us to bob: "ACME" is yours for now
    0.003s ap to cat: "acme" is yours for now
    0.110s us to bob: "ACME" went to ann, so you have "ACME-2" for now
    1.110s ap to cat: "acme" went to ann, so you have "acme-3" for now
    2.004s eu to ann: your name is released
    2.110s us to bob: "ACME" is free again, so you may ask for it
    3.110s ap to cat: "acme" is free again, so you may ask for it
    4.005s ap to cat: "acme" is yours for now
    5.006s us to bob: refused, since cat has that name

    == Directories at 5.006s ==
    eu
      acme    cat  chosen    provisional, waiting for sa
      ACME-2  bob  fallback  provisional, waiting for sa
      displaced: bob lost "ACME" to ann
    us
      acme    cat  chosen    provisional, waiting for sa
      ACME-2  bob  fallback  provisional, waiting for sa
      displaced: bob lost "ACME" to ann
    ap
      acme    cat  chosen    provisional, waiting for sa
      ACME-2  bob  fallback  provisional, waiting for sa
      displaced: bob lost "ACME" to ann
    sa
      (no names)


    """
  expect_output(input, output)
}

test "the loser of a rename is told too, but not an owner who has moved on or was refused"
    with scenarios {
  input = """
    regions eu us ap
    partition ap
    claim us bob Bobs
    claim eu ann Acme
    rename us bob ACME
    wait 1s
    claim eu cat Zenith
    claim us dan zenith
    wait 1s
    rename us dan Dans
    claim us eve acme
    release eu cat
    release eu ann
    wait 1s
    show
    """
  output = """
    0.001s us to bob: "Bobs" is yours for now
    0.002s eu to ann: "Acme" is yours for now
    0.003s us to bob: "ACME" is yours for now
    0.110s us to bob: "ACME" went to ann, so you have "Bobs" for now
    1.004s eu to cat: "Zenith" is yours for now
    1.005s us to dan: "zenith" is yours for now
    1.110s us to dan: "zenith" went to cat, so you have "zenith-2" for now
    2.006s us to dan: "Dans" is yours for now
    2.007s us to eve: refused, since ann has that name
    2.008s eu to cat: your name is released
    2.009s eu to ann: your name is released
    2.110s us to bob: "ACME" is free again, so you may ask for it

    == Directories at 3.009s ==
    eu
      Bobs  bob  chosen  provisional, waiting for ap
      Dans  dan  chosen  provisional, waiting for ap
      displaced: bob lost "ACME" to ann
    us
      Bobs  bob  chosen  provisional, waiting for ap
      Dans  dan  chosen  provisional, waiting for ap
      displaced: bob lost "ACME" to ann
    ap
      (no names)


    """
  expect_output(input, output)
}

test "a final name is called final again after the news that the lost one is free" with scenarios {
  input = """
    regions eu us
    claim eu ann Acme
    claim us bob ACME
    wait 1s
    release eu ann
    wait 1s
    """
  output = """
    0.001s eu to ann: "Acme" is yours for now
    0.002s us to bob: "ACME" is yours for now
    0.110s us to bob: "ACME" went to ann, so you have "ACME-2" for now
    0.210s us to bob: "ACME-2" is final
    0.210s eu to ann: "Acme" is final
    1.003s eu to ann: your name is released
    1.110s us to bob: "ACME" is free again, so you may ask for it
    1.110s us to bob: "ACME-2" is final

    """
  expect_output(input, output)
}

test "the news that a name is free follows the answer to a release, and is no promise"
    with scenarios {
  input = """
    regions eu us ap
    partition ap
    claim eu ann Acme
    claim us bob ACME
    wait 1s
    release us ann
    wait 1s
    claim eu cat acme
    rename us bob ACME
    wait 1s
    show
    """
  output = """
    0.001s eu to ann: "Acme" is yours for now
    0.002s us to bob: "ACME" is yours for now
    0.110s us to bob: "ACME" went to ann, so you have "ACME-2" for now
    1.003s us to ann: your name is released
    1.003s us to bob: "ACME" is free again, so you may ask for it
    1.110s eu to ann: you no longer have "Acme", after your release in another region
    2.004s eu to cat: "acme" is yours for now
    2.005s us to bob: "ACME" is yours for now
    2.110s us to bob: "ACME" went to cat, so you have "ACME-2" for now

    == Directories at 3.005s ==
    eu
      acme    cat  chosen    provisional, waiting for ap
      ACME-2  bob  fallback  provisional, waiting for ap
      displaced: bob lost "ACME" to cat
    us
      acme    cat  chosen    provisional, waiting for ap
      ACME-2  bob  fallback  provisional, waiting for ap
      displaced: bob lost "ACME" to cat
    ap
      (no names)


    """
  expect_output(input, output)
}

test "it's said again once the name has been taken and freed, but not within one message"
    with scenarios {
  input = """
    regions eu us ap
    partition ap
    claim eu ann Acme
    claim us bob ACME
    wait 1s
    release eu ann
    claim eu cat acme
    wait 1s
    release eu cat
    wait 1s
    claim us dan Acme
    release us dan
    wait 1s
    """
  output = """
    0.001s eu to ann: "Acme" is yours for now
    0.002s us to bob: "ACME" is yours for now
    0.110s us to bob: "ACME" went to ann, so you have "ACME-2" for now
    1.003s eu to ann: your name is released
    1.004s eu to cat: "acme" is yours for now
    2.005s eu to cat: your name is released
    2.110s us to bob: "ACME" is free again, so you may ask for it
    3.006s us to dan: "Acme" is yours for now
    3.007s us to dan: your name is released
    3.007s us to bob: "ACME" is free again, so you may ask for it

    """
  expect_output(input, output)
}

test "whoever takes over an owner tells them when the name comes free" with scenarios {
  input = """
    regions eu us ap
    partition ap
    claim eu ann Acme
    claim us bob ACME
    wait 1s
    retire us
    wait 1s
    release eu ann
    wait 1s
    show
    """
  output = """
    0.001s eu to ann: "Acme" is yours for now
    0.002s us to bob: "ACME" is yours for now
    0.110s us to bob: "ACME" went to ann, so you have "ACME-2" for now
    1.002s us is retired
    1.002s eu to bob: "ACME" went to ann, so you have "ACME-2" for now
    2.003s eu to ann: your name is released
    2.003s eu to bob: "ACME" is free again, so you may ask for it

    == Directories at 3.003s ==
    eu
      ACME-2  bob  fallback  provisional, waiting for ap
      displaced: bob lost "ACME" to ann
    us
      (retired)
    ap
      (no names)


    """
  expect_output(input, output)
}

test "all of a name's losers are told after the answer to a rename that frees it" with scenarios {
  input = """
    regions eu us ap
    claim eu ann Acme
    claim us bob ACME
    claim ap cat acme
    wait 110ms
    retire us
    wait 1s
    retire ap
    rename eu ann Zenith
    """
  output = """
    0.001s eu to ann: "Acme" is yours for now
    0.002s us to bob: "ACME" is yours for now
    0.003s ap to cat: "acme" is yours for now
    0.110s us to bob: "ACME" went to ann, so you have "ACME-2" for now
    0.110s ap to cat: "acme" went to ann, so you have "acme-2" for now
    0.110s ap to cat: you have "acme-3" for now, in place of "acme-2"
    0.113s us is retired
    0.113s eu to bob: "ACME" went to ann, so you have "ACME-2" for now
    0.210s ap to cat: "acme-3" is final
    0.210s eu to ann: "Acme" is final
    0.210s eu to bob: "ACME-2" is final
    1.113s ap is retired
    1.113s eu to cat: "acme" went to ann, so you have "acme-3" for now
    1.113s eu to cat: "acme-3" is final
    1.114s eu to ann: "Zenith" is yours for now
    1.114s eu to ann: "Zenith" is final
    1.114s eu to bob: "ACME" is free again, so you may ask for it
    1.114s eu to bob: "ACME-2" is final
    1.114s eu to cat: "acme" is free again, so you may ask for it
    1.114s eu to cat: "acme-3" is final

    """
  expect_output(input, output)
}

test "a direction mark outside a name is a mistake, as is another control character in one"
    with scenarios {
  line = each("claim eu bob\u{200e} Zed", "claim eu bob Z\u{202e}ed")
  with_tool(() => {
    expect run_command("", input: "regions eu\nclaim eu ann Acme\n{line}\n")
      == CommandResult { exit_code: 1, stderr: "names: line 3: it has a control character\n" }
  })
}

test "a seed changes when things happen, but not how they end" with scenarios {
  with_tool(() => {
    first = run_command("storm --seed 1").stdout
    second = run_command("storm --seed 2").stdout
    expect first == run_command("storm").stdout and first != second
    expect first.split_text("==").last() == second.split_text("==").last()
  })
}

test "a mistake stops the script before any of it runs" with scenarios {
  with_tool(() => {
    expect run_command("", input: "regions eu\nshow\nclaim us ann acme")
      == CommandResult { exit_code: 1, stderr: "names: line 3: there's no region us\n" }
    expect run_command("", input: "regions eu us\nclaim eu ann Acme\nretire ap\n")
      == CommandResult { exit_code: 1, stderr: "names: line 3: there's no region ap\n" }
    scenarios.write_file("bad", concat(["regions eu\n", [0xff]]))
    expect run_command("bad")
      == CommandResult { exit_code: 1, stderr: "names: line 2: it isn't UTF-8\n" }
    expect run_command("x")
      == CommandResult { exit_code: 2, stderr: "names: \"x\": no such file or folder\n" }
  })
}

test "a reader that goes away ends the tool with 141" with scenarios {
  with_tool(() => {
    process = start_command("storm")
    process.close_output()
    expect process.wait_for_exit(1m) == 141
  })
}

test "a script's file may have comments, tabs and Windows line endings" with scenarios {
  lines = [
    "# Every message is lost, and later every one is repeated.",
    "",
    "regions eu us",
    "faults loss=100%",
    "claim\teu\tann\tAcme",
    "wait 1s",
    "show",
    "  # This also turns the loss off.",
    "faults duplicate=100%",
    "wait 1s",
  ]
  output = """
    0.001s eu to ann: "Acme" is yours for now

    == Directories at 1.001s ==
    eu
      Acme  ann  chosen  provisional, waiting for us
    us
      (no names)

    1.210s eu to ann: "Acme" is final

    """
  with_tool(() => {
    scenarios.write_file("outage.txt", lines.join("\r\n") + "\r\n")
    expect run_command("outage.txt --seed 7") == CommandResult { stdout: output }
  })
}

test "a missing file is reported by name, with exit code 2" with scenarios {
  with_tool(() => {
    expect run_command("missing.txt")
      == CommandResult { exit_code: 2, stderr: "names: \"missing.txt\": no such file or folder\n" }
  })
}
