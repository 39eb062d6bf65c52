// Who was first, when clocks are wrong or stamps are equal.
import server/scenarios { run_command }
import ./tool { expect_output, with_tool }

test "of two claims with the same stamp, the one in the first region wins" with scenarios {
  input = """
    regions eu us
    skew eu -1ms
    claim us ann Acme
    claim eu bob ACME
    wait 150ms
    show
    """
  output = """
    0.001s us to ann: "Acme" is yours for now
    0.002s eu to bob: "ACME" is yours for now
    0.110s us to ann: "Acme" went to bob, so you have "Acme-2" for now

    == Directories at 0.152s ==
    eu
      ACME    bob  chosen    provisional, waiting for us
      Acme-2  ann  fallback  provisional, waiting for us
      displaced: ann lost "Acme" to bob
    us
      ACME    bob  chosen    final
      Acme-2  ann  fallback  provisional, waiting for eu
      displaced: ann lost "Acme" to bob


    """
  expect_output(input, output)
}

test "a partition replaces earlier cuts, and a skewed clock decides who was first" with scenarios {
  input = """
    regions eu us ap
    partition eu
    skew eu 1m
    claim eu ann acme
    claim us bob acme
    partition ap
    wait 1s
    """
  with_tool(() => {
    expect run_command("", input: input).stdout.contains(`eu to ann: "acme" went to bob`)
  })
}

test "a third region's fast clock doesn't cost the first claimant the name" with scenarios {
  input = """
    regions eu us ap
    skew eu 5s
    wait 1s
    partition eu | us | ap
    claim ap ann Acme
    wait 3s
    claim us bob ACME
    heal
    wait 150ms
    """
  output = """
    1.001s ap to ann: "Acme" is yours for now
    4.002s us to bob: "ACME" is yours for now
    4.110s us to bob: "ACME" went to ann, so you have "ACME-2" for now

    """
  expect_output(input, output)
}

test "the first claimant wins in a busier region, after a fast clock is put right" with scenarios {
  input = """
    regions eu us ap
    skew eu 1h
    claim eu zed Zenith
    wait 1s
    skew eu 0s
    partition eu | us | ap
    wait 2s
    claim us cat Contoso
    claim us dan Fabrikam
    claim us ann Acme
    wait 10m
    claim ap bob a.c.m.e
    partition eu
    wait 1s
    show
    """
  output = """
    0.001s eu to zed: "Zenith" is yours for now
    0.210s eu to zed: "Zenith" is final
    3.002s us to cat: "Contoso" is yours for now
    3.003s us to dan: "Fabrikam" is yours for now
    3.004s us to ann: "Acme" is yours for now
    603.005s ap to bob: "a.c.m.e" is yours for now
    603.110s ap to bob: "a.c.m.e" went to ann, so you have "a.c.m.e-2" for now

    == Directories at 604.005s ==
    eu
      Zenith  zed  chosen  final
    us
      Acme       ann  chosen    provisional, waiting for eu
      a.c.m.e-2  bob  fallback  provisional, waiting for eu
      Contoso    cat  chosen    provisional, waiting for eu
      Fabrikam   dan  chosen    provisional, waiting for eu
      Zenith     zed  chosen    final
      displaced: bob lost "a.c.m.e" to ann
    ap
      Acme       ann  chosen    provisional, waiting for eu
      a.c.m.e-2  bob  fallback  provisional, waiting for eu
      Contoso    cat  chosen    provisional, waiting for eu
      Fabrikam   dan  chosen    provisional, waiting for eu
      Zenith     zed  chosen    final
      displaced: bob lost "a.c.m.e" to ann


    """
  expect_output(input, output)
}

test "a third region's fast clock doesn't decide between two renames" with scenarios {
  input = """
    regions eu us ap
    claim ap ann Northwind
    wait 1s
    claim us bob Contoso
    wait 1s
    skew eu 30s
    claim eu zed Zenith
    wait 1s
    partition eu | us | ap
    wait 2s
    rename ap ann Blue Sky
    wait 5s
    rename us bob blue-sky
    partition eu
    wait 1s
    """
  output = """
    0.001s ap to ann: "Northwind" is yours for now
    0.210s ap to ann: "Northwind" is final
    1.002s us to bob: "Contoso" is yours for now
    1.210s us to bob: "Contoso" is final
    2.003s eu to zed: "Zenith" is yours for now
    2.210s eu to zed: "Zenith" is final
    5.004s ap to ann: "Blue Sky" is yours for now
    10.005s us to bob: "blue-sky" is yours for now
    10.110s us to bob: "blue-sky" went to ann, so you have "Contoso" for now

    """
  expect_output(input, output)
}

test "a region whose fast clock was put right doesn't win with a later claim" with scenarios {
  input = """
    regions eu us
    skew eu 1h
    claim eu zed Zenith
    wait 1s
    skew eu 0s
    wait 1s
    partition eu | us
    claim us ann Acme
    wait 1m
    claim eu bob ACME
    heal
    cut eu us
    wait 1s
    """
  output = """
    0.001s eu to zed: "Zenith" is yours for now
    0.210s eu to zed: "Zenith" is final
    2.002s us to ann: "Acme" is yours for now
    62.003s eu to bob: "ACME" is yours for now
    62.110s eu to bob: "ACME" went to ann, so you have "ACME-2" for now

    """
  expect_output(input, output)
}

test "a name from a fast region can be released, claimed again and made final" with scenarios {
  input = """
    regions eu us ap
    skew eu 1h
    claim eu ann Acme
    wait 1s
    release eu ann
    wait 1s
    claim us bob ACME
    wait 1s
    show
    """
  output = """
    0.001s eu to ann: "Acme" is yours for now
    0.210s eu to ann: "Acme" is final
    1.002s eu to ann: your name is released
    2.003s us to bob: "ACME" is yours for now
    2.210s us to bob: "ACME" is final

    == Directories at 3.003s ==
    eu
      ACME  bob  chosen  final
    us
      ACME  bob  chosen  final
    ap
      ACME  bob  chosen  final


    """
  expect_output(input, output)
}
