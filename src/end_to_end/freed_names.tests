// Telling displaced owners that the name they lost is free again.
import server/scenarios
import ./tool { expect_output }

test "an owner hears that a name is free as they hear that they lost it, and can have it"
    with scenarios {
  input = """
    regions eu us
    partition eu | us
    claim eu ann Acme
    claim us bob a.c.m.e
    release eu ann
    heal
    wait 1s
    rename us bob a.c.m.e
    wait 1s
    show
    """
  output = """
    0.001s eu to ann: "Acme" is yours for now
    0.002s us to bob: "a.c.m.e" is yours for now
    0.003s eu to ann: your name is released
    0.110s us to bob: "a.c.m.e" went to ann, so you have "a.c.m.e-2" for now
    0.110s us to bob: "a.c.m.e" is free again, so you may ask for it
    0.210s us to bob: "a.c.m.e-2" is final
    1.004s us to bob: "a.c.m.e" is yours for now
    1.210s us to bob: "a.c.m.e" is final

    == Directories at 2.004s ==
    eu
      a.c.m.e  bob  chosen  final
    us
      a.c.m.e  bob  chosen  final


    """
  expect_output(input, output)
}

test "a name comes free when it's renamed away, but not when it's respelled" with scenarios {
  input = """
    regions eu us ap
    partition ap
    claim eu ann Acme
    claim us bob acme
    wait 1s
    rename eu ann A-C-M-E
    wait 1s
    rename eu ann Zenith
    wait 1s
    show
    """
  output = """
    0.001s eu to ann: "Acme" is yours for now
    0.002s us to bob: "acme" is yours for now
    0.110s us to bob: "acme" went to ann, so you have "acme-2" for now
    1.003s eu to ann: "A-C-M-E" is yours for now
    2.004s eu to ann: "Zenith" is yours for now
    2.110s us to bob: "acme" is free again, so you may ask for it

    == Directories at 3.004s ==
    eu
      acme-2  bob  fallback  provisional, waiting for ap
      Zenith  ann  chosen    provisional, waiting for ap
      displaced: bob lost "acme" to ann
    us
      acme-2  bob  fallback  provisional, waiting for ap
      Zenith  ann  chosen    provisional, waiting for ap
      displaced: bob lost "acme" to ann
    ap
      (no names)


    """
  expect_output(input, output)
}

test "each loser of a name hears from their own region, and nothing is held for them"
    with scenarios {
  input = """
    regions eu us ap sa
    partition eu | us | ap | sa
    claim eu ann Acme
    claim us bob ACME
    claim ap cat acme
    partition eu us | ap | sa
    wait 1s
    partition sa
    wait 1s
    partition eu us | ap | sa
    release eu ann
    wait 1s
    partition sa
    wait 1s
    rename ap cat acme
    wait 1s
    rename us bob ACME
    show
    """
  output = """
    0.001s eu to ann: "Acme" is yours for now
    0.002s us to bob: "ACME" is yours for now
    0.003s ap to cat: "acme" is yours for now
    0.110s us to bob: "ACME" went to ann, so you have "ACME-2" for now
    1.110s ap to cat: "acme" went to ann, so you have "acme-3" for now
    2.004s eu to ann: your name is released
    2.110s us to bob: "ACME" is free again, so you may ask for it
    3.110s ap to cat: "acme" is free again, so you may ask for it
    4.005s ap to cat: "acme" is yours for now
    5.006s us to bob: refused, since cat has that name

    == Directories at 5.006s ==
    eu
      acme    cat  chosen    provisional, waiting for sa
      ACME-2  bob  fallback  provisional, waiting for sa
      displaced: bob lost "ACME" to ann
    us
      acme    cat  chosen    provisional, waiting for sa
      ACME-2  bob  fallback  provisional, waiting for sa
      displaced: bob lost "ACME" to ann
    ap
      acme    cat  chosen    provisional, waiting for sa
      ACME-2  bob  fallback  provisional, waiting for sa
      displaced: bob lost "ACME" to ann
    sa
      (no names)


    """
  expect_output(input, output)
}

test "a rename's loser is told of a free name, but not an owner who moved on or was refused"
    with scenarios {
  input = """
    regions eu us ap
    partition ap
    claim us bob Bobs
    claim eu ann Acme
    rename us bob ACME
    wait 1s
    claim eu cat Zenith
    claim us dan zenith
    wait 1s
    rename us dan Dans
    claim us eve acme
    release eu cat
    release eu ann
    wait 1s
    show
    """
  output = """
    0.001s us to bob: "Bobs" is yours for now
    0.002s eu to ann: "Acme" is yours for now
    0.003s us to bob: "ACME" is yours for now
    0.110s us to bob: "ACME" went to ann, so you have "Bobs" for now
    1.004s eu to cat: "Zenith" is yours for now
    1.005s us to dan: "zenith" is yours for now
    1.110s us to dan: "zenith" went to cat, so you have "zenith-2" for now
    2.006s us to dan: "Dans" is yours for now
    2.007s us to eve: refused, since ann has that name
    2.008s eu to cat: your name is released
    2.009s eu to ann: your name is released
    2.110s us to bob: "ACME" is free again, so you may ask for it

    == Directories at 3.009s ==
    eu
      Bobs  bob  chosen  provisional, waiting for ap
      Dans  dan  chosen  provisional, waiting for ap
      displaced: bob lost "ACME" to ann
    us
      Bobs  bob  chosen  provisional, waiting for ap
      Dans  dan  chosen  provisional, waiting for ap
      displaced: bob lost "ACME" to ann
    ap
      (no names)


    """
  expect_output(input, output)
}

test "a final name is called final again after the news that the lost one is free" with scenarios {
  input = """
    regions eu us
    claim eu ann Acme
    claim us bob ACME
    wait 1s
    release eu ann
    wait 1s
    """
  output = """
    0.001s eu to ann: "Acme" is yours for now
    0.002s us to bob: "ACME" is yours for now
    0.110s us to bob: "ACME" went to ann, so you have "ACME-2" for now
    0.210s us to bob: "ACME-2" is final
    0.210s eu to ann: "Acme" is final
    1.003s eu to ann: your name is released
    1.110s us to bob: "ACME" is free again, so you may ask for it
    1.110s us to bob: "ACME-2" is final

    """
  expect_output(input, output)
}

test "the news that a name is free follows the answer to a release, and is no promise"
    with scenarios {
  input = """
    regions eu us ap
    partition ap
    claim eu ann Acme
    claim us bob ACME
    wait 1s
    release us ann
    wait 1s
    claim eu cat acme
    rename us bob ACME
    wait 1s
    show
    """
  output = """
    0.001s eu to ann: "Acme" is yours for now
    0.002s us to bob: "ACME" is yours for now
    0.110s us to bob: "ACME" went to ann, so you have "ACME-2" for now
    1.003s us to ann: your name is released
    1.003s us to bob: "ACME" is free again, so you may ask for it
    1.110s eu to ann: you no longer have "Acme", after your release in another region
    2.004s eu to cat: "acme" is yours for now
    2.005s us to bob: "ACME" is yours for now
    2.110s us to bob: "ACME" went to cat, so you have "ACME-2" for now

    == Directories at 3.005s ==
    eu
      acme    cat  chosen    provisional, waiting for ap
      ACME-2  bob  fallback  provisional, waiting for ap
      displaced: bob lost "ACME" to cat
    us
      acme    cat  chosen    provisional, waiting for ap
      ACME-2  bob  fallback  provisional, waiting for ap
      displaced: bob lost "ACME" to cat
    ap
      (no names)


    """
  expect_output(input, output)
}

test "a name is called free again once it's been taken and freed, but not within one message"
    with scenarios {
  input = """
    regions eu us ap
    partition ap
    claim eu ann Acme
    claim us bob ACME
    wait 1s
    release eu ann
    claim eu cat acme
    wait 1s
    release eu cat
    wait 1s
    claim us dan Acme
    release us dan
    wait 1s
    """
  output = """
    0.001s eu to ann: "Acme" is yours for now
    0.002s us to bob: "ACME" is yours for now
    0.110s us to bob: "ACME" went to ann, so you have "ACME-2" for now
    1.003s eu to ann: your name is released
    1.004s eu to cat: "acme" is yours for now
    2.005s eu to cat: your name is released
    2.110s us to bob: "ACME" is free again, so you may ask for it
    3.006s us to dan: "Acme" is yours for now
    3.007s us to dan: your name is released
    3.007s us to bob: "ACME" is free again, so you may ask for it

    """
  expect_output(input, output)
}

test "whoever takes over an owner tells them when the name comes free" with scenarios {
  input = """
    regions eu us ap
    partition ap
    claim eu ann Acme
    claim us bob ACME
    wait 1s
    retire us
    wait 1s
    release eu ann
    wait 1s
    show
    """
  output = """
    0.001s eu to ann: "Acme" is yours for now
    0.002s us to bob: "ACME" is yours for now
    0.110s us to bob: "ACME" went to ann, so you have "ACME-2" for now
    1.002s us is retired
    1.002s eu to bob: "ACME" went to ann, so you have "ACME-2" for now
    2.003s eu to ann: your name is released
    2.003s eu to bob: "ACME" is free again, so you may ask for it

    == Directories at 3.003s ==
    eu
      ACME-2  bob  fallback  provisional, waiting for ap
      displaced: bob lost "ACME" to ann
    us
      (retired)
    ap
      (no names)


    """
  expect_output(input, output)
}

test "all of a name's losers are told after the answer to a rename that frees it" with scenarios {
  input = """
    regions eu us ap
    claim eu ann Acme
    claim us bob ACME
    claim ap cat acme
    wait 110ms
    retire us
    wait 1s
    retire ap
    rename eu ann Zenith
    """
  output = """
    0.001s eu to ann: "Acme" is yours for now
    0.002s us to bob: "ACME" is yours for now
    0.003s ap to cat: "acme" is yours for now
    0.110s us to bob: "ACME" went to ann, so you have "ACME-2" for now
    0.110s ap to cat: "acme" went to ann, so you have "acme-2" for now
    0.110s ap to cat: you have "acme-3" for now, in place of "acme-2"
    0.113s us is retired
    0.113s eu to bob: "ACME" went to ann, so you have "ACME-2" for now
    0.210s ap to cat: "acme-3" is final
    0.210s eu to ann: "Acme" is final
    0.210s eu to bob: "ACME-2" is final
    1.113s ap is retired
    1.113s eu to cat: "acme" went to ann, so you have "acme-3" for now
    1.113s eu to cat: "acme-3" is final
    1.114s eu to ann: "Zenith" is yours for now
    1.114s eu to ann: "Zenith" is final
    1.114s eu to bob: "ACME" is free again, so you may ask for it
    1.114s eu to bob: "ACME-2" is final
    1.114s eu to cat: "acme" is free again, so you may ask for it
    1.114s eu to cat: "acme-3" is final

    """
  expect_output(input, output)
}
