// Retiring a region.
import server/scenarios
import ./tool { expect_output }

test "names become final once a region that was cut off is retired" with scenarios {
  input = """
    regions eu us ap
    partition ap
    claim eu ann Acme
    claim us bob a.c.m.e
    claim ap cat Contoso
    wait 1m
    retire ap
    wait 1s
    heal
    claim ap cat Contoso
    claim us dan CONTOSO
    wait 1s
    show
    """
  output = """
    0.001s eu to ann: "Acme" is yours for now
    0.002s us to bob: "a.c.m.e" is yours for now
    0.003s ap to cat: "Contoso" is yours for now
    0.110s us to bob: "a.c.m.e" went to ann, so you have "a.c.m.e-2" for now
    60.003s ap is retired
    60.003s lost with ap: cat asked for "Contoso"
    60.110s eu to ann: "Acme" is final
    60.210s us to bob: "a.c.m.e-2" is final
    61.004s ap to cat: refused, since ap is retired
    61.005s us to dan: "CONTOSO" is yours for now
    61.210s us to dan: "CONTOSO" is final

    == Directories at 62.005s ==
    eu
      Acme       ann  chosen    final
      a.c.m.e-2  bob  fallback  final
      CONTOSO    dan  chosen    final
      displaced: bob lost "a.c.m.e" to ann
    us
      Acme       ann  chosen    final
      a.c.m.e-2  bob  fallback  final
      CONTOSO    dan  chosen    final
      displaced: bob lost "a.c.m.e" to ann
    ap
      (retired)


    """
  expect_output(input, output)
}

test "the last region can't be retired, and its names are final at once" with scenarios {
  input = """
    regions eu us
    cut eu us
    claim us ann Acme
    claim eu bob ACME
    release us ann
    wait 1s
    retire us
    retire us
    retire eu
    claim eu cat Contoso
    show
    """
  output = """
    0.001s us to ann: "Acme" is yours for now
    0.002s eu to bob: "ACME" is yours for now
    0.003s us to ann: your name is released
    0.110s eu to bob: "ACME" went to ann, so you have "ACME-2" for now
    0.110s eu to bob: "ACME" is free again, so you may ask for it
    1.003s us is retired
    1.003s eu to bob: "ACME-2" is final
    1.003s can't retire us, since it's already retired
    1.003s can't retire eu, since it's the last region
    1.004s eu to cat: "Contoso" is yours for now
    1.004s eu to cat: "Contoso" is final

    == Directories at 1.004s ==
    eu
      ACME-2   bob  fallback  final
      Contoso  cat  chosen    final
      displaced: bob lost "ACME" to ann
    us
      (retired)


    """
  expect_output(input, output)
}

test "a retired region's messages are dropped on their way, and it may still be named"
    with scenarios {
  input = """
    regions eu us
    claim us ann Acme
    wait 104ms
    retire us
    partition us
    cut eu us
    skew us 1h
    heal
    wait 1s
    release us ann
    claim eu bob ACME
    """
  output = """
    0.001s us to ann: "Acme" is yours for now
    0.105s us is retired
    0.105s lost with us: ann asked for "Acme"
    1.106s us to ann: refused, since us is retired
    1.107s eu to bob: "ACME" is yours for now
    1.107s eu to bob: "ACME" is final

    """
  expect_output(input, output)
}

test "a retired region's claim counts if one remaining region had heard of it" with scenarios {
  input = """
    regions eu us ap
    partition us
    claim ap ann Acme
    claim us bob ACME
    wait 1s
    retire ap
    wait 1s
    show
    heal
    cut us eu
    wait 1s
    heal
    wait 1s
    """
  output = """
    0.001s ap to ann: "Acme" is yours for now
    0.002s us to bob: "ACME" is yours for now
    1.002s ap is retired

    == Directories at 2.002s ==
    eu
      Acme  ann  chosen  provisional, waiting for us
    us
      ACME  bob  chosen  provisional, waiting for eu
    ap
      (retired)

    2.110s us to bob: "ACME" went to ann, so you have "ACME-2" for now
    3.110s eu to ann: "Acme" is final
    3.210s us to bob: "ACME-2" is final

    """
  expect_output(input, output)
}

test "lost requests are listed, and then the first remaining region takes over" with scenarios {
  input = """
    regions ap eu us
    claim ap ann Acme
    wait 1s
    claim us bob Contoso
    wait 1s
    rename ap ann Blue Sky
    release ap bob
    wait 100ms
    retire ap
    wait 1s
    show
    """
  output = """
    0.001s ap to ann: "Acme" is yours for now
    0.210s ap to ann: "Acme" is final
    1.002s us to bob: "Contoso" is yours for now
    1.210s us to bob: "Contoso" is final
    2.003s ap to ann: "Blue Sky" is yours for now
    2.004s ap to bob: your name is released
    2.104s ap is retired
    2.104s lost with ap: ann asked for "Blue Sky"
    2.104s lost with ap: bob released their name
    2.104s eu to ann: "Acme" is final

    == Directories at 3.104s ==
    ap
      (retired)
    eu
      Acme     ann  chosen  final
      Contoso  bob  chosen  final
    us
      Acme     ann  chosen  final
      Contoso  bob  chosen  final


    """
  expect_output(input, output)
}

test "a retired region's claim moves a fallback, which then needs no promise from it"
    with scenarios {
  input = """
    regions eu us ap
    cut us ap
    claim eu ann Acme
    claim us bob ACME
    wait 150ms
    cut eu ap
    wait 1s
    claim ap cat Acme 2
    wait 1s
    retire ap
    wait 1s
    show
    """
  output = """
    0.001s eu to ann: "Acme" is yours for now
    0.002s us to bob: "ACME" is yours for now
    0.110s us to bob: "ACME" went to ann, so you have "ACME-2" for now
    0.210s eu to ann: "Acme" is final
    1.153s ap to cat: "Acme 2" is yours for now
    1.210s us to bob: you have "ACME-3" for now, in place of "ACME-2"
    2.153s ap is retired
    2.153s eu to cat: "Acme 2" is final
    2.210s us to bob: "ACME-3" is final

    == Directories at 3.153s ==
    eu
      Acme    ann  chosen    final
      Acme 2  cat  chosen    final
      ACME-3  bob  fallback  final
      displaced: bob lost "ACME" to ann
    us
      Acme    ann  chosen    final
      Acme 2  cat  chosen    final
      ACME-3  bob  fallback  final
      displaced: bob lost "ACME" to ann
    ap
      (retired)


    """
  expect_output(input, output)
}

test "regions are retired one at a time, and their owners are handed on" with scenarios {
  input = """
    regions eu us ap sa
    claim sa ann Acme
    wait 1s
    partition eu
    retire sa
    wait 1s
    retire eu
    heal
    wait 1s
    retire eu
    rename ap ann Blue Sky
    wait 1s
    show
    """
  output = """
    0.001s sa to ann: "Acme" is yours for now
    0.210s sa to ann: "Acme" is final
    1.001s sa is retired
    1.001s eu to ann: "Acme" is final
    2.001s can't retire eu, since sa's retirement isn't finished
    3.001s eu is retired
    3.001s us to ann: "Acme" is final
    3.002s ap to ann: "Blue Sky" is yours for now
    3.210s ap to ann: "Blue Sky" is final

    == Directories at 4.002s ==
    eu
      (retired)
    us
      Blue Sky  ann  chosen  final
    ap
      Blue Sky  ann  chosen  final
    sa
      (retired)


    """
  expect_output(input, output)
}
