// When a name becomes final.
import server/scenarios
import ./tool { expect_output }

test "a new fallback is final as soon as the name that it lost to" with scenarios {
  input = """
    regions eu us
    claim eu ann Acme
    claim us bob ACME
    wait 1s
    """
  output = """
    0.001s eu to ann: "Acme" is yours for now
    0.002s us to bob: "ACME" is yours for now
    0.110s us to bob: "ACME" went to ann, so you have "ACME-2" for now
    0.210s us to bob: "ACME-2" is final
    0.210s eu to ann: "Acme" is final

    """
  expect_output(input, output)
}

test "a request that's taken by a region that can only listen stays provisional" with scenarios {
  input = """
    regions eu us ap
    cut eu us
    cut eu ap
    claim eu ann Acme
    claim us bob Contoso
    wait 1s
    show
    """
  output = """
    0.001s eu to ann: "Acme" is yours for now
    0.002s us to bob: "Contoso" is yours for now

    == Directories at 1.002s ==
    eu
      Acme     ann  chosen  provisional, waiting for us, ap
      Contoso  bob  chosen  final
    us
      Contoso  bob  chosen  provisional, waiting for eu
    ap
      Contoso  bob  chosen  provisional, waiting for eu


    """
  expect_output(input, output)
}

test "on a ring, a name is final in each region as soon as the word can have arrived"
    with scenarios {
  input = """
    regions eu us ap
    cut us eu
    cut ap us
    cut eu ap
    claim eu ann Acme
    wait 350ms
    show
    wait 200ms
    show
    """
  output = """
    0.001s eu to ann: "Acme" is yours for now
    0.310s eu to ann: "Acme" is final

    == Directories at 0.351s ==
    eu
      Acme  ann  chosen  final
    us
      Acme  ann  chosen  provisional, waiting for ap
    ap
      Acme  ann  chosen  final


    == Directories at 0.551s ==
    eu
      Acme  ann  chosen  final
    us
      Acme  ann  chosen  final
    ap
      Acme  ann  chosen  final


    """
  expect_output(input, output)
}

test "a name isn't final while its owner's earlier release may be on its way" with scenarios {
  input = """
    regions eu us ap
    claim eu ann Acme
    wait 1s
    partition eu
    skew us 1h
    wait 1s
    partition eu | us | ap
    release us ann
    wait 10s
    rename eu ann Beta
    partition us
    wait 10s
    show
    heal
    wait 1s
    """
  output = """
    0.001s eu to ann: "Acme" is yours for now
    0.210s eu to ann: "Acme" is final
    2.002s us to ann: your name is released
    12.003s eu to ann: "Beta" is yours for now

    == Directories at 22.003s ==
    eu
      Beta  ann  chosen  provisional, waiting for us
    us
      (no names)
    ap
      Beta  ann  chosen  provisional, waiting for us

    22.110s eu to ann: you no longer have "Beta", after your release in another region

    """
  expect_output(input, output)
}

test "an owner isn't told of an earlier rename after their latest is final" with scenarios {
  input = """
    regions eu us ap
    claim eu ann Acme
    wait 1s
    partition eu
    rename eu ann Beta
    wait 1s
    partition eu | us | ap
    rename us ann Gamma
    heal
    cut us eu
    cut us ap
    cut ap eu
    wait 1s
    heal
    cut us eu
    cut us ap
    wait 1s
    heal
    wait 1s
    """
  output = """
    0.001s eu to ann: "Acme" is yours for now
    0.210s eu to ann: "Acme" is final
    1.002s eu to ann: "Beta" is yours for now
    2.003s us to ann: "Gamma" is yours for now
    4.210s us to ann: "Gamma" is final

    """
  expect_output(input, output)
}
