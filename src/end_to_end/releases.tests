// When an owner is told that they no longer have a name, and in what words.
import server/scenarios
import ./tool { expect_output }

test "an owner is told when a release from another region takes a newer name" with scenarios {
  input = """
    regions eu us
    skew us 1s
    claim eu ann Acme
    wait 999ms
    release us ann
    release eu ann
    claim eu ann Beta
    wait 1s
    """
  output = """
    0.001s eu to ann: "Acme" is yours for now
    0.210s eu to ann: "Acme" is final
    1.001s us to ann: your name is released
    1.002s eu to ann: your name is released
    1.003s eu to ann: "Beta" is yours for now
    1.110s eu to ann: you no longer have "Beta", after your release in another region

    """
  expect_output(input, output)
}

test "an owner isn't told of a release that plainly came after all that they were told"
    with scenarios {
  input = """
    regions eu us
    claim eu ann Acme
    wait 1s
    release us ann
    wait 1s
    """
  output = """
    0.001s eu to ann: "Acme" is yours for now
    0.210s eu to ann: "Acme" is final
    1.002s us to ann: your name is released

    """
  expect_output(input, output)
}

test "an owner is told if their release may have crossed with a retired region's notice"
    with scenarios {
  input = """
    regions eu us ap
    claim ap ann Acme
    wait 200ms
    release us ann
    wait 10ms
    partition ap
    wait 1s
    retire ap
    wait 1s
    """
  output = """
    0.001s ap to ann: "Acme" is yours for now
    0.202s us to ann: your name is released
    0.210s ap to ann: "Acme" is final
    1.212s ap is retired
    1.212s eu to ann: you no longer have "Acme", after your release in another region

    """
  expect_output(input, output)
}

test "a region that takes over doesn't blame another for a release that it took itself"
    with scenarios {
  input = """
    regions eu us
    claim us ann Acme
    wait 1s
    partition us
    release eu ann
    wait 1m
    retire us
    wait 1s
    """
  output = """
    0.001s us to ann: "Acme" is yours for now
    0.210s us to ann: "Acme" is final
    1.002s eu to ann: your name is released
    61.002s us is retired
    61.002s eu to ann: you no longer have "Acme", after your release

    """
  expect_output(input, output)
}

test "a region that takes over says so if the release was made in another region" with scenarios {
  input = """
    regions eu us ap
    claim us ann Acme
    wait 1s
    partition us
    release ap ann
    wait 1m
    retire us
    wait 1s
    """
  output = """
    0.001s us to ann: "Acme" is yours for now
    0.210s us to ann: "Acme" is final
    1.002s ap to ann: your name is released
    61.002s us is retired
    61.002s eu to ann: you no longer have "Acme", after your release in another region

    """
  expect_output(input, output)
}
