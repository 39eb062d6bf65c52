// Who is granted a name, and what the loser of a collision gets.
import server/scenarios
import ./tool { expect_output }

test "an owner is refused a second name, and is unknown where the claim hasn't arrived"
    with scenarios {
  input = """
    regions eu us
    claim eu ann Acme
    claim eu ann Zenith
    rename us ann Zenith
    release us ann
    wait 1s
    rename us ann Zenith
    wait 1s
    show
    """
  output = """
    0.001s eu to ann: "Acme" is yours for now
    0.002s eu to ann: refused, since you already have "Acme", which you can rename
    0.003s us to ann: refused, since you have no name here
    0.004s us to ann: refused, since you have no name here
    0.210s eu to ann: "Acme" is final
    1.005s us to ann: "Zenith" is yours for now
    1.210s us to ann: "Zenith" is final

    == Directories at 2.005s ==
    eu
      Zenith  ann  chosen  final
    us
      Zenith  ann  chosen  final


    """
  expect_output(input, output)
}

test "an owner's second claim, made in another region, acts as a rename" with scenarios {
  input = """
    regions eu us
    partition eu | us
    claim eu ann Acme
    claim us ann Zenith
    heal
    wait 1s
    claim eu bob ACME
    wait 1s
    show
    """
  output = """
    0.001s eu to ann: "Acme" is yours for now
    0.002s us to ann: "Zenith" is yours for now
    0.210s us to ann: "Zenith" is final
    1.003s eu to bob: "ACME" is yours for now
    1.210s eu to bob: "ACME" is final

    == Directories at 2.003s ==
    eu
      ACME    bob  chosen  final
      Zenith  ann  chosen  final
    us
      ACME    bob  chosen  final
      Zenith  ann  chosen  final


    """
  expect_output(input, output)
}

test "the loser of a rename keeps the old name against someone who has claimed it since"
    with scenarios {
  input = """
    regions eu us ap
    claim us bob Bobs
    wait 1s
    partition ap
    claim ap ann Acme
    rename us bob ACME
    wait 1s
    partition eu
    claim eu cat bobs
    wait 1s
    heal
    cut eu us
    cut eu ap
    wait 1s
    show
    """
  output = """
    0.001s us to bob: "Bobs" is yours for now
    0.210s us to bob: "Bobs" is final
    1.002s ap to ann: "Acme" is yours for now
    1.003s us to bob: "ACME" is yours for now
    2.004s eu to cat: "bobs" is yours for now
    2.110s us to bob: "ACME" went to ann, so you have "Bobs" for now
    2.210s us to bob: "Bobs" is final
    3.110s eu to cat: "bobs" went to bob, so you have "bobs-2" for now

    == Directories at 4.004s ==
    eu
      Acme    ann  chosen    final
      Bobs    bob  chosen    final
      bobs-2  cat  fallback  provisional, waiting for us, ap
      displaced: bob lost "ACME" to ann
      displaced: cat lost "bobs" to bob
    us
      Acme  ann  chosen  provisional, waiting for eu
      Bobs  bob  chosen  final
      displaced: bob lost "ACME" to ann
    ap
      Acme  ann  chosen  provisional, waiting for eu
      Bobs  bob  chosen  final
      displaced: bob lost "ACME" to ann


    """
  expect_output(input, output)
}

test "a fallback stays reserved while its owner's rename may still lose" with scenarios {
  input = """
    regions eu us
    partition eu | us
    claim eu ann Acme
    claim us bob ACME
    heal
    cut us eu
    wait 1s
    heal
    wait 1s
    partition eu | us
    claim eu cat Zenith
    rename us bob zenith
    claim us dan Acme 2
    heal
    cut us eu
    wait 1s
    show
    """
  output = """
    0.001s eu to ann: "Acme" is yours for now
    0.002s us to bob: "ACME" is yours for now
    0.110s us to bob: "ACME" went to ann, so you have "ACME-2" for now
    1.110s eu to ann: "Acme" is final
    1.210s us to bob: "ACME-2" is final
    2.003s eu to cat: "Zenith" is yours for now
    2.004s us to bob: "zenith" is yours for now
    2.005s us to dan: refused, since that name is still reserved for bob
    2.110s us to bob: "zenith" went to cat, so you have "ACME-2" for now

    == Directories at 3.005s ==
    eu
      Acme    ann  chosen    final
      ACME-2  bob  fallback  final
      Zenith  cat  chosen    provisional, waiting for us
      displaced: bob lost "ACME" to ann
    us
      Acme    ann  chosen    final
      ACME-2  bob  fallback  provisional, waiting for eu
      Zenith  cat  chosen    final
      displaced: bob lost "zenith" to cat


    """
  expect_output(input, output)
}

test "a numbered name's fallback moves past the numbered names that others choose" with scenarios {
  input = """
    regions eu us
    claim eu ann team1
    claim us bob team1
    claim eu cat team12
    claim us dan team13
    wait 150ms
    show
    """
  output = """
    0.001s eu to ann: "team1" is yours for now
    0.002s us to bob: "team1" is yours for now
    0.003s eu to cat: "team12" is yours for now
    0.004s us to dan: "team13" is yours for now
    0.110s us to bob: "team1" went to ann, so you have "team1-4" for now

    == Directories at 0.154s ==
    eu
      team1    ann  chosen    provisional, waiting for us
      team12   cat  chosen    provisional, waiting for us
      team13   dan  chosen    final
      team1-4  bob  fallback  provisional, waiting for us
      displaced: bob lost "team1" to ann
    us
      team1    ann  chosen    final
      team12   cat  chosen    final
      team13   dan  chosen    provisional, waiting for eu
      team1-4  bob  fallback  provisional, waiting for eu
      displaced: bob lost "team1" to ann


    """
  expect_output(input, output)
}
