// Which spellings make the same name, and how a name is read.
import server/scenarios
import ./tool { expect_output }

test "a name is the same in another width or with ʼ, but not in another script" with scenarios {
  input = """
    regions eu
    claim eu ann Acme
    claim eu bob ＡＣＭＥ
    claim eu cat Аcme
    claim eu dan O’Brien
    claim eu eve OʼBrien
    claim eu fay ｶﾞｲﾄﾞ
    claim eu gus ガイド
    claim eu hal カイト
    """
  output = """
    0.001s eu to ann: "Acme" is yours for now
    0.001s eu to ann: "Acme" is final
    0.002s eu to bob: refused, since ann has that name
    0.003s eu to cat: "Аcme" is yours for now
    0.003s eu to cat: "Аcme" is final
    0.004s eu to dan: "O’Brien" is yours for now
    0.004s eu to dan: "O’Brien" is final
    0.005s eu to eve: refused, since dan has that name
    0.006s eu to fay: "ｶﾞｲﾄﾞ" is yours for now
    0.006s eu to fay: "ｶﾞｲﾄﾞ" is final
    0.007s eu to gus: refused, since fay has that name
    0.008s eu to hal: "カイト" is yours for now
    0.008s eu to hal: "カイト" is final

    """
  expect_output(input, output)
}

test "symbols, the dot on an i and ß make no difference, but a # is part of a name" with scenarios {
  input = """
    regions eu
    claim eu ann C++
    claim eu bob C#
    claim eu bob Işık
    claim eu cat IŞIK
    claim eu cat işik
    claim eu cat Straße
    claim eu dan STRASSE
    claim eu Ann Acme # first
    show
    """
  output = """
    0.001s eu to ann: "C++" is yours for now
    0.001s eu to ann: "C++" is final
    0.002s eu to bob: refused, since ann has that name
    0.003s eu to bob: "Işık" is yours for now
    0.003s eu to bob: "Işık" is final
    0.004s eu to cat: refused, since bob has that name
    0.005s eu to cat: refused, since bob has that name
    0.006s eu to cat: "Straße" is yours for now
    0.006s eu to cat: "Straße" is final
    0.007s eu to dan: refused, since cat has that name
    0.008s eu to Ann: "Acme # first" is yours for now
    0.008s eu to Ann: "Acme # first" is final

    == Directories at 0.008s ==
    eu
      Acme # first  Ann  chosen  final
      C++           ann  chosen  final
      Işık          bob  chosen  final
      Straße        cat  chosen  final


    """
  expect_output(input, output)
}

test "a Greek name is taken in capitals too, but other letters' marks count" with scenarios {
  input = """
    regions eu
    claim eu ann Αθήνα
    claim eu bob ΑΘΗΝΑ
    claim eu bob Αθηνά
    claim eu bob Μάιος
    claim eu cat ΜΑΪΟΣ
    claim eu cat ᾠδή
    claim eu dan ΩΙΔΗ
    claim eu dan café
    claim eu eve CAFE
    claim eu fay мой
    claim eu gus мои
    rename eu ann ΑΘΗΝΑ
    """
  output = """
    0.001s eu to ann: "Αθήνα" is yours for now
    0.001s eu to ann: "Αθήνα" is final
    0.002s eu to bob: refused, since ann has that name
    0.003s eu to bob: refused, since ann has that name
    0.004s eu to bob: "Μάιος" is yours for now
    0.004s eu to bob: "Μάιος" is final
    0.005s eu to cat: refused, since bob has that name
    0.006s eu to cat: "ᾠδή" is yours for now
    0.006s eu to cat: "ᾠδή" is final
    0.007s eu to dan: refused, since cat has that name
    0.008s eu to dan: "café" is yours for now
    0.008s eu to dan: "café" is final
    0.009s eu to eve: "CAFE" is yours for now
    0.009s eu to eve: "CAFE" is final
    0.010s eu to fay: "мой" is yours for now
    0.010s eu to fay: "мой" is final
    0.011s eu to gus: "мои" is yours for now
    0.011s eu to gus: "мои" is final
    0.012s eu to ann: "ΑΘΗΝΑ" is yours for now
    0.012s eu to ann: "ΑΘΗΝΑ" is final

    """
  expect_output(input, output)
}

test "a Greek name and its capitals collide across a partition" with scenarios {
  input = """
    regions eu us
    partition eu | us
    claim eu ann Αθήνα
    claim us bob ΑΘΗΝΑ
    heal
    wait 150ms
    show
    """
  output = """
    0.001s eu to ann: "Αθήνα" is yours for now
    0.002s us to bob: "ΑΘΗΝΑ" is yours for now
    0.110s us to bob: "ΑΘΗΝΑ" went to ann, so you have "ΑΘΗΝΑ-2" for now

    == Directories at 0.152s ==
    eu
      Αθήνα    ann  chosen    provisional, waiting for us
      ΑΘΗΝΑ-2  bob  fallback  provisional, waiting for us
      displaced: bob lost "ΑΘΗΝΑ" to ann
    us
      Αθήνα    ann  chosen    final
      ΑΘΗΝΑ-2  bob  fallback  provisional, waiting for eu
      displaced: bob lost "ΑΘΗΝΑ" to ann


    """
  expect_output(input, output)
}

test "a name is read, and printed, without its direction marks" with scenarios {
  input = """
    regions eu
    claim eu ann \u{200f}שלום\u{200f}
    claim eu bob שלום
    claim eu bob Ac\u{200e}me \u{200e}
    claim eu cat ACME
    rename eu ann \u{61c}محمد
    """
  output = """
    0.001s eu to ann: "שלום" is yours for now
    0.001s eu to ann: "שלום" is final
    0.002s eu to bob: refused, since ann has that name
    0.003s eu to bob: "Acme" is yours for now
    0.003s eu to bob: "Acme" is final
    0.004s eu to cat: refused, since bob has that name
    0.005s eu to ann: "محمد" is yours for now
    0.005s eu to ann: "محمد" is final

    """
  expect_output(input, output)
}
