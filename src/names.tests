import random

test "case, punctuation and spacing don't make a different name" {
  spelling = each("Acme Corp", "ACME-CORP", "a.c.m.e_corp!", "«Acme»—Corp", "Acme\u{a0}Corp+")
  expect normalize(spelling) == "acmecorp"
}

test "invisible characters, and the way that an accent was typed, don't make a different name" {
  expect normalize("ac\u{200b}me\u{fe0f}") == "acme"
  expect normalize("CAFE\u{301}") == normalize("café")
  expect normalize("Straße") == normalize("STRASSE")
}

test "a mark that's on a symbol or on punctuation goes with it" {
  expect normalize(each("a≠b", "a=\u{338}b", "a#\u{fe0f}\u{20e3}b", "a-\u{301}b")) == "ab"
  expect parse(each("#\u{fe0f}\u{20e3}", "\u{301}")) is none
}

test "a Turkish name is the same in capitals" {
  expect normalize("Işık") == normalize("IŞIK")
  expect normalize("ipek") == normalize("İPEK")
}

fn ignores_case_and_form(text: Str) -> Bool {
  key = normalize(text)
  [unicode.upper(text), unicode.lower(text), unicode.nfc(text), unicode.nfd(text)].all(
    other => normalize(other) == key
  )
}

test "no character makes a different name in another case, or when it's typed another way" {
  set_time_limit(120s)
  var faulty = List<Char>()
  for code in 0..0x20000 {  // Past these, nothing has a case or a mark.
    c = Char.of(u32(code)) else continue
    if not ignores_case_and_form("a{c}b") { faulty.push(c) }
  }

  expect faulty == []
}

const iota_subscript = '\u{345}'

fn chars_where(is_wanted: fn(Char) -> Bool) -> List<Char> {
  List.filled_by(0x20000, code => Char.of(u32(code))).filter_map(c => c).filter(is_wanted)
}

// These are the marks that can be seen. An iota subscript is left out, since it counts as a letter.
fn visible_marks() -> List<Char> {
  chars_where(c => {
    unicode.category(c) is :nonspacing_mark | :spacing_mark | :enclosing_mark
      and not unicode.is_default_ignorable(c)
      and c != iota_subscript
  })
}

test "every Greek letter is the same as its bare capital, with an iota for any subscript" {
  faulty = chars_where(c => unicode.is_letter(c) and unicode.script(c) is :greek).filter(c => {
    parts = unicode.nfd("{c}").char_list()
    iota = if parts.has(iota_subscript) { "Ι" } else { "" }
    normalize("{c}") != normalize("{unicode.upper_char(parts[0])}{iota}")
  })

  expect faulty == []
}

test "no mark counts on a Greek letter, and every mark counts on another letter beside it" {
  greek = each("α", "Ω", "ΐ", "ς", "ᾳ", "µ", "ϝ", "ε\u{200d}")
  other = each("a", "и", "ש", "ⲁ")
  faulty = visible_marks().filter(mark => {
    bare = normalize("{greek}{other}{greek}")
    normalize("{greek}{mark}{other}{greek}{mark}{mark}") != bare
      or normalize("{greek}{other}{mark}{greek}") == bare
  })

  expect faulty == []
}

// Letters with odd capitals, marks, symbols that take marks, and invisible characters.
const awkward = "aeiIıİßςΣᾳǰé\u{301}\u{307}\u{328}\u{338}\u{345}\u{20e3}=≠#- \u{200d}\u{fe0f}"

test "no mix of awkward characters differs by case or form, or by marked punctuation" (seed: Int) {
  var rng = random.new(seed), text = ""
  chars = awkward.char_list()
  for _ in 0..8 {
    text.push_char(chars[rng.below(chars.size)])

    // `upper` needs NFD, or it moves an accent that follows ᾳ from the alpha to the iota.
    decomposed = unicode.nfd(text)
    expect normalize(text) == normalize(decomposed) and ignores_case_and_form(decomposed)
    expect normalize("{text}-\u{301}x") == normalize("{text}x")
  }
}

// Every character that Unicode lists as <wide> or <narrow>. Each run has the code of its first one,
// and then their ordinary forms.
const ordinary_forms: List<(u32, Text)> = [
  (0x3000, " "),
  (0xff01, "!\"#$%&'()*+,-./0123456789:;<=>?@"),
  (0xff21, "ABCDEFGHIJKLMNOPQRSTUVWXYZ[\\]^_`"),
  (0xff41, "abcdefghijklmnopqrstuvwxyz\{|}~⦅⦆"),
  (0xff61, "。「」、・ヲァィゥェォャュョッーアイウエオカキクケコサシスセソタ"),
  (0xff81, "チツテトナニヌネノハヒフヘホマミムメモヤユヨラリルレロワン\u{3099}\u{309a}"),
  (0xffa0, "\u{3164}ㄱㄲㄳㄴㄵㄶㄷㄸㄹㄺㄻㄼㄽㄾㄿㅀㅁㅂㅃㅄㅅㅆㅇㅈㅉㅊㅋㅌㅍㅎ"),
  (0xffc2, "ㅏㅐㅑㅒㅓㅔ"),
  (0xffca, "ㅕㅖㅗㅘㅙㅚ"),
  (0xffd2, "ㅛㅜㅝㅞㅟㅠ"),
  (0xffda, "ㅡㅢㅣ"),
  (0xffe0, "¢£¬¯¦¥₩"),
  (0xffe8, "│←↑→↓■○"),
]

test "every full-width or half-width character is its ordinary form, wherever it stands" {
  var faulty = List<Char>()
  for (first, forms) in ordinary_forms {
    for offset, ordinary in forms.char_list() {
      c = Char.of(first + u32(offset)) else panic("it's a character")

      // Some of these would take a mark, be a mark on it or join it in a syllable.
      for (before, after) in [("", ""), ("a", "\u{301}b"), ("ハ", "\u{3099}"), ("ᄀ", "ᅡ")] {
        if normalize("{before}{c}{after}") != normalize("{before}{ordinary}{after}") {
          faulty.push_unique(c)
        }
      }
    }
  }

  expect faulty == []
}

test "ʼ is an apostrophe, wherever it stands" (before: Text, after: Text) {
  expect normalize("{before}\u{2bc}{after}") == normalize("{before}'{after}")
}

test "look-alikes that differ in more than width make a different name" {
  (a, b) =
    each(("Аcme", "Acme"), ("x²", "x2"), ("①", "1"), ("𝐀", "A"), ("a\u{2bb}", "a"), ("ﾡￂ", "가"))
  expect normalize(a) != normalize(b)
}

test "letters, accents and digits make a different name" {
  expect normalize("café") != normalize("cafe")
  expect normalize("acme 2") != normalize("acme")
  expect normalize("í") != normalize("i") and normalize("ż") != normalize("z")
  expect normalize("ᾳ") != normalize("α")
  expect normalize("कि") != normalize("क")
  expect normalize("東京") != normalize("京都")
}

test "a name keeps its spelling" { expect parse("Acme, Inc.")?.text == "Acme, Inc." }

test "a name needs more than punctuation, and has no control characters" {
  expect parse(each("", " ", "-.!", "\u{200b}", "a\u{1b}[2J", "a\u{202e}b")) is none
}

test "a fallback can be the same as another name" {
  acme = parse("Acme") else panic("it's a name")
  expect acme.numbered(2).text == "Acme-2"
  expect acme.numbered(2).key == normalize("acme2")
}

test "a fallback's key is its name's key and then its number" (text: Text, number: u16) {
  name = parse(text) else return
  expect name.numbered(number).key == "{name.key}{number}"
}

// The search for a free fallback ends because of this.
test "each number gives a different fallback" (text: Text, a: u16, b: u16) {
  name = parse(text) else return
  expect (name.numbered(a).key == name.numbered(b).key) == (a == b)
}
