import codec
import unicode
import ./characters { chars_that_are }

test "a course is the same however it's typed" {
  code =
    each("eth101", " ETH 101 ", "Eth.101", "ETH\u{2013}101", "ETH\u{a0}1\u{200b}01", "ＥＴＨ１０１")
  provider = each("ACME INC", "acme, inc.")
  expect key(provider, code) == key("Acme Inc", "ETH-101")
}

expect key("École", "1") == key("E\u{301}COLE", "1")
expect key("Acme", "1.11") == key("Acme", "1 - 11")

expect key("Acme", "1.11") != key("Acme", "11.1")
expect key("Acme", "C++ 1") != key("Acme", "C# 1")
expect key("Acme", "ETH-101") != key("Apex", "ETH-101")
expect key("Acme A", "B1") != key("Acme", "A B1")
expect key("Acme", "A&P 1") != key("Acme", "AP 1")
expect key("Acme", "倫理 1") != key("Acme", "法律 1")
expect key("Acme", "か") != key("Acme", "が")
expect key("Acme", "कि") != key("Acme", "का")

test "characters that look alike make one course" {
  (one, other) = each(
    ("St. Mary's", "St. Mary\u{2019}s"),
    ("St. Mary's", "St. Mary\u{2bc}s"),
    ("St. Mary's", "St. Mary\u{b4}s"),
    ("St. Mary's", "St Marys"),
    ("ETH-101", "ETH\u{2212}101"),
    ("ETH-101", "ETH\u{30fc}101"),
    ("ETH-101", "ETH\u{2800}101"),
    ("ETH-101", "ETH-\u{661}\u{660}\u{661}"),
    ("1/2", "1\u{2215}2"),
    ("C#", "C\u{266f}"),
    ("C++", "C\u{2795}\u{2795}"),
    ("A*", "A\u{2217}"),
    ("École", "ECOLE"),
    ("Сергей", "Сергеи"),
    ("IŞIK İPEK", "Işık ipek"),
    ("ABEZHIKMNOPTYXJ", "ΑΒΕΖΗΙΚΜΝΟΡΤΥΧͿ"),    // Greek
    ("ABEKMHOPCTXSIIJY", "АВЕКМНОРСТХЅІӀЈҮ"),  // Cyrillic
    ("aceopxy", "асеорху"),
  )
  expect key(one, "1") == key(other, "1") and key("Acme", one) == key("Acme", other)
}

test "a trademark sign or a letter's stroke doesn't make a new course" {
  (one, other) = each(
    ("Acme", "Acme™"),
    ("Lodz", "Łódź"),
    ("Kobenhavn", "København"),
    ("Da Nang", "Đà Nẵng"),
    ("שלום", "שָׁלוֹם"),
  )
  expect key(one, "1") == key(other, "1") and key("Acme", one) == key("Acme", other)
}

test "no dash, quotation mark, bracket or blank makes a new course" {
  property = each("Dash", "Quotation_Mark", "Ps", "Pe", "Pc", "White_Space", "Cc")
  for c in chars_that_are(property) {
    expect key("Mary{c}s", "{c}ETH{c}1{c}01{c}") == key("Mary's", "ETH 1-01")
  }
}

test "no invisible character makes a new course, even between digits" {
  for c in chars_that_are("Default_Ignorable_Code_Point") {
    expect key("Ac{c}me", "1{c}01") == key("Acme", "101")
  }
}

// Returns each letter from A to Z and whole number that Unicode has in a circle or a square, with
// its plain spelling.
fn enclosed_spellings() -> Map<Char, Text> {
  var spellings = Map<Char, Text>.of_pairs([('🄫', "C"), ('🄬', "R"), ('🆥', "d"), ('🔟', "10")])
  for alphabet in [
    "ⒶⒷⒸⒹⒺⒻⒼⒽⒾⒿⓀⓁⓂⓃⓄⓅⓆⓇⓈⓉⓊⓋⓌⓍⓎⓏ", "ⓐⓑⓒⓓⓔⓕⓖⓗⓘⓙⓚⓛⓜⓝⓞⓟⓠⓡⓢⓣⓤⓥⓦⓧⓨⓩ", "🄰🄱🄲🄳🄴🄵🄶🄷🄸🄹🄺🄻🄼🄽🄾🄿🅀🅁🅂🅃🅄🅅🅆🅇🅈🅉",
    "🅐🅑🅒🅓🅔🅕🅖🅗🅘🅙🅚🅛🅜🅝🅞🅟🅠🅡🅢🅣🅤🅥🅦🅧🅨🅩", "🅰🅱🅲🅳🅴🅵🅶🅷🅸🅹🅺🅻🅼🅽🅾🅿🆀🆁🆂🆃🆄🆅🆆🆇🆈🆉",
  ] {
    for index, c in alphabet.char_list() { spellings[c] = "{Char(u8(index) + 'A')}" }
  }

  for (numbers, first, step) in [
    ("⓪①②③④⑤⑥⑦⑧⑨⑩⑪⑫⑬⑭⑮⑯⑰⑱⑲⑳", 0, 1),
    ("㉑㉒㉓㉔㉕㉖㉗㉘㉙㉚㉛㉜㉝㉞㉟㊱㊲㊳㊴㊵㊶㊷㊸㊹㊺㊻㊼㊽㊾㊿", 21, 1),
    ("⓿❶❷❸❹❺❻❼❽❾❿⓫⓬⓭⓮⓯⓰⓱⓲⓳⓴", 0, 1),
    ("🄋➀➁➂➃➄➅➆➇➈➉", 0, 1),
    ("🄌➊➋➌➍➎➏➐➑➒➓", 0, 1),
    ("⓵⓶⓷⓸⓹⓺⓻⓼⓽⓾", 1, 1),
    ("㉈㉉㉊㉋㉌㉍㉎㉏", 10, 10),
  ] {
    for index, c in numbers.char_list() { spellings[c] = "{first + index * step}" }
  }

  spellings
}

test "a letter or a number in a circle or a square counts as the plain one, whatever is beside it" {
  (left, right) = (each("", "x", "1", "1."), each("", "x", "1", ".1", "\u{301}", "\u{fe0f}"))
  var pairs = enclosed_spellings().map((c, plain) => ("{c}", plain))

  // These marks draw a circle, a square or a key around the character before them.
  for mark in ["\u{20dd}", "\u{20de}", "\u{20e3}", "\u{fe0f}\u{20e3}"] {
    for c in "AZ0123456789".chars { pairs.push(("{c}{mark}", "{c}")) }
  }

  in_context = pairs.map(((enclosed, plain)) => ("{left}{enclosed}{right}", "{left}{plain}{right}"))
  expect in_context.filter(((typed, meant)) => key(typed, typed) != key(meant, meant)) == []
}

expect key("Acme©®℗", "1") == key("Acme", "1")

// These are other ways to write characters that count, such as №, Ⓐ, ㈱ and the radical ⼈.
fn is_spelled_out(c: Char) -> Bool {
  c is '₨' | '℀' | '℁' | '℃' | '℅' | '℆' | '℉' | '№' | '℡' | '℻' | '⩵' | '⩶' | '゛' | '゜'
    | '\u{249c}'..='\u{24e9}' | '\u{2e80}'..='\u{2fdf}' | '\u{3190}'..='\u{33ff}' | '\u{fdfc}'
    | '\u{1ccd6}'..='\u{1ccef}' | '\u{1f110}'..='\u{1f14f}' | '\u{1f190}'
    | '\u{1f200}'..='\u{1f251}'
}

test "a symbol makes a new course only if it's a sign that counts, or spells something" {
  allowed = ("#$%&*+<=>@".char_list() + [' ']).map(sign => key("Acme{sign}", "1"))
  enclosed = enclosed_spellings()
  symbols =
    (chars_that_are("Symbol") + chars_that_are("Punctuation")).filter(c => not enclosed.has(c))
  expect symbols.filter(c => not is_spelled_out(c) and not allowed.has(key("Acme{c}", "1"))) == []
  for c in symbols.filter(is_spelled_out) {
    expect key("{c}", "1") == key(unicode.nfkc("{c}"), "1")
  }
}

test "no accent makes a new course, in any alphabet that can be written without them" {
  // The iota subscript is a letter, whose capital is Ι.
  diacritics = Set.of(chars_that_are("Diacritic").filter(c => c != '\u{345}'))
  accents = chars_that_are("scx={each("Latin", "Greek", "Cyrillic", "Hebrew", "Arabic")}")
    .filter(c => unicode.category(c) is :nonspacing_mark and diacritics.has(c))
  expect not accents.is_empty()
  expect accents.filter(c => key("A{c}cme", "1{c}01") != key("Acme", "101")) == []
}

test "each letter of Europe's Latin alphabets, apart from thorn, can be typed in ASCII" {
  ascii = "abcdefghijklmnopqrstuvwxyz".char_list().map(c => "{c}") + ["ae", "ij", "oe", "ss"]
  keys = Set.of(ascii.map(letters => key(letters, "1")))
  letters = chars_that_are("Letter").filter(c => c is 'À'..='ſ')
  expect letters.filter(c => not keys.has(key("{c}", "1"))) == ['Þ', 'þ']
}

test "no change of case makes a new course" {
  for c in chars_that_are("Changes_When_Casemapped") {
    typed = "x{c}"
    expect key(typed, typed) == key(unicode.upper(typed), unicode.lower(typed))
  }
}

// A key that made every course the same would pass the tests above.
test "each other letter or digit makes another course" {
  chars = "abcdefghijklmnopqrstuvwxyz0123456789#$%&*+<=>@бгджλπ倫理".char_list()
  var keys = Set<List<u8>>()
  for first in chars {
    for second in chars {
      keys.extend([key("{first}", "{second}"), key("", "{first}{second}")])
    }
  }

  expect keys.size == 2 * chars.size * chars.size
}

// If this fails, raise `key_version` too, or the courses that are stored could be credited again.
test "keys are made as they were when this version was first stored" {
  var sample = ""
  for (first, end) in [(0, 0x3300), (0x1f100, 0x1f600)] {
    for code in first..end { sample.push_char(Char.of(u32(code)) else continue) }
  }

  expect (key_version, unicode.version, codec.hex(key(sample, "1.2")))
    == (4, "17.0.0", "196df8f2b4a91d67a34ab6d1923c7599c4817119881514798a1f102618ca599b")
}
