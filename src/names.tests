fn name(text: Str) -> Name { read_all([text])[0] }

test "a company's form is found wherever it stands, and however it's written" {
  written = each(
    "ｶ)ﾔﾏﾀﾞｼﾖｳｼﾞ",
    "ﾔﾏﾀﾞｼﾖｳｼﾞ(ｶ",
    "ﾔﾏﾀﾞ(ｶ)ｼﾖｳｼﾞ",
    "（カ）ヤマダショウジ",
    "㈱やまだしょうじ",
    "やまだしょうじ㍿",
    "かぶしきがいしゃ　やまだしょうじ",
    "ヤマダショージ カブシキカイシャ",
    " ( ｶ ) ﾔﾏﾀﾞ ｼﾖｳｼﾞ",
    "ｶ ) ﾔﾏﾀﾞ ｼﾖｳｼﾞ",
    "ﾔﾏﾀﾞ ｼﾖｳｼﾞ ( ｶ .",
    "かふ゛しき・がいしゃ やまだしょうじ",
  )
  expect name(written).form == :stock
  expect name(written).sounds == name("やまだしょうじ").sounds
  expect name(written).matches(name("やまだしょうじ"))
}

test "each form's abbreviation agrees with its words" {
  (slip, typed, form) = each(
    ("ﾕ)ｻｸﾗ", "ゆうげんがいしゃ さくら", company.Form.limited),
    ("ﾄﾞ)ｻｸﾗ", "さくら合同会社", company.Form.llc),
    ("ﾒ)ｻｸﾗ", "ごうめいがいしゃ さくら", company.Form.partnership),
    ("ｻｸﾗ(ｼ", "ごうしがいしゃ さくら", company.Form.joint_capital),
    ("ｲ)ｻｸﾗ", "いりょうほうじんしゃだん さくら", company.Form.medical),
    ("ｼﾔ)ｻｸﾗ", "いっぱんしゃだんほうじん さくら", company.Form.association),
    ("ｻﾞｲ)ｻｸﾗ", "公益財団法人さくら", company.Form.foundation),
    ("ｶﾞｸ)ｻｸﾗ", "がっこうほうじん さくら", company.Form.school),
    ("ﾌｸ)ｻｸﾗ", "しゃかいふくしほうじん さくら", company.Form.welfare),
    ("ｼﾕｳ)ｻｸﾗ", "しゅうきょうほうじん さくら", company.Form.religious),
    ("ﾄｸﾋ)ｻｸﾗ", "ＮＰＯ法人さくら", company.Form.nonprofit),
    ("ｾﾞｲ)ｻｸﾗ", "ぜいりしほうじん さくら", company.Form.tax_firm),
    ("ｻｸﾗ(ｾﾞｲ", "さくら税理士法人", company.Form.tax_firm),
    ("ﾍﾞﾝ)ｻｸﾗ", "べんごしほうじん さくら", company.Form.law_firm),
    ("ｻｸﾗ(ﾍﾞﾝ", "さくら弁護士法人", company.Form.law_firm),
    ("ﾄﾞｸ)ｻｸﾗ", "どくりつぎょうせいほうじん さくら", company.Form.agency),
    ("ｻｸﾗ(ﾄﾞｸ", "独立行政法人さくら", company.Form.agency),
    ("ﾀﾞｲ)ｻｸﾗ", "こくりつだいがくほうじん さくら", company.Form.university),
    ("ﾀﾞｲ)ｻｸﾗ", "こうりつだいがくほうじん さくら", company.Form.university),
    ("ｻｸﾗ(ﾀﾞｲ", "国立大学法人さくら", company.Form.university),
    ("ｻｸﾗ(ﾀﾞｲ", "公立大学法人さくら", company.Form.university),
  )
  expect name(each(slip, typed)) == Name { ..name("サクラ"), sounds: "サクラ".char_list(), form }
}

test "(一社) and (公社) are read as (社) is, and (一財) and (公財) as (財) is" {
  (short, slip) = each(("社", "ｼﾔ"), ("財", "ｻﾞｲ"))
  kind = each("", "一", "公")
  typed = each(
    "({kind}{short})さくら",
    "さくら（{kind}{short}）",
    "{kind}{short})さくら",
    "さくら({kind}{short}",
  )
  expect name(typed) == name("{slip})ｻｸﾗ")
}

test "a form may be left out, but may not differ" {
  expect name("ｶ)ｻｸﾗ").matches(name("さくら")) and name("ｻｸﾗ").matches(name("(有)さくら"))
  expect not name("ｶ)ｻｸﾗ").matches(name("(有)さくら"))
}

test "each form is a different kind of company from all the others" {
  all = read_all(company.Form.all.map(form => with_form_beside(form, "サクラ")[0]))
  for at, one in all {
    for other_at, other in all { expect one.matches(other) == (at == other_at) }
  }
}

test "a company keeps its form when its own name has the letters of one that gives way" {
  own = each(
    "モリ(ダイ)タロウ",
    "モリ(ゼイ)",
    "ベンゴシホウジンサポート",
    "ドクリツギョウセイホウジンクラブ",
  )
  for form in company.Form.all.filter(kind => Int(kind) <= Int(company.Form.nonprofit)) {
    written = read_all(with_form_beside(form, own))
    expect written.all(read => read.form == form and read.matches(written[0]))
  }
}

test "a letter is only an abbreviation beside its bracket" {
  expect name(each("ｶﾄｳ ﾕｶ", "ｲ", "ｻｸﾗ(ｶﾄｳ", "ﾀﾅｶ)ｻｸﾗ", "ｶﾞ)ｻｸﾗ")).form is none
  expect name(each("ﾍﾞﾝ ｽﾐｽ", "ﾓﾘ ﾀﾞｲ", "ﾓﾘ(ﾀﾞｲｷ", "ｾﾝﾀﾞｲ)ｻｸﾗ")).form is none
}

test "other forms, and branches, are letters of the name" {
  expect name(each("ﾁﾄﾞｸ)ｻｸﾗ", "ｷﾞﾖ)ｻｸﾗ", "ｻｸﾗ(ｴｲ", "(税)さくら", "(大)さくら")).form is none
}

test "an abbreviation with other voicing marks isn't that form" {
  near = "ｶﾞ ﾄ ｼﾞ ｼﾞﾔ ｻｲ ｶｸ ｶﾞｸﾞ ﾌﾞｸ ﾌﾟｸ ｼﾞﾕｳ ﾄｸﾋﾞ ﾄｸﾋﾟ ｾｲ ﾍﾝ ﾍﾟﾝ ﾄｸ ﾄﾞｸﾞ ﾀｲ"
  short = each(near.words().list())
  expect name(each("{short})ｻｸﾗ", "ｻｸﾗ({short}", "ｻ({short})ｸﾗ")).form is none
}

test "the word for a company may be read かいしゃ or がいしゃ" {
  (slip, kind) = each(
    ("ｶ", "かぶしき"),
    ("ﾕ", "ゆうげん"),
    ("ﾄﾞ", "ごうどう"),
    ("ﾒ", "ごうめい"),
    ("ｼ", "ごうし"),
  )
  expect name("{kind}{each("かいしゃ", "がいしゃ")} さくら") == name("{slip})ｻｸﾗ")
}

test "the word for a company may have a long mark" {
  expect name(each("ﾕ)ｻｸﾗ", "ﾕｳｹﾞﾝｶﾞｲｼﾔ ｻｸﾗ")).matches(name("ユーゲンガイシャ サクラ"))
}

test "the word for a company may have several long marks" {
  expect name("ｶﾞｸ)ｻｸﾗ") == name(each("ｶﾞﾂｺ-ﾎ-ｼﾞﾝ ｻｸﾗ", "がっこおほーじん さくら"))
}

test "a name in Latin letters matches its slip" {
  expect name("YUKO SMITH").matches(name("Yūko Smith"))
}

test "a stroke is an accent too" {
  (slip, typed) = each(("DANG VAN", "Đặng Văn"), ("LUKASZ", "Łukasz"), ("SØREN", "Søren"))
  expect name(slip).matches(name(typed))
}

test "case never counts in a European or Vietnamese letter, and nor does an accent" {
  // These aren't a plain letter with an accent.
  others = "ÆæÞþßĸŉŊŋŒœ".char_list()
  for code in 0xc0..=0x1ef9 {
    c = Char.of(u32(code)) else panic("these are all characters")
    if not unicode.is_letter(c) or 0x180 <= code < 0x1ea0 { continue }
    expect name("{c}").matches(name("{unicode.upper_char(c)}"))
    if not others.has(c) { expect name("{c}").sounds.all(letter => letter is 'A'..='Z') }
  }
}

test "a form doesn't lengthen the name's vowel" {
  expect name("ﾔﾏﾈ(ｲ").matches(name("やまねいりょうほうじん"))
}

test "a company's own name keeps its voicing marks" {
  expect not name("ｶ)ﾔﾏｻｷ").matches(name("かぶしきがいしゃやまざき"))
  expect not name("ｶ)ﾊﾟﾝﾔ").matches(name(each("㈱はんや", "㈱ばんや", "はんや")))
}

// Every way to write a company's name with its form at either end.
fn with_form_beside(form: company.Form, own: Str) -> List<Text> {
  form.words.words().list().flat_map(word => ["{word}{own}", "{own}{word}"])
    + form.abbreviations.words().list().flat_map(short => ["{short}){own}", "{own}({short}"])
}

// Every way to write it with its form in the middle, where that parts two words.
fn with_form_between(form: company.Form, head: Str, tail: Str) -> List<Text> {
  form.words.words().map(word => "{head} {word} {tail}")
    + form.abbreviations.words().map(short => "{head}({short}){tail}")
}

test "cutting out any spelling of any form leaves each mark on its letter" {
  form = each(company.Form.all)
  (head, tail) = each(("ﾊﾟﾝﾀﾞ", "ｶﾞｽﾎﾟ"), ("ばんぷ", "ぴざ"), ("ハンタ", "カスホ"))
  whole = Name { ..name("{head}{tail}"), form }
  for read in read_all(with_form_beside(form, "{head}{tail}")) { expect read == whole }

  parted = Name { ..name("{head} {tail}"), form }
  for read in read_all(with_form_between(form, head, tail)) { expect read == parted }
}

test "a form's word is that form however its long vowels are written" {
  form = each(company.Form.all)
  for word in form.words.words() {
    letters = kana.plain_letters(unicode.nfd(word).char_list())
    for at in 0..letters.size {
      for other in "アイウエオー".chars {
        var changed = copy letters
        changed[at] = other
        if kana.are_alike(kana.spelling(changed), kana.spelling(letters)) {
          expect Name.from_normalized(changed + " サクラ".char_list())
            == Name { ..name("サクラ"), form }
        }
      }
    }
  }
}

// The 27 names of three letters that differ only in their voicing, always in the same order.
fn voicings(letters: [Str], form: Str) -> List<Name> {
  read_all(List.filled_by(27, n => "{form}{letters[n / 9]}{letters[n / 3 % 3]}{letters[n % 3]}"))
}

test "names match only if the same letters have the same marks" {
  slips = voicings(["ﾊ", "ﾊﾞ", "ﾊﾟ"], each("", "ｶ)"))
  readings = voicings(["は", "ば", "ぱ"], each("", "㈱", "かぶしきがいしゃ"))
  for slip_at, slip in slips {
    for reading_at, reading in readings { expect slip.matches(reading) == (slip_at == reading_at) }
  }
}

// The 36 words that start with any two of these.
fn vowel_words() -> List<Text> {
  letters = ["ア", "イ", "ウ", "エ", "オ", "ケ"]
  List.filled_by(36, n => "{letters[n / 6]}{letters[n % 6]}コ")
}

test "given names that differ by themselves still differ after any surname" {
  surname = each("ハラ", "モリ", "マツ", "アベ", "ヤマモト", "サトウ", "ケン")
  words = vowel_words()
  alone = read_all(words)
  gap = each(" ", "\u{3000}", "・", ".", "(カ)")
  parted = read_all(words.map(word => "{surname}{gap}{word}"))

  // It's enough that one of the two names shows where the given name starts.
  others = if each(true, false) { parted } else { read_all(words.map(word => "{surname}{word}")) }
  for one, given in alone {
    for other, other_given in alone {
      expect parted[one].matches(others[other]) == given.matches(other_given)
      expect others[other].matches(parted[one]) == given.matches(other_given)
    }
  }
}

// The 16 ways to part five pieces. A name's position in the list has a bit set for each break.
fn partings(pieces: [Str], gap: Str) -> List<Text> {
  List.filled_by(16, breaks => {
    var text = copy pieces[0]
    for at, piece in pieces[1..] {
      if ((breaks >> at) & 1) == 1 { text.add(gap) }
      text.add(piece)
    }

    text
  })
}

test "two names match unless each has a break where the other has none" {
  // Some pieces have more characters on one side, which mustn't move the breaks after them.
  (slip, typed) = each(
    (["ﾓ", "ﾘ", "ﾀ", "ﾏ", "ｷ"], ["も", "り", "た", "ま", "き"]),
    (["ｺﾞ", "ﾄ-", "ｽ", "ｽﾞ", "ｺ"], ["こ゛", "とう", "す", "ゞ", "こ"]),
    (["OB", "RIEN", "JO", "SE", "P"], ["O'B", "ri-en", "Jo", "sé", "p"]),
  )
  gap = each(" ", "\u{3000}", "\t", "・", "･", ".", ",", "、", "。", "/", "(", ")", " ・ ")
  margin = each("", gap)
  payers = read_all(partings(slip, " "))
  guests = read_all(partings(typed, gap).map(text => "{margin}{text}{margin}"))
  for paid, payer in payers {
    for booked, guest in guests {
      is_one_name = (paid & ~booked) == 0 or (booked & ~paid) == 0
      expect payer.matches(guest) == is_one_name
      expect guest.matches(payer) == is_one_name
    }
  }
}

test "a company's name may be parted anywhere, even if just one side has its form" {
  (short, word) = each(("ｶ)", ""), ("", "かぶしきがいしゃ"), ("ｶ)", "㈱"))
  payers = read_all(partings(["ﾓ", "ﾘ", "ﾀ", "ﾏ", "ｷ"], " ").map(text => "{short}{text}"))
  guests = read_all(partings(["も", "り", "た", "ま", "き"], " ").map(text => "{text}{word}"))
  for payer in payers { expect guests.all(guest => payer.matches(guest)) }
}

test "a blank name matches nothing, not even itself" {
  blank = name(each("", "\u{3000}", "???", "-", "ｶ)", "1234"))
  expect not blank.matches(blank)
}

test "any text can be read as a name" (text: Text) {
  read = name(text)
  expect read.matches(read) != read.is_blank()
}
