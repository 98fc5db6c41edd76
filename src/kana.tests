import ./python_text { PythonText }

fn spelled(text: Str) -> List<Letter> {
  spelling(plain_letters(PythonText.normalize([text])[0].char_list()))
}

fn heard(text: Str) -> List<Char> { sounds(spelled(text)) }

test "the two scripts and the two widths sound alike" {
  slip = "ｱｲｳｴｵｶｷｸｹｺｻｼｽｾｿﾀﾁﾂﾃﾄﾅﾆﾇﾈﾉﾊﾋﾌﾍﾎﾏﾐﾑﾒﾓﾔﾕﾖﾗﾘﾙﾚﾛﾜﾝ"
  hiragana =
    "あいうえおかきくけこさしすせそたちつてとなにぬねのはひふへほまみむめもやゆよらりるれろわん"
  katakana_text =
    "アイウエオカキクケコサシスセソタチツテトナニヌネノハヒフヘホマミムメモヤユヨラリルレロワン"
  expect heard(each(slip, hiragana, katakana_text)) == katakana_text.char_list()
}

test "every voiced letter keeps its mark, in each script" {
  slip = "ｶﾞｷﾞｸﾞｹﾞｺﾞｻﾞｼﾞｽﾞｾﾞｿﾞﾀﾞﾁﾞﾂﾞﾃﾞﾄﾞﾊﾞﾋﾞﾌﾞﾍﾞﾎﾞﾊﾟﾋﾟﾌﾟﾍﾟﾎﾟｳﾞ"
  expect heard(slip).count(is_voicing_mark) == 26
  expect heard("がぎぐげござじずぜぞだぢづでどばびぶべぼぱぴぷぺぽゔ") == heard(slip)
  expect heard("ガギグゲゴザジズゼゾダヂヅデドバビブベボパピプペポヴ") == heard(slip)
}

test "other ways to write a name sound like its slip" {
  (slip, typed) = each(
    ("ﾊﾂﾄﾘ ｷﾖｳｺ", "はっとり　きょうこ"),
    ("ｱｲｳｴｵｶｹﾂﾔﾕﾖﾜ", "ぁぃぅぇぉゕゖっゃゅょゎ"),
    ("ｻﾄｳ ﾕｳｺ", "サトーユーコ"),
    ("ｻﾄ- ｹｲｺ", "さとお けえこ"),
    ("ｵｵﾉ", "おうの"),
    ("ｺﾞﾄｳ", "ゴト〜"),
    ("ﾊﾟｰｶｰ", "パ―カ−"),
    ("ﾔﾏﾈ ｲﾁﾛｳ", "やまねいちろう"),
    ("ｶｵﾙ ﾄﾓｴ", "かをる ともゑ"),
    ("ｶﾈｺ ﾐｽｽﾞ", "かねこ みすゞ"),
    ("ﾔﾏﾀﾞ", "やまた゛"),
    ("ｼﾞﾖﾝ.ｽﾐｽ", "ジョン・スミス"),
    ("JOSE SMITH JONES", "Ｊosé Smith-Jones"),
    ("ﾉｳﾞｱ", "のう゛ぁ"),
    ("ｻﾄｳ ｳﾀ", "さとーうた"),
    ("ｶ ｹｲｴｲ", "かけーえー"),
  )
  expect heard(slip) == heard(typed)
  expect are_alike(spelled(slip), spelled(typed))
}

test "different names stay different" {
  (one, other) = each(
    ("ﾔﾏｻｷ", "やまざき"),
    ("ﾊﾞﾝ", "パン"),
    ("ｶﾞﾄｳ", "かどう"),
    ("ｵﾉ", "おおの"),
    ("ﾕｷ", "ユーキ"),
    ("ｶﾄ", "かとう"),
    ("ﾐｽﾞｷ", "みづき"),
    ("ﾉｳﾞｱ", "ノオ゛ア"),
    ("ﾔﾏﾀ", "やまた\""),
  )
  expect heard(one) != heard(other)
}

test "a long mark takes the vowel of its row" {
  (row, vowel) = each(
    ("アカサタナハマヤラワ", "ア"),
    ("イキシチニヒミリ", "イ"),
    ("ウクスツヌフムユル", "ウ"),
    ("エケセテネヘメレ", "エ"),
    ("オコソトノホモヨロ", "オ"),
  )
  for letter in row.chars { expect heard("{letter}ー") == "{letter}{vowel}".char_list() }
}

test "a long mark sounds like the last sound, and is written like the last letter" {
  mark = spelled("ｱﾍﾞ ｲ-").last() else panic("it has letters")
  expect mark == Letter { sound: 'エ', written: 'イ', is_long: true, starts_word: false }
}

test "no run of vowels and marks leaves a letter with a sound but no writing" {
  letters = "イウケコンーヽ\u{3099} ".char_list()
  for n in 0..letters.size.pow(4) {
    word = List.filled_by(4, at => letters[n / letters.size.pow(at) % letters.size])
    expect spelling(word).all(letter => letter.written is not 'ー' | 'ヽ')
  }
}
