// Evens out the ways to write one sound that Unicode's normalization leaves alone.
// All text here is in the form NFKD, so ガ is two characters: カ and a voicing mark.

const long_mark: Char = 'ー'
const repeat_mark: Char = 'ヽ'

pub fn is_voicing_mark(c: Char) -> Bool { c == '\u{3099}' or c == '\u{309a}' }

pub spec fn voicing_marks(text: [Char]) -> [Char] { text.filter(c => c is '\u{3099}' | '\u{309a}') }

fn parts_words(c: Char) -> Bool {
  c is ' ' | '\t' | '\r' | '\n' | '・' | '·' | '.' | ',' | '、' | '。' | '/'
}

// Whether a character is invisible, or only accents a Latin name, which a slip may not show.
fn is_filler(c: Char) -> Bool {
  c is '\'' | '’' | '\u{300}'..='\u{36f}' | '\u{200b}' | '\u{feff}'
}

fn katakana(c: Char) -> Char {
  if c is not 'ぁ'..='ゖ' | 'ゝ' { return c }
  Char.of(u32(Int(c) - Int('ぁ') + Int('ァ'))) else panic("each hiragana has a katakana")
}

// A slip has no small letters, no old ones, and only a hyphen for a long vowel.
fn slip_letter(c: Char) -> Char {
  match c {
    'ァ' => 'ア'
    'ィ' | 'ヰ' => 'イ'
    'ゥ' => 'ウ'
    'ェ' | 'ヱ' => 'エ'
    'ォ' | 'ヲ' => 'オ'
    'ヵ' => 'カ'
    'ヶ' => 'ケ'
    'ッ' => 'ツ'
    'ャ' => 'ヤ'
    'ュ' => 'ユ'
    'ョ' => 'ヨ'
    'ヮ' => 'ワ'
    '-' | '\u{2010}'..='\u{2015}' | '−' | '─' | '~' | '〜' => long_mark
    else => latin_capital(c)
  }
}

// Normalizing takes most accents off their letters, but not a stroke.
fn latin_capital(c: Char) -> Char {
  match c {
    'Đ' | 'đ' | 'Ð' | 'ð' => 'D'
    'Ħ' | 'ħ' => 'H'
    'ı' => 'I'
    'Ł' | 'ł' => 'L'
    'Ø' | 'ø' => 'O'
    'Ŧ' | 'ŧ' => 'T'
    'æ' => 'Æ'
    'ŋ' => 'Ŋ'
    'œ' => 'Œ'
    'þ' => 'Þ'
    else => c.upper_ascii()
  }
}

// Returns the text in large katakana and capitals, with one space between its words.
pub fn plain_letters(normalized: [Char]) -> List<Char> {
  claim voicing_marks(result) == voicing_marks(normalized)

  var letters = List<Char>(), starts_word = false
  for at, c in normalized {
    invariant voicing_marks(letters) == voicing_marks(normalized[..at])

    if parts_words(c) {
      starts_word = not letters.is_empty()
    } else if not is_filler(c) {
      // Normalizing puts a space before a voicing mark that was typed by itself.
      if starts_word and not is_voicing_mark(c) { letters.push(' ') }
      letters.push(slip_letter(katakana(c)))
      starts_word = false
    }
  }

  letters
}

fn vowel_of(letter: Char) -> Char? {
  match letter {
    'ア' | 'カ' | 'サ' | 'タ' | 'ナ' | 'ハ' | 'マ' | 'ヤ' | 'ラ' | 'ワ' => 'ア'
    'イ' | 'キ' | 'シ' | 'チ' | 'ニ' | 'ヒ' | 'ミ' | 'リ' => 'イ'
    'ウ' | 'ク' | 'ス' | 'ツ' | 'ヌ' | 'フ' | 'ム' | 'ユ' | 'ル' => 'ウ'
    'エ' | 'ケ' | 'セ' | 'テ' | 'ネ' | 'ヘ' | 'メ' | 'レ' => 'エ'
    'オ' | 'コ' | 'ソ' | 'ト' | 'ノ' | 'ホ' | 'モ' | 'ヨ' | 'ロ' => 'オ'
    else => none
  }
}

fn is_gap(letter: Char) -> Bool { letter is ' ' | '(' | ')' }

fn is_voiced_at(letters: [Char], at: Size) -> Bool {
  letters.get(at + 1) is some(next) and is_voicing_mark(next)
}

// Returns how a letter is read after another, or none if it's silent, as in SMITH-JONES.
fn sound_after(previous: Char?, letter: Char, is_voiced: Bool) -> Char? {
  vowel = if previous is some(before) { vowel_of(before) } else { none }
  match letter {
    kana.long_mark => vowel
    kana.repeat_mark => previous
    'ウ' if vowel == 'オ' and not is_voiced => 'オ'  // ヴ is a consonant, and lengthens nothing.
    'イ' if vowel == 'エ' => 'エ'
    else => if is_gap(letter) { none } else { letter }
  }
}

pub data Letter {
  // Each long vowel has one sound, so サトウ, サトー and サトオ all give サトオ. The vowel stays
  // long, because オノ and オオノ are different names. This runs across words, as a reading may
  // have no spaces, so アベ イツコ and アベ エツコ sound alike, and differ only in `written`.
  sound: Char,

  written: Char,  // A long mark or a repeat mark is replaced by the letter that it stands for.
  is_long: Bool,  // Whether it only lengthens the vowel before it, in its own word.
  starts_word: Bool,
}

pub fn sounds(spelled: [Letter]) -> List<Char> { spelled.map(letter => letter.sound) }

// Returns the letters that aren't silent, with each voicing mark as one of them.
pub fn spelling(letters: [Char]) -> List<Letter> {
  claim voicing_marks(sounds(result)) == voicing_marks(letters)

  // A sound follows the last sound, so one vowel runs all through ケイエイ and ケーエー alike. The
  // rest follows the last letter as it's written, so the ー of アベ イーダ is a long イ, though
  // that イ sounds like エ after ベ.
  var last_sound: Char? = none, last_written: Char? = none
  var spelled = List<Letter>(), starts_word = true
  for at, letter in letters {
    invariant voicing_marks(spelled.map(each => each.sound)) == voicing_marks(letters[..at])
    invariant if last_sound is some(before) {
      not is_voicing_mark(before)
        and last_written is some(shown)
        and (vowel_of(before) is none) == (vowel_of(shown) is none)
    }

    is_voiced = is_voiced_at(letters, at)
    if is_voicing_mark(letter) {
      spelled.push(Letter { sound: letter, written: letter, is_long: false, starts_word: false })
    } else if sound_after(last_sound, letter, is_voiced) is some(sound) {
      by_writing = sound_after(last_written, letter, is_voiced)
        else panic("a sound differs from its letter only in which vowel it is")
      written = if letter == long_mark or letter == repeat_mark { by_writing } else { letter }
      is_long = not starts_word and last_written is some(before) and vowel_of(before) == by_writing
      spelled.push(Letter { sound, written, is_long, starts_word })
      last_sound = sound
      last_written = written
      starts_word = false
    } else if is_gap(letter) {
      starts_word = true
    }
  }

  spelled
}

// Whether a spelling has these sounds first, if it's read without whatever came before it.
pub fn starts_with_sounds(letters: [Letter], first: [Char]) -> Bool {
  // A first letter sounds as it's written, which rules out most names at no cost.
  if first.first() is some(sound) and letters.first()?.written != sound { return false }

  // The next letter is read too, since it may be the voicing mark of ヴ.
  afresh = spelling(letters.first_items(first.size + 1).map(letter => letter.written))
  afresh.size >= first.size and every at, wanted in first { afresh[at].sound == wanted }
}

// Whether two spellings differ only in how they write long vowels.
pub fn are_alike(one: [Letter], other: [Letter]) -> Bool {
  one.size == other.size and every at, letter in one {
    letter.written == other[at].written or (letter.is_long and other[at].is_long)
  }
}

// Whether a word starts in one spelling wherever it does in another of the same sounds.
pub fn has_breaks_of(one: [Letter], other: [Letter]) -> Bool {
  one.size == other.size
    and every at, letter in one { letter.starts_word or not other[at].starts_word }
}

// Returns every way to write a word's long vowels, such as ホウ, ホオ and ホー.
pub fn respellings(word: [Char]) -> List<List<Char>> {
  var all: List<List<Char>> = [[]], previous: Char? = none
  for letter in spelling(word) {
    choices: List<Char> = if letter.is_long {
      sound = sound_after(previous, long_mark, is_voiced: false)
      "アイウエオー".char_list().filter(c => sound_after(previous, c, is_voiced: false) == sound)
    } else {
      [letter.written]
    }

    all = all.flat_map(start => choices.map(choice => start + [choice]))
    if not is_voicing_mark(letter.written) { previous = letter.written }
  }

  all
}
