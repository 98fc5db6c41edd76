// Finds a company's legal form in its name. A slip abbreviates it, with a bracket on each side
// that faces the name: ｶ)ﾔﾏﾀﾞ, ﾔﾏﾀﾞ(ｶ or ﾔﾏﾀﾞ(ｶ)ﾄｳｷﾖｳ. A booking may spell it out, or have (株).
import unicode
import ./kana

// Each column lists its choices with spaces between them.
pub table Form  | abbreviations: Str  | words: Str {
  stock         | "カ 株"             | "カブシキガイシャ カブシキカイシャ 株式会社"
  limited       | "ユ 有"             | "ユウゲンガイシャ ユウゲンカイシャ 有限会社"
  llc           | "ド 同"             | "ゴウドウガイシャ ゴウドウカイシャ 合同会社"
  partnership   | "メ 名"             | "ゴウメイガイシャ ゴウメイカイシャ 合名会社"
  joint_capital | "シ 資"             | "ゴウシガイシャ ゴウシカイシャ 合資会社"
  medical       | "イ 医"             | "イリョウホウジン イリョウホウジンシャダン イリョウホウジンザイダン 医療法人 医療法人社団 医療法人財団"
  association   | "シャ 社 一社 公社" | "シャダンホウジン イッパンシャダンホウジン コウエキシャダンホウジン 社団法人 一般社団法人 公益社団法人"
  foundation    | "ザイ 財 一財 公財" | "ザイダンホウジン イッパンザイダンホウジン コウエキザイダンホウジン 財団法人 一般財団法人 公益財団法人"
  school        | "ガク 学"           | "ガッコウホウジン 学校法人"
  welfare       | "フク 福"           | "シャカイフクシホウジン 社会福祉法人"
  religious     | "シュウ 宗"         | "シュウキョウホウジン 宗教法人"
  nonprofit     | "トクヒ"            | "トクテイヒエイリカツドウホウジン 特定非営利活動法人 NPOホウジン NPO法人"
  tax_firm      | "ゼイ"              | "ゼイリシホウジン 税理士法人"
  law_firm      | "ベン"              | "ベンゴシホウジン 弁護士法人"
  agency        | "ドク"              | "ドクリツギョウセイホウジン 独立行政法人"
  university    | "ダイ"              | "コクリツダイガクホウジン コウリツダイガクホウジン 国立大学法人 公立大学法人"
}

// Whether this is only letters of the name when another form is there too. Otherwise ｶ)ﾓﾘ(ﾀﾞｲ would
// be a university, since ｶ) is the shorter, while かぶしきがいしゃ もり(だい) would be a stock
// company.
fn Form.gives_way(self) -> Bool { self is :tax_firm | :law_firm | :agency | :university }

type Place = start | end | anywhere
type Spelling { form: Form, letters: List<Char>, place: Place } where not letters.has(' ')

fn letters_of(text: Str) -> List<Char> { kana.plain_letters(unicode.nfd(text).char_list()) }

fn Spelling.new(form: Form, text: Str, place: Place) -> Spelling {
  Spelling { form, letters: letters_of(text), place }
}

fn list_spellings() -> List<Spelling> {
  var all = List<Spelling>()
  for form in Form.all {
    for word in form.words.words() {
      for letters in kana.respellings(letters_of(word)) {
        all.push(Spelling { form, letters, place: :anywhere })
      }
    }

    for short in form.abbreviations.words() {
      all.push(Spelling(form, "({short})", :anywhere))
      all.push(Spelling(form, "{short})", :start))
      all.push(Spelling(form, "({short}", :end))
    }
  }

  all.sorted_by(spelling => (spelling.form.gives_way(), -spelling.letters.size))
}

// Longer ones come first, since 一般社団法人 has 社団法人 inside it.
const spellings: List<Spelling> = list_spellings()

spec fn Spelling.stands_at(self, name: [Char], start: Int, end: Int) -> Bool {
  0 <= start <= end <= name.size and name[start..end].filter(c => c != ' ') == @letters
}

// Returns where this spelling ends, if it starts here. A name may have spaces inside it.
fn Spelling.end_from(self, name: [Char], start: Size) -> Int? {
  require start <= name.size
  claim if result is some(end) { @stands_at(name, start, end) }

  var end: Int = start
  for done, letter in @letters {
    if done > 0 and name.get(end) == ' ' { end += 1 }
    if name.get(end) != letter { return none }
    end += 1
  }

  end
}

// Returns where this spelling starts and ends in a name.
fn Spelling.find_in(self, name: [Char]) -> (Int, Int)? {
  claim if result is some((start, end)) { @stands_at(name, start, end) }

  for start in 0..name.size {
    if start > 0 and @place is :start { break }
    end = @end_from(name, start) else continue
    if @place is not :end or end == name.size { return (start, end) }
  }

  none
}

// Whether `rest` is a name with a space for one spelling of this form, and nothing else changed.
pub spec fn is_cut_from(rest: [Char], name: [Char], form: Form) -> Bool {
  any spelling in spellings {
    any start in 0..=name.size, end in 0..=name.size {
      spelling.form == form
        and spelling.stands_at(name, start, end)
        and rest == name[..start] + [' '] + name[end..]
    }
  }
}

// Splits a name, in plain letters, into its legal form and the rest.
pub fn split_form(name: [Char]) -> (Form?, List<Char>) {
  claim if result.0 is none { result.1 == name }
  claim if result.0 is some(form) { is_cut_from(result.1, name, form) }

  for spelling in spellings {
    (start, end) = spelling.find_in(name) else continue
    return (spelling.form, name[..start] + [' '] + name[end..])
  }

  (none, name.list())
}
