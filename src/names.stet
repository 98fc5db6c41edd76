// A name as it's compared, whether it came from a slip or from a booking.
import unicode
import ./company
import ./kana
import ./python_text { PythonText }

pub type Name {
  // The sound of each letter of the spelling. It's kept, since names are looked up by it.
  pub readonly sounds: List<Char>,
  pub readonly spelling: List<kana.Letter>,
  pub readonly form: company.Form?,
}

pub fn Name.from_normalized(text: [Char]) -> Name {
  claim result.sounds.size == result.spelling.size

  claim if result.form is none {
    kana.voicing_marks(result.sounds) == kana.voicing_marks(text)
  }

  // A company loses only the marks of its form, such as the one in カブシキガイシャ.
  claim if result.form is some(form) {
    any own_name: [Char] {
      company.is_cut_from(own_name, kana.plain_letters(text), form)
        and kana.voicing_marks(result.sounds) == kana.voicing_marks(own_name)
    }
  }

  // The form goes first, or its letters could run into a long vowel with the name's.
  (form, letters) = company.split_form(kana.plain_letters(text))
  spelling = kana.spelling(letters)
  Name { sounds: kana.sounds(spelling), spelling, form }
}

pub fn read_all(texts: [Text]) -> List<Name> {
  claim result.size == texts.size
  claim any PythonText.normalize(sent) returned normalized {
    sent == texts and result == normalized.map(text => Name.from_normalized(text.char_list()))
  }

  PythonText.normalize(texts).map(text => Name.from_normalized(text.char_list()))
}

// Whether this names nobody, as an empty cell or "???" does.
pub fn Name.is_blank(self) -> Bool { not @sounds.any(c => unicode.is_letter(c)) }

// Whether two names that are spelled alike each have a break where the other has none, as
// モリ タマキ and モリタ マキ do. People part a company's name as they please.
pub fn Name.is_parted_unlike(self, other: Name) -> Bool {
  @form is none
    and other.form is none
    and not kana.has_breaks_of(@spelling, other.spelling)
    and not kana.has_breaks_of(other.spelling, @spelling)
}

pub fn Name.has_other_form_than(self, other: Name) -> Bool {
  @form is not none and other.form is not none and @form != other.form
}

// Whether money from one name may go to a booking under the other. Readings often leave out a
// company's form, so that's allowed, but two different forms are two different companies.
pub fn Name.matches(self, other: Name) -> Bool {
  @sounds == other.sounds
    and kana.are_alike(@spelling, other.spelling)
    and not @is_parted_unlike(other)
    and not @is_blank()
    and not @has_other_form_than(other)
}

// Whether these are the forms of more than one company.
pub fn forms_differ(forms: [company.Form?]) -> Bool {
  first = forms.first_where(form => form is not none) else return false
  forms.any(form => form is not none and form != first)
}
