// The work on text that Python's standard library does. python_text.py answers the port.

pub port PythonText {
  // Returns each text in Unicode's form NFKD. That makes half-width and full-width characters
  // ordinary ones, and makes each voicing mark a character of its own, after its letter.
  normalize(texts: [Text]) readonly -> List<Text>
    guarded claim result.size == texts.size

  // Decodes Windows' kind of Shift_JIS, or returns none if the bytes aren't that.
  decode_shift_jis(bytes: [u8]) readonly -> Text?
}
