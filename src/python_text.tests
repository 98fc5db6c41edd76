test "widths become ordinary, and voicing marks stand after their letters" {
  expect PythonText.normalize(["ﾔﾏﾀﾞ", "ダぱ", "ＡＢ１　㈱", ""])
    == ["ヤマタ\u{3099}", "タ\u{3099}は\u{309a}", "AB1 (株)", ""]
}

test "a voicing mark that was typed by itself is kept" {
  expect PythonText.normalize(["タ゛ハ゜"]) == ["タ \u{3099}ハ \u{309a}"]
}
