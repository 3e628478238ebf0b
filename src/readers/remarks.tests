test "a remark comes last, after a space" {
  remark = each("(est)", "(write-off)", "(approx., ask Bo?) \n", "(\u{201e}etwa\u{201c})", "()")
  before = each("500 ", "500\u{a0}", "(500)  ")
  expect without_remark(before + remark) == before
}

test "nothing else is a remark" {
  text =
    each("", "(est)", "500(est)", "500 (est).", "500 (est", "500 est)", "(est) 500", "500 [est]")
  expect without_remark(text) == text
}

test "a remark holds no numeral or bracket" {
  text = "500 ({each("2 units", "½", "٣", "Ⅳ", "m²", "a (b)", "a) b", "[a]", "a}", "（a")})"
  expect without_remark(text) == text
}
