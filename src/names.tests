test "a name has one key, however it's typed" {
  expect key(each("w01", " W-01 ", "W\u{a0}01", "W០១", "Ｗ０１", "W0\u{200b}1", "W\n01"))
    == key("W01")
  expect key("សុខ\u{200b}ដារ៉ា") == key("សុខ ដារ៉ា")
}

test "different names have different keys" {
  expect key("W1") != key("W01")
  expect key("1.12") != key("11.2")
  expect key("សុខ") != key("សិខ")  // These differ only in a vowel sign.
}

expect is_blank(key("")) and is_blank(key(" -\u{200b}")) and not is_blank(key("ក"))

test "a name is found in a text, even in one without spaces" {
  expect mentions(key(each("W1", "Was w-1's pay cut?", "កម្មករW១ថា")), key("W1"))
  expect mentions(key("តើដារ៉ាត្រូវបានបញ្ឈប់ទេ"), key("ដារ៉ា"))
}

test "part of a longer word or number isn't a mention" {
  expect not mentions(key(each("W12", "Law 1", "")), key("W1"))
}
