fn find(text: Str, name: Str = "logo.png") -> Int? { find_each(text, [copy name.bytes])[0] }

test "a name is found in a path, a sentence or by itself, in any case" {
  expect find(`<img src="../img/logo.png?v=2">`) == 17
  expect find("url(LOGO.PNG)") == 4
  expect find("Use logo.png.") == 4
  expect find("\u{201c}logo.png\u{201d}") == 3
  expect find("logo.png") == 0
  expect find("see old logo (1).png", "Old Logo (1).png") == 4
}

test "a plus and a space count as the same" {
  expect find("+{each("a b c", "a+b+c", "a+b c")}+", each("a b c", "a b+c")) == 1
  expect find(each("ab", "a++b", "a_b"), "a b") is none
}

test "part of a longer name isn't a reference" {
  longer =
    each("new-logo.png", "mylogo.png", "new.logo.png", "logo.png.bak", "logo.png2", "logo.pn")
  expect find(longer) is none
}

test "a reference is found after a longer name, even one that overlaps it" {
  expect find("new_logo.png logo.png") == 13
  expect find("xa a a", "a a") == 3
}

test "only a letter, a digit, a hyphen or an underscore makes a name longer" {
  byte = u8(each(0..256))
  is_joined = byte.is_letter() or byte.is_digit() or byte is '-' | '_'
  text = each(
    concat([[byte], "logo.png"]),
    concat([[byte], ".logo.png"]),
    concat(["logo.png", [byte]]),
    concat(["logo.png.", [byte]]),
  )

  expect (find_each(text, [copy "logo.png".bytes])[0] is none) == is_joined
}
