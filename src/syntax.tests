fn keys(names: [Name]) -> List<Text> { names.map(name => name.key) }

expect statements("\u{feff}# title\r\n\r\n  a \t b  # why\r\n#c\nd #4")
  == [Statement { text: "a b", line: 3 }, Statement { text: "d #4", line: 5 }]

expect statements("a\nb\u{1b}[2J") fails Mistake { line: 2, .. }

test "a left-to-right mark is refused as a control character, unless it's in a comment" {
  expect statements("a -> b\u{200e}") fails Mistake {
    message: "this line has a control character",
    line: 1,
  }

  expect statements("a -> b # why\u{200e}") == [Statement { text: "a -> b", line: 1 }]
}

test "an unusual line break can't hide a line in a comment, or join two lines" {
  line_break = each("\r", "\u{b}", "\u{c}", "\u{85}", "\u{2028}", "\u{2029}")
  first = each("# Lone Pine", "seen: blindness # by phone", "seen: blindness")
  expect statements("\n{first}{line_break}absent: fever") fails Mistake { line: 2, .. }
  expect statements("{line_break}a{line_break}\r\n") == [Statement { text: "a", line: 1 }]
}

expect parse_name("  Head \u{a0}Pressing ")
  == Name { spelling: "Head Pressing", key: "head pressing" }

expect parse_name("ŒDÈME.").key == parse_name("œde\u{300}me").key

expect keys(parse_list("sand colic,foot-and-mouth , sores"))
  == ["sand colic", "foot-and-mouth", "sores"]

expect keys(parse_conjunction("sandy soil AND dry land")) == ["sandy soil", "dry land"]

expect keys(parse_list("sometimesy, some times")) == ["sometimesy", "some times"]

test "a slip isn't taken for a name" {
  expect parse_list(
    each("", "a,", "a,,b", ".", "a and b", "a Or b", "a; b", "a: b", "a #b", "a -> b")
  ) fails Mistake { .. }
  expect parse_conjunction(
    each("", "a and", "and a", "a and and b", "a, b", "a or b")
  ) fails Mistake { .. }
}

test "nothing invisible makes a name a different one, or makes one by itself" {
  name = "head pressing."
  for code in 0..=0x10ffff {
    c = Char.of(u32(code)) else continue
    if not unicode.is_default_ignorable(c) { continue }
    for at in 0..=name.size {
      expect parse_name("{name[..at]}{c}{name[at..]}").key == "head pressing"
    }

    expect parse_name("{c} head {c} pressing. {c}").key == "head pressing"
    expect parse_name("{c}") fails Mistake { .. }
  }
}

test "files that are joined read as they did apart" {
  file = "\u{feff}{each("# Plants", "may assume: a", "a -> b", "seen: b", "")}\n"
  expect statements(file + file).map(found => found.text)
    == (statements(file) + statements(file)).map(found => found.text)
}

type Piece = word | number | foreign_number | hidden_number | sign | joined_sign

table written(piece: Piece) -> Str {
  :word           => "pen"
  :number         => "3rd"
  :foreign_number => "३"
  :hidden_number  => "\u{200b}3"
  :sign           => "#"
  :joined_sign    => "#2"
}

// Rules and cases are both read through `statements`.
test "a line only loses its end to a comment that doesn't begin with a number" {
  pieces = [Piece.word] + List.filled_by(4, _ => each(Piece.all))
  line = pieces.map(piece => written(piece)).join(each(" ", " \t", "\u{a0}"))
  found = statements("# 1 title\n{line}") catch e {
    expect e.line == 2
    expect any at in 0..4 {
      pieces[at] is :sign and pieces[at + 1].name.ends_with("number")
    }

    return
  }

  lost = pieces[found[0].text.words().count()..]
  expect lost is [] | [:sign] | [:sign, :word | :sign | :joined_sign, ..]
}
