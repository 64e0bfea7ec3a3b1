test "a scene's text is every byte up to the next heading" {
  expect parse("\u{feff}\n== a -> b a\r\n one \r\n\n==  b\ntwo") == [
    Scene { name: "a", choices: [1, 0], text: " one \r\n\n".bytes },
    Scene { name: "b", text: "two".bytes },
  ]
}

test "a backslash escapes only what could be taken for a heading" {
  expect parse("== a\n\\== b\n\\\\== c\n\\d\n===\n")[0].text == "== b\n\\== c\n\\d\n===\n".bytes
}

test "each mistake is reported with its line" {
  expect parse(" \n") fails :no_scenes
  expect parse("\nhello\n== a") fails :text_before_heading(2)
  expect parse("== a\n== a") fails :repeated_name(2, "a")
  expect parse("== a\n== b -> c\n") fails :unknown_scene(2, "c")
  expect parse(each("== ", "== a b", "== a ->", "== -> a", "== a b c")) fails :bad_heading(1)
  expect parse(concat(["== ", [u8(0xff)]])) fails :bad_heading(1)
}

table Piece | text: Str {
  mark      | "== "
  backslash | "\\"
  newline   | "\n"
  word      | "a"
}

test "a rendered script reads back the same" (pieces: List<Piece>, last_text: List<u8>) {
  text = pieces.map(piece => piece.text).join("") + "\n"
  scenes = [
    Scene { name: "a", choices: [1, 1, 0], text: text.bytes },
    Scene { name: "b", text: last_text },
  ]

  expect parse(render(scenes)) == scenes
}
