import ../rules/notation

fn draft_of(text: Str) -> Draft { Draft.of(notation.spell(text)) else panic("it's too large") }

fn written(draft: Draft) -> Text { notation.write(draft.spell()) }

test "animals are written and erased at the end of the chosen side" {
  var draft = Draft.blank()
  draft.write(:duck)
  draft.write(:hen)
  draft.move_cursor(1)
  draft.erase()
  draft.write(:goose)
  expect written(draft) == "dh-g"
  draft.move_cursor(-1)
  draft.erase()
  expect written(draft) == "d-g"
}

test "a side holds four animals, and the book twelve charms" {
  var draft = Draft.blank()
  for _ in 0..5 { draft.write(:duck) }
  for _ in 0..20 { draft.add_charm() }
  expect written(draft) == "dddd-" + ".-".repeat(11)
  expect Draft.of(notation.spell(each("ddddd-", "d-ddddd", "d-" + ".d-".repeat(12)))) is none
}

test "the largest spell opens as it is" {
  largest = "dhgm-crpd" + ".hhhh-gggg".repeat(11)
  expect written(draft_of(largest)) == largest
}

test "the cursor runs from charm to charm, and stops at the ends" {
  var draft = draft_of("d-h.h-g")
  draft.move_cursor(-1)
  expect draft.cursor == Slot { line: 0, side: :find }
  draft.move_cursor(2)
  expect draft.cursor == Slot { line: 1, side: :find }
  draft.move_cursor(2)
  expect draft.cursor == Slot { line: 1, side: :make }
}

test "the cursor keeps to its charm when another is removed" {
  var draft = draft_of("d-.h-.g-.p-")
  draft.select(Slot { line: 1, side: :find })
  draft.remove_charm(each(0, 2, 3))
  expect draft.at_cursor() == [:hen]
}

test "removing the only charm leaves a blank one" {
  var draft = draft_of("d-h")
  draft.remove_charm(0)
  expect written(draft) == "-"
}

test "a charm can be moved either way" {
  var draft = draft_of("d-.h-.g-")
  draft.move_charm(0, 2)
  expect written(draft) == "h-.g-.d-" and draft.at_cursor() == [:duck]
  draft.move_charm(1, 0)
  expect written(draft) == "g-.h-.d-"
}
