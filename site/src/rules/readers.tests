import ./notation

fn heard(reader: Reader, written: Str) -> Text {
  notation.write(reader.read_aloud(notation.spell(written)))
}

test "each reader has their own habit, on both sides of every charm" {
  written = "dhgmcrp-prcmghd.gg-cd"
  expect heard(:wizard, written) == written
  expect heard(:pip, written) == "dhmmcrp-prcmmhd.mm-cd"
  expect heard(:marigold, written) == "dhgmrcp-pcrmghd.gg-rd"
  expect heard(:bram, written) == "hdgmcrp-prcmgdh.gg-ch"
}
