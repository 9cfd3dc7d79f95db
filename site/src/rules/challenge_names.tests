import ./challenges { challenge }

// Players' browsers hold such names, and the compiler can't tell if their form is changed.
test "a name is as the first version wrote it" {
  sent = Challenge { ..challenge("gd-h.g-", shown_count: 2), readers: [:wizard, :bram], par: 3 }
  expect name(sent) == "3:3 211:2:03gd-h.g-10:Hens firstPut the hens on the left."
}
