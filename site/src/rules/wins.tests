import ./notation { spell }
import ./readers { Reader }
import ./solutions { solution }
import ./trials { trials_of }

test "a spell that fails only on the last row in the barn is lost" {
  last = trials_of(:hens).size - 1
  expect attempt(:built_in(:hens), spell("pppp-.h-d"))
    == :lost(Failure { trial: last, reader: :wizard })
}

fn who_fails(text: Str) -> List<Reader> {
  Reader.all.filter(
    reader => first_failure(spell(text), [reader], trials_of(:reversal)) is not none
  )
}

test "at the fair, a spell is lost if just one apprentice ruins it" {
  // Pip sends the couriers home, and Marigold can't find the cat.
  for_pip = "g-." + solution(:reversal)
  for_marigold = solution(:reversal).replace("r-c.", "")
  expect who_fails(for_pip) == [:pip] and who_fails(for_marigold) == [:marigold]
  expect attempt(:built_in(:reversal), spell(for_pip)) is :lost(Failure { reader: :pip, .. })
  expect attempt(:built_in(:reversal), spell(for_marigold))
    is :lost(Failure { reader: :marigold, .. })
}
