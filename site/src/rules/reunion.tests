import ./drift { adrift }
import ./outcomes { outcome }

// Felix owes the player for the airport and Priya for the bail, and nothing else has come up.
fn chain_through_felix(felix_pays: Size) -> Evening {
  var evening = Evening()
  _ = evening.ask(:felix, felix_pays)
  _ = evening.ask(:felix, felix_pays)
  evening
}

test "the invitation travels along open favors, in either direction" {
  evening = chain_through_felix(75_00)
  expect guests(evening) == [:you, :felix, :priya]
  expect outcome(evening, :priya) is :comes(Thread { cause: :favor(:bail), .. })
  expect outcome(evening, :dee) == :drifted
}

test "someone who stays home doesn't pass the invitation on" {
  evening = chain_through_felix(75_01)
  expect guests(evening) == [:you]
  expect outcome(evening, :felix) == :broke
  expect outcome(evening, :priya) == :cut_off(:felix)
  expect not adrift(evening).has(:priya)
}

test "a spent favor holds nobody" {
  var evening = chain_through_felix(75_00)
  evening.mention(:bail, :giver)
  expect adrift(evening).has(:priya)
}

test "a treat is a new thread, and a secret isn't one until it's told" {
  var evening = Evening()
  _ = evening.ask(:dee, 62_48)
  expect guests(evening) == [:you, :dee]
  evening.tell(:coat)
  expect guests(evening) == [:you, :dee, :june]
}
