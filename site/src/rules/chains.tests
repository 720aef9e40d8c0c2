test "the link is on a shortest chain, and a tie goes to the first by seat, not the first reached" {
  // Felix is three threads away by Dee and Noor, and by Marcus and Gus. Priya is four away.
  pairs: List<(Friend, Friend)> = [
    (:you, :dee), (:dee, :noor), (:noor, :felix),
    (:marcus, :you), (:gus, :marcus), (:felix, :gus),
    (:felix, :priya), (:theo, :june),
  ]
  ties = pairs.map(((giver, taker)) => Thread { giver, taker, cause: :treat })
  expect link_to(ties, :felix) == :gus
  expect link_to(ties, :priya) == :felix
  expect link_to(ties, :theo) is none
}
