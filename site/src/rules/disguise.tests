test "each swap is replaced, even in a document that already looks disguised" {
  document = "[Claimant] is Ito. Ito agrees."
  swaps =
    [14, 19].map(start => Swap { start, end: start + 3, owner: :parties([1]), label: "Claimant" })
  disguised = disguise(document, swaps)
  expect disguised.text == "[Claimant] is [Claimant, spelling 2]. [Claimant, spelling 2] agrees."
  expect disguised.key.restore(disguised.text) == document
}
