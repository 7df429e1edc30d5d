import ./drafting { largest_draft, random_draft }

test "a draft that's saved and loaded again has lost nothing" (seed: u16) {
  for draft in [random_draft(seed), largest_draft(), Draft()] {
    expect json.decode_saved<Sketch>(json.encode(sketch_of(draft))).draft() == draft
  }
}
