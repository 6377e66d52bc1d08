test "a rule may be repeated" {
  expect Profile.new(Rules { blocks: ["p", "p"] }).layout("p") == :block
}
