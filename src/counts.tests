test "a trail keeps its first 23 choices, and its room" (choices: [Bool; 30]) {
  var trail = new_trail(250)
  for choice in choices {
    trail = after_choice(trail, sibling_bit, u32(choice))
    expect after_choice(trail, 0, 1) == trail
  }

  expect choice_count(trail) == 23 and trail % 256 == 252
  for at in 0..23 { expect was_passed_over(trail, 22 - at) == choices[at] }
}
