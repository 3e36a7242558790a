test "an amount has a decimal point or a decimal comma" {
  expect read_amount(each("12.5", "12,5", "012.500")) == 12.5
}

test "an amount can be the sides of several stacks" {
  expect read_amount("6x2x0,5+4x1.8x0.5") == 9.6
  expect read_amount("3.33x1.11x0.33") == 1.219
}

test "anything else isn't an amount" {
  expect read_amount(each("", ".", "-1", "+1", "1e3", "0.0005", "1,000.5", "1000000000.001"))
    is none
  expect read_amount(each("6x2", "6x2x1x1", "6x2x1+", "6x2x1+3", "9999999x9999999x9999999")) is none
}

test "bags are counted whole" {
  var words = Words("2.5 bag40")
  expect words.quantity() fails Mistake { message: "bags are counted whole" }
}

test "a factor can't put more wood in a measure than there's room for" {
  var words = Words("1 0.04 0.0401")
  expect words.factor(:stacked) == 1
  expect words.factor(:bags(40)) == 0.04
  expect words.factor(:bags(40)) fails Mistake { .. }
}

test "a reason runs up to the comment" {
  var words = Words("because  rot at\tthe bottom # ask Mart")
  expect words.reason() == "rot at the bottom"
  expect words.left() == 0
}

test "a reason needs more than white space, of whatever kind" {
  blank = each("\u{b}", "\u{85}", "\u{a0}", "\u{2003} \u{202f}", "\u{2028}", "\u{3000}", "\u{200b}")
  var empty = Words("because {blank} # ask Mart"), padded = Words("because {blank}rot")
  expect empty.reason() fails Mistake { message: "expected a reason, but the line ends" }
  expect padded.reason() is some(reason) and reason.ends_with("rot")
}
