test "a problem quotes each of its lines once, in order" {
  problems: List<Problem> = [
    Problem { message: "something is missing", lines: [] },
    Problem { message: "these clash", lines: [10, 2, 10] },
  ]

  source = "a\n\tb\tb\r\nc\nd\ne\nf\ng\nh\ni\nj\n"
  expect Refusal { problems }.explain("chair", source) == """
    chair: something is missing
    chair:10: these clash
       2 | b b
      10 | j
    """
}

test "a ticket can't send control codes to the terminal" {
  refusal = Refusal { problems: [Problem { message: "\u{1b}c", lines: [1] }] }
  expect refusal.explain("t", [27, 255]) == "t:1: \u{fffd}c\n  1 | \u{fffd}\u{fffd}"
}
