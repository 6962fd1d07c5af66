import ./complaints { complaints }
import ./parse { parse }
import ./samples { cm, source }

// The motif is on line 6, the panels are on 7 and 8, and `centers` starts at line 9.
fn with_panels(centers: Str) -> Text {
  body = "motif along 0 across 0\npanel a 60 x 70\npanel left 0.0001 x 0.0003\n{centers}"
  source(body, repeat: "along 25 across 10")
}

fn point(center: Str) -> (Int, Int?) {
  [only] = parse(with_panels(center)).centers else panic("there should be one center")
  (only.left, only.top)
}

test "a part that's left out means halfway, and sideways leaves the height free" {
  expect point("center a") == (30 * cm, 35 * cm)
  expect point("center a left 20 top 28") == (20 * cm, 28 * cm)
  expect point("center a left 20") == (20 * cm, 35 * cm)
  expect point("center a top 28") == (30 * cm, 28 * cm)
  expect point("center a sideways") == (30 * cm, none)
}

test "halfway is exact, however small the panel" {
  expect parse(with_panels("center left")).centers
    == [Center { panel: 1, left: 5, top: 15, line: 9 }]
}

test "a point may be on a panel's cut edge, but not beyond it" {
  expect point("center a left 0 top 70") == (0, 70 * cm)
  expect point("center a left 60 top 0") == (60 * cm, 0)
  expect complaints(with_panels("center a left {each("60.0001", "-0.0001")}"))
    == "9 7: this point is off 'a': 'left' runs from 0 to 60 cm"
  expect complaints(with_panels("center a top {each("70.0001", "-0.0001")}"))
    == "9 7: this point is off 'a': 'top' runs from 0 to 70 cm"
}

test "a center names a panel that no earlier one does, and every fault is reported" {
  expect complaints(with_panels("center b\ncenter a top 71\ncenter left\ncenter a\ncenter a"))
    == """
      9: there's no panel named 'b'
      10 7: this point is off 'a': 'top' runs from 0 to 70 cm
      12 10: 'a' is already centered
      13 10: 'a' is already centered
      """
}

test "a center needs a motif" {
  body = "panel a 9 x 9\ncenter a"
  expect complaints(source(body, repeat: "along none across 10"))
    .starts_with("7: the ticket has no 'motif' line: add 'motif along NUMBER across NUMBER'")
  expect complaints(source(body)) == "7 3: plain cloth has no motif to center"
}
