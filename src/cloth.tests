type Start = Int where 0 <= it < 8
type Span = Int where 1 <= it <= 4

fn rectangle(sizes: (Start, Start, Span, Span)) -> Rectangle {
  (left, top, width, height) = sizes
  Rectangle { left, top, right: left + width, bottom: top + height }
}

test "a cut from a corner leaves an opening beside it and one below it" {
  var cloth = Cloth(10, 10, 1)
  cloth.cut(Rectangle { left: 0, top: 0, right: 4, bottom: 3 })
  expect cloth.openings == [
    Rectangle { left: 0, top: 3, right: 10, bottom: 10 },
    Rectangle { left: 4, top: 0, right: 10, bottom: 10 },
  ]
}

test "a rectangle is in an opening exactly when it's uncut" (
  cuts: List<(Start, Start, Span, Span)>,
  probe: (Start, Start, Span, Span),
) {
  wanted = rectangle(probe)
  var cloth = Cloth(11, 11, min(probe.2, probe.3))
  border = each(0, 1)
  holes = cuts.map(cut => rectangle(cut).grown_by(border))
  for hole in holes { cloth.cut(hole) }
  is_uncut = holes.all(hole => not hole.overlaps(wanted))
  expect cloth.openings.any(opening => opening.contains(wanted)) == is_uncut
}

test "no opening is kept inside another" (cuts: List<(Start, Start, Span, Span)>) {
  var cloth = Cloth(11, 11, 1)
  for each in cuts { cloth.cut(rectangle(each)) }
  for opening in cloth.openings {
    expect cloth.openings.count(other => other.contains(opening)) == 1
  }
}
