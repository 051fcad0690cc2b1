fn need(low: Int, high: Int, size: Int) -> Need { Need { span: Span { low, high }, size } }

fn positions(window: Span, needs: [Need]) -> List<Int> {
  Ruler.new(window, [0, 100, 110, 140, 200], needs, Scale { real: 10, drawn: 1 }).positions
}

const whole = Span { low: 0, high: 200 }

test "what's big enough stays to scale" {
  expect positions(whole, [need(0, 100, 10)]) == [0, 10, 11, 14, 20]
}

test "a narrow gap is widened, and the rest only moves along" {
  expect positions(whole, [need(100, 110, 6)]) == [0, 10, 16, 19, 25]
}

test "extra room is shared in proportion" {
  expect positions(whole, [need(100, 140, 44)]) == [0, 10, 21, 54, 60]
}

test "a long need that a short one meets adds nothing" {
  expect positions(whole, [need(100, 140, 9), need(100, 110, 6)]) == [0, 10, 16, 19, 25]
}

test "a need that's cut holds in full on both sides" {
  expect positions(Span { low: 0, high: 120 }, [need(110, 140, 30)]) == [0, 10, 11, 41]
  expect positions(Span { low: 120, high: 200 }, [need(110, 140, 30)]) == [0, 30, 36]
}

test "a need with an anchor only holds on the anchor's side of a cut" {
  anchored = Need { ..need(110, 140, 30), anchor: 110 }
  expect positions(Span { low: 0, high: 120 }, [anchored]) == [0, 10, 11, 41]
  expect positions(Span { low: 120, high: 200 }, [anchored]) == [0, 2, 8]
}
