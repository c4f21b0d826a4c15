import test_tabs { BoundingBox, BrowserTab, css }
import ../player { draw, open_saved }
import ../puzzles/practical_314
import ../rules/studies { gladys_and_agatha }

with test_tabs

fn numbers_in(tab: BrowserTab, target: Str, attribute: Str) -> List<F64> {
  text = tab.attribute(css(target), attribute) else panic("it isn't drawn")
  text.split(' ').list().filter_map(word => word.to_float())
}

fn along_curve(a: F64, b: F64, c: F64, d: F64, t: F64) -> F64 {
  u = 1.0 - t
  u * u * u * a + 3.0 * u * u * t * b + 3.0 * u * t * t * c + t * t * t * d
}

// Points along an arc, in the drawing's units. Its path is a curve, half an ellipse and a curve.
fn points_of(tab: BrowserTab, arc: Int) -> List<(F64, F64)> {
  [x0, y0, x1, y1, x2, y2, x3, y3, across, up, _, _, _, x4, y4, x5, y5, x6, y6, x7, y7] =
    numbers_in(tab, ".arc:nth-of-type({arc + 1}) path", "d") else panic("that's another shape")
  var points = List<(F64, F64)>()
  for step in 0..=200 {
    t = F64(step) / 200.0
    points.push((along_curve(x0, x1, x2, x3, t), along_curve(y0, y1, y2, y3, t)))
    points.push(((x3 + x4) / 2.0 + across * (t * 3.1416).cos(), y3 - up * (t * 3.1416).sin()))
    points.push((along_curve(x4, x5, x6, x7, t), along_curve(y4, y5, y6, y7, t)))
  }

  points
}

fn encloses(outer: BoundingBox, inner: BoundingBox) -> Bool {
  outer.x <= inner.x
    and inner.x + inner.width <= outer.x + outer.width
    and outer.y <= inner.y
    and inner.y + inner.height <= outer.y + outer.height
}

// Each label has to be on its own arc, which it hides, and to touch no other arc or label.
fn expect_clear_labels(tab: BrowserTab) {
  drawing = tab.bounding_box(css(".chromosome"))
  (labels, digits) = (tab.bounding_boxes(css(".arc rect")), tab.bounding_boxes(css(".arc text")))
  [_, top, units, _] = numbers_in(tab, ".chromosome", "viewBox") else panic("that's no viewBox")
  scale = drawing.width / units
  expect labels.size == 6
  for arc, own in labels {
    expect encloses(drawing, own) and encloses(own, digits[arc])
    line = points_of(tab, arc).map(((x, y)) => BoundingBox {
      x: drawing.x + x * scale - 1.0,
      y: drawing.y + (y - top) * scale - 1.0,
      width: 2.0,
      height: 2.0,
    })

    for other, label in labels {
      expect label.overlaps(own) == (other == arc)
      expect line.any(dot => dot.overlaps(label)) == (other == arc)
    }
  }
}

test "the arcs' labels are whole and clear, on a phone and on a desk, however narrow the gaps" {
  set_time_limit(120s)
  tab = practical_314.with_test_crosses(3)
  tab.resize(each(390, 1280), 800)
  pairs = [
    "hop and swivel", "hop and shuffle", "shuffle and bow", "shuffle and swivel", "hop and bow",
    "swivel and bow",
  ]

  for (a, b, c) in [(6, 39, 5), (5, 5, 5), (40, 5, 40), (5, 40, 40), (40, 5, 5), (40, 40, 40)] {
    draw(tab, "swivel {a} hop {b} shuffle {c} bow")
    expect pairs.flat_map(pair => tab.texts(css(".arc[aria-label^='{pair}'] text")))
      == ["9%", "31%", "12%", "34%", "35%", "39%"]
    expect_clear_labels(tab)
  }
}

test "the longest label fits too" {
  set_time_limit(120s)
  tab = open_saved(gladys_and_agatha(1, (3, 4), 1, waiting: 49))
  tab.resize(each(390, 1280), 800)
  expect tab.texts(css(".arc text")).has("100%")
  expect_clear_labels(tab)
}

test "no width of any gap moves a label, or any of an arc but its feet" {
  set_time_limit(120s)
  tab = practical_314.with_test_crosses(1)
  layouts = List.filled_by(36, i => {
    draw(tab, "swivel {5 + i} hop {40 - i} shuffle {5 + i * 7 % 36} bow")
    List.filled_by(6, arc => {
      label = tab.attribute(css(".arc:nth-of-type({arc + 1}) g"), "transform")
      (label, points_of(tab, arc).filter(((_, y)) => y < arc_base - 0.01))
    })
  })

  expect layouts.all(layout => layout == layouts[0])
}
