fn blank(width: F64, height: F64) -> Drawing { Drawing { width, height } }

fn Drawing.size(self) -> (F64, F64) { (@width, @height) }

test "a flow starts a new line only when the next item doesn't fit" {
  items = [blank(40.0, 10.0), blank(50.0, 10.0), blank(20.0, 10.0)]
  expect flow(items, 95.0, 5.0, 2.0).size() == (95.0, 22.0)
  expect flow(items, 120.0, 5.0, 2.0).size() == (120.0, 10.0)
}

test "a drawing is scaled by whichever side is tighter, up to the limit" {
  expect blank(200.0, 100.0).scale_to_fit(100.0, 100.0) == 0.5
  expect blank(200.0, 100.0).scale_to_fit(400.0, 25.0) == 0.25
  expect blank(10.0, 10.0).scale_to_fit(100.0, 100.0) == 1.0
}

test "a paragraph wraps, and reports a word that's too wide" {
  wrapped = paragraph("what do you call a bear with no teeth", 10.0, 120.0)
  expect wrapped.width <= 120.0 and wrapped.height == 26.0
  expect paragraph("w".repeat(20), 10.0, 120.0).width == 200.0
}

test "Hebrew, Arabic, Syriac, Thaana, N'Ko and Adlam run from right to left" {
  letter = each('\u{5d0}', '\u{645}', '\u{710}', '\u{780}', '\u{7ca}', '\u{1e922}')
  source = Html.join(paragraph("1. {letter}\nbear?", 10.0, 500.0).parts).xml()
  expect source.count(`direction="rtl"`) == 2
}

test "Mandaic, and a right-to-left script's digits and punctuation, don't set a direction" {
  text = each("\u{840}", "\u{663} bears", "\u{61f}", "")
  expect not Html.join(paragraph(text, 10.0, 500.0).parts).xml().contains("direction")
}

test "a narrow character has an emoji's width when it's drawn as one" {
  expect paragraph(each("1\u{fe0f}\u{20e3}", "❤\u{fe0f}"), 10.0, 120.0).width >= 12.5
}

test "text can't break the markup" {
  source = Html.join(paragraph("<b>\u{1}&", 10.0, 500.0).parts).xml()
  expect source.contains(">&lt;b&gt;\u{fffd}&amp;</text>")
}
