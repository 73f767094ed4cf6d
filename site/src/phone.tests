// What has to be readable on the smallest phone.
import test_tabs { BoundingBox, BrowserTab, css, open_blank_tab, role }
import ./driving { gauges, text_of, usual_seed }
import ./story/journal { Journal }
import ./story/saves { golden, journal_of }

with test_tabs

fn open_on_a_phone(journal: Journal, width: Int) -> BrowserTab {
  tab = open_blank_tab()
  tab.add_touch_screen()
  tab.resize(width, 640)
  tab.visit("/")
  tab.store(:unsent, "season", text_of(journal))
  tab.reload()
  tab
}

fn spans(outer: BoundingBox, inner: BoundingBox) -> Bool {
  outer.x <= inner.x and inner.x + inner.width <= outer.x + outer.width
}

test "on a small phone, each gauge shows its whole name, number and bar" {
  tab = open_on_a_phone(golden(:third_encore), 320)
  expect gauges(tab) == "13 20 19"
  panel = tab.bounding_box(css(".stage"))
  expect tab.bounding_boxes(css(".gauge > *")).all(part => spans(panel, part))
  expect not tab.overflows_horizontally(css(".gauge > *"))
  for gauge in ["cash", "renown", "spirits"] {
    name = tab.bounding_box(css(".gauge-{gauge} dt"))
    number = tab.bounding_box(css(".gauge-{gauge} .level"))
    expect name.x + name.width + 4.0 <= number.x or name.y + name.height <= number.y
  }
}

test "on a small phone, the buttons that confirm a supper and a gift show their whole labels" {
  first_evening = journal_of(usual_seed, [:order(:first), :carry_on, :order(:first), :carry_on])
  tab = open_on_a_phone(first_evening, each(320, 360))
  for (one, other, label) in [
    ("Bruno", "Renata", "Spend the evening with Bruno and Renata"),
    ("Safety", "Renata", "Give the last word on safety to Renata"),
  ] {
    for choice in [one, other] { tab.click(role(:button, choice)) }
    expect spans(tab.bounding_box(css(".story")), tab.bounding_box(label))
    expect not tab.overflows_horizontally(label)
    tab.click(label)
  }
}
