import test_tabs { css, open_tab }

with test_tabs

test "every line that has a problem is counted, and only the first 20 are listed" {
  (address, field, title, problem) = each(
    (
      "/edit",
      "Cut list",
      "25 lines can't be read",
      "Expected a shot, its first frame and its last frame.",
    ),
    (
      "/deliveries",
      "Delivery sheet",
      "25 lines have a problem",
      "A sheet needs a header above its rows, such as Shot, Version, In, Out.",
    ),
  )
  tab = open_tab(address)
  tab.type(field, "HBR_010 1009\n".repeat(25))
  expect tab.is_visible(title)
  expect tab.texts(css(".problems li")) == List.filled_by(20, it => "Line {it + 1}: {problem}")
}
