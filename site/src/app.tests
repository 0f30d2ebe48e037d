import test_tabs { open_tab, role }

test "the page shows the bird" with test_tabs {
  expect open_tab("/").is_visible(role(:img, "A cockatoo on a branch"))
}
