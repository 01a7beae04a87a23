import test_tabs { open_tab }

with test_tabs

test "an unknown address offers a way back" {
  tab = open_tab("/nowhere")
  tab.click("Back to the crib sheet")
  expect tab.address() == "/"
}
