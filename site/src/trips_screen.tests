import test_tabs { css, open_tab }

test "trips are listed from the latest, with a count of each kind of finding" with test_tabs {
  tab = open_tab("/trips")
  expect tab.texts(css("tbody tr:nth-child(1) td"))[1..]
    == ["Feb 11, 2027", `15' 2"`, "8", "1", "0", "1"]
  expect tab.texts(css("tbody tr:nth-child(4) td"))[1..]
    == ["May 25, 2026", `15' 3"`, "5", "2", "1", "0"]
}
