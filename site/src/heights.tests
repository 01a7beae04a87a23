test "feet and inches are read however they're written" {
  for text in [
    `15' 6"`,
    "15′ 6\u{2033}",
    "15’6”",
    "15 6",
    "15-6",
    "15'-6",
    "15'6''",
    " 15 FT 6 in ",
    "186in",
  ] {
    expect read_height(text, :feet) == 47_244
    expect read_height(text, :meters) == 47_244
  }

  expect read_height("15", :feet) == 45_720
  expect read_height("15 feet", :meters) == 45_720
}

test "meters are read to the centimeter" {
  for text in ["4.7", "4,70", "4.70 m", "470cm"] { expect read_height(text, :meters) == 47_000 }

  expect read_height("4.07m", :feet) == 40_700
}

test "a height that's unclear or absurd is refused" {
  for text in ["", "tall", "15.6", "15 12", "15 6 2", "15-", "-15", "156", "4", "15'\"", "1e1"] {
    expect read_height(text, :feet) is none
  }

  for text in ["15", "4.", "4.725", "472", "4. 5", "99999999999999999999"] {
    expect read_height(text, :meters) is none
  }
}

test "figures that name no unit are read in the notebook's units, or else refused" {
  gap = each(" ", "-", " - ", ".", ",")
  for (units, large, small) in [(Units.feet, foot, inch), (:meters, meter, centimeter)] {
    for whole in 0..=max_height / large {
      for part in 0..large / small {
        text = "{whole}{gap}{part.zero_pad(2)}"
        meant = whole * large + part * small
        expect (read_height(text, units) else meant) == meant
        expect (read_margin(text, units) else meant) == meant
      }
    }
  }
}

test "a bare margin is in inches or centimeters" {
  expect read_margin("6", :feet) == 1524
  expect read_margin("1'", :feet) == 3048
  expect read_margin("0", :feet) == 0
  expect read_margin("15", :meters) == 1500
  expect read_margin("-1", :feet) is none
  expect read_margin("101", :meters) is none
}

test "evidence is rounded down and a need is rounded up" {
  expect Units.meters.show(47_244) == "4.72 m"
  expect Units.meters.show_rounded_up(47_244) == "4.73 m"
  expect Units.feet.show(47_200) == `15' 5"`
  expect Units.feet.show_rounded_up(47_200) == `15' 6"`
  expect Units.meters.show(40_500) == "4.05 m"
}

test "every height reads back from its field, in either units" {
  units = each(Units.all)
  for height in min_height..=max_height {
    expect read_height(units.show_exactly(height), units) == height
  }

  expect [47_244, 47_200, 47_245].map(height => units.show_exactly(height))
    == [`15' 6"`, "4.72 m", "472.45 cm"]
}

test "no text makes a reader panic" (text: Text, units: Units) {
  _ = read_height(text, units)
  _ = read_margin(text, units)
}
