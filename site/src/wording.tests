expect [300, 304, 305, 1996, 5].map(length_text) == ["3 m", "3 m", "3.1 m", "20 m", "0.1 m"]

test "a good road isn't mocked" {
  landings: Landings = [300, 660, 900, 1150, 1500, 1800, 2100, 2450]
  expect headline(landings) == "Every dash is close to 3 m long."
  expect summary(landings)
    == "You used 24.5 m of road for a 24 m job. You saw the distance as it is."
}

test "good dashes with bad gaps aren't praised, and the worst gap is named" {
  expect headline([1300, 1600, 3000, 3300, 5000, 5300, 9000, 9300])
    == "The gap before dash 4 is 37 m long."
  expect headline([10, 310, 620, 920, 1230, 1530, 2000, 2300])
    == "The gap before dash 1 is 0.1 m long."
}

test "a last mark that happens to be right isn't called a good eye" {
  expect summary([10, 20, 30, 40, 50, 60, 70, 2400])
    == "You used 24 m of road for a 24 m job. Overall, your errors canceled out."
}

test "a road that's too short says so" {
  landings: Landings = [150, 300, 450, 530, 750, 900, 1050, 1200]
  expect headline(landings) == "Dash 2 is 0.8 m long, the size of a skateboard."
  expect summary(landings).ends_with("10 m out there looked like 20.0 m.")
}

test "any length that she can paint reads back to within 5 cm" {
  for length in 5..=16_000 {
    number = length_text(length).strip_suffix(" m") else panic("a length has its unit")
    shown = number.to_float() else panic("{number} isn't a number")
    expect (shown * 100.0 - F64(length)).abs() < 5.001
  }
}

// Her eight marks take at least 40 cm.
test "any stretch that she can paint reads back closely, and never as nothing" {
  for used in 40..=16_000 {
    stretch = F64(used) / 2400.0
    number = times(stretch).strip_prefix("×") else panic("a stretch has its sign")
    shown = number.to_float() else panic("{number} isn't a number")
    (size, error) = if used < 240 { (4, 0.005) } else { (3, 0.05) }
    expect shown > 0.0 and number.size == size and (shown - stretch).abs() < error + 1e-9
  }
}

test "she's never told that 10 m looked like more than 40" {
  for used in 40..=16_000 {
    (_, figure) = perception(F64(used) / 2400.0, 50).cut_text("looked like ")
    expect (figure is none) == (used < 600 or 2280 <= used <= 2520)
    if figure is some(text) {
      expect (text.replace(" m.", "").to_float() else panic("{text}")) <= 40.0
    }
  }
}
