// Which section each row is in.

import ../helpers/sheets { sheet }
import ../helpers/statements { months, profit, regions, statement }

test "a total ends the section that its label names" {
  expect statement(profit).sections() == sheet("Income|Income|Costs|Costs|")[0]
  expect statement(regions).sections() == sheet("|||")[0]
}

test "a section goes on into the next piece, and its name keeps its type" {
  expect statement(months).rows() == [3, 4, 6, 8]
  expect statement(months).sections() == sheet("2025|2025|2025|2026")[0]
}

test "a total that doesn't name the section leaves it open" {
  found = statement("Item|Sum; Costs; Rent|3; Wages|20; Subtotal|23; Tax|2; COSTS TOTAL|25; Net|7")
  expect found.sections() == sheet("Costs|Costs|Costs|")[0]
}

test "a year's total ends it, and no earlier section resumes" {
  found = statement("Month|In; 2025; Jan|4; 2026; Jan|5; Feb|1; Total 2026|6; Later|8")
  expect found.sections() == sheet("2025|2026|2026|")[0]
}

test "a colon that closes a name needn't be in the label" {
  found = statement("Item|Sum; Costs:; Rent|3; Wages|20; Total costs|23; Net profit|26")
  expect found.rows() == [3, 4, 6]
  expect found.sections() == sheet("Costs:|Costs:|")[0]
}

test "a name inside one of the label's words doesn't end the section" {
  found = statement("Item|Sum; A; Rent|3; Wages|20; Subtotal|23; Fees|2")
  expect found.rows() == [3, 4, 6]
  expect found.sections() == sheet("A|A|A")[0]
}

fn ends(name: Str, label: Str) -> Bool {
  sections = statement("Item|Sum; {name}; Rent|3; Wages|20; {label}|23; Fees|2").sections()
  expect sections.size == 3 and "{sections[0]}" == name
  sections[2] is :empty
}

test "anything but a letter or a digit may touch the name" {
  expect ends(each("A", "A:", "a :"), each("Total A", "A total", "Total (a)", "Total:A:"))
  expect ends("C++", "Total C++") and ends("Fixed  costs", "Total FIXED\u{a0}costs")
  expect not ends("A", each("Total A1", "Total 1A", "Total Aø", "Total ЖA", "Total A٣"))
  expect not ends("C++", "Total C++20") and not ends("2025", "Total 20250")
}

test "an accent is part of its letter" {
  expect ends("Café", each("Total café", "Total cafe\u{301}"))
  expect not ends("Cafe", each("Total café", "Total cafe\u{301}"))
  expect not ends("कर", "Total करी")
}

test "the name may follow or overlap a match that's touched" {
  expect ends("Car", "Total cargo by car")
  expect ends("A A", "Total BA A A")
}
