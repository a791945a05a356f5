// Which section each row is in.

import ./helpers { sheet }
import ./statements { months, profit, regions, statement }

test "a total ends the section that its label names" {
  expect statement(profit).sections() == sheet("Income|Income|Costs|Costs|")[0]
  expect statement(regions).sections() == sheet("|||")[0]
}

test "a section goes on into the next piece, and its name keeps its type" {
  expect statement(months).rows() == [3, 4, 6, 8]
  expect statement(months).sections() == sheet("2025|2025|2025|2026")[0]
}

test "a total that doesn't name the section leaves it open" {
  found = statement("Item|Sum; Costs; Rent|3; Wages|20; Subtotal|23; Tax|2; COSTS TOTAL|25; Net|7")
  expect found.sections() == sheet("Costs|Costs|Costs|")[0]
}

test "a year's total ends it, and no earlier section resumes" {
  found = statement("Month|In; 2025; Jan|4; 2026; Jan|5; Feb|1; Total 2026|6; Later|8")
  expect found.sections() == sheet("2025|2026|2026|")[0]
}
