test "the sample has three tables, one of them in two pieces" {
  lines = report(find(read_grid(sample.utf8_lossy())))
  expect lines.lines().filter(line => line.starts_with("Table")).join("\n") == """
    Table 1: A4:D7 and A10:D12, records run down
    Table 2: F4:I7, records run across
    Table 3: F10:H12, records run down
    """
}

const accounts: [u8] = embed "accounts.csv"

test "the accounts have five rows, and a total that disagrees" {
  lines = report(find(read_grid(accounts.utf8_lossy())))
  expect lines.contains("""
    Rows of table 1:
    Record  Titles           Section              2024  2025
    2       Profit and loss  Income   Sales       40    50
    3       Profit and loss  Income   Fees        9     2
    6       Profit and loss  Costs    Rent        3     4
    7       Profit and loss  Costs    Wages       20    22
    9       Profit and loss           Net profit  26    26

    The total at C12 is 27, but its rows add up to 26
    Left over
    """)
}

const pivot: [u8] = embed "pivot.csv"

test "a pivot's rows have their groups' names" {
  lines = report(find(read_grid(pivot.utf8_lossy())))
  expect lines.contains("""
    Rows of table 1:
    Record  Titles  Section  Region  Town    Item  Sales
    1                        North   Oslo    Nuts  4
    2                        North   Oslo    Pins  5
    4                        North   Bergen  Nuts  2
    5                        North   Bergen  Pins  1
    7                        South   Rome    Nuts  3
    """)
}

expect cell_name(Position { row: 9, column: 26 }) == "AA10"
