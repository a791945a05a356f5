test "the sample has three tables, one of them in two pieces" {
  lines = report(find(read_grid(sample.utf8_lossy())))
  expect lines.lines().filter(line => line.starts_with("Table")).join("\n") == """
    Table 1: A4:D7 and A10:D12, records run down
    Table 2: F4:I7, records run across
    Table 3: F10:H12, records run down
    """
}

expect cell_name(Position { row: 9, column: 26 }) == "AA10"
