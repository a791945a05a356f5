import ./helpers { summary }

test "a record with no figures doesn't turn its table" {
  records = each(
    "Al|64|71; Bo|absent|absent; Cy|58|80; Di|90|62",
    "Bo|absent|absent; Al|64|71; Cy|58|80; Di|90|62",
    "Al|64|71; Cy|58|80; Di|90|62; Bo|absent|absent",
  )
  expect summary("Pupil|Maths|Art; {records}") == "A1:C5 down [Pupil|Maths|Art] 4"
}

test "a record with no figures doesn't start a table after a blank row" {
  word = each("absent", "n/a")
  expect summary("Pupil|Maths|Art; Al|64|71; Bo|55|60;; Cy|{word}|{word}; Di|90|62; Ed|70|75")
    == "A1:C7 down [Pupil|Maths|Art] 5"
}

test "a field of different words still shows that a table runs across" {
  expect summary("Name|Ann|Bob; Age|34|51; Town|Oslo|Rome; Height|170|182")
    == "A1:C4 across [Name|Age|Town|Height] 2"
}

test "a group's name in each of its cells still starts a heading after a blank row" {
  expect summary(
    "Item|Net|Gross; Nuts|4|5; Pins|6|7;; Region|Sales|Sales; |Q1|Q2; North|1|2; South|3|4"
  ) == "A1:C3 down [Item|Net|Gross] 2, A5:C8 down [Region|Sales / Q1|Sales / Q2] 2"
}
