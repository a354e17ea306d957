fn caseload(cause: Cause, own: (Size, Size), company: (Size, Size)) -> Caseload {
  Caseload {
    cause,
    own: Counts { lasted: own.0, called_back: own.1 },
    company: Counts { lasted: company.0, called_back: company.1 },
  }
}

// One crew has 34 callbacks in 100 visits and the other 24, yet the first is better on both causes.
test "a crew with harder work can have more callbacks and still compare better" {
  roots = (54, 46)
  grease = (88, 12)
  hard = standing([caseload(:roots, (47, 33), roots), caseload(:grease, (19, 1), grease)])
  easy = standing([caseload(:roots, (7, 13), roots), caseload(:grease, (69, 11), grease)])
  expect hard.actual == 34 and hard.expected == 39.2 and hard.ratio() == 0.80
  expect easy.actual == 24 and easy.expected == 18.8 and easy.ratio() == 1.36
}

test "a crew that's alone on its only cause is as expected, and has no ratio" {
  alone = standing([caseload(:roots, (2, 1), (2, 1))])
  expect alone.actual == 1 and alone.expected == 1 and alone.ratio() is none
}

test "one visit by another crew gives a cause some weight" {
  expect caseload(:roots, (9_999_999, 0), (9_999_999, 1)).weight() == 0.01
  expect caseload(:roots, (0, 1), (9_999_999, 1)).weight() == 1.00
}

test "if no callback was expected, the ratio is 1 if a cause was shared, and otherwise none" {
  expect standing([]).ratio() is none
  expect standing([caseload(:silt, (5, 0), (5, 0)), caseload(:wipes, (0, 0), (0, 0))]).ratio()
    is none
  expect standing([caseload(:silt, (5, 0), (9, 0)), caseload(:wipes, (0, 0), (0, 0))]).ratio() == 1
  expect standing([caseload(:silt, (5, 0), (9, 0)), caseload(:roots, (1, 7), (1, 7))]).ratio() == 1
}

test "a crew with a callback has a ratio, however rare callbacks are" {
  expect standing([caseload(:silt, (0, 1), (9_999_999, 1))]).ratio() == 10_000
}

test "a ratio that's halfway between two hundredths goes to the even one" {
  expect standing([caseload(:silt, (15, 1), (16, 16))]).ratio() == 0.12
  expect standing([caseload(:silt, (13, 3), (16, 16))]).ratio() == 0.38
}

test "a crew with no callbacks has a ratio of 0 if any were expected" {
  expect standing([caseload(:silt, (5, 0), (9, 1))]).ratio() == 0
}
