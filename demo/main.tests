test "the sample board's regions are added up and estimated, and each player is advised" {
  expect report(sample) == [
    "The region at row 1, column 1 is worth \{1|-1}.",
    "The region at row 1, column 4 is worth 1/2.",
    "The region at row 1, column 6 is worth 0.",
    "The region at row 5, column 1 is worth 1.",
    "The region at row 5, column 3 is worth *.",
    "The region at row 5, column 7 is worth -1.",
    "The board is worth \{3/2*|-1/2*}.",
    "Its mean is 1/2, with a margin of 1.",
    "The region at row 1, column 1 is the most urgent.",
    "Moving first, left wins by covering row 1, column 1 and row 2, column 1.",
    "The best move for left covers row 1, column 1 and row 2, column 1, and scores 3/2.",
    "Moving first, right wins by covering row 1, column 1 and row 1, column 2.",
    "The best move for right covers row 1, column 1 and row 1, column 2, and scores -1/2.",
  ]
}

fn rectangle(rows: Int, columns: Int) -> Text {
  var table = Table.new()
  area = domineering.free_cells(List.filled(rows, ".".repeat(columns)))
  value = table.total([table.explore_parts(area, domineering.moves)])
  table.text(value)
}

// The values are from Winning Ways.
test "rectangles have their published values" {
  expect rectangle(2, 2) == `{1|-1}` and rectangle(3, 3) == `{1|-1}`
  expect rectangle(2, 3) == `{2|-1/2}`
  expect rectangle(2, 4) == `{{2|0}|0}`
  expect rectangle(2, 5) == "1/2"
  expect rectangle(3, 4) == "-3/2"
  expect rectangle(3, 5) == "-1"
}

test "a full board is lost for whoever moves" {
  expect report(["##"]) == [
    "The board is worth 0.",
    "Its mean is 0, with a margin of 0.",
    "No region is urgent.",
    "Moving first, left loses.",
    "There's no move for left.",
    "Moving first, right loses.",
    "There's no move for right.",
  ]
}

test "two separate squares are a pair, and leave no margin" {
  expect report(["..#..", "..#.."])[2..5] == [
    "The board is worth 0.",
    "Its mean is 0, with a margin of 0.",
    "The region at row 1, column 1 is the most urgent.",
  ]
}

test "a player who loses is still given a best move" {
  expect report([".#....", ".#####"]).last_items(4) == [
    "Moving first, left loses.",
    "The best move for left covers row 1, column 1 and row 2, column 1, and scores -2.",
    "Moving first, right wins by covering row 1, column 3 and row 1, column 4.",
    "The best move for right covers row 1, column 3 and row 1, column 4, and scores 0.",
  ]
}
