import ./samples { date, in_a_row, run }

fn pond(id: Int, runs: [Outcome]) -> Standing {
  standing(id, "Pond {id}", runs, date("2027-03-01"))
}

test "ponds are listed by verdict, then by margin for each trap, and then by id" {
  ranked = rank([
    pond(1, in_a_row(List.filled(3, run(margin: -1)))),
    pond(2, []),
    pond(3, [run(margin: -90)]),
    pond(4, [run(margin: 900)]),
    pond(7, in_a_row(List.filled(3, run(margin: 60, traps: 200)))),
    pond(6, in_a_row(List.filled(3, run(margin: 30)))),
    pond(5, in_a_row(List.filled(3, run(margin: 40)))),
  ])
  expect ranked.map(each => each.pond_id) == [5, 6, 7, 4, 3, 2, 1]
}

test "a run after the report's day isn't counted" {
  expect pond(1, [run(day: "2027-03-02")]) == pond(1, [])
}
