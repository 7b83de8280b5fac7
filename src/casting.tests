const ostrich = Performer.actor(:ostrich)
const goat = Performer.actor(:goat)
const goose = Performer.actor(:goose)

test "top billing gets the first pick" {
  expect best_cast([[ostrich, goose], [ostrich, goat]]) == [ostrich, goat]
}

test "the star takes a lesser role if nobody else can" {
  expect best_cast([[ostrich, goose], [ostrich]]) == [goose, ostrich]
  expect best_cast([[ostrich, goat, goose], [goat, ostrich], [goat]]) == [goose, ostrich, goat]
}

test "there's no cast if a role has nobody, or two roles have the same somebody" {
  expect best_cast([[ostrich], []]) is none
  expect best_cast([[ostrich], [ostrich]]) is none
}
