const ostrich = Performer.actor(:ostrich)
const goat = Performer.actor(:goat)
const goose = Performer.actor(:goose)
const cook = Performer.actor(:cook)

test "top billing gets the first pick" {
  expect best_cast([[ostrich, goose], [ostrich, goat]]) == [ostrich, goat]
}

test "the star takes a lesser role if nobody else can" {
  expect best_cast([[ostrich, goose], [ostrich]]) == [goose, ostrich]
  expect best_cast([[ostrich, goat, goose], [goat, ostrich], [goat]]) == [goose, ostrich, goat]
}

test "there's no cast if a role has nobody, or two roles have the same somebody" {
  expect best_cast([[ostrich], []]) is none
  expect best_cast([[ostrich], [ostrich]]) is none
}

test "a favorite gets their role, even if a higher one wants them" {
  expect favored_cast([[goose, goat], [ostrich, goose]], [none, goose]) == [goat, goose]
}

test "a favorite who's needed elsewhere, or isn't on the shortlist, is cast like anyone else" {
  expect favored_cast([[goose], [ostrich, goose]], [none, goose]) == [goose, ostrich]
  expect favored_cast([[ostrich, goat], [goose, goat]], [goose, none]) == [ostrich, goose]
  expect favored_cast([[goose], [goose]], [none, goose]) is none
}

test "if only one favorite can be spared, it's the one with the higher billing" {
  shortlists: List<List<Performer>> = [[goat, goose], [ostrich, goat], [cook, goose]]
  expect favored_cast(shortlists, [none, goat, goose]) == [goose, goat, cook]
}

fn unfavored_seats(shortlists: [List<Performer>]) -> List<Performer?> {
  fullest_cast(shortlists, List<Performer?>.filled(shortlists.size, none))
}

test "a scene that's short has as many roles filled as can be, and top billing wins a tie" {
  expect unfavored_seats([[], [ostrich, goose], [ostrich]]) == [none, goose, ostrich]
  expect unfavored_seats([[ostrich, goose], [], [ostrich, goat]]) == [ostrich, none, goat]
  expect unfavored_seats([[ostrich], [ostrich]]) == [ostrich, none]
  expect unfavored_seats([[], []]) == [none, none]
}

test "stand-bys favor the favorites, but not if a part would go uncovered" {
  expect fullest_cast([[], [ostrich, goose]], [none, goose]) == [none, goose]
  expect fullest_cast([[goose], [goose]], [none, goose]) == [none, goose]
  expect fullest_cast([[goose], [ostrich, goose], []], [none, goose, none])
    == [goose, ostrich, none]
}

type Player = ostrich | goat | goose | cook | mop
type Shortlist = List<Player> where it.size <= 4
type Shortlists = List<Shortlist> where it.size <= 4

fn performer_for(player: Player) -> Performer {
  :actor(troupe.Actor.from_name(player.name) else panic("each player is an actor"))
}

test "whoever comes free late, the best cast needs only them and the stand-bys" (
  players: Shortlists,
  favored: [Player?; 4],
) {
  shortlists = players.map(list => list.map(player => performer_for(player)))
  favorites = favored[..players.size].map(pick => pick.map(player => performer_for(player)))
  for choice in 0..32 {
    late = Player.all.filter(player => (choice >> Int(player)) % 2 == 1).map(p => performer_for(p))
    in_time = shortlists.map(list => list.filter(other => not late.has(other)))
    standbys = fullest_cast(in_time, favorites)
    on_stage = shortlists.map(list => list.filter(other => late.has(other) or standbys.has(other)))
    expect favored_cast(on_stage, favorites) == favored_cast(shortlists, favorites)
  }
}

// A plain model of the stand-bys. It lists every way to seat them in order of merit, and strikes
// out all but the fullest, and then those without each favorite, as long as any are left.
fn first_seating(shortlists: [List<Performer>], favorites: [Performer?]) -> List<Performer?>? {
  var seatings: List<List<Performer?>> = [[]]
  for able in shortlists {
    seatings = seatings.flat_map(seats => {
      able.filter(next => not seats.has(next)).map(next => seats + [next]) + [seats + [none]]
    })
  }

  fewest = seatings.map(seats => seats.count(seat => seat is none)).min()
  seatings.retain(seats => seats.count(seat => seat is none) == fewest)
  for role, favorite in favorites {
    if favorite is not none and seatings.any(seats => seats[role] == favorite) {
      seatings.retain(seats => seats[role] == favorite)
    }
  }

  seatings.first()
}

test "the stand-bys are as full as can be, then favor the favorites, and then are the best" (
  players: Shortlists,
  favored: [Player?; 4],
) {
  shortlists = players.map(list => list.map(player => performer_for(player)))
  favorites = favored[..players.size].map(pick => pick.map(player => performer_for(player)))
  expect fullest_cast(shortlists, favorites) == first_seating(shortlists, favorites)
}
