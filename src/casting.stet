// Chooses a scene's cast. Each role has a shortlist, best first, and nobody may take two roles.
import ./troupe { Performer }

pub spec fn is_cast(shortlists: [List<Performer>], cast: [Performer]) -> Bool {
  cast.size == shortlists.size
    and every role in 0..cast.size { shortlists[role].has(cast[role]) }
    and is_distinct(cast)
}

pub spec fn is_distinct(cast: [Performer]) -> Bool {
  every later in 0..cast.size {
    every earlier in 0..later { cast[earlier] != cast[later] }
  }
}

pub spec fn agree_before(role: Int, cast: [Performer], other: [Performer]) -> Bool {
  0 <= role <= cast.size and role <= other.size and every i in 0..role { cast[i] == other[i] }
}

// Whether `chosen` comes no later on the shortlist than `rival` does.
spec fn is_preferred(shortlist: [Performer], chosen: Performer, rival: Performer) -> Bool {
  any at in 0..shortlist.size {
    shortlist[at] == chosen and every better in 0..at { shortlist[better] != rival }
  }
}

// At the first role where the casts differ, `cast` has the better performer.
spec fn is_as_good(shortlists: [List<Performer>], cast: [Performer], other: [Performer]) -> Bool {
  cast.size == shortlists.size == other.size and every role in 0..shortlists.size {
    if agree_before(role, cast, other) and cast[role] != other[role] {
      is_preferred(shortlists[role], cast[role], other[role])
    }
  }
}

// Fills the roles in order, each with the best performer who leaves the rest possible to fill.
// Returns none if there's no way to fill them all.
pub fn best_cast(shortlists: [List<Performer>]) -> List<Performer>? {
  claim if result is some(cast) { is_cast(shortlists, cast) }
  claim every other: List<Performer> {
    if is_cast(shortlists, other) { result is some(cast) and is_as_good(shortlists, cast, other) }
  }

  complete(shortlists, [])
}

// Returns the best cast that begins with those already chosen.
fn complete(shortlists: [List<Performer>], chosen: [Performer]) -> List<Performer>? {
  proved require chosen.size <= shortlists.size and is_cast(shortlists[..chosen.size], chosen)
  claim if result is some(cast) {
    is_cast(shortlists, cast) and agree_before(chosen.size, chosen, cast)
  }

  claim every other: List<Performer> {
    if is_cast(shortlists, other) and agree_before(chosen.size, chosen, other) {
      result is some(cast) and is_as_good(shortlists, cast, other)
    }
  }

  role = chosen.size
  if role == shortlists.size { return copy chosen }
  for at, candidate in shortlists[role] {
    invariant every other: List<Performer> {
      if is_cast(shortlists, other) and agree_before(role, chosen, other) {
        every tried in 0..at { shortlists[role][tried] != other[role] }
      }
    }

    if chosen.has(candidate) { continue }
    if complete(shortlists, chosen + [candidate]) is some(cast) { return cast }
  }

  none
}

// Whether each role in this range goes to its favorite in both casts, or in neither.
spec fn favor_alike(
  favorites: [Performer?],
  from: Int,
  to: Int,
  cast: [Performer],
  other: [Performer],
) -> Bool {
  0 <= from <= to <= cast.size
    and favorites.size == cast.size == other.size
    and every role in from..to {
      (favorites[role] == cast[role]) == (favorites[role] == other[role])
    }
}

// From this role on, `cast` has the first favorite that only one of the casts has. If there's no
// such favorite, it's as good by the shortlists.
spec fn is_as_favored(
  shortlists: [List<Performer>],
  favorites: [Performer?],
  from: Int,
  cast: [Performer],
  other: [Performer],
) -> Bool {
  0 <= from <= cast.size
    and favorites.size == cast.size == other.size
    and every role in from..cast.size {
      if favor_alike(favorites, from, role, cast, other) and favorites[role] == other[role] {
        favorites[role] == cast[role]
      }
    }
    and if favor_alike(favorites, from, cast.size, cast, other) {
      is_as_good(shortlists, cast, other)
    }
}

// Gives each role from this one on to its favorite, if they're on its shortlist and that leaves the
// rest possible to fill. The other roles are filled as `best_cast` fills them.
pub fn favored_cast(
  shortlists: [List<Performer>],
  favorites: [Performer?],
  role: Size = 0,
) -> List<Performer>? {
  proved require role <= shortlists.size == favorites.size
  claim if result is some(cast) { is_cast(shortlists, cast) }
  claim every other: List<Performer> {
    if is_cast(shortlists, other) {
      result is some(cast) and is_as_favored(shortlists, favorites, role, cast, other)
    }
  }

  if role == shortlists.size { return best_cast(shortlists) }
  if favorites[role] is some(favorite) and shortlists[role].has(favorite) {
    var promised = copy shortlists
    promised[role] = [favorite]
    if favored_cast(promised, favorites, role + 1) is some(cast) { return cast }
  }

  favored_cast(shortlists, favorites, role + 1)
}

// Like `is_cast`, except that a role may be vacant, and that the later roles may be still to
// choose.
spec fn is_partial_cast(shortlists: [List<Performer>], seats: [Performer?]) -> Bool {
  seats.size <= shortlists.size and every role in 0..seats.size {
    if seats[role] is some(performer) {
      shortlists[role].has(performer) and every earlier in 0..role { seats[earlier] != seats[role] }
    }
  }
}

spec fn vacancies(seats: [Performer?]) -> Int { seats.count(seat => seat is none) }

pub spec fn is_fullest(shortlists: [List<Performer>], seats: [Performer?]) -> Bool {
  seats.size == shortlists.size
    and is_partial_cast(shortlists, seats)
    and every other: List<Performer?> {
      if other.size == shortlists.size and is_partial_cast(shortlists, other) {
        vacancies(seats) <= vacancies(other)
      }
    }
}

spec fn begins_with(seats: [Performer?], chosen: [Performer?]) -> Bool {
  chosen.size <= seats.size and every role in 0..chosen.size { seats[role] == chosen[role] }
}

spec fn is_seated(favorites: [Performer?], seats: [Performer?], role: Int) -> Bool {
  0 <= role < favorites.size == seats.size
    and favorites[role] is not none
    and seats[role] == favorites[role]
}

// Of the favorites who have their role in only one of the two, the highest billed is in `seats`.
spec fn seats_favorites_first(
  favorites: [Performer?],
  seats: [Performer?],
  other: [Performer?],
) -> Bool {
  every role in 0..favorites.size {
    if is_seated(favorites, other, role) and not is_seated(favorites, seats, role) {
      any higher in 0..role {
        is_seated(favorites, seats, higher) != is_seated(favorites, other, higher)
      }
    }
  }
}

spec fn is_as_covered(favorites: [Performer?], seats: [Performer?], other: [Performer?]) -> Bool {
  vacancies(seats) < vacancies(other)
    or (vacancies(seats) == vacancies(other) and seats_favorites_first(favorites, seats, other))
}

pub spec fn is_favored_seating(
  shortlists: [List<Performer>],
  favorites: [Performer?],
  seats: [Performer?],
) -> Bool {
  is_fullest(shortlists, seats) and every other: List<Performer?> {
    if is_fullest(shortlists, other) { seats_favorites_first(favorites, seats, other) }
  }
}

// Fills as many of the roles as can be filled at once, with none for each of the rest. Of the ways
// to do that, it takes those that seat the favorites, and then the best, both in order of billing.
pub fn fullest_cast(shortlists: [List<Performer>], favorites: [Performer?]) -> List<Performer?> {
  proved require favorites.size == shortlists.size
  claim is_favored_seating(shortlists, favorites, result)

  fill(shortlists, favorites, [])
}

// Returns the fullest cast that begins with those already chosen.
fn fill(
  shortlists: [List<Performer>],
  favorites: [Performer?],
  chosen: [Performer?],
) -> List<Performer?> {
  proved require favorites.size == shortlists.size and is_partial_cast(shortlists, chosen)
  claim result.size == shortlists.size and is_partial_cast(shortlists, result)
  claim every other: List<Performer?> {
    if other.size == shortlists.size
        and is_partial_cast(shortlists, other)
        and begins_with(other, chosen) {
      is_as_covered(favorites, result, other)
    }
  }

  role = chosen.size
  if role == shortlists.size { return copy chosen }

  // The candidates go from worst to best, so that a tie goes to the better performer.
  var fullest = fill(shortlists, favorites, chosen + [none])
  for at, candidate in reverse shortlists[role] {
    invariant every other: List<Performer?> {
      if other.size == shortlists.size
          and is_partial_cast(shortlists, other)
          and begins_with(other, chosen) {
        is_as_covered(favorites, fullest, other)
          or any untried in 0..at { other[role] == shortlists[role][untried] }
      }
    }

    if chosen.has(candidate) { continue }
    cast = fill(shortlists, favorites, chosen + [candidate])
    if covers_as_well(favorites, cast, fullest) { fullest = cast }
  }

  fullest
}

// Fewer vacancies come first, and then the first favorite whom only one of the two has seated.
fn covers_as_well(favorites: [Performer?], seats: [Performer?], other: [Performer?]) -> Bool {
  proved require favorites.size == seats.size == other.size
  claim if result {
    is_as_covered(favorites, seats, other)
  } else {
    is_as_covered(favorites, other, seats)
  }

  vacant = seats.count(seat => seat is none)
  other_vacant = other.count(seat => seat is none)
  if vacant != other_vacant { return vacant < other_vacant }
  for role, favorite in favorites {
    invariant every higher in 0..role {
      is_seated(favorites, seats, higher) == is_seated(favorites, other, higher)
    }

    if favorite is none { continue }
    has_role = seats[role] == favorite
    if has_role != (other[role] == favorite) { return has_role }
  }

  true
}

// A favorite who's on their role's shortlist always stands by, if only for another role.
pub proof fn favorite_stands_by(
  shortlists: [List<Performer>],
  favorites: [Performer?],
  seats: [Performer?],
  role: Int,
  favorite: Performer,
) {
  require 0 <= role < favorites.size == shortlists.size
    and is_favored_seating(shortlists, favorites, seats)
  require favorites[role] == favorite and shortlists[role].has(favorite)
  claim seats.has(favorite)

  if not seats.has(favorite) {
    swapped = seats.with_item_at(role, favorite)
    prove is_partial_cast(shortlists, swapped)

    // Seating them would leave the seats as full, and favor one more favorite.
    prove is_fullest(shortlists, swapped)
  }
}

// Whether everyone in the cast is on their role's shortlist, or is a latecomer who is on none.
pub spec fn is_cast_with_latecomers(shortlists: [List<Performer>], cast: [Performer]) -> Bool {
  cast.size == shortlists.size and is_distinct(cast) and every role in 0..cast.size {
    shortlists[role].has(cast[role]) or every list in shortlists { not list.has(cast[role]) }
  }
}

spec fn differences(seats: [Performer?], cast: [Performer]) -> Int {
  range_list(0, seats.size).count(role => seats.get(role) != some(cast.get(role)))
}

// Reworks a cast so that it needs nobody but its latecomers and the stand-bys. So a scene loses
// nothing if everyone else stays at home.
pub spec fn with_standbys(
  shortlists: [List<Performer>],
  seats: [Performer?],
  cast: [Performer],
) -> [Performer] {
  require shortlists.size <= 1 << 48
  require is_fullest(shortlists, seats) and is_cast_with_latecomers(shortlists, cast)
  decreases differences(seats, cast)
  claim result.size == cast.size and is_distinct(result)
  claim every role in 0..cast.size {
    (result[role] == cast[role] or seats[role] == result[role])
      and (seats.has(result[role]) or not shortlists[role].has(result[role]))
  }

  role = range_list(0, cast.size)
      .first_where(at => shortlists[at].has(cast[at]) and not seats.has(cast[at]))
    else return cast

  // The role has a stand-by, or else the cast's performer would have made the seats fuller.
  swapped = seats.with_item_at(role, cast[role])
  prove is_partial_cast(shortlists, swapped)
  prove vacancies(seats) <= vacancies(swapped)
  prove seats[role] is not none
  prove vacancies(swapped) == vacancies(seats)
  prove is_fullest(shortlists, swapped)
  standby = seats[role] else return cast
  rest = with_standbys(shortlists, swapped, cast)
  prove not swapped.has(standby)
  prove rest[role] == cast[role]
  prove not rest.has(standby)
  rest.with_item_at(role, standby)
}
