// Chooses a scene's cast. Each role has a shortlist, best first, and nobody may take two roles.
import ./troupe { Performer }

pub spec fn is_cast(shortlists: [List<Performer>], cast: [Performer]) -> Bool {
  cast.size == shortlists.size
    and every role in 0..cast.size { shortlists[role].has(cast[role]) }
    and is_distinct(cast)
}

pub spec fn is_distinct(cast: [Performer]) -> Bool {
  every later in 0..cast.size {
    every earlier in 0..later { cast[earlier] != cast[later] }
  }
}

pub spec fn agree_before(role: Int, cast: [Performer], other: [Performer]) -> Bool {
  0 <= role <= cast.size and role <= other.size and every i in 0..role { cast[i] == other[i] }
}

// Whether `chosen` comes no later on the shortlist than `rival` does.
spec fn is_preferred(shortlist: [Performer], chosen: Performer, rival: Performer) -> Bool {
  any at in 0..shortlist.size {
    shortlist[at] == chosen and every better in 0..at { shortlist[better] != rival }
  }
}

// At the first role where the casts differ, `cast` has the better performer.
spec fn is_as_good(shortlists: [List<Performer>], cast: [Performer], other: [Performer]) -> Bool {
  cast.size == shortlists.size == other.size and every role in 0..shortlists.size {
    if agree_before(role, cast, other) and cast[role] != other[role] {
      is_preferred(shortlists[role], cast[role], other[role])
    }
  }
}

// Fills the roles in order, each with the best performer who leaves the rest possible to fill.
// Returns none if there's no way to fill them all.
pub fn best_cast(shortlists: [List<Performer>]) -> List<Performer>? {
  claim if result is some(cast) { is_cast(shortlists, cast) }
  claim every other: List<Performer> {
    if is_cast(shortlists, other) { result is some(cast) and is_as_good(shortlists, cast, other) }
  }

  complete(shortlists, [])
}

// Returns the best cast that begins with those already chosen.
fn complete(shortlists: [List<Performer>], chosen: [Performer]) -> List<Performer>? {
  proved require chosen.size <= shortlists.size and is_cast(shortlists[..chosen.size], chosen)
  claim if result is some(cast) {
    is_cast(shortlists, cast) and agree_before(chosen.size, chosen, cast)
  }

  claim every other: List<Performer> {
    if is_cast(shortlists, other) and agree_before(chosen.size, chosen, other) {
      result is some(cast) and is_as_good(shortlists, cast, other)
    }
  }

  role = chosen.size
  if role == shortlists.size { return copy chosen }
  for at, candidate in shortlists[role] {
    invariant every other: List<Performer> {
      if is_cast(shortlists, other) and agree_before(role, chosen, other) {
        every tried in 0..at { shortlists[role][tried] != other[role] }
      }
    }

    if chosen.has(candidate) { continue }
    if complete(shortlists, chosen + [candidate]) is some(cast) { return cast }
  }

  none
}

// Fills as many of the roles as can be filled at once, with none for each of the rest. Of the ways
// to do that, it takes the best in order of billing.
pub fn fullest_cast(shortlists: [List<Performer>]) -> List<Performer?> { fill(shortlists, []) }

// Returns the fullest cast that begins with those already chosen.
fn fill(shortlists: [List<Performer>], chosen: [Performer?]) -> List<Performer?> {
  role = chosen.size
  if role == shortlists.size { return copy chosen }

  // The choices go from worst to best, so that a tie goes to the better performer.
  var fullest = fill(shortlists, chosen + [none])
  for candidate in reverse shortlists[role] {
    if chosen.has(candidate) { continue }
    cast = fill(shortlists, chosen + [candidate])
    if cast.count(seat => seat is none) <= fullest.count(seat => seat is none) { fullest = cast }
  }

  fullest
}
