// The kingdom is a three by three grid, with a road between each pair of neighbors.

type Coordinate = Int where 0 <= it <= 2

pub table Place | row: Coordinate | column: Coordinate | preposition: Str {
  tower         | 0               | 0                  | "at"
  cave          | 0               | 1                  | "in"
  castle        | 0               | 2                  | "at"
  wood          | 1               | 0                  | "in"
  bridge        | 1               | 1                  | "on"
  market        | 1               | 2                  | "at"
  pond          | 2               | 0                  | "at"
  racecourse    | 2               | 1                  | "at"
  inn           | 2               | 2                  | "at"
}

pub table Direction | rows: Int | columns: Int {
  north             | -1        | 0
  east              | 0         | 1
  south             | 1         | 0
  west              | 0         | -1
}

// Returns the place as it follows a verb, as in "on the bridge".
pub fn Place.located(self) -> Text { "{@preposition} the {@name}" }

// Returns the number of roads on the shortest way between two places.
pub fn distance(from: Place, to: Place) -> Int {
  claim (result == 0) == (from == to)
  claim 0 <= result <= 4

  (from.row - to.row).abs() + (from.column - to.column).abs()
}

// Returns none at the edge of the kingdom.
pub fn Place.neighbor(self, direction: Direction) -> Place? {
  row = try Coordinate.of(@row + direction.rows)
  column = try Coordinate.of(@column + direction.columns)
  place_at(row, column)
}

// Returns the next place on the way to the goal, or the goal for someone who's already there.
pub fn Place.toward(self, goal: Place) -> Place {
  claim distance(self, result) <= 1
  claim distance(result, goal) == max(distance(self, goal) - 1, 0)

  if @column != goal.column {
    return place_at(@row, @column + (goal.column - @column).sign())
  }

  place_at(@row + (goal.row - @row).sign(), @column)
}

// Returns each place that's entered on the way to the goal.
pub fn Place.route(self, goal: Place) -> List<Place> {
  claim result.size == distance(self, goal)

  var route = List<Place>(), place = self
  while place != goal {
    place = place.toward(goal)
    route.push(place)
  }

  route
}

fn place_at(row: Coordinate, column: Coordinate) -> Place {
  claim result.row == row and result.column == column

  Place.all[3 * row + column]
}
