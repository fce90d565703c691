// The teams of one project: how large each may be, and who has been placed where.

pub const max_students = 100

pub type TeamSize = Int where 1 <= it <= max_students, "A team has from 1 to 100 students."

// A team is known by its position in `sizes`. `placed` gives a student's team by their id, so
// nobody can be in two.
pub data Plan { sizes: List<TeamSize> = [], placed: Map<Text, Int> = Map() }

pub fn Plan.team_of(self, student: Str) -> Int? { @placed.get(student) }

pub fn Plan.head_count(self, team: Int) -> Int { @placed.values().count(other => other == team) }

pub fn Plan.places(self) -> Int { @sizes.sum(size => Int(size)) }

pub fn Plan.has_room(self, team: Int) -> Bool {
  claim result
    == (@sizes.get(team) is some(size) and @placed.values().count(other => other == team) < size)

  0 <= team < @sizes.size and @head_count(team) < @sizes[team]
}

pub fn Plan.has_a_free_place(self) -> Bool {
  claim result == any team: Int { @has_room(team) }

  for team in 0..@sizes.size {
    if @has_room(team) { return true }
  }

  false
}

// Whether everyone is in a team that exists, and no team is over its size.
pub fn Plan.fits(self) -> Bool {
  // The code and the store's rules both call this, so it has a claim of its own.
  claim result
    == (@sizes.size <= max_students
      and (every _, team in @placed { 0 <= team < @sizes.size })
      and every team, size in @sizes { @placed.values().count(other => other == team) <= size })

  @sizes.size <= max_students
    and @placed.all((_, team) => 0 <= team < @sizes.size and @head_count(team) <= @sizes[team])
}

// Puts a student in a team, or in none. The result may not fit.
pub fn Plan.moved(self, student: Str, to: Int?) -> Plan {
  claim result.sizes == @sizes and result.team_of(student) == to
  claim if to is none and @fits() { result.fits() }
  claim every other: Text { other == student or result.team_of(other) == @team_of(other) }

  var next = copy self
  if to is some(team) {
    next.placed[student] = team
  } else {
    next.placed.retain((id, _) => id != student)
  }

  next
}

// Gives the teams new sizes. Anyone who no longer fits in their team is left unplaced.
pub fn Plan.resized(self, sizes: [TeamSize]) -> Plan {
  claim result.sizes == sizes
  claim if sizes.size <= max_students { result.fits() }
  claim every student, team in result.placed { @team_of(student) == team }
  claim every student, team in @placed { result.placed.has(student) or not result.has_room(team) }

  var next = Plan { sizes }
  for student, team in @placed {
    if next.has_room(team) { next.placed[student] = team }
  }

  next
}

// Splits a class evenly into teams of up to `wanted`. If pairs would leave someone on their own,
// one team has three.
pub fn even_sizes(students: Int, wanted: TeamSize) -> List<TeamSize> {
  require 0 <= students <= max_students

  teams = if wanted == 2 and students > 1 { students / 2 } else { students.ceil_div(wanted) }
  List.filled_by(teams, team => TeamSize((students - team).ceil_div(teams)))
}
