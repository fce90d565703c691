// What the teacher's screens work out from a Board.
import ../../share/apart
import ../../share/friends { Answer, Friends }
import ../../share/swaps
import ../../src/teams { Board, Member }
import ./wording { listed }

// A board is sent its answers in two parts, `choices` and `friends_left`. The screens ask this, and
// each has its own words for the cases.
pub fn answer_of(board: Board, student: Str) -> Answer {
  claim if board.choices.get(student) is some(saved) {
    result is :named(friends) and friends == saved
  } else if board.friends_left.has(student) {
    result is :friends_left
  } else {
    result is :missing
  }

  if board.choices.get(student) is some(friends) { return :named(Friends(friends)) }
  if board.friends_left.has(student) { :friends_left } else { :missing }
}

// How a student is doing in the teams as they are. All but the first are for those who are placed.
pub type Situation = unplaced | with_friend | stranded | named_nobody | friends_left | unanswered

pub fn situation(board: Board, student: Str) -> Situation {
  claim (result is :unplaced) == not board.plan.placed.has(student)
  claim (result is :with_friend) == swaps.is_beside_a_choice(board.plan, board.choices, student)
  claim (result is :stranded) == swaps.has_none_of_their_choices(board.plan, board.choices, student)
  claim (result is :named_nobody)
    == (board.plan.placed.has(student) and board.choices.get(student)?.size == 0)
  claim (result is :friends_left | :unanswered)
    == (board.plan.placed.has(student) and not board.choices.has(student))
  claim if result is :friends_left | :unanswered {
    (result is :friends_left) == board.friends_left.has(student)
  }

  if board.plan.team_of(student) is none { return :unplaced }
  if swaps.has_friend(board.plan, board.choices, student) { return :with_friend }
  if swaps.is_stranded(board.plan, board.choices, student) { return :stranded }
  match answer_of(board, student) {
    :named(_) => :named_nobody
    :friends_left => :friends_left
    else => :unanswered
  }
}

pub fn who_is(board: Board, wanted: Situation) -> List<Member> {
  claim every student: Member {
    result.has(student) == (board.students.has(student) and situation(board, student.id) == wanted)
  }

  board.students.filter(student => situation(board, student.id) == wanted)
}

// Unlike a situation, these two don't depend on who is placed.
pub fn count_named_nobody(board: Board) -> Int {
  board.students.count(student => board.choices.get(student.id)?.is_empty() == true)
}

// This includes those whose friends have all left.
pub fn count_unanswered(board: Board) -> Int {
  board.students.count(student => not board.choices.has(student.id))
}

pub fn members(board: Board, team: Int) -> List<Member> {
  board.students.filter(student => board.plan.team_of(student.id) == team)
}

pub fn has_named(board: Board, student: Str, friend: Str) -> Bool {
  board.choices.get(student)?.has(friend) == true
}

pub fn friends_of(board: Board, student: Str) -> List<Member> {
  board.students.filter(other => has_named(board, student, other.id))
}

pub fn rivals_of(board: Board, student: Str) -> List<Member> {
  rivals = apart.rivals_of(board.pairs, student)
  board.students.filter(other => rivals.has(other.id))
}

// The teams that the student can't be moved to, whether or not they have room.
pub fn ruled_out(board: Board, student: Str) -> List<Int> {
  claim every team: Int {
    result.has(team)
      == (0 <= team < board.plan.sizes.size
        and board.plan.placed.get(student) != team
        and apart.holds_a_rival(board.plan, board.pairs, student, team))
  }

  taken = apart.rivals_teams(board.plan, board.pairs, student)
  List
    .filled_by(board.plan.sizes.size, team => Int(team))
    .filter(team => taken.has(team) and board.plan.team_of(student) != team)
}

pub fn is_in_a_clash(board: Board, student: Str) -> Bool {
  board.pairs.any(pair => pair.has(student) and pair.shares_a_team(board.plan))
}

pub fn find(board: Board, id: Str) -> Member? {
  board.students.first_where(student => student.id == id)
}

pub const friends_left_label = "Their friends have left the class"

pub fn team_name(team: Int) -> Text { "Team {team + 1}" }

pub fn names(students: [Member]) -> Text { listed(students.map(student => copy student.name)) }
