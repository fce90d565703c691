// The class that most scenes are set in.
import calls { Edit, ExportCall, Seen }
import server/scenarios { TestClient }
import ../share/friends { Answer, Friends }
import ../share/plan { Plan, TeamSize }
import ../share/swaps { Swap }
import ./account { joined }
import ./choices
import ./classes
import ./enrollment
import ./my_projects
import ./pairs
import ./people { invited }
import ./projects
import ./roster { Entry }
import ./state { Name }
import ./teams { Board, Outcome }

pub data Classroom { teacher: TestClient, class_id: Text, project_id: Text }

// Tess teaches it, and nobody has joined yet. It has one project, whose teams are empty.
pub fn Classroom.new(
  names: Str = "Ann\nBen\nCy\nDee\nEve\nFlo",
  team_size: TeamSize = 3,
) -> Classroom {
  (teacher, _) = invited("tess", :teacher)
  class_id = teacher.send(Server.classes.create("8B"))
  teacher.send(Server.roster.add(class_id, names))
  project_id = teacher.send(Server.projects.create(class_id, "Volcanoes", team_size))
  Classroom { teacher, class_id, project_id }
}

pub fn four_in_twos() -> Classroom { Classroom("Ann\nBen\nCy\nDee", team_size: 2) }

// The usual six, published in order. Also returns Ann, who has named Ben.
pub fn published_with_ann() -> (Classroom, TestClient) {
  room = Classroom()
  ann = room.student("Ann")
  _ = ann.send(room.naming("Ben"))
  room.arrange("Ann Ben Cy | Dee Eve Flo")
  room.publish()
  (room, ann)
}

// A class list of any length.
pub fn numbered_names(count: Int) -> Text {
  List.filled_by(count, number => Text("Student {number.zero_pad(2)}")).join("\n")
}

// The same class, with a new project whose teams are empty.
pub fn Classroom.another_project(self, title: Name, team_size: TeamSize = 3) -> Classroom {
  creating = Server.projects.create(@class_id, title, team_size)
  Classroom { ..self, project_id: @teacher.send(creating) }
}

// The same class, with a new project that starts from this one's teams.
pub fn Classroom.next_project(self, title: Name) -> Classroom {
  creating = Server.projects.create_from(@class_id, @project_id, title)
  Classroom { ..self, project_id: @teacher.send(creating) }
}

// A deletion of the project as it is now.
pub fn Classroom.deleting(self) -> ExportCall<()> {
  listed = @teacher.send(Server.classes.one(@class_id)).projects
  summary = listed.first_where(it => it.id == @project_id) else panic("already deleted")
  Server.projects.delete(Seen.of(summary))
}

pub fn Classroom.entry(self, name: Str) -> Entry {
  everyone = @teacher.send(Server.roster.list(@class_id))
  everyone.first_where(entry => entry.name == name) else panic("not on the class list")
}

pub fn Classroom.id(self, name: Str) -> Text { @entry(name).id }

pub fn Classroom.code(self, name: Str) -> Text { @entry(name).code else panic("already joined") }

// Has a student sign up and use their code.
pub fn Classroom.student(self, name: Str) -> TestClient {
  student = joined(name.lower_ascii())
  student.send(Server.enrollment.join(@code(name)))
  student
}

pub fn Classroom.losses_without(self, name: Str) -> List<roster.Loss> {
  @teacher.send(Server.roster.removal_warning(@class_id, @id(name))).losses
}

// A removal that confirms the warning as it is now.
pub fn Classroom.removing(self, name: Str) -> ExportCall<()> {
  Server.roster.remove(@class_id, Seen.of(@entry(name)), Seen.of(@losses_without(name)))
}

pub fn Classroom.remove(self, name: Str) { @teacher.send(@removing(name)) }

// Takes names with spaces between them.
pub fn Classroom.ids(self, names: Str) -> Friends {
  Friends(names.words().list().map(name => @id(name)))
}

// A student's first answer.
pub fn Classroom.naming(self, names: Str) -> ExportCall<Friends> {
  Server.choices.save_mine(@project_id, Edit.of(@ids(""), @ids(names)))
}

// Has the teacher enter first answers, which are written as "Ann: Ben Cy, Ben: Ann".
pub fn Classroom.write_down(self, answers: Str) {
  for answer in answers.split(',') {
    (name, named) = answer.cut(':')
    change = Edit.of(@ids(""), @ids(named else ""))
    _ = @teacher.send(Server.choices.save_for(@project_id, @id(name.trim()), change))
  }
}

pub fn Classroom.answer_seen_by(self, student: TestClient) -> Answer {
  :choosing(ballot) =
    student.send(Server.my_projects.one(@project_id)).standing else panic("choosing has closed")
  ballot.answer
}

pub fn Classroom.friends_seen_by(self, student: TestClient) -> Friends {
  :named(friends) = @answer_seen_by(student) else panic("they see no answer of their own")
  friends
}

// Adds pairs, which are written as "Ann Ben, Ann Cy".
pub fn Classroom.keep_apart(self, written: Str) {
  for names in written.split(',') {
    ids = names.words().list().map(name => @id(name))
    _ = @teacher.send(Server.pairs.add(@class_id, ids[0], ids[1]))
  }
}

pub fn Classroom.allow_together(self, one: Str, other: Str) {
  @teacher.send(Server.pairs.remove(@class_id, @id(one), @id(other)))
}

// The saved pairs, written in the same way.
pub fn Classroom.pairs(self) -> Text {
  everyone = @teacher.send(Server.roster.list(@class_id))
  @teacher.send(Server.pairs.list(@class_id))
    .map(pair => everyone.filter(it => pair.has(it.id)).map(it => copy it.name).join(" "))
    .join(", ")
}

pub fn Classroom.board(self) -> Board { @teacher.send(Server.teams.board(@project_id)) }

// Places students in teams, which are written as "Ann Ben | Cy".
pub fn Classroom.arrange(self, lineup: Str) {
  for team, names in lineup.split('|').list() {
    for name in names.words() {
      @teacher.send(Server.teams.place(@project_id, @id(name), team))
    }
  }
}

// The saved teams, written in the same way.
pub fn Classroom.teams(self) -> Text {
  Board { plan, students, .. } = @board()
  names = List.filled_by(plan.sizes.size, team => {
    students.filter(it => plan.team_of(it.id) == team).map(it => copy it.name).join(" ")
  })

  names.join(" | ")
}

// A change from the teams as they are now to `plan`.
pub fn Classroom.rearranging(self, plan: Plan) -> ExportCall<Bool> {
  Server.teams.rearrange(@project_id, Seen.of(@board().plan), plan)
}

pub fn Classroom.resize(self, sizes: [TeamSize]) {
  _ = @teacher.send(@rearranging(@board().plan.resized(sizes)))
}

// Takes two names with a space between them.
pub fn Classroom.swap_of(self, names: Str) -> Swap {
  ids = @ids(names)
  Swap { mover: ids[0], partner: ids[1] }
}

pub fn Classroom.swapping_by_hand(self, names: Str) -> ExportCall<Bool> {
  @rearranging(swaps.swapped(@board().plan, @swap_of(names)))
}

// The swap that would be suggested for the first of the two.
pub fn Classroom.swapping_as_suggested(self, names: Str) -> ExportCall<Bool> {
  swap = @swap_of(names)
  Server.teams.make_swap(@project_id, swap.mover, swap)
}

pub fn Classroom.publish(self, stranded: Str = "") {
  outcome = Outcome { plan: @board().plan, stranded: @ids(stranded) }
  @teacher.send(Server.teams.publish(@project_id, Seen.of(outcome)))
}
