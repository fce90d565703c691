// The class that most scenes are set in.
import server/scenarios { TestClient }
import ./account { joined }
import ./classes
import ./enrollment
import ./people { invited }
import ./projects
import ./roster { Entry }

pub data Classroom { teacher: TestClient, class_id: Text, project_id: Text }

// Tess teaches it, and nobody has joined yet. Its one project has teams of three.
pub fn Classroom.new(names: Str = "Ann\nBo\nCy\nDi\nEd\nFlo") -> Classroom {
  (teacher, _) = invited("tess", :teacher)
  class_id = teacher.send(Server.classes.create("8B"))
  teacher.send(Server.roster.add(class_id, names))
  project_id = teacher.send(Server.projects.create(class_id, "Bridges", 3))
  Classroom { teacher, class_id, project_id }
}

pub fn Classroom.entry(self, name: Str) -> Entry {
  everyone = @teacher.send(Server.roster.list(@class_id))
  everyone.first_where(entry => entry.name == name) else panic("not on the class list")
}

pub fn Classroom.id(self, name: Str) -> Text { @entry(name).id }

pub fn Classroom.code(self, name: Str) -> Text { @entry(name).code else panic("already joined") }

// Has a student sign up and use their code.
pub fn Classroom.student(self, name: Str) -> TestClient {
  student = joined(name.lower_ascii())
  student.send(Server.enrollment.join(@code(name)))
  student
}
