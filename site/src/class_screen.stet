// One class, as its teacher sees it.
import ../../src/classes
import ../../src/projects
import ../../src/roster
import ./class_list { ClassList }
import ./layout { Heading, Shell }
import ./project_list { ProjectSection }

view ClassScreen(id: Text) at "/classes/{id}" in Shell {
  live name = await Server.classes.name(id)
  live students = await Server.roster.list(id)
  live listed = await Server.projects.list(id)

  <header><Heading title={@name} parent="Your classes" parent_address="/"/></header>
  <ProjectSection class_id={id} listed={@listed} has_students={not @students.is_empty()}/>
  <ClassList class_id={id} students={@students}/>
}
