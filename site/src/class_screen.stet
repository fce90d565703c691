// One class, as its teacher sees it.
import ../../src/classes
import ../../src/roster
import ./class_list { ClassList }
import ./layout { Heading, Shell }

view ClassScreen(id: Text) at "/classes/{id}" in Shell {
  live name = await Server.classes.name(id)
  live students = await Server.roster.list(id)

  <header><Heading title={@name} parent="Your classes" parent_address="/"/></header>
  <ClassList class_id={id} students={@students}/>
}
