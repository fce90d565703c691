// One class, as its teacher sees it.
import calls { Seen }
import router
import widgets/dialog
import ../../src/classes { ClassSummary }
import ../../src/roster
import ./class_list { ClassList }
import ./layout { Heading, Shell }
import ./manage_menu { ManageMenu }
import ./pair_list { PairSection }
import ./project_list { ProjectSection }

view ClassScreen(id: Text) at "/classes/{id}" in Shell {
  live class = await Server.classes.one(id)
  live students = await Server.roster.list(id)

  <header>
    <Heading title={@class.name} parent="Your classes" parent_address="/"/>
    <ManageMenu
      id={id}
      name={@class.name}
      on.rename={await Server.classes.rename(id, value)}
      on.delete={delete(@class)}
    />
  </header>
  <ProjectSection class_id={id} listed={@class.projects} has_students={not @students.is_empty()}/>
  if @students.size > 1 { <PairSection class_id={id} students={@students}/> }
  <ClassList class_id={id} students={@students}/>
}

action delete(class: ClassSummary) {
  skip if running

  detail = "Its class list, projects, choices and teams will be erased for good."
  if await dialog.confirm(
    "Delete {class.name}?",
    detail: detail,
    accept: "Delete class",
    is_destructive: true,
  ) {
    // allow(unchecked-edit): It's the value that the teacher was asked about.
    await Server.classes.delete(Seen.of(class))
    router.replace("/")
  }
}
