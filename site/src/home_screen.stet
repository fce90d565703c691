// The first screen, which depends on the user's role.
import ../../src/account
import ../../src/enrollment
import ./layout { Shell }
import ./student_home { JoinedClassSection, StudentHome }
import ./teacher_home { TeacherHome }

view HomeScreen() at "/" in Shell {
  live is_teacher = await Server.account.is_teacher()
  live joined = await Server.enrollment.my_classes()

  if @is_teacher {
    <TeacherHome/>

    // They may have been a student before they were made a teacher.
    for class in @joined { <JoinedClassSection joined={class}/> }
  } else {
    <StudentHome joined={@joined}/>
  }
}
