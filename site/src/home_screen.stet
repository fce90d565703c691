// The first screen, which depends on the user's role.
import ../../src/account
import ./layout { Shell }
import ./teacher_home { TeacherHome }

view HomeScreen() at "/" in Shell {
  live is_teacher = await Server.account.is_teacher()

  if @is_teacher { <TeacherHome/> }
}
