// Others may be looking at a screen that has shown published teams. So it doesn't go back to
// showing choices until its own user asks for that there, or opens it afresh.
import router

// The projects whose screens were left like that. Back first shows such a screen as it was, and
// then starts it over.
var left_on_show = Set<Text>()

pub helper cover(project_id: Text, shows_teams: Bool) {
  var may_be_on_show =
    shows_teams or (router.arrival is :back_forward and @left_on_show.has(project_id))

  pub live is_on = @may_be_on_show and not shows_teams

  pub fn lift() { @may_be_on_show = false }

  task notice_teams {
    run while shows_teams and not @may_be_on_show

    @may_be_on_show = true
  }

  task remember {
    restart on @may_be_on_show

    if @may_be_on_show {
      @left_on_show.add(project_id)
    } else {
      _ = @left_on_show.swap_remove(project_id)
    }
  }
}
