// Takes one class through random steps, on the server and on a plain model that's written from
// NOTES.md. After each step, the teacher and every student have to see what the model says.
import calls { Edit, ExportCall, Seen }
import random
import server/scenarios { TestClient }
import ../share/friends { Answer, Friends }
import ../share/plan { Plan }
import ../share/swaps { Swap }
import ./account { joined }
import ./choices
import ./classes
import ./classroom { Classroom }
import ./enrollment
import ./main { play }
import ./my_projects { Classmate, Standing }
import ./pairs
import ./roster
import ./state { Stage }
import ./teams { Outcome }

// Students, accounts and projects go by their numbers. Each project has two teams of three.
const names: List<Text> = ["Ann", "Ben", "Cy", "Dee", "Eve"]

type Step =
  | join
  | answer
  | write_down
  | place
  | take_out
  | swap
  | swap_by_hand
  | keep_apart
  | allow_together
  | open
  | close
  | publish
  | unpublish
  | next_project
  | new_code
  | leave_or_return
  | crash

data ModelProject {
  stage: Stage = :choosing,
  teams: Map<Int, Int> = Map(),
  answers: Map<Int, List<Int>> = Map(),
  friends_left: Set<Int> = Set(),
  is_written_down: Map<Int, Bool> = Map(),  // Whether the teacher gave each student's last answer.
}

data World {
  rooms: List<Classroom>,
  accounts: List<TestClient>,
  ids: List<Text>,
  codes: List<Text>,  // The last that each student was given, even if it's been used.
  class_list: List<Int> = [0, 1, 2, 3, 4],
  student_of: Map<Int, Int> = Map(),  // by account
  pairs: List<List<Int>> = [],        // Each is sorted.
  projects: List<ModelProject> = [ModelProject {}, ModelProject {}],
}

test "the server agrees with a plain model of a class" (seed: u32) with scenarios {
  set_time_limit(5m)
  play(() => {
    var world = World(), rng = random.new(seed)

    // A class that's well under way is where the steps can collide.
    for step in [Step.write_down, Step.place, Step.join] {
      for _ in 0..20 { world.take_step(step, edit rng) }
    }

    for _ in 0..50 {
      world.take_step(Step.all[rng.below(Step.all.size)], edit rng)
      world.compare()
    }
  })
}

fn World.new() -> World {
  room = Classroom(names.join("\n"))
  rooms: List<Classroom> = [copy room, room.another_project("Maps")]
  for it in rooms { it.resize([3, 3]) }

  World {
    rooms,
    accounts: ["kim", "lee", "max"].map(name => joined(name)),
    ids: names.map(name => room.id(name)),
    codes: names.map(name => room.code(name)),
  }
}

// Makes the call, which has to be accepted if it's allowed, and refused with a reason if not.
fn goes_through<T: Owned>(client: TestClient, call: ExportCall<T>, is_allowed: Bool) -> Bool {
  expect client.post_call(call).status() / 100 == if is_allowed { 2 } else { 4 }
  is_allowed
}

fn World.take_step(edit self, step: Step, edit rng: random.Rng) {
  (number, account, who, team) = (rng.below(2), rng.below(3), rng.below(5), rng.below(2))
  (room, user) = (copy @rooms[number], copy @accounts[account])
  (teacher, id) = (room.teacher, room.project_id)
  project = copy @projects[number]
  (is_listed, has_joined) = (@class_list.has(who), @student_of.values().has(who))
  is_hidden = project.stage != :published

  match step {
    :join => {
      may = is_listed and not has_joined and not @student_of.has(account)
      if goes_through(user, Server.enrollment.join(@codes[who]), may) { @student_of[account] = who }
    }
    :answer | :write_down => {
      student = if step is :answer { @student_of.get(account) else -1 } else { who }
      var named: List<Int> = [0, 1, 2, 3, 4]
      rng.shuffle(edit named)
      named.truncate(rng.below(4))
      starts_empty = step is :answer and project.is_written_down.get(student) == true
      shown: List<Int> = if starts_empty { [] } else { project.answers.get(student) else [] }
      change = Edit.of(@friends(shown), @friends(named))
      may = project.stage is :choosing
        and @class_list.has(student)
        and named.all(friend => friend != student and @class_list.has(friend))
      is_saved = if step is :answer {
        goes_through(user, Server.choices.save_mine(id, change), may)
      } else {
        goes_through(
          teacher,
          Server.choices.save_for(id, @ids[who], change),
          may and not has_joined,
        )
      }

      if is_saved {
        @projects[number].answers[student] = named
        @projects[number].is_written_down[student] = step is :write_down
        _ = @projects[number].friends_left.swap_remove(student)
      }
    }
    :place => {
      has_room = project.teams.count((other, theirs) => other != who and theirs == team) < 3
      var after = copy project
      after.teams[who] = team
      may = is_hidden and is_listed and has_room and not @brings_together(project, after)
      if goes_through(teacher, Server.teams.place(id, @ids[who], team), may) {
        @projects[number].teams[who] = team
      }
    }
    :take_out => {
      if goes_through(teacher, Server.teams.place(id, @ids[who], none), is_hidden and is_listed) {
        _ = @projects[number].teams.swap_remove(who)
      }
    }

    // Few swaps are safe, so this tries them until one is.
    :swap => for partner in 0..5 {
      after = project.swapped(who, partner)
      (had, have) = (project.with_a_friend(), after.with_a_friend())
      may = is_hidden
        and have.has(who)
        and not had.has(who)
        and had.all(other => have.has(other))
        and not @brings_together(project, after)
      swap = Swap { mover: @ids[who], partner: @ids[partner] }
      if goes_through(teacher, Server.teams.make_swap(id, @ids[who], swap), may) {
        @projects[number] = after
        break
      }
    }
    :swap_by_hand => {
      (after, plan) = (project.swapped(who, rng.below(5)), room.board().plan)
      placed = Map.of(after.teams.keys(), it => (copy @ids[it], after.teams[it]))
      swapping = room.rearranging(Plan { ..plan, placed })
      if goes_through(teacher, swapping, is_hidden and not @brings_together(project, after)) {
        @projects[number] = after
      }
    }
    :keep_apart => @keep_apart(room, who, rng.below(5))
    :allow_together => {
      pair: List<Int> = if @pairs.is_empty() {
        [0, who]
      } else {
        @pairs.remove(rng.below(@pairs.size))
      }

      teacher.send(Server.pairs.remove(room.class_id, @ids[pair[team]], @ids[pair[1 - team]]))
    }
    :open | :close => {
      if goes_through(teacher, Server.teams.set_choosing(id, step is :open), is_hidden) {
        @projects[number].stage = if step is :open { :choosing } else { :closed }
      }
    }
    :publish => {
      stranded = @class_list.filter(student => {
        (project.answers.get(student)?.size else 0) > 0 and not project.with_a_friend().has(student)
      })

      seen =
        Seen.of(Outcome { plan: room.board().plan, stranded: stranded.map(it => copy @ids[it]) })
      may = @class_list.all(student => project.teams.has(student))
        and not (is_hidden and @pairs.any(pair => project.has_together(pair)))
      if goes_through(teacher, Server.teams.publish(id, seen), may) {
        @projects[number].stage = :published
      }
    }
    :unpublish => {
      teacher.send(Server.teams.unpublish(id))
      if not is_hidden { @projects[number].stage = :closed }
    }
    :next_project => @start_from(number, rng.below(2))
    :new_code => if is_listed { @give_new_code(room, who) }
    :leave_or_return => if is_listed { @remove(room, who) } else { @add(room, who) }
    :crash => {
      scenarios.kill()
      scenarios.start([])
    }
  }
}

// Starts a project from one of the two, and then deletes either, so that there are still two.
fn World.start_from(edit self, number: Int, deleted: Int) {
  room = @rooms[number].next_project("Next")
  (had, plan) = (copy @projects[number].teams, room.board().plan)

  // The rules leave open which of a pair waits, but nobody else may.
  var started = ModelProject { teams: had }
  started.teams.retain((who, _) => plan.placed.has(@ids[who]))
  expect not @brings_together(ModelProject {}, started)
  for who, team in had {
    var with_them = copy started
    with_them.teams[who] = team
    expect started.teams.has(who) or @brings_together(started, with_them)
  }

  room.teacher.send(@rooms.remove(deleted).deleting())
  _ = @projects.remove(deleted)
  @rooms.push(room)
  @projects.push(started)
}

fn World.keep_apart(edit self, room: Classroom, who: Int, other: Int) {
  (adding, pair) = (Server.pairs.add(room.class_id, @ids[who], @ids[other]), [who, other].sorted())
  may = who != other and pair.all(student => @class_list.has(student))
  if not goes_through(room.teacher, adding, may) { return }

  if not @pairs.has(pair) { @pairs.push(pair) }
  shared = [1, 0].filter(number => @projects[number].has_together(pair))
  expect room.teacher.send(adding).map(it => (copy it.project_id, it.is_published))
    == shared.map(it => (copy @rooms[it].project_id, @projects[it].stage is :published))
}

fn World.brings_together(self, before: ModelProject, after: ModelProject) -> Bool {
  @pairs.any(pair => after.has_together(pair) and not before.has_together(pair))
}

fn World.give_new_code(edit self, room: Classroom, who: Int) {
  room.teacher.send(Server.roster.give_new_code(room.class_id, Seen.of(room.entry(names[who]))))
  @codes[who] = room.code(names[who])
  if not @student_of.values().has(who) { return }
  @student_of.retain((_, student) => student != who)
  for edit project in @projects { project.erase_answer(who) }
}

fn World.remove(edit self, room: Classroom, who: Int) {
  losses = [0, 1].filter_map(number => @loss(number, who))
  expect room.losses_without(names[who]) == losses
  if not losses.is_empty() {
    entry = Seen.of(room.entry(names[who]))
    partly_warned =
      Server.roster.remove(room.class_id, entry, Seen.of(losses[1..].map(it => copy it)))
    _ = goes_through(room.teacher, partly_warned, false)
  }

  room.remove(names[who])
  @class_list.retain(student => student != who)
  @pairs.retain(pair => not pair.has(who))
  @student_of.retain((_, student) => student != who)
  for edit project in @projects {
    _ = project.teams.swap_remove(who)
    project.erase_answer(who)
    for student in project.answers.keys() {
      if project.answers[student] == [who] {
        _ = project.answers.swap_remove(student)
        project.friends_left.add(student)
      } else {
        project.answers[student].retain(friend => friend != who)
      }
    }
  }
}

// Those whose only named friend in their published team is the leaver.
fn World.loss(self, number: Int, leaver: Int) -> roster.Loss? {
  (project, board) = (@projects[number], @rooms[number].board())
  losing = @class_list.filter(student => {
    team = project.teams.get(student) else return false
    named = project.answers.get(student) else return false
    named.filter(friend => project.teams.get(friend) == team) == [leaver]
  })

  if project.stage != :published or losing.is_empty() { return none }
  roster.Loss {
    project_id: board.id,
    title: board.title,
    student_ids: losing.map(it => copy @ids[it]),
  }
}

fn World.add(edit self, room: Classroom, who: Int) {
  room.teacher.send(Server.roster.add(room.class_id, names[who]))
  @ids[who] = room.id(names[who])
  @codes[who] = room.code(names[who])
  @class_list.push(who)
  @class_list.sort()
}

fn ModelProject.erase_answer(edit self, who: Int) {
  _ = @answers.swap_remove(who)
  _ = @friends_left.swap_remove(who)
  _ = @is_written_down.swap_remove(who)
}

fn ModelProject.swapped(self, who: Int, partner: Int) -> ModelProject {
  var after = copy self
  if @teams.has(who) and @teams.has(partner) {
    after.teams[who] = @teams[partner]
    after.teams[partner] = @teams[who]
  }

  after
}

fn ModelProject.has_together(self, pair: [Int]) -> Bool {
  [0, 1].any(team => pair.all(student => @teams.get(student) == team))
}

fn ModelProject.with_a_friend(self) -> List<Int> {
  @teams.keys().filter(student => {
    @answers.get(student)?.any(friend => @teams.get(friend) == @teams[student]) == true
  })
}

fn World.compare(self) {
  for number, project in @projects {
    board = @rooms[number].board()
    expect board.stage == project.stage and board.plan.sizes == [3, 3]
    expect board.students.map(it => (copy it.id, it.has_joined))
      == @class_list.map(it => (copy @ids[it], @student_of.values().has(it)))
    expect board.plan.placed
      == Map.of(project.teams.keys(), it => (copy @ids[it], project.teams[it]))
    expect board.friends_left
      == @class_list.filter(it => project.friends_left.has(it)).map(it => copy @ids[it])
    expect board.pairs.size == if project.stage is :published { 0 } else { @pairs.size }
    expect board.choices.size == project.answers.size
    expect project.answers.all((it, named) => board.choices.get(@ids[it]) == @friends(named))
  }

  expect @rooms[0].pairs()
    == @pairs.map(pair => pair.map(it => copy names[it]).join(" ")).join(", ")

  listed = @rooms[0].teacher.send(Server.classes.one(@rooms[0].class_id)).projects
  expect listed.map(it => it.answered) == @projects.reversed().map(it => Int(it.answers.size))

  for account, user in @accounts {
    shown = user.send(Server.enrollment.my_classes()).flat_map(class => copy class.projects)
    if @student_of.get(account) is some(me) {
      expect shown.map(it => copy it.standing) == @projects.reversed().map(it => @standing(it, me))
    } else {
      expect shown.is_empty()
    }
  }
}

fn World.standing(self, project: ModelProject, me: Int) -> Standing {
  answer: Answer = match project.answers.get(me) {
    _ if project.is_written_down.get(me) == true => :written_down
    none => if project.friends_left.has(me) { :friends_left } else { :missing }
    some(named) => :named(@friends(named))
  }

  match project.stage {
    :choosing => :choosing(my_projects.Ballot { classmates: @classmates(me, _ => true), answer })
    :closed =>
      :waiting(answer, @classmates(me, other => answer is :named(ids) and ids.has(@ids[other])))
    :published if not project.teams.has(me) => :added_late
    :published => :teamed(@classmates(me, other => project.teams.get(other) == project.teams[me]))
  }
}

fn World.classmates(self, me: Int, is_wanted: fn(Int) -> Bool) -> List<Classmate> {
  wanted = @class_list.filter(other => other != me and is_wanted(other))
  wanted.map(other => Classmate { id: @ids[other], name: names[other] })
}

fn World.friends(self, students: [Int]) -> Friends { Friends(students.map(it => copy @ids[it])) }
