# Notes

## Open questions
None.

## Rules that always hold

### Who sees and does what
- A **student** names friends for the projects of a class that they've joined. They see their classmates' names, the choices that they made themselves and, once the teams are published, their teammates.
- A **teacher** starts classes. In their own classes, and no others, they keep the class list and its pairs, start projects, see the choices, and make and publish the teams.
- An **admin** is a teacher who also gives out roles. That shows them nothing of another teacher's class.
- A teacher is whoever an admin makes one.
- Only an admin disables or enables an account.
- Anyone else can't even tell that a class exists.

### Choices
- The friends that I name are seen only by me and my teacher.
- Nobody but the class's teacher can learn whom a written-down answer names, or how many, even with that student's code. Until publishing, the account that joined is told only that there is one. It still counts for the teams.
- The one exception is an account that joined before written-down answers were hidden. All of its student's answers count as its own.
- While the teams are published, my own choices are hidden from me too.
- The screen of published teams shows nothing of anyone's choices, so the class may see it.
- Nothing that a teacher does puts my choices on a screen that was showing my team. If the teams are unpublished, it says that they're being changed, even once choosing reopens. It shows nothing of my answer, even whether there is one, until I ask for it there or open the project afresh. If they're published again, it shows my team.
- I name at most three. They're all different, all in my class, and none of them is me.
- Saving a student's choices never silently drops a name that the teacher has entered. While the field holds text that isn't picked, even a whole name, nothing is saved, and the form keeps what's picked and says to choose from the list.
- Once I've joined, nobody else can name friends for me, or change an answer that was written down.
- Nobody names friends once choosing has closed.
- My answer is erased only if its project is deleted, I'm removed, or my account is taken out of the class.
- I'm called "Happy with anyone" only if my answer named nobody. If my named friends have all left the class, the teacher reads that, and I count as not having answered, and am not stranded.
- What I named never passes to another account that takes my place.

### Teams
- Nobody is in two teams, and no team has more students than its size.
- Only students of the class are in its teams.
- A student who named nobody, or who isn't placed, isn't stranded.
- Every suggested swap leaves each team with as many students as it had, gives the stranded student a friend that they named, and takes nobody's last friend away.
- Every swap that would do all that, and brings no pair together, is suggested. It's between two placed students, and needn't move the stranded one.
- A suggestion that has stopped being safe is refused.
- Teams are published only when everyone has one. The teacher may publish while someone is stranded, after a warning that names them.
- Students learn nothing of the teams until they're published, and then only who their own teammates are.
- Published teams don't change, except that a student who leaves the class leaves their team.
- A removal takes someone's last friend from a published team only after the teacher has confirmed exactly who loses one. If that list has changed, nobody is removed, and the teacher is asked again. No name from it stays on the screen afterwards.

### Projects
- Starting a project changes no other project, and later work on one leaves the others alone.
- Undo changes only the project on the screen. It's offered only until the teacher leaves that screen, even if they come back, and not at all for a change that's saved after they've left.
- No answer passes from one project to another.
- A project starts with choosing open, no answers and nothing published.
- It can start from the teams of a project of its own class, and no other. One that's been deleted, or is another class's or teacher's, gets the same refusal, and nothing is created.

### Pairs to keep apart
- A pair is two different students of one class, in either order, joined or not. A class has up to 200, and they apply to all of its projects.
- Only the class's teacher can see or change its pairs. Anyone else is refused as for a class that doesn't exist.
- Nothing that a student is sent depends on the pairs, so they can still name anyone.
- The class's page shows pairs only once the teacher asks. The published screen and the printed codes show nothing of them.
- A change *brings a pair together* if they share a team after it, and didn't before. No change to the teams does that, going by the list as it's saved then. It's refused whole, naming the two, though right-to-left names can be drawn in the wrong order (see README.md).
- No change offers an Undo that the pairs rule out as it's saved. One that a later pair rules out is refused.
- "Start over" never loses the teams without either asking first or offering an Undo, unless the teacher leaves before it's saved. It asks exactly while a pair shares a team, says that it can't be undone, and names nobody.
- No suggested swap brings a pair together, and nor does "Place the rest". That leaves a student out only if every team with room holds someone they're kept apart from.
- No project starts with a pair in one team, even if they share one in the project that it starts from.
- No teams become published while a pair shares one. The refusal names them.
- Adding a pair moves nobody, and unpublishes nothing.
- A pair outlasts a rename or a new code, and is erased with either student, or with the class.

### Joining and leaving
- A student's code works once, and one account is at most one student in a class.
- Deleting a class, a project or a student leaves none of their choices or teams in the app.

## Other rules that a user would notice
- A class has up to 100 students, and no two of them have the same name. Capitals, extra spaces and invisible characters don't make a name different, except for the Turkish capitals of i and ı. An accent does, and so does a look-alike letter from another alphabet.
- A student can name anyone on the class list, whether or not they have joined.
- Only suggested swaps are promised to strand nobody. The teacher can still move or swap anyone by hand, unless that brings a pair together.
- Until a student joins, the teacher can write down their choices for them. While choosing is open, the student can replace that answer whole with their own, which starts with nobody ticked.
- A new project has empty teams, unless the teacher chooses one of the class's projects, published or not. The form lists those newest first, and offers no choice if there are none.
- Empty teams are sized for the class as it is then. If that's empty, there are no teams, and the teacher sets the sizes again later.
- A chosen project's teams are taken as they're saved when the new one is created, with their numbers and sizes, even the empty ones. Anyone who had no team there waits to be placed, and the sizes don't grow for them.
- If a pair shared one of those teams, the project is still created, and just one of the two waits. A student waits for that reason only if someone they're kept apart from stays in the team, and those with the fewest clashes stay first. Picking them on the board shows why.
- If the chosen project is deleted while the form is open, it stays chosen, and creating is refused.
- Making a team smaller, or removing it, sends those who no longer fit back to be placed.
- "Place the rest" moves nobody who is already placed. It tries first to place as many as it can, and then to strand as few. It may leave someone out or stranded even where a better arrangement exists.
- The board names each unplaced student whom pairs shut out of every team with room, whether or not "Place the rest" has been pressed.
- Adding a pair, even again, tells the teacher each project where the two share a team, and whether it's published. An unpublished board marks them and lists the clash. Other changes work meanwhile, including one that moves both to another team.
- Picking a student shows whom they're kept apart from, and which teams other than their own that rules out.
- A stranded student with no swap may be kept apart from everyone they named, or have safe swaps that pairs rule out. The teacher reads the first of those that's true.
- Removing a pair asks first.
- A refusal that names a pair shows only on its project's unpublished board. If it comes after the teacher has left, the names wait until that board is opened.
- A double click on "Place here" is two placings.
- An undo is refused if the teams have changed since.
- Publishing closes the choosing. Unpublishing hides the teams again, and leaves it closed.
- If the teams are unpublished from another screen, one that was showing them hides the board until the teacher asks for it there, or opens the project afresh.
- A link or a reload opens a project afresh, for a student or a teacher. The browser's Back and Forward don't, since they first show the screen as it was left.
- A student who is added after publishing has no team until the teacher unpublishes and places them.
- Giving a new code to a student who has joined takes their account out of the class, and erases their choices, even written-down ones.
- Removing a student erases their choices, and drops them from everyone else's. Someone whose own answer then has no friend left is told so until publishing, and is asked again while choosing is open. If it was written down, they're told nothing new.
- The board's "named nobody" and "not answered" are separate totals, and count the whole class, placed or not. Its other totals count only those who are placed.
- On a phone, messages sit clear of the bottom bar.
- If a class doesn't divide evenly, some teams are made smaller. An odd class in pairs gets one team of three instead, so nobody is alone.
- A class has one teacher, and can't be handed over. If they're made a student or disabled, nobody can manage it until that's reversed.
- A teacher can invite a student, and withdraw the invitation unless an admin has disabled it.
- Calls aren't limited per account.
