# Notes

## Open questions
None.

## Rules that always hold

### Who may do what
- A **student** names friends for the projects of a class that they've joined. They see their classmates' names, the choices that they made themselves and, once the teams are published, their teammates.
- A **teacher** starts classes. In their own classes, and no others, they keep the class list and its pairs, start projects, see the choices, and make and publish the teams.
- An **admin** is a teacher who also gives out roles, and disables or enables accounts. Nobody else does either, and it shows them nothing of another teacher's class.
- Anyone else can't even tell that a class exists.
- A student's code works once, and one account is at most one student in a class.

### Answers
- An answer names at most three friends. They're all different, all in the class, and none of them is the student.
- Nobody answers once choosing has closed. Once a student has joined, nobody else can answer for them, or change what the teacher wrote down.
- The friends that a student names are seen only by that student and their teacher. While the teams are published, they're hidden from the student too.
- Only the teacher can learn whom a written-down answer names, or how many. Until publishing, the account that used the student's code is told only that there is one. The exception is an account that joined before these were hidden, for which all of its student's answers count as its own.
- The teacher's form never silently drops a name. While its field holds text that isn't picked, even a whole name, nothing is saved, and the form keeps what's picked and says to choose from the list.
- A student is "Happy with anyone" only if their answer named nobody. If their named friends have all left the class, the teacher reads that, and they count as not having answered.
- An answer is erased exactly when its project or class is deleted, its student is removed, or a new code takes their account out of the class. That goes for a written-down one too. So no answer passes to another account.

### Teams
- Only students of the class are in its teams. Nobody is in two, and no team has more students than its size.
- A student is *stranded* if they're placed, named someone who is still in the class, and have none of those in their team.
- A swap is suggested exactly if it leaves each team with as many students as it had, gives the stranded student a friend that they named, takes nobody's last friend away, and brings no pair together. It's between two placed students, and needn't move the stranded one. A suggestion that has stopped being safe is refused.
- "Place the rest" moves nobody who is already placed, and leaves a student out only if every team with room holds someone they're kept apart from. It tries first to place as many as it can, and then to strand as few, but it may miss a better arrangement.
- Teams are published only when everyone has one, and no pair shares one. The teacher may publish while someone is stranded, after a warning that names them.
- Students learn nothing of the teams until they're published, and then only who their own teammates are.
- Published teams don't change, except that a student who leaves the class leaves their team.
- A removal takes someone's last friend from a published team only after the teacher has confirmed exactly who loses one. If that list has changed, nobody is removed, and the teacher is asked again. No name from it stays on the screen afterwards.

### Undo and "Start over"
- Undo changes only the project on the screen. It's offered until the teacher leaves that screen, and not again if they come back. It isn't offered for a change that's saved after they've left, or if the pairs rule it out as the change is saved. It's refused if the teams have changed since, or a later pair rules it out.
- "Start over" asks first exactly while a pair shares a team. It then says that it can't be undone, and names nobody. Otherwise it offers an Undo. If the teacher leaves before it's saved, there's no question and no Undo.

### Projects
- A project starts with choosing open, no answers and nothing published. Starting it, and later work on it, leave the other projects alone, and no answer passes from one to another.
- It can start from the teams of a project of its own class, and no other. One that's been deleted, or is another class's or teacher's, gets the same refusal, and nothing is created.
- Deleting a class, a project or a student leaves none of their teams in the app.

### Pairs to keep apart
- A pair is two different students of one class, in either order, joined or not. A class has up to 200, and they apply to all of its projects.
- Only the class's teacher can see or change its pairs. Anyone else is refused as for a class that doesn't exist. Nothing that a student is sent depends on them, so a student can name anyone.
- A change *brings a pair together* if they share a team after it, and didn't before. No change does that, going by the list as it's saved then, and no project starts with a pair in one team. A change or a publishing that a pair rules out is refused whole, naming the two, though right-to-left names can be drawn in the wrong order.
- Adding a pair moves nobody, and unpublishes nothing.
- A pair outlasts a rename or a new code, and is erased with either student, or with the class.

### Screens that others may see
- The screen of published teams shows nothing of anyone's choices or of the pairs. Nor do the printed codes, and the class's page shows pairs only once the teacher asks.
- Nothing that a teacher does puts a student's choices on a screen that was showing their team. If the teams are unpublished, it says that they're being changed, even once choosing reopens. It shows nothing of their answer, even whether there is one, until they ask for it there or open the project afresh. If the teams are published again, it shows their team.
- In the same way, if the teams are unpublished from another screen, a teacher's screen that was showing them hides the board until the teacher asks for it there, or opens the project afresh.
- A link or a reload opens a project *afresh*. The browser's Back and Forward don't, since they first show the screen as it was left.

## Other rules that a user would notice

### Classes
- A class has up to 100 students, and no two of them have the same name. Capitals, extra spaces and invisible characters don't make a name different, apart from the Turkish capitals that README.md lists as a limit.
- A student can name anyone on the class list, whether or not they have joined.
- Until a student joins, the teacher can write down their choices, which count for the teams like any others. While choosing is open, the student can replace that answer whole with their own, which starts with nobody ticked.
- A removed student is dropped from everyone else's choices. Someone whose own answer then has no friend left is told so until publishing, and is asked again while choosing is open. If it was written down, they're told nothing new.
- A class has one teacher, and can't be handed over. If they're made a student or disabled, nobody can manage it until that's reversed.
- A teacher can withdraw a student's invitation, unless an admin has disabled it.

### Starting a project
- A new project has empty teams, unless the teacher chooses one of the class's projects, published or not. The form lists those newest first, and offers no choice if there are none. If the chosen one is deleted while the form is open, it stays chosen, and creating is refused.
- Empty teams are sized for the class as it is then, so an empty class gets none. If a class doesn't divide evenly, some teams are made smaller. An odd class in twos gets one team of three instead, so nobody is alone.
- A chosen project's teams are taken as they're saved when the new one is created, with their numbers and sizes, even the empty ones. Anyone who had no team there waits to be placed, and the sizes don't grow for them.
- If a pair shared one of those teams, just one of the two waits. A student waits for that reason only if someone they're kept apart from stays in the team, and those with the fewest clashes stay first.

### The board
- The teacher can place, move or swap anyone by hand, even if that strands someone. Each press counts, so a double click on "Place here" places two students.
- Making a team smaller, or removing it, sends those who no longer fit back to be placed.
- "Named nobody" and "not answered" are separate totals, and count the whole class, placed or not. The other totals count only those who are placed.
- Publishing closes the choosing. Unpublishing hides the teams again, and leaves it closed.
- A student who is added after publishing has no team until the teacher unpublishes and places them.
- On a phone, messages sit clear of the bottom bar.

### What the teacher is told about pairs
- Adding a pair, even again, lists each project where the two share a team, and whether it's published. An unpublished board marks them and lists the clash. Other changes work meanwhile, including one that moves both to another team.
- Removing a pair asks first.
- Picking a student shows whom they're kept apart from, and which teams other than their own that rules out.
- The board names each unplaced student whom pairs shut out of every team with room.
- A stranded student with no swap may be kept apart from everyone they named, or have safe swaps that pairs rule out. The teacher reads the first of those that's true.
- A refusal that names a pair shows only on its project's unpublished board. If it comes after the teacher has left, the names wait until that board is opened.
