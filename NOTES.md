# Notes

## Open questions
The brief doesn't settle these. Each says what the app does until the owner decides otherwise.

- **Should a written-down answer outlast a new code?** It doesn't, once an account has joined. So after shutting out someone who used the wrong slip, the teacher has to write the answer down again.
- **May the teacher change a written-down answer after its student has joined?** No. So if its friends then leave, the app tells only the teacher, who has to ask the student to answer.

## Rules that always hold

### Who sees and does what
- A **student** names friends for the projects of a class that they've joined. They see their classmates' names, the choices that they made themselves and, once the teams are published, their teammates.
- A **teacher** starts classes. In their own classes, and no others, they keep the class list, start projects, see the choices, and make and publish the teams.
- An **admin** is a teacher who also gives out roles. That shows them nothing of another teacher's class.
- A teacher is whoever an admin makes one.
- Only an admin disables or enables an account.
- Anyone else can't even tell that a class exists.

### Choices
- The friends that I name are seen only by me and my teacher.
- Nobody but the class's teacher can learn whom a written-down answer names, or how many, even with that student's code. Until publishing, the account that joined is told only that there is one. It still counts for the teams.
- The one exception is an account that joined before written-down answers were hidden. All of its student's answers count as its own.
- While the teams are published, my own choices are hidden from me too.
- The screen of published teams shows nothing of anyone's choices, so the class may see it.
- I name at most three. They're all different, all in my class, and none of them is me.
- Once I've joined, nobody else can name friends for me.
- Nobody names friends once choosing has closed.
- My answer is erased only if its project is deleted, I'm removed, or my account is taken out of the class.
- I'm called "Happy with anyone" only if my answer named nobody. If my named friends have all left the class, the teacher reads that, and I count as not having answered, and am not stranded.
- What I named never passes to another account that takes my place.

### Teams
- Nobody is in two teams, and no team has more students than its size.
- Only students of the class are in its teams.
- A student who named nobody, or who isn't placed, isn't stranded.
- Every suggested swap leaves each team with as many students as it had, gives the stranded student a friend that they named, and takes nobody's last friend away.
- Every swap that would do all that is suggested. It's between two placed students, and needn't move the stranded one.
- A suggestion that has stopped being safe is refused.
- Teams are published only when everyone has one. The teacher may publish while someone is stranded, after a warning that names them.
- Students learn nothing of the teams until they're published, and then only who their own teammates are.
- Published teams don't change, except that a student who leaves the class leaves their team.
- A removal takes someone's last friend from a published team only after the teacher has confirmed exactly who loses one. If that list has changed, nobody is removed, and the teacher is asked again. No name from it stays on the screen afterwards.

### Joining and leaving
- A student's code works once, and one account is at most one student in a class.
- Deleting a class, a project or a student leaves none of their choices or teams in the app.

## Other rules that a user would notice
- A class has up to 100 students, and no two of them have the same name. Capitals, extra spaces and invisible characters don't make a name different, but a look-alike letter from another alphabet does.
- A student can name anyone on the class list, whether or not they have joined.
- Only suggested swaps are promised to be safe. The teacher can still move or swap anyone by hand.
- Until a student joins, the teacher can write down their choices for them. While choosing is open, the student can replace that answer whole with their own, which starts with nobody ticked.
- A new project's teams are sized for the class as it is then. If that's empty, there are no teams, and the teacher sets the sizes again later.
- Making a team smaller, or removing it, sends those who no longer fit back to be placed.
- "Place the rest" moves nobody who is already placed. It may leave someone stranded even where a better arrangement exists.
- A double click on "Place here" is two placings.
- An undo is refused if the teams have changed since.
- Publishing closes the choosing. Unpublishing hides the teams again, and leaves it closed.
- If the teams are unpublished from another screen, one that was showing them hides the board until the teacher asks for it there, or reloads it.
- A student who is added after publishing has no team until the teacher unpublishes and places them.
- Giving a new code to a student who has joined takes their account out of the class, and erases their choices.
- Removing a student erases their choices, and drops them from everyone else's. Someone whose own answer then has no friend left is told so until publishing, and is asked again while choosing is open. If it was written down, they're told nothing new.
- The board's count of "named nobody" includes those who count as not having answered.
- If a class doesn't divide evenly, some teams are made smaller. An odd class in pairs gets one team of three instead, so nobody is alone.
- A class has one teacher, and can't be handed over. If they're made a student, nobody can manage it until they're a teacher again.
- A teacher can invite a student, and withdraw the invitation unless an admin has disabled it.
- Calls aren't limited per account.
