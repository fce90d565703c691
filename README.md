# One Friend on My Team

A web app that mixes a class into project teams, while trying to keep each student with someone they named.

A teacher pastes in a class list and hands each student a code to join with. For each project, students privately name up to three classmates. The teacher sets the team sizes and places students one at a time, or lets the app place the rest. A project can also start with the teams of an earlier one. Anyone who has none of their choices is listed, with every single swap that would help them and strand nobody else. The teacher can also keep a private list of pairs who mustn't share a team, and no move, swap or suggestion then brings one together. When the teams are published, each student sees only their teammates.

    ADMIN_EMAIL=you@example.com ADMIN_PASSWORD=a-long-password stet run --watch

Open http://127.0.0.1:8081, sign in with those details, and press **Try a sample class**. To see a student's side, create an account in a private window (the mailed code is printed in the terminal), and enter a code from the class's page. This needs Node 22.15 or later.

Everyone who signs up is a student. The admin can teach, and makes others teachers or admins on the People screen. Teachers can see the list of accounts, and can invite students. Only admins disable or enable an account, and they can demote or disable each other.

Students and pairs are listed in order of name, ignoring accents and capitals: Álvaro, Ann, Émile, Omar, Ömer, Zoe. That one rule is used for every language, so a Swedish Ö comes with O, and not after Z. Names that differ only by an accent, such as Rene and René, are two students, and always come in the same order. Digits are compared one at a time, so "Student 10" comes before "Student 2".

## Known limits
- A student can be renamed to nothing but invisible characters, such as a left-to-right mark. Their classmates then see a tick box with no name.
- The check that two students don't share a name doesn't know the Turkish capitals of i and ı, so a class can have both Işık and IŞIK.
- That check also misses look-alike letters from another alphabet, so a class can have a second Ann whose A is Cyrillic.
- If names are written right to left, a refusal that lists several pairs can be drawn in the wrong order, so that each name seems to be paired with someone else. The refusal itself is right.
- "Place the rest" can strand a student even though their friend's team has room. If only Flo is waiting, and she named Ann, she may go to a smaller team than Ann's. The teacher can then move her by hand.
- The board can say that no swap would help "without stranding someone else" when there's nobody to strand. If Ann and her friend Ben are each alone in a team, it says that, though moving either one would do.
- If the teacher writes down an answer for the wrong student, it can't be taken back. Emptying it gives "Happy with anyone", and never "No answer yet".
- Giving a new code to a student who has joined also erases any answer that the teacher wrote down for them. The dialog only says that the account's choices will be erased.
- On a phone, a very long name under "Needs a friend" runs off the screen, and the page scrolls sideways.
- If a teacher's account is disabled, their classes stay. The students can still answer, but nobody can make their teams, and not even an admin can delete the class.

## What's proved and what's tested
NOTES.md has the rules. `stet prove --thorough` and `stet test --thorough --scripts` check them.

No proof rules out a panic, or says how long a call takes. They all trust Stet's store, and its sign-in to say who is calling. The proofs about saving cover what the server does with a call, and not which call a button sends. A call that's proved to be accepted still has to pass the checks on every write (below), and that's only tested.

**Proved about the teams**
- A student is stranded exactly if they're placed, named someone who is still in the class, and have none of those in their team. The board sorts students by that, and is sent the whole class, the saved teams and all of the class's saved choices. Drawing them is only tested.
- The board tells apart those who named nobody, those who haven't answered, and those whose friends have all left, who count as not having answered. Its wording and totals, and the count of answers in the list of projects, are only tested.
- Every swap that's found keeps each team's size and head count, gives the stranded student a friend that they named, takes nobody's last one, and brings no pair together. Every such swap is found. That the page lists and describes them correctly, and says why there are none, is only tested, and one reason can mislead (see above).
- When the server accepts a suggested swap, the student gains a friend and nobody loses their last, going by the saved rows. Those two students trade teams, and nothing else changes in any class, project or choice. A safe swap from the class's teacher is accepted, unless the teams are published or it brings a pair together.
- "Place the rest" comes to an end, keeps the sizes, overfills no team, moves nobody who is placed, and brings no pair together. It leaves a student out only if every team with room holds someone they're kept apart from. How many it places beyond that, how few it strands, and the message about who's left out are only tested. It runs in the page, and the server takes its teams like any that the teacher made by hand.
- Placing, rearranging, closing, publishing and unpublishing each save just that change, to that project. A change to all the teams at once, such as an undo, is refused unless the saved teams are those that the page says it saw.
- When the server saves a suggested swap, or a change to all the teams at once, it says that this can be undone exactly if going back would bring no saved pair together. If the page says that a change has to be undoable, it's saved only if it is. That the page offers Undo by that answer, and that "Start over" otherwise asks first, are only tested.
- Publishing saves the teams that the teacher confirmed, and only if they confirmed each student who is stranded. That the dialog shows those names is only tested.
- A student is removed only if the teacher confirmed exactly who would lose the last named friend in their team, in each published project. That the dialog shows those names, and then clears them, is only tested.

**Proved about starting a project**
- Starting one adds just that project, with choosing open. It changes no other project, and saves no answer.
- Starting from an earlier project is accepted exactly if the caller teaches the class, and that project is in it.
- The new project has the earlier one's saved sizes, and no pair shares a team. Nobody has a team but the one that they had, and they lose that only if someone they're kept apart from is still in it.
- Renaming or deleting a project changes no other project, or its answers. Nor does answering, placing, swapping, rearranging or publishing. That the page, Undo included, changes only the project on the screen is only tested.
- These are only tested: the form; that the refusals all read the same; and which of a pair waits.

**Proved about the pairs**
- Listing, adding and removing pairs work only for the class's teacher. Adding is accepted exactly if the two are different students of the class, and the pair is there already or there are fewer than 200. Adding and removing change just that pair, so nobody moves.
- Adding returns exactly the projects where the two share a team, and whether each is published.
- An unpublished board is sent the class's saved pairs, and a published one is sent none.
- A team is ruled out for a picked student exactly if it isn't theirs, and holds someone they're kept apart from.
- These are only tested: what the screens show, including that pairs stay off the class's page until they're asked for, and off the codes and the published screen; which names a refusal gives; and that a pair outlasts a rename or a new code.

**Proved about what a student learns**
- A student has four calls about classes: their home screen, a project, saving an answer and joining. Their replies and refusals don't depend on:
  - any class's pairs, or anyone else's choices
  - whom the teacher wrote down for them, or how many, unless they joined under an early release that showed this
  - before publishing, where anyone is placed
  - after publishing, their own choices, or anything about the teams but who is in theirs.
- Apart from the store's rules, only three functions can read saved choices or pairs. One gives a choice only to its student, one gives it only to the class's teacher, and one gives a class's pairs only to its teacher. Any code can still tell whether a student has answered, or gave the same answer twice, and whether a class has pairs. That no call saves a copy where others could read it, and that the other calls give nothing away, even to another teacher, is only tested.
- Joining gives an account just the place whose unused code it typed, and changes nothing else. How a typed code is tidied, and that a right one is accepted, are only tested.
- A project is shown to exactly those who have joined its class. It has teammates only once it's published, and they're then exactly the others in the student's team. That the home screen lists every project, and that a student is shown their own answer correctly, are only tested.

**Proved about accounts:** only an admin can disable or enable one, or withdraw an invitation that's disabled. That only an admin can make someone an admin, and that an admin's call works, are only tested.

**Proved of every change to the saved data, and checked on every write too**
- Choices are up to three different classmates, and never oneself.
- An answer counts as a student's own exactly if they had joined when it was saved. Any other counts as written down, and is marked as hidden from whoever joins.
- No team is over its size, or has anyone from outside the class. A class has up to 100 students.
- Published teams start out complete, and change only when someone leaves the class.
- No change brings a pair together, going by the saved list, and no teams become published while a pair shares one.
- Deleting a class, a project or a student leaves none of their rows or pairs behind. A removed student's id stays in others' saved answers, and is dropped whenever those are read.
- When an account is taken out of a class, as by a new code, that student's answers are erased. No other answer is erased, unless its project or its student is deleted.
- Only a teacher sets the name of someone else's account.

The sample class skips those proofs, since its rows are fixed. Rows that an older release saved are checked at the start, and not proved. That a valid request is accepted is only tested, apart from a swap, starting from an earlier project and the calls about pairs.

**Checked on every write, and tested, but not proved:** who may change a class, its list, its pairs, a project or a choice; that a pair's students are in its class; that nobody answers once choosing has closed; and that an account is at most one student in a class.

**Only tested:** the screens, including that the published one shows no choices, that one which has shown a team shows none unasked, and that a typed name is never dropped; the order of names; the rest of accounts and roles; making codes; that classmates' names differ, within the limits above; how a class is split into even sizes; and what happens with stale screens, races, lost replies and restarts. src/model.tests takes a class through random steps, and compares the server with a plain model of the rules.

Whoever has the server's files can read the choices and the pairs, and a deleted one can stay in its log, in a backup, or for a day among the replies that it keeps for retries. A student may also guess something from the teams themselves.

## Reading the code
- share/ has the logic that both sides use. Start with share/swaps.stet and share/apart.stet.
- src/ is the server. src/state.stet has the data and its rules, src/access.stet says who may see what, and src/secrets.stet has the proofs about what a student learns.
- site/ is the page, which starts in site/src/app.stet.

The page uses Stet's look, data tables, sortable board, dialogs, menus, tabs, toasts, MultiSelect and SearchableSelect. A student picks friends from checkboxes and not a MultiSelect, so that they see the whole class and needn't spell a name. The project to start from is a plain select and not a SearchableSelect, since a class has few, and their order matters. It has no tooltips, since the hints have to show on a tablet too. The pairs are a plain list and not a data table, since each is one line of text. Nothing that names a pair uses a toast or `dialog.confirm`, whose words can outlast their screen.

## Putting it online
Stet's pages are experimental. Calls aren't limited per account, and anyone with an email address can sign up, so one account can slow the server for others.

For a hosting service, run `stet release --verify --target x86_64-linux-gnu` and then `stet deploy docker`, which adds a Dockerfile and out/backup. Ship everything in out/, and give it these settings. `stet doc DEPLOY BACKUPS` has the rest.
- HOST=0.0.0.0 serves other machines, and PORT is 8080 by default. HOSTS lists the names that people call it by, separated by commas, such as notes.example.com or a router's nas.lan or nas.fritz.box. The server refuses any other, apart from an address or a local name such as localhost.
- STET_BEHIND_PROXY=https says that a proxy in front of it handles TLS. With no proxy, as on a local network, set it to `none`. Passwords and cookies then travel unencrypted.
- DATA is the folder that it saves in, which has to be on a disk that lasts. After the first start, set DATA_THERE=1, so that it won't start empty if that disk is missing. Back it up with `out/backup --from FOLDER --to NEW_FOLDER`, and never with cp.
- ADMIN_EMAIL and ADMIN_PASSWORD add an admin. Use an address that's yours, since its mail can reset the password. If no admin can sign in, a new address adds another.
- SMTP is the mail relay's HOST:PORT, and SMTP_LOGIN is user:password@HOST if it needs a login. MAIL_FROM is the sender's address, and SITE_URL is where a mail's links lead.
