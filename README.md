# One Friend on My Team

This web app helps a teacher mix a class into project teams, while trying to keep each student with someone they'd like to work with.

Each student privately names up to three classmates. The teacher then places students one at a time, and sees who is *stranded*, which means placed with none of the friends that they named. For each of those, the app lists every single swap that would give them a friend and strand nobody else. When the teacher publishes the teams, each student sees only who their teammates are.

## Try it
You need Stet, and Node 22.15 or later. Run this in the project's folder, and wait until it prints "Open http://127.0.0.1:8081".

    ADMIN_EMAIL=you@example.com ADMIN_PASSWORD=a-long-password stet run --watch

1. **Load a class.** Open that address, sign in with those details, and press **Try a sample class**. You get a board with five empty teams, and 25 students who have already answered.
2. **Place four students.** The board offers them one at a time, starting with Aisha. Press **Place here** twice in Team 1, for Aisha and Ben, and then twice in Team 2, for Chloe and Diego. All four are now listed under "Needs a friend".
3. **Make a suggested swap.** Ben and Diego named each other. Under Ben's name in that list, press **Swap Ben Carter and Chloe Martin**. Ben joins Diego, and both leave the list.
4. **Finish the teams.** Press **Place the rest**. It deals out the other 21 at random, and then makes swaps to help anyone who is stranded, so the teams differ each time.
5. **Publish them.** Press **Publish teams**, and then **Publish**. The screen now shows the teams and nobody's choices, so you can show it to the class.
6. **See what a student sees.** Press **Sample class**, above the title, and copy Ben Carter's code. Open the same address in a private window, press **Create an account**, and join with any other email address. The code that it asks for is printed in the terminal, on a line that begins with "mail:". Then enter Ben's code, press **Join class**, and press **See your team**. Ben sees Diego and three other teammates, and nothing of the other teams or of who named whom.

## Use it with your own class
Press **New class**, and then **Add students** to paste in your class list. **Print codes** gives you a slip for each student, with the code that they join by. Press **New project**, and choose a team size or start with the teams of an earlier project. Students can then name their friends, and you make the teams as above. If two students mustn't share a team, add them under "Keep apart" on the class's page, which only you can see.

Everyone who signs up is a student. The admin can teach, and makes others teachers or admins on the People screen. Teachers can see the list of accounts, and can invite students. Admins can demote or disable each other.

Students and pairs are listed in order of name, ignoring accents and capitals, as in Álvaro, Ann, Émile, Omar, Ömer, Zoe. That one rule is used for every language, so a Swedish Ö comes with O, and not after Z. Names that differ only by an accent, such as Rene and René, are two students, and always come in the same order. Digits are compared one at a time, so "Student 10" comes before "Student 2".

NOTES.md has the rest of the rules.

## Known limits
- A student can be renamed to nothing but invisible characters, such as a left-to-right mark. Their classmates then see a tick box with no name.
- The check that two students don't share a name doesn't know the Turkish capitals of i and ı, so a class can have both Işık and IŞIK.
- That check also misses look-alike letters from another alphabet, so a class can have a second Ann whose A is Cyrillic.
- If names are written right to left, a refusal that lists several pairs can be drawn in the wrong order, so that each name seems to be paired with someone else. The refusal itself is right.
- "Place the rest" can strand a student even though their friend's team has room. If only Flo is waiting, and she named Ann, she may go to a smaller team than Ann's. The teacher can then move her by hand.
- The board can say that no swap would help "without stranding someone else" when there's nobody to strand. If Ann and her friend Ben are each alone in a team, it says that, though moving either one would do.
- If the teacher writes down an answer for the wrong student, it can't be taken back. Emptying it gives "Happy with anyone", and never "No answer yet".
- Giving a new code to a student who has joined also erases any answer that the teacher wrote down for them. The dialog only says that the account's choices will be erased.
- On a phone, a very long name under "Needs a friend" runs off the screen, and the page scrolls sideways.
- If a teacher's account is disabled, their classes stay. The students can still answer, but nobody can make their teams, and not even an admin can delete the class.

## What's proved and what's tested
A proof covers every input, and a test covers the cases that it tries. `stet prove --thorough` checks the proofs, and `stet test --thorough --scripts` runs the tests. SPEC.md makes two promises.

**A student's named friends are visible only to that student and the teacher.** It's proved that, apart from the store's own checks, saved choices can be read in just two ways. One gives them only to their student, and the other only to the class's teacher. It's also proved that what a student is told about their classes doesn't depend on anyone else's choices, on the pairs, or on anything about the teams but who their published teammates are.

**Every suggested swap keeps the team sizes, gives the stranded student a named friend, and takes nobody else's last one.** That's proved of every swap that the app finds, and it's proved to find every such swap that brings no pair together. It's proved again of each one that the server accepts, going by the saved teams and choices, so it holds even if the screen was out of date.

### Also proved
- No team is over its size or has anyone from outside the class, and no change brings a pair together.
- Teams are published only when everyone has one, no pair shares one, and the teacher has confirmed who is stranded. They then change only when a student is removed, and the teacher has to confirm who would lose their last friend by that.
- "Place the rest" moves nobody who is placed, and leaves a student out only if every team with room holds someone they're kept apart from.
- The server says that a change can be undone exactly if going back would bring no pair together.
- Starting, changing or deleting a project leaves the other projects alone.
- Only the class's teacher can list or change its pairs, and only an admin can disable or enable an account.
- An answer is erased only with its project, its student or their account, and never passes from one account to another.

### Only tested
- The screens are only tested. That includes how swaps and warnings are shown, which call a button sends, when Undo is offered, and that no choices or pairs appear where others may be looking.
- It's only tested that no call saves a copy of someone's choices where others could read it, and that the remaining calls give nothing away, even to another teacher.
- Who may change a class, a project or an answer is checked on every write, and so is that nobody answers once choosing has closed. Neither is proved.
- Rely on tests alone for the rest of accounts and roles, codes, names, how few students "Place the rest" strands, that valid requests are accepted, and what happens with races, lost replies and restarts.

### What the proofs leave out
They trust Stet's store and its sign-in, and they don't rule out a panic or a slow call. The sample class skips the proofs about saved data, and is only checked as it's saved. Data from an older release is only checked when the server starts.

Whoever has the server's files can read the choices and the pairs. A deleted one can stay in its log, in a backup, or for a day among the replies that it keeps for retries. A student may also guess something from the teams themselves.

## Reading the code
- share/ has the logic that both sides use. Start with share/swaps.stet and share/apart.stet.
- src/ is the server. src/state.stet has the data, src/rules/ has the rules that guard each table, src/access.stet says who may see what, and src/secrets.stet has the proofs about what a student learns.
- site/ is the page, which starts in site/src/app.stet.
- The tests of both are in src/. src/classroom.tests sets up a class for them, and src/screens.tests opens its screens. src/model.tests takes a class through random steps, and compares the server with a plain model of the rules.

The page uses Stet's look, data tables, sortable board, dialogs, menus, tabs, toasts, MultiSelect and SearchableSelect. A student picks friends from checkboxes and not a MultiSelect, so that they see the whole class and needn't spell a name. The project to start from is a plain select and not a SearchableSelect, since a class has few, and their order matters. It has no tooltips, since the hints have to show on a tablet too. The pairs are a plain list and not a data table, since each is one line of text. Nothing that names a pair uses a toast or `dialog.confirm`, whose words can outlast their screen.

## Putting it online
Stet's pages are experimental. Calls aren't limited per account, and anyone with an email address can sign up, so one account can slow the server for others.

For a hosting service, run `stet release --verify --target x86_64-linux-gnu` and then `stet deploy docker`, which adds a Dockerfile and out/backup. Ship everything in out/, and give it these settings. `stet doc DEPLOY BACKUPS` has the rest.
- HOST=0.0.0.0 serves other machines, and PORT is 8080 by default. HOSTS lists the names that people call it by, separated by commas, such as notes.example.com or a router's nas.lan or nas.fritz.box. The server refuses any other, apart from an address or a local name such as localhost.
- STET_BEHIND_PROXY=https says that a proxy in front of it handles TLS. With no proxy, as on a local network, set it to `none`. Passwords and cookies then travel unencrypted.
- DATA is the folder that it saves in, which has to be on a disk that lasts. After the first start, set DATA_THERE=1, so that it won't start empty if that disk is missing. Back it up with `out/backup --from FOLDER --to NEW_FOLDER`, and never with cp.
- ADMIN_EMAIL and ADMIN_PASSWORD add an admin. Use an address that's yours, since its mail can reset the password. If no admin can sign in, a new address adds another.
- SMTP is the mail relay's HOST:PORT, and SMTP_LOGIN is user:password@HOST if it needs a login. MAIL_FROM is the sender's address, and SITE_URL is where a mail's links lead.
