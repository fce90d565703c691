# One Friend on My Team

A web app that mixes a class into project teams, while trying to keep each student with someone they named.

A teacher pastes in a class list and hands each student a code to join with. For each project, students privately name up to three classmates. The teacher sets the team sizes and places students one at a time, or lets the app place the rest. Anyone who has none of their choices is listed, with every single swap that would help them and strand nobody else. When the teams are published, each student sees only their teammates.

    ADMIN_EMAIL=you@example.com ADMIN_PASSWORD=a-long-password stet run --watch

Open http://127.0.0.1:8081, sign in with those details, and press **Try a sample class**. To see a student's side, create an account in a private window (the mailed code is printed in the terminal), and enter a code from the class's page. This needs Node 22.15 or later.

Everyone who signs up is a student. The admin can teach, and makes others teachers or admins on the People screen. Teachers can see the list of accounts, and can invite or disable students. Admins can demote or disable each other.

## What's proved and what's tested
NOTES.md has the rules. `stet prove --thorough` and `stet test --thorough --scripts` check them.

**Proved**
- Every swap that's found keeps each team's size and head count, gives the stranded student a friend that they named, and takes nobody's last one. Every such swap is found. That the page lists and describes them correctly is only tested.
- When the server accepts a suggested swap, it saves just that swap, and the swap is safe for the teams and choices as they are then. Gathering those choices is only tested, and so is accepting a safe swap.
- Changing someone else's choices makes no difference to what a student is sent about a project. Apart from the store's rules, only two functions can read a saved choice: one only for its student, and one only for the class's teacher. That the other calls give nothing away is only tested.
- A student's view of a project has teammates only once it's published. It then has exactly those classmates who are in their team, and no choices. Finding the student and their classmates on the class list is only tested.

**Checked on every write, and tested:** who may change a class, a project or a choice; that choices are up to three different classmates, made while choosing is open; that no team is over its size; that published teams start out complete and don't change; and that deleting leaves no rows behind.

**Only tested:** the screens, joining by code, "Place the rest", and what happens with stale screens, races, lost replies and restarts.

Whoever has the server's files can read the choices, and a deleted one can stay in its log or a backup. A student may also guess something from the teams themselves.

## Reading the code
- share/ has the logic that both sides use. Start with share/swaps.stet.
- src/ is the server. src/state.stet has the data and its rules, src/access.stet says who may see what, and src/secrets.stet is the proof about choices.
- site/ is the page, which starts in site/src/app.stet.

The page uses Stet's look, data tables, sortable board, dialogs, menus, tabs, toasts and MultiSelect. A student picks friends from checkboxes and not a MultiSelect, so that they see the whole class and needn't spell a name. It has no tooltips, since the hints have to show on a tablet too.

## Putting it online
Stet's pages are experimental.

For a hosting service, run `stet release --verify --target x86_64-linux-gnu` and then `stet deploy docker`, which adds a Dockerfile and out/backup. Ship everything in out/, and give it these settings. `stet doc DEPLOY BACKUPS` has the rest.
- HOST=0.0.0.0 serves other machines, and PORT is 8080 by default. HOSTS lists the names that people call it by, separated by commas, such as notes.example.com or a router's nas.lan or nas.fritz.box. The server refuses any other, apart from an address or a local name such as localhost.
- STET_BEHIND_PROXY=https says that a proxy in front of it handles TLS. With no proxy, as on a local network, set it to `none`. Passwords and cookies then travel unencrypted.
- DATA is the folder that it saves in, which has to be on a disk that lasts. After the first start, set DATA_THERE=1, so that it won't start empty if that disk is missing. Back it up with `out/backup --from FOLDER --to NEW_FOLDER`, and never with cp.
- ADMIN_EMAIL and ADMIN_PASSWORD add an admin. Use an address that's yours, since its mail can reset the password. If no admin can sign in, a new address adds another.
- SMTP is the mail relay's HOST:PORT, and SMTP_LOGIN is user:password@HOST if it needs a login. MAIL_FROM is the sender's address, and SITE_URL is where a mail's links lead.
