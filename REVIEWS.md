# Reviews

## 2027-01-08, at 581688d

I read the code, and then tried the built server by hand-made calls and in Chromium, and the page in scenes. I found four bugs. None shows anyone's choices or pairs, or breaks the promise about swaps.

These all worked:
- On 40 random classes with pairs, the board's swaps and totals matched a search of every swap, and "Place the rest" kept its rules.
- Calls from a student, another teacher and an admin were refused. One request, sent four times at once, made one project.
- Data outlasted a kill, and an upgrade from the first release.
- With 100 students, 200 pairs and 150 published projects, listing, removing a student, deleting the class and restarting each took under 0.3 s. "Place the rest" took under a second on hard classes of 100.
- Nothing went wrong on publishing from another screen during an answer, signing out on a shared browser, reloading a half-filled form, double clicks or random clicks.

### Bugs, worst first
Each starts with a class of Ann, Ben, Cy, Dee, Eve and Flo, and a project, Volcanoes, with two empty teams of three.

**1. Undo on one project's board changes another project, and doesn't say so.**
- *Input:* On Volcanoes, press "Place the rest". Within the 10 seconds that its message stays, start Maps from Volcanoes. Maps's board shows six students placed, and "Placed 6 students. Undo". Press Undo.
- *Right answer:* Volcanoes keeps its teams, or the teacher is told which project the Undo is for. The ticket and NOTES.md say that work on one project leaves the others alone. NOTES.md allows an Undo from another screen, but here it reads as being about Maps.
- *What it did:* Maps was unchanged, and Volcanoes's teams were emptied. No message came, so the button seemed to do nothing, and there's no redo. The same happens on opening an existing project, even after placing a student there.

**2. While Undo is offered, the page says that a saved change may not have been saved.**
- *Input:* Press "Place the rest", and wait for "Placed 6 students." Reload 3 or 8 seconds after the press.
- *Right answer:* The page reloads with no warning, since the server has saved the teams and replied. It does so after "Place here", or once the message has gone.
- *What it did:* The browser asked whether to leave, and the page then said "Your last change may not have been saved before you left. Please check." Signing out in that time showed "Please keep this page open while your changes are sent" for up to 10 seconds. Nothing was lost.

**3. Renaming can leave a student with no visible name.**
- *Input:* Rename Flo to just U+200E, a left-to-right mark, or just U+3164.
- *Right answer:* It's refused, since classmates choose each other by name. "Add students" refuses a list of just U+200E with "Enter at least one name."
- *What it did:* It was saved. After the first, Ann's form had a tick box with no name.

**4. A Turkish name in capitals counts as a different name.**
- *Input:* Add "Ali Yılmaz" and "ALİ YILMAZ", or "Işık" and "IŞIK".
- *Right answer:* It's refused, as "Ali Smith" and "ALI SMITH" are. NOTES.md says that capitals don't make a name different.
- *What it did:* Both were added, and both were offered to classmates.

### For the owner to decide
The first two are gaps that NOTES.md names.
- **"Place the rest" can strand a student whose friend's team has room.** With two teams of four, as Ann, Ben, Cy | Dee, Eve, only Flo waits, and she named Ann. It put her in Team 2, all three times. Spare places like these are left when students leave, and a project that starts from those teams keeps them.
- **Taking back a misused code erases what the teacher wrote down.** The teacher writes down Ben for Ann, someone else joins with Ann's code, and the teacher gives Ann a new one. The answer is gone, though that account never saw it. The dialog says only that the account's choices will be erased.
- **Names that begin with an accented letter come last.** Çelik and Émile are listed after Zoe.
