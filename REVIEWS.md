# Reviews

## 2027-01-08, at 581688d

I read the code, and then tried the built server by hand-made calls and in Chromium, and the page in scenes. I found four bugs. None shows anyone's choices or pairs, or breaks the promise about swaps.

These all worked:
- On 40 random classes with pairs, the board's swaps and totals matched a search of every swap, and "Place the rest" kept its rules.
- Calls from a student, another teacher and an admin were refused. One request, sent four times at once, made one project.
- Data outlasted a kill, and an upgrade from the first release.
- With 100 students, 200 pairs and 150 published projects, listing, removing a student, deleting the class and restarting each took under 0.3 s. "Place the rest" took under a second on hard classes of 100.
- Nothing went wrong on publishing from another screen during an answer, signing out on a shared browser, reloading a half-filled form, double clicks or random clicks.

### Bugs, worst first
Each starts with a class of Ann, Ben, Cy, Dee, Eve and Flo, and a project, Volcanoes, with two empty teams of three.

**1. Undo on one project's board changes another project, and doesn't say so.**
- *Input:* On Volcanoes, press "Place the rest". Within the 10 seconds that its message stays, start Maps from Volcanoes. Maps's board shows six students placed, and "Placed 6 students. Undo". Press Undo.
- *Right answer:* Volcanoes keeps its teams, or the teacher is told which project the Undo is for. The ticket and NOTES.md say that work on one project leaves the others alone. NOTES.md allows an Undo from another screen, but here it reads as being about Maps.
- *What it did:* Maps was unchanged, and Volcanoes's teams were emptied. No message came, so the button seemed to do nothing, and there's no redo. The same happens on opening an existing project, even after placing a student there.

**2. While Undo is offered, the page says that a saved change may not have been saved.**
- *Input:* Press "Place the rest", and wait for "Placed 6 students." Reload 3 or 8 seconds after the press.
- *Right answer:* The page reloads with no warning, since the server has saved the teams and replied. It does so after "Place here", or once the message has gone.
- *What it did:* The browser asked whether to leave, and the page then said "Your last change may not have been saved before you left. Please check." Signing out in that time showed "Please keep this page open while your changes are sent" for up to 10 seconds. Nothing was lost.

**3. Renaming can leave a student with no visible name.**
- *Input:* Rename Flo to just U+200E, a left-to-right mark, or just U+3164.
- *Right answer:* It's refused, since classmates choose each other by name. "Add students" refuses a list of just U+200E with "Enter at least one name."
- *What it did:* It was saved. After the first, Ann's form had a tick box with no name.

**4. A Turkish name in capitals counts as a different name.**
- *Input:* Add "Ali Yılmaz" and "ALİ YILMAZ", or "Işık" and "IŞIK".
- *Right answer:* It's refused, as "Ali Smith" and "ALI SMITH" are. NOTES.md says that capitals don't make a name different.
- *What it did:* Both were added, and both were offered to classmates.

### For the owner to decide
The first two are gaps that NOTES.md names.
- **"Place the rest" can strand a student whose friend's team has room.** With two teams of four, as Ann, Ben, Cy | Dee, Eve, only Flo waits, and she named Ann. It put her in Team 2, all three times. Spare places like these are left when students leave, and a project that starts from those teams keeps them.
- **Taking back a misused code erases what the teacher wrote down.** The teacher writes down Ben for Ann, someone else joins with Ann's code, and the teacher gives Ann a new one. The answer is gone, though that account never saw it. The dialog says only that the account's choices will be erased.
- **Names that begin with an accented letter come last.** Çelik and Émile are listed after Zoe.

## 2027-01-08, at 9ebb622

This second review looked where the first didn't: typing into forms, dragging, printing, phones, bad networks, accounts and damaged data. I used the built server, by hand-made calls and in Chromium. I found two more bugs. Neither shows anyone's choices or pairs to someone else. The code hasn't changed, so the four above are still open.

These all worked:
- Dragging, even while another screen changed the teams or their sizes, and moves made offline that depend on each other.
- Jumping between projects by the browser's history, with an answer half made, and nine tabs on one board.
- Printing the codes and the teams, in dark mode too.
- Thirty students signing up and joining at once from one address. When choosing closed as they answered, as many answers were saved as were accepted.
- Inviting an address that's taken, two admins demoting each other at once, a reset link for a disabled account, and one student reusing another's request key. A session that ended with choices on the screen hid them, even from the next person to sign in.
- The server refused to start on a journal that was cut short, or on data that another server was using.
- With 100 students all stranded, a move redrew the board in under 2 s. While one account made 2,000 calls a second, the teacher's board came within 50 ms.

I didn't try `stet release`, backups or a real mail relay.

### Bugs, worst first

**1. A friend whom the teacher types in is dropped, and the student is saved as "Happy with anyone".**
- *Input:* The teams are Ann, Ben, Cy | Dee, Eve, Flo, and Ann hasn't joined. Under Choices, press "Answer for Ann", type "Dee", and press "Save choices" without picking Dee from the list.
- *Right answer:* Dee is saved, or the form says to choose from the list, as the form for pairs does. The field reads "Dee" as it's saved, and NOTES.md keeps "Happy with anyone" for an answer that named nobody.
- *What it did:* The dialog closed with no message, and Ann was "Happy with anyone". She wasn't counted as stranded, and the warning on publishing didn't name her. Once she had joined, she was told that an answer was written down for her, and the teacher could no longer correct it.
- *Other ways in:* Typing "Ann, Ben" or the misspelled "Dea", and pressing Enter, also saved "Happy with anyone". Picking Eve, typing "Flo" and saving kept only Eve.

**2. With names that are written right to left, a refusal shows the wrong pairs.**
- *Input:* A class has אבי (Avi), דנה (Dana), רון (Ron) and שרה (Sara), in teams of Avi, Ron | Dana, Sara. Keep Avi apart from Dana, and Ron from Sara. Pick Avi, and use "Swap with" to swap him with Sara.
- *Right answer:* The refusal reads as Avi and Dana, and then Ron and Sara. NOTES.md says that it names the two.
- *What it did:* The swap was rightly refused, but on the screen the sentence ran "Avi and Ron ;Dana and Sara". Those are the present teams, and neither is a pair. The text has the right order, so this shows only in a picture.

### For the owner to decide
The last three follow from rules that NOTES.md gives.
- **Unpublishing puts a student's choices on their screen unasked.** Ann had "You're working with Ben, Cy" open, which she might well show to them. When the teacher unpublished, it changed by itself to "You named: Dee, Eve". The teacher's own screen is covered in that case.
- **A written-down answer can't be taken back.** If it's entered for the wrong student, emptying it gives "Happy with anyone", and never "No answer yet".
- **The reason for having no swap can mislead.** With only Ann in Team 1, and only her friend Ben in Team 2, the board says "No single swap would help without stranding someone else." There's nobody to strand, and a plain move would do.
- **A long name runs off a phone's screen.** At 360 pixels, a friend called "María de los Ángeles Fernández-Villaverde García" has her team cut off under "Needs a friend", and the page scrolls sideways.
- **"Start over" offers an Undo that can't work if a pair shared a team.** Add Ann and Ben as a pair while they share one, and press "Start over", which doesn't ask first. Undo is refused, and the whole arrangement is gone.
- **A class outlives its disabled teacher.** Its students can still answer, and are told "The teams aren't ready yet." Not even an admin can delete it, or the choices in it.
- **Look-alike names are accepted.** "Аnn", with a Cyrillic А, was added beside Ann, and classmates choose by name alone.
