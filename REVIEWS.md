# Reviews

## 2027-01-08, at c4657e9
I ran the built server, and its page in Chromium at a phone's and a desktop's size. I found two bugs.

### Bugs
**1. At about 200 whole days of logs, the diagram and every outing stop opening, for everyone.**
- Input: 205 outings on different days, each with a log of 1,440 steady minutes, which makes 295,200 readings. A boat that logs round the clock has that within a year. So does one with 750 day sails of 400 steady minutes each.
- Right answer: the diagram and the outings. Each log is well within README.md's limits, and nothing gives a limit on the total.
- What it did: it saved every log. The list of outings failed from the 198th, and the diagram and the latest outing's page from the 205th. The server answers 507, "this needs more than a request's memory limit", and those pages and the card say only "Something went wrong." A restart doesn't help. "Take back…" is on the outing's page, so nobody can undo the last log either. With the day sails, all was well at 280,000 readings, and at 300,000 the same calls and a point's report failed.

**2. A quote that's never closed costs other rows too, and can cost the rest of the log without their being counted.**
- Input: the columns `time,speed,tws,twa,note`, and a row of `5.0,12,45` every 15 seconds from 14:00:00 to 14:59:45 on the outing's day. The note at 14:01:00 is `"Tacked`, and the others are blank.
- Right answer: 59 readings and one row ignored. README.md makes only the row with that quote unreadable, and ignores other columns. That's the answer for this file with LF line ends.
- What it did, with CR line ends: 1 reading, "From 14:00:00 to 14:00:45" and "Rows ignored 1". The other 235 rows are neither used nor counted. Without the quote, the CR file makes all 60.
- What it did, with LF or CR LF, and a well-formed note of `"Reefed, at last"` at 14:50:00: 58 readings, since that row is ignored too and 14:50 is called unsteady. So is a row with `50°45'30"N`. Either is read if the first quote isn't there.

### For the owner to decide
I saw each of these. They keep to the written rules, but could hurt someone.
- **Two loose quotes hide every row between them.** In bug 2's file with LF, add the note `waves 18"` at 14:50:00, or make both notes a ditto mark, `"`. That's valid CSV for one long note. It gives 10 readings of 60, while the page says "From 14:00:00 to 14:59:45" and "Rows ignored 0".
- **Rows that don't fit the first line become wrong readings.** If a log with `aws,awa` is appended to one with `tws,twa`, its apparent 16 kn at 32° is saved as true wind, with just "Rows ignored 1". A row with decimal commas, `5,2,12,4,45`, is saved as 5.0 kn in 2.0 kn at 12°, though it has more cells than there are columns.
- **Nobody can mend the log of someone who has left.** Once Ann is disabled, the owner can't take her log back or put its sails right, and bringing it again makes no readings. It stays in the diagram unless each reading is questioned. This bears on the open question in NOTES.md.
- **A stretch can't be undone.** Giving 00:00 to 23:59 to the genoa overwrites a log's jib and genoa alike, and the count beforehand doesn't say which sails will be lost.
- **Taking a log back and bringing it again clears all its questions.** The same readings then count again, and the askers aren't told.
- **With a poor signal, the next reading is wiped.** While one is waiting to be sent, the form takes another, but "Log reading" does nothing. When the first gets through, the page says "Reading logged" and clears the second. A notice repeats its angle and speed, but not its sails, which go back to the first reading's.
- **An outing's scores go by pools, though their labels give angles.** Readings at 64° count under "Beating, to 60°", and those at 135° under "Running, from 140°".
- **Two gaps that NOTES.md names are as it says.** Anyone can take a friend's name, and the list of outings then shows the two as one. A sole owner can't close a question about their own reading after its asker has left.

### What held
- **People:** a visitor, someone ashore, another of the crew and the owner each tried to read and change Ann's log. Two owners demoted each other at once.
- **Repeats and races:** eight saves of one log at once, four stretches at once, a repeated call, a lost reply, and killing the server.
- **Files:** the same rows twice, byte-order marks, quoted headers, zero bytes, a line cut short, and every halfway speed, wind and angle. A log of 8.9 MB and 86,400 rows took about 2 s to show.
- **The page:** sails retired or deleted under an open form, a stretch during a correction or a question, removing a step, two minutes offline, and a decimal comma in a German browser. Apparent winds at their limits were converted correctly.

I didn't try a real phone, or a real mail relay.

## 2027-01-08, a second look, at 7235136
I ran the built server and its page in Chromium, and looked where the review above didn't. I found two small bugs in the page, and neither loses data or changes the advice. The code is the same as it was, so the two bugs above are still open, and both are worse than these.

### Bugs
**3. Choosing the recommended dot can open another sail's readings.**
- Input: list the jib and then the genoa. In 12 kn at 45°, log three readings of 5.2 kn with the jib, and three of 5.1 kn with the genoa. The advice is "Jib at 45°", and its dot is ringed. Click the middle of that dot, which is plain to see beside the genoa's.
- Right answer: the jib's point. The page says of its dots, "Choose one to see them", and close rivals are just what the crew will want to check.
- What it did: it opened "Genoa at 45°". The tip over the jib's dot also says "Genoa at 45°: 5.10 kn". Over nine tenths of that dot leads to the genoa, at a phone's width too.

**4. After an outing's date is corrected, an open log still gives the old date as the outing's.**
- Input: in an outing dated 2026-06-01, choose a log of ten steady minutes on 2026-06-02. The page says that it has no rows for that day. Leave it open, and edit the outing's date to 2026-06-02. This is an easy slip, since a new outing starts with today's date.
- Right answer: the ten readings, or else a word that the date has changed and the log has to be chosen again. README.md ignores only the rows that aren't on the outing's day.
- What it did: under a heading that says Jun 2, it still said "It has no rows that can be used on Jun 1, 2026, which is this outing's day", with "Rows ignored 40" and no way to save. Canceling and choosing the file again works, but nothing says to.

### For the owner to decide
I saw each of these.
- **Mixed line ends lose rows without counting them.** Ten minutes with LF, followed by fifty with CR, make 10 readings of 60, with "Rows ignored 1" for the 200 rows that were lost. A CR log whose first line ends in LF or CR LF makes none, again with "Rows ignored 1". With LF CR throughout, all rows are ignored, and counted. README.md doesn't say which line ends are allowed. Unlike bug 2, this needs no quote.
- **A stranger can use up the server's memory and disk.** Anyone can join, and save their own name over and over while ashore. One account did that 100,000 times in 12 s before it was held off, which cost about 25 MB of memory and 30 MB of disk. Twelve accounts took the server from 23 MB to 338 MB. The crew could still log readings.
- **A reload can put a half-typed reading with other sails.** Ann's form has carried over the genoa, 15 kn, starboard and apparent wind, and she types 52° and 6.2 kn. She logs a jib reading on another device, and the first page is reloaded. It keeps 52° and 6.2 kn, but now with the jib, 7 kn, port and true wind, and there's no notice.
- **One log outvotes everyone's typed readings.** An hour of one log at 6.5 kn moved a point of three typed readings from 5.20 to 6.50 kn. That's the median as specified, but if the hour was under engine, leaving it out takes its author, or a question for each minute.
- **A question's turn can go back to the author.** Bo questions 5.2 kn, and Ann corrects it to 5.0 and then back to 5.2. It's her turn again, though NOTES.md says that it's the asker's once she has corrected the reading.
- **A line of just spaces isn't taken as blank.** It counts under "Rows ignored", and if it comes before the columns' names, the log is refused for lacking them.
- **"Cancel" does nothing while a log is being sent.** On a slow connection the button can be pressed, but the log is saved, and has to be taken back.

### What held
- **Accounts:** joining by a code, invitations that were withdrawn or disabled or for a taken address, a reset link used twice, and a changed password ending other sessions. A restart doesn't make a demoted owner or a stranger the owner by ADMIN_EMAIL.
- **Someone ashore** learned nothing from the live updates, the pages that the server draws, or a call repeated from when they were aboard. A refusal took the same time whether the outing existed or not, and with no readings or 100,800.
- **Running it:** upgrading data from before logs (723f170), going back before and after a log was saved, two servers on one folder, a linked folder, and DATA_THERE. A data file cut short lost its last change whole, with a warning, and a damaged one was refused. Invitations got through a stand-in mail relay after an outage and a restart, with a bad address among them.
- **The page:** a session ending during a log or a reading, with the same person or another signing in, and Back after signing out. Also replies while questions move, five locales and time zones, markup in a title, sorting, searching, a table that shrinks on its last page, and the card on one A4 sheet.
- **Logs and size:** the page and the server agreed on about 50 odd files. None of 4,202 patterns of quotes was slow on the server, and the page read seven awkward files of 10 MB in about 2 s each. With 100,800 readings and five open pages, logging a reading took 0.2 s. Twelve queries at once took that server to 700 MB.

I couldn't try out/backup or the Dockerfile, since `stet deploy docker` needs a tool that this copy of Stet lacks. Nor did I try a real phone, or mail over TLS.
