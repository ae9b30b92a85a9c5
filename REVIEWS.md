# Reviews

## 2027-01-08, at c4657e9
I ran the built server, and its page in Chromium at a phone's and a desktop's size. I found two bugs.

### Bugs
**1. At about 200 whole days of logs, the diagram and every outing stop opening, for everyone.**
- Input: 205 outings on different days, each with a log of 1,440 steady minutes, which makes 295,200 readings. A boat that logs round the clock has that within a year. So does one with 750 day sails of 400 steady minutes each.
- Right answer: the diagram and the outings. Each log is well within README.md's limits, and nothing gives a limit on the total.
- What it did: it saved every log. The list of outings failed from the 198th, and the diagram and the latest outing's page from the 205th. The server answers 507, "this needs more than a request's memory limit", and those pages and the card say only "Something went wrong." A restart doesn't help. "Take back…" is on the outing's page, so nobody can undo the last log either. With the day sails, all was well at 280,000 readings, and at 300,000 the same calls and a point's report failed.

**2. A quote that's never closed costs other rows too, and can cost the rest of the log without their being counted.**
- Input: the columns `time,speed,tws,twa,note`, and a row of `5.0,12,45` every 15 seconds from 14:00:00 to 14:59:45 on the outing's day. The note at 14:01:00 is `"Tacked`, and the others are blank.
- Right answer: 59 readings and one row ignored. README.md makes only the row with that quote unreadable, and ignores other columns. That's the answer for this file with LF line ends.
- What it did, with CR line ends: 1 reading, "From 14:00:00 to 14:00:45" and "Rows ignored 1". The other 235 rows are neither used nor counted. Without the quote, the CR file makes all 60.
- What it did, with LF or CR LF, and a well-formed note of `"Reefed, at last"` at 14:50:00: 58 readings, since that row is ignored too and 14:50 is called unsteady. So is a row with `50°45'30"N`. Either is read if the first quote isn't there.

### For the owner to decide
I saw each of these. They keep to the written rules, but could hurt someone.
- **Two loose quotes hide every row between them.** In bug 2's file with LF, add the note `waves 18"` at 14:50:00, or make both notes a ditto mark, `"`. That's valid CSV for one long note. It gives 10 readings of 60, while the page says "From 14:00:00 to 14:59:45" and "Rows ignored 0".
- **Rows that don't fit the first line become wrong readings.** If a log with `aws,awa` is appended to one with `tws,twa`, its apparent 16 kn at 32° is saved as true wind, with just "Rows ignored 1". A row with decimal commas, `5,2,12,4,45`, is saved as 5.0 kn in 2.0 kn at 12°, though it has more cells than there are columns.
- **Nobody can mend the log of someone who has left.** Once Ann is disabled, the owner can't take her log back or put its sails right, and bringing it again makes no readings. It stays in the diagram unless each reading is questioned. This bears on the open question in NOTES.md.
- **A stretch can't be undone.** Giving 00:00 to 23:59 to the genoa overwrites a log's jib and genoa alike, and the count beforehand doesn't say which sails will be lost.
- **Taking a log back and bringing it again clears all its questions.** The same readings then count again, and the askers aren't told.
- **With a poor signal, the next reading is wiped.** While one is waiting to be sent, the form takes another, but "Log reading" does nothing. When the first gets through, the page says "Reading logged" and clears the second. A notice repeats its angle and speed, but not its sails, which go back to the first reading's.
- **An outing's scores go by pools, though their labels give angles.** Readings at 64° count under "Beating, to 60°", and those at 135° under "Running, from 140°".
- **Two gaps that NOTES.md names are as it says.** Anyone can take a friend's name, and the list of outings then shows the two as one. A sole owner can't close a question about their own reading after its asker has left.

### What held
- **People:** a visitor, someone ashore, another of the crew and the owner each tried to read and change Ann's log. Two owners demoted each other at once.
- **Repeats and races:** eight saves of one log at once, four stretches at once, a repeated call, a lost reply, and killing the server.
- **Files:** the same rows twice, byte-order marks, quoted headers, zero bytes, a line cut short, and every halfway speed, wind and angle. A log of 8.9 MB and 86,400 rows took about 2 s to show.
- **The page:** sails retired or deleted under an open form, a stretch during a correction or a question, removing a step, two minutes offline, and a decimal comma in a German browser. Apparent winds at their limits were converted correctly.

I didn't try a real phone, or a real mail relay.
