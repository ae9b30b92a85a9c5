# Notes

## Rules that must always hold
Who may do what:
- A visitor, or someone whom the owner hasn't let aboard, sees nothing of the boat and changes nothing in it. No reply to them depends on its sails, outings, readings, logs or questions, or on which minutes are in.
- Everyone aboard sees all the sails, outings, readings, logs and questions. That's the whole crew, and not just those who sailed that day.
- Only the owner lists the sail combinations, lets people aboard or sees email addresses.
- Anyone aboard can start an outing, and log readings in any outing. Only whoever started it, or the owner, can change or delete it.
- A reading's author is whoever typed it or saved its log. Only they can change it, delete it or take its log back, and not even the owner can.
- Anyone aboard can question any reading, but only under their own account. Only the reading's author can reply, and nobody can make their own reading count by clearing or rewording someone else's question.

What's saved:
- Whatever is refused saves nothing, and a log or a stretch is saved whole or not at all. A log's file isn't kept.
- The boat never gains readings past 300,000, nor an outing past 10,000, and up to those limits every page opens.
- A reading never loses its outing or its sails, so neither can be deleted while it has readings. No reading is given sails that have been retired.
- A question records when it was asked and what the reading said then. Nobody can alter either.

The diagram:
- Each point is the median of at least three unquestioned readings in one pool. A pool has one set of sails, one band of wind and one round angle, on both port and starboard.
- A point's progress is its speed times the cosine of its sailed angle, which is never outside the angles of its own unquestioned readings.
- What's recommended is a point of the diagram, so it's never a missing angle. It's never closer to the wind than 30°, and no point that could be recommended makes better progress.
- A line joins two points only if their pools are neighbors.
- Wherever a dot can be seen, it gives its own tip and opens its own page. A recommended dot, upwind or downwind, is on top of any that overlap it.

The instruments' logs:
- In a log that's accepted, every line after the first is empty, read as a row of its own, or counted as ignored.
- A log is refused if a later line names other columns. A row with more cells than the first line makes no reading, unless the extra ones are blank.
- A reading is made only from a steady minute, with the sails given for it, and every such minute that isn't already in gets one.
- No minute ever has two readings from logs, whoever brings them in, and however often. A reading keeps its minute and its log until it's deleted.
- Taking a log back deletes its readings and their questions, and no others.
- A stretch changes only the sails, and only of your own readings from logs in those minutes of that outing. Their figures and open questions stay.

## Other rules
Readings:
- A typed reading has the same limits as a log's row, and its wind and speed have one decimal place.
- An apparent wind is converted by the reading's own boat speed, to the nearest tenth of a knot and whole degree.
- The form for a reading starts from the person's last typed one, and never from one that a log made.
- That form needs a signal. Without one, it says so and keeps that one reading, to be sent later.
- A reading is marked as slow under 97% of the curve, and as fast over 103%.

The diagram:
- The bands of wind begin at 0, 6, 10, 14, 18 and 22 knots, so exactly 10 knots is in 10–14.
- The round angles are 5° apart up to 60°, and 10° apart beyond. An angle that's halfway, such as 65°, goes to the wider pool.
- The diagram opens on the band with the most points, and stays there until another is chosen.
- A point is drawn and named at its sailed angle everywhere, but a link to it goes by its pool. Its page says which angles it pools, and is headed with the round one while there's no point.
- A point's address keeps its table's order and page. A page that's past the end shows the last one.
- Points are ranked before their progress is rounded, and a tie goes to the one with more readings. In progress and in scores, a half is rounded away from zero.
- Up to four pools are suggested for measuring next, by their round angles. Those beside the best upwind point's that have no point come first, and then those that need the fewest readings.

Sails:
- Two sail combinations can't have the same name, whatever its capitals or spacing.
- Up to twelve that are in use each have their own color, and beyond that colors repeat. They go by the order of the list, so deleting one recolors those after it.
- A form offers only the sails in use and any that it has already chosen, so a corrected reading may keep its retired sails.
- A log or a stretch is refused if any of its sails are retired or deleted, even those that no reading would get.

Outings:
- An outing can't be dated on a day that hasn't begun anywhere in the world.
- It's compared with a curve that includes its own readings, and the points for any retired sails that it used.
- Its drawing leaves out its questioned readings, though its table lists them. That table has a column of minutes once it has a reading from a log.

Questions:
- Each person has at most one open question about a reading. Replying or correcting the reading doesn't end it, and a second reply replaces the first.
- A question is its asker's turn once there's a reply, or while the reading differs from what was questioned. Otherwise it's the author's.
- Closing a question or replying to it is stopped once if the reading or the reply has changed since it was shown.

Logs and stretches:
- A minute is a date and a time as the log wrote them, so it stays in when its outing's date changes. A typed reading has no minute.
- Rows with the same time all count. If a minute's earliest rows are on both sides, its reading is on starboard.
- Blank cells at the end of a line of names don't count as a change of columns. A line whose last quote isn't closed can still name other columns, and get the file refused.
- Steps can be given in any order, and each lasts until the next one's minute.
- Before a log is saved, its first and last times are those of the rows that aren't ignored. In an outing's list of logs, its times and its count are those of the readings that it still has.
- Saving a log or confirming a stretch goes by the readings as they are then, so it may make or change more or fewer than were shown. A log that makes none says so, and isn't listed.
- A save is refused if the outing's date has changed since the log was shown.
- If a log would pass both limits on readings, the message gives the one that it reaches first.
- Only someone who brought one of an outing's logs is offered the form for a stretch. Anyone else is told who can use it.
