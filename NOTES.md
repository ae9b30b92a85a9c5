# Notes

## Rules that must always hold
Who may do what:
- A visitor, or someone whom the owner hasn't let aboard, sees nothing of the boat and changes nothing in it. No reply to them depends on its sails, outings, readings, logs or questions, or on which minutes are in.
- Everyone aboard sees all the sails, outings, readings, logs and questions. Only the owner sees email addresses.
- Only the owner lists the sail combinations, and only the owner lets people aboard.
- Anyone aboard can start an outing, and log readings in any outing. Only whoever started it, or the owner, can change or delete it.
- Only its author can change or delete a reading. Not even the owner can, and nobody can log one under someone else's account.
- Anyone aboard can question any reading, but only under their own account. Only the reading's author can reply.
- Nobody can make their own reading count by clearing or rewording someone else's question about it.
- A question records when it was asked and what the reading said then. Nobody can alter either.
- A reading never loses its outing or its sails. Neither can be deleted while it has readings.
- No reading is logged with sails that have been retired.

How much it holds:
- The app never accepts more readings than it can show. The boat never gains readings past 300,000, nor an outing past 10,000, and up to those limits every page opens.
- Whatever is refused saves nothing.

The diagram:
- Readings on port and on starboard are pooled together.
- Each point is the median of at least three unquestioned readings with the same sails, band of wind and pool of angles.
- A point's progress is its speed times the cosine of the angle shown for it, and that angle is never outside the angles of its own unquestioned readings.
- What's recommended is a point of the diagram, and no point that could be recommended makes better progress.
- An angle with no point is never recommended, and nor is one closer to the wind than 30°.
- A line joins two points only if their pools are neighbors.
- Wherever a dot can be seen, it gives its own tip and opens its own page. A recommended dot, upwind or downwind, is on top of any that overlap it.

The instruments' logs:
- In a log that's accepted, every line after the first is blank, read as a row of its own, or counted as ignored.
- A log is refused if a later line names other columns. A row with more cells than the first line makes no reading, unless the extra ones are blank.
- No minute ever has two readings from logs, whoever brings them in, and however often. A reading keeps its minute and its log until it's deleted.
- A reading is made only from a steady minute, with the sails given for it, and every such minute that isn't already in gets one.
- Saving a log makes all of its readings or none, and whoever saves it is their author. The file isn't kept.
- Only whoever brought a log can take it back. That deletes that log's readings and their questions, and no others.

Putting a stretch's sails right:
- Only a reading's sails change. It keeps its figures, its minute, its log and its open questions.
- No reading outside the stretch or in another outing changes, and nor does a typed one or someone else's.
- The change is saved whole or not at all.

## Other rules
- Wind and speed are in knots, to one decimal place. Wind is up to 70 knots, and speed is from 0.1 to 30.
- The diagram uses the true wind. A reading that's marked as apparent wind is converted first, by its own boat speed, to the nearest tenth of a knot and whole degree.
- The bands of wind begin at 0, 6, 10, 14, 18 and 22 knots, so exactly 10 knots is in 10–14.
- The diagram opens on the band with the most points, and stays there until another is chosen.
- Angles are pooled at the nearest 5° up to 60°, and at the nearest 10° beyond. One that's halfway, such as 65°, goes to the wider pool.
- A point's sailed angle is the median of its unquestioned readings' true angles. That's the angle shown for it everywhere, and the one it's drawn at. A link to a point goes by its pool.
- A point's table is sorted and paged by the server, and the address keeps its order and its page.
- A point's page says which angles it pools. While the pool has no point, the page is headed with its round angle.
- The median of an even number of readings is halfway between the middle two. For an angle, a half goes to the wider degree.
- Progress is shown to the nearest hundredth of a knot, but points are ranked before that rounding. Scores are to the nearest percent. In both, a half goes away from zero.
- Upwind advice and runners-up come only from points sailed at 30° to 80°, and downwind advice only from points sailed at 120° or wider. Other points are still drawn.
- Up to four pools are suggested for measuring next, by their round angles: those beside the best upwind point's that have no point, and then those that need the fewest readings. None is closer to the wind than 30°.
- If two points make the same progress, the one with more readings is recommended.
- Retired sails are left off the diagram and never recommended. Outings that used them are still compared with their curve.
- Up to twelve sail combinations in use each have their own color, and beyond that colors repeat. They go by the order of the list, so deleting one recolors those after it.
- No two sail combinations have the same name, whatever its capitals or spacing.
- An outing's score is the sum of its speeds over the sum of the shared curve's at the same points. It leaves out readings that are questioned or have no point. The shared curve includes the outing's own readings.
- An outing can't be dated on a day that hasn't begun anywhere in the world.
- An outing's drawing leaves out its questioned readings, though its table lists them.
- A question ends when its asker withdraws it, or when an owner who isn't the reading's author closes it. Correcting the reading or replying doesn't end it.
- A question is the author's turn until they reply or correct the reading, and is then the asker's.
- A second reply replaces the first. Closing a question or replying to it is stopped once if the reading or the reply has changed since it was shown.
- Each person has at most one open question about a reading.
- An author may delete a questioned reading, and its questions go with it.
- "Aboard" is the whole crew, and not just those who sailed that day.
- A server starts with one owner, who may make someone else an owner too.
- Two people may have the same name.
- The form for a reading needs a signal. Without one, it says so and keeps that one reading, to be sent later.
- Typed and questioned readings count toward the limits like any others. If a log would pass both, the message gives the one that it reaches first.
- A log that would pass a limit is still shown with the readings that it would make, and is refused when it's saved.
- Someone who is put ashore or disabled keeps their readings in the diagram.
- The form for a reading starts from the person's last typed reading, and never from one that a log made.
- A minute is a date and a time as the log wrote them. It stays in when its reading is questioned or corrected, or its outing's date changes, and is freed when the reading is deleted. A typed reading has no minute.
- If a minute's earliest rows have the same second and are on both sides, its reading is on starboard. Rows with the same time all count.
- Blank cells at the end of a line of names aren't names, so they don't count as a change of columns. A line whose last quote isn't closed can still name other columns, and get the file refused.
- Before a log is saved, its first and last times are those of the rows that aren't ignored. In an outing's list of logs, its times and its count are those of the readings that it still has.
- Steps can be given in any order, and each lasts until the next one's minute. A log is refused if any step has sails that are retired or deleted, even one that would make no reading.
- When an outing's date changes, an open log is read again for the new day, and its steps start over. A save from a page that hasn't caught up with the change is refused.
- An outing's table has a column of minutes once it has a reading from a log. A point's table doesn't.
- Saving skips the minutes that came in since the look, and takes those that were freed. If it makes no readings, it says so, and no log is listed.
- Only someone who brought one of an outing's logs is offered the form for a stretch. Anyone else is told who can use it.
- Confirming a stretch goes by the readings as they are then, so it may change more or fewer than were shown.
- A stretch is refused if its sails are retired or deleted, even if it would change no reading.
