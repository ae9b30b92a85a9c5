# What Our Sloop Can Do

This is a web app for friends who share a sailboat, and want to know which sails and heading get it upwind fastest. They log steady readings of the wind, the angle to it, the boat's speed and the sails, either by typing them or from the instruments' log. The app pools those readings into a half-circle diagram for each band of wind, and recommends the best course that has really been measured.

It also compares each outing with the shared curve, lets anyone aboard question a reading, and has a card to print for the cockpit.

## Your first advice
You need Stet, and Node 22.15 or later. Start the server from this folder:

    ADMIN_EMAIL=you@example.com ADMIN_PASSWORD=a-long-password stet run --watch

1. Open http://127.0.0.1:8081, and sign in with that address and password. You're the boat's owner.
2. Go to Sails, type `Main + jib`, and press "Add sails".
3. Go to Outings, and press "Start an outing". Give it the title `First trial` and the date June 1, 2026, and press "Start".
4. Under "Log a reading", choose Main + jib and Starboard. Type each of these rows, and press "Log reading" after it.

   | Wind (kn) | Angle (°) | Speed (kn) |
   |-|-|-|
   | 12 | 45 | 5.0 |
   | 12 | 44 | 5.2 |
   | 12 | 46 | 5.4 |

5. Go to Diagram. For 10–14 kn of wind it recommends **Main + jib at 45°**, with a speed to aim for of **5.20 kn** and a progress of **3.68 kn**.

Readings with the same sails, the same band of wind and the same nearest round angle, such as 45°, form a *pool*. Once a pool has three readings that nobody is questioning, their median speed and angle make a *point* on the diagram. A point's *progress* is its speed times the cosine of its angle, which is how fast the boat gains on the wind.

To bring your friends in, invite them under Crew. They can also join by themselves, but are then *ashore*, and see nothing of the boat until you let them aboard. `stet run` prints the mail that it would send, so look there for their links and codes. You can make someone else an owner too.

## Readings from the instruments' log
To go on with the example, save this as `log.csv`:

    time,speed,tws,twa
    2026-06-01 14:03:00,5.5,12.2,-43
    2026-06-01 14:03:15,5.6,12.4,-44
    2026-06-01 14:03:30,5.6,12.4,-44
    2026-06-01 14:03:45,5.7,12.8,-46

1. Open First trial, press "Choose a log", and pick that file.
2. Say which sails were set from which minute, with a *step* for each change. Here there's just one, so choose Main + jib from 14:03.
3. The page shows one reading to make, of **5.6 kn at 44° on port, in 12.4 kn** of wind. Press "Save readings".
4. The diagram still recommends Main + jib at 45°, now with **5.30 kn** and a progress of **3.75 kn**.

Each steady minute of the clock makes a reading. A minute is steady if each of its quarters has a row, and no two rows differ by more than 1.0 kn of speed, 4.0 kn of wind or 15°. Its reading has the medians of its rows, and the side of the earliest. A minute gets one reading at most, whoever brings it into whichever outing, until that reading is deleted.

The file is only sent when you save, and isn't kept. If the outing's date changes while you're looking at a log, it's read again for the new day, and you give its sails again. Whoever brought a log can take it back, which deletes its readings and their questions.

### The file
A log is a CSV file of up to 10 MB (10,000,000 bytes).

- **The first line** names the columns, in any order and capitals. It needs `time`, `speed`, and either `tws` and `twa` (true wind and angle) or `aws` and `awa` (apparent). With both pairs, the true one is used. Other columns are ignored, and so is a second one with the same name.
- **Cells** are separated by commas, and numbers have a decimal point. The text is ASCII or UTF-8, and byte-order marks are skipped.
- **Each line is one row.** It ends with LF, CR LF or CR, in any mix. Empty lines are skipped, but one of just spaces is an ignored row. Rows may come in any order. A quote never reaches past its line, so a note that's written over two lines costs its row.
- **A later line that has both `time` and `speed` as cells** names the columns again. If it has the first line's names in the same order, whatever their capitals or surrounding spaces, it's an ignored row. Otherwise the file is refused, and each part has to be brought separately.
- **A time** has just the form above, with whole seconds. It's taken as written, with no time zone.
- **Speeds** are in knots, from 0.1 to 30 for the boat and from 0.1 to 70 for the wind. **Angles** from 0 to 180 are starboard, port is −1 to −180 or 181 to 359, and 360 is 0. Each number is first rounded to a tenth of a knot or a whole degree, a half away from zero.
- **A row is ignored,** and counted, if it isn't on the outing's day, or one of its four values is blank, unreadable or outside those limits. So is one with more cells than the first line, unless all the extra ones are blank, one with a quoted cell that isn't closed on its line, and one with over 16,384 cells.

### Putting the sails right
If you saved a log with the wrong sails for a stretch of time, you can change those readings together.

1. On the outing's page, press "Put the sails right…", below its list of logs.
2. Give the first minute, the last minute and the sails that were really set. Both minutes are included, and they're those of the outing's table, whatever their date.
3. Check how many readings would change, and press "Confirm". You're then told how many did. One that already has those sails isn't counted.

Each reading is then as if you'd corrected its sails by hand, and keeps its figures, its minute, its log and its questions. Typed readings are left alone. So are those that someone else brought, since only its author can change a reading. You're told how many those are, and that person can do the same for theirs.

## Limits
- **The boat may hold 300,000 readings, and one outing 10,000,** however they were made and even if they're questioned. A typed reading or a log that would pass either limit is refused whole when it's saved, with a message that gives the limit. Everything else still works at a limit, and deleting readings or taking a log back makes room. The server also starts on older data that's over a limit, though an outing that's far over is slow to open.
- **A log outweighs typed readings,** since each of its minutes counts as one. An hour of log decides a point that has only a few typed readings, so mark any time under engine as "Not sailing".
- **A decimal comma can be misread when the last column is blank,** since a row whose extra cells are blank is read. Under `time,speed,tws,twa,note`, the values `5,2,12,45,` are taken as 5.0 kn in 2.0 kn of wind at 12°.
- **A stretch can't be undone.** The app doesn't remember which sails its readings had before.
- **Nobody can mend the log of someone who has left.** The readings of someone who is put ashore or disabled stay in the diagram, and not even an owner can correct them, change their sails or take them back. Bringing the same log again makes nothing, so to leave those readings out, question each one.
- **A sole owner can't close a question about their own reading.** If its asker has left, delete the reading and log it again.
- **Anyone who joins can use up the server's memory and disk, even while ashore,** by saving their own name over and over. Nor does anything limit the number of outings, sails or questions. To turn joining off, set `anyone_may_join` to `false` in share/joining.stet, and build and start the server again. People then need your invitation. Anyone who has already joined keeps their account until you disable it under Crew.

## What's proved
`stet prove` shows that the rules in this section hold for every input. They're about what the server saves and sends, and not what the page shows. They take Stet's store and sign-in on trust, and they don't promise an answer, since a call can still panic or run out of memory. A person here is an account, since two people can have the same name. "What's only tested", below, lists what the proofs leave out.

**No change that the server saves can break these rules** (src/state.stet), which go by each person's role:
- Only those aboard change outings, readings and questions. Only the owner changes the sails, or someone else's name.
- Only its author logs, changes or deletes a reading, and only its starter or the owner changes an outing.
- Only its asker words a question, and only the reading's author replies. While the reading stands, a question is closed only by its asker, or by an owner who isn't the author.
- A question records when it was asked and what the reading said then, and nobody can alter either.
- No minute has two readings from logs, and a reading's log and minute never change.
- The boat never gains readings past 300,000, nor an outing past 10,000.
- A reading never loses its outing or its sails, and none is logged with retired sails. A question never outlives its reading, so an author who deletes one, or takes its log back, ends its questions too.

**A typed reading is accepted** exactly when you're aboard, its outing exists, its sails are in use and there's room under both limits (src/readings.stet).

**The diagrams that are sent follow these rules** (src/logbook.stet, polar.stet, progress.stet and diagram.stet):
- They're made from every saved reading, once. A reading is left out of its point exactly when it has an open question.
- A reading is pooled by its own sails, the band of its true wind and the round angle that's nearest to its true angle, whichever side it's on.
- There's a point exactly where a pool has three or more unquestioned readings, for sails that aren't retired. Its speed is the middle one, or halfway between the middle two.
- A point's sailed angle is the median of the same readings' true angles, with a half going to the wider degree. It's never outside those readings' angles.
- Progress is a point's speed times the cosine of that angle, and is sent to the nearest hundredth of a knot. The cosine has nine decimal places.
- The advice is one of that diagram's own points, so it's never for a missing angle or retired sails. It was sailed at 30° to 80° for upwind, or at 120° or wider for downwind. No other point in that range makes better progress, and there's advice whenever there's such a point.
- Each runner-up is the best upwind point for its sails, and the better ones come first.
- Nobody is sent to measure closer than 30° to the wind.

**A point's readings are sent a page at a time** (src/point_readings.stet). Each page is cut from a list that has each of that pool's readings once and no others, and comes with their number.

**An outing lists all its own readings and no others,** each with its sails, true angle and speed (src/entries.stet, scores.stet and outings.stet). Each score, there and in the list of outings, is the sum of the speeds over the sum of the shared curve's, to the nearest percent. It leaves out just the readings that are questioned or have no point. A reading's own percent is worked out in the same way.

**Saving a log makes just the readings that its rows call for** (share/minutes.stet, share/log_plan.stet and src/logs.stet). The proof starts from the rows that were read from the file, so it wouldn't notice one that was lost or misread.
- Each reading that's added is for a steady minute that wasn't already in, and has the sails of the last step that had begun by then. It has the medians of that minute's rows, with a half going up, and the side of an earliest row.
- Every steady minute that has sails and wasn't already in gets a reading. No other reading is added, changed or deleted, and the reply is how many were made.
- Taking a log back deletes the readings that are marked as that log's, and no others.

**A stretch changes only the sails of your own readings** (src/stretches.stet). If it doesn't end before it begins, it's accepted exactly when you're aboard, the outing exists and the sails are in use. If it's refused, nothing changes.
- Each of your readings in that outing whose minute is in the stretch gets those sails, and keeps everything else.
- No other reading is added, changed or deleted, and nor is any question.
- You're told how many of yours had other sails. The count before confirming is worked out in the same way, from the readings as they are then.

**Someone ashore learns nothing of the boat from the calls that are listed in src/privacy.stet.** They're refused whenever they ask for or try to change its data, and the refusal is the same whatever sails, outings, readings, logs and questions it has. Reading or changing their own name tells them nothing of those either. That list is kept by hand.

The compiler also checks that an outing's details and a question's words can only be opened for someone aboard.

## What's checked as it runs
- The rules about changes are checked again before each one is saved.
- Rows that an earlier release saved are outside the proofs. A new release checks as it starts that each reading has its outing and sails, that each question has its reading, and that no minute has two readings.
- The limits on numbers, text and a file's size are checked as a call arrives, as is that no two steps share a minute and that a stretch doesn't end before it begins. The store refuses a second set of sails with the same name.

## What's only tested
`stet test --thorough --scripts` covers the rest.

- **For people,** it tests that a newcomer starts ashore, and that only an owner gives roles or sees email addresses. It also tests what visitors can learn, signing in, the owner's calls and any call that's missing from the list in src/privacy.stet.
- **For changes,** it tests that any other valid one is accepted, including a log that there's room for. Apart from what's proved of logs and stretches, it's only tested that a change saves what was sent. So are an outing's date, whose turn a question is, and refusing a decision from a screen that's behind.
- **For the diagram,** it tests converting an apparent wind, that no runner-up is missing, and which pools are suggested. It tries every point that could be recommended, to see that nine decimal places are enough for the cosine.
- **For lists,** it tests a point's order and cutting the right page from it, and the minute, wind, side and author that are listed for a reading. It also tests which outings are listed, which points are drawn behind one, and the sails' colors.
- **For logs,** it tests all of reading the file: the lines, the columns, the times, the rounding, whether the wind is true or apparent, and which rows are ignored. It also tests that each save gives its readings a mark of their own, which questions stay when a log is taken back, and the list of logs.
- **For stretches,** it tests the count of other people's readings, and that a crash saves all of the change or none.
- **On the page,** everything is only tested. That includes the example above, what's shown before a log is saved, that an open log follows its outing's date, that no line crosses a pool with no point, and which dot a press opens.
- **At full size,** test/full_boat.py shows that every page's calls fit in memory with a full boat and a full outing. test/whole_day.py gives the built server the largest logs.

The server is compared with a plain model (src/model.tests) over a whole season, and after each of a generated list of steps, which include logs, stretches, refusals and crashes. A log's minute has a plain model too, in share/log_plan.tests.

Nothing checks whether the time that a reply takes gives anything away.

## Putting it online
Stet's support for web pages is experimental.

For a hosting service, run `stet release --verify --target x86_64-linux-gnu` and then `stet deploy docker`, which adds a Dockerfile and out/backup. Ship everything in out/, and give it the settings below. If a proxy is in front of it, that has to let through a request of a little over 10 MB, for a log. Once a log has been saved, a release from before logs can't open the data.

- HOST=0.0.0.0 serves other machines, and PORT is 8080 by default. HOSTS lists the names that people call it by, separated by commas, such as notes.example.com or a router's nas.lan or nas.fritz.box. The server refuses any other, apart from an address or a local name such as localhost.
- STET_BEHIND_PROXY=https says that a proxy in front of it handles TLS. With no proxy, as on a local network, set it to `none`. Passwords and cookies then travel unencrypted.
- DATA is the folder that it saves in, which has to be on a disk that lasts. After the first start, set DATA_THERE=1, so that it won't start empty if that disk is missing. Back it up with `out/backup --from FOLDER --to NEW_FOLDER`, and never with cp.
- ADMIN_EMAIL and ADMIN_PASSWORD add the owner. Without them the server starts, but has nobody to let anyone aboard. Use an address that's yours, since its mail can reset the password. If no owner can sign in, a new address adds another. Owners can demote or disable each other.
- SMTP is the mail relay's HOST:PORT, and SMTP_LOGIN is user:password@HOST if it needs a login. MAIL_FROM is the sender's address, and SITE_URL is where a mail's links lead.

## Reading the code
NOTES.md has the rules that must always hold, and the smaller ones that this page leaves out. AGENTS.md says how to work here.

Start with src/state.stet for the data and its rules, and src/access.stet for who may do what. src/polar.stet pools readings into points, src/progress.stet picks the best, and the screens are in site/src/. A log goes through share/log_lines.stet, log_file.stet, minutes.stet and log_plan.stet, first in the page to show it, and then in src/logs.stet to save it. src/stretches.stet puts its sails right afterwards.

The page uses Stet's look, data_table, tabs, dialog, menus, toasts, tooltips, avatar, icons, and the file button and progress of uploads. We left out these parts:
- The queue and drop zone of uploads don't fit, since one log is looked at before anything is sent.
- The server doesn't use data_table's Query, since importing it brings in an opt-out. share/paging.stet takes its place.
- A phone's own select suits a handful of sails better than combobox does, and their order means nothing, so there's no sortable.
- The half circle is our own SVG, since there's no part for charts. It needs no zoomable, since it all fits a phone, and a table below it has every figure and link.
