# What Our Sloop Can Do

Friends who share a sailboat log steady readings of wind, angle, speed and sails. The app pools them into a half-circle diagram for each band of wind, and says which sails and heading make the best progress upwind. Readings can be typed, or made from the instruments' log. Each outing is compared with the shared curve, anyone aboard can question a reading, and there's a card to print for the cockpit. NOTES.md has the rules.

    ADMIN_EMAIL=you@example.com ADMIN_PASSWORD=a-long-password stet run --watch

Open http://127.0.0.1:8081 and sign in with those, as the owner. List the sails, and then invite your friends under Crew, or let them aboard once they've joined. `stet run` prints the mail that it would send, and needs Node 22.15 or later. The server also starts with no settings, but then has no owner to let anyone aboard.

A question ends when its asker withdraws it, or when an owner who isn't the reading's author closes it. So if you're the only owner, and someone who has left questioned a reading of yours, delete the reading and log it again. Its questions go with it.

The boat may hold 300,000 readings, and one outing 10,000. A typed reading or a log that would pass either limit is refused whole, with a message that gives the limit. Everything else still works at a limit, and deleting readings or taking a log back makes room. The server also starts on older data that's over a limit, though an outing that's far over is slow to open.

To read the code, start with src/state.stet for the data and its rules, and src/access.stet for who may do what. src/polar.stet makes the points, src/progress.stet picks the best, and the screens are in site/src/. A log goes through share/log_file.stet, minutes.stet and log_plan.stet, first in the page to show it, and then in src/logs.stet to save it. src/stretches.stet puts its sails right afterwards.

## The instruments' log
On an outing's page, press "Choose a log", say which sails were set from which minute, look over the readings, and save them. If the outing's date changes meanwhile, the log starts over for the new day. The file is only sent when you save, and isn't kept. It's a CSV file of up to 10 MB (10,000,000 bytes), such as:

    time,speed,tws,twa
    2026-06-01 14:03:10,5.2,12.4,-44

- **The first line** names the columns, in any order and capitals. It needs `time`, `speed`, and either `tws` and `twa` (true wind and angle) or `aws` and `awa` (apparent). With both pairs, the true one is used. Other columns are ignored, and so is a second one with the same name.
- **Cells** are separated by commas, and numbers have a decimal point. The text is ASCII or UTF-8, and byte-order marks are skipped.
- **Each line is one row.** It ends with LF, CR LF or CR, in any mix. Empty lines are skipped, and rows may come in any order. A quote never reaches past its line, so a note that's written over two lines costs its row.
- **A later line that has both `time` and `speed` as cells** names the columns again. If it has the first line's names in the same order, whatever their capitals or surrounding spaces, it's an ignored row. Otherwise the file is refused, and each part has to be brought separately.
- **A time** has just the form above, with whole seconds. It's taken as written, with no time zone.
- **Speeds** are in knots, from 0.1 to 30 for the boat and from 0.1 to 70 for the wind. **Angles** from 0 to 180 are starboard, port is −1 to −180 or 181 to 359, and 360 is 0. Each number is first rounded to a tenth of a knot or a whole degree, a half away from zero.
- **A row is ignored,** and counted, if it isn't on the outing's day, or one of its four values is blank, unreadable or outside those limits. So is one with more cells than the first line, unless all the extra ones are blank, one with a quoted cell that isn't closed on its line, and one with over 16,384 cells.
- **A decimal comma can be misread** when the last column is blank, since a row whose extra cells are blank is read. Under `time,speed,tws,twa,note`, the values `5,2,12,45,` are taken as 5.0 kn in 2.0 kn of wind at 12°.

A minute of the clock is steady if each of its quarters has a row, and no two rows differ by more than 1.0 kn of speed, 4.0 kn of wind or 15°. Its reading has the medians of its rows, and the side of the earliest. A minute gets one reading at most, whoever brings it into whichever outing, until that reading is deleted. Whoever brought a log can take it back, which deletes its readings and their questions.

## Putting the sails right
If you saved a log with the wrong sails for a while:
1. On the outing's page, press "Put the sails right…", below its list of logs.
2. Give the first minute, the last minute and the sails that were really set. Both minutes are included, and they're those of the outing's table, whatever their date.
3. Check how many readings would change, and press "Confirm". You're then told how many did. One that already has those sails isn't counted.

Each reading is then as if you'd corrected its sails by hand, and keeps its figures, its minute, its log and its questions. Typed readings are left alone. So are those that someone else brought, since only its author can change a reading. You're told how many those are, and that person can do the same for theirs.

## What's proved
`stet prove` shows the rules below. They're about what the server saves and sends, and not what the page shows. They take Stet's store and sign-in on trust, and a person here is an account, since two can have the same name.

They don't promise an answer, since a call can still panic or run out of memory. That every page's calls fit in memory with a full boat and a full outing is only tested (test/full_boat.py). Nothing limits the number of outings, sails or questions.

**Changes** (src/state.stet). No change that the server saves can break these:
- Only those aboard change outings, readings and questions. Only the owner changes the sails, or someone else's name.
- Only its author logs, changes or deletes a reading, and only its starter or the owner changes an outing.
- Only its asker words a question, and only the reading's author replies. While the reading stands, a question is closed only by its asker, or by an owner who isn't the author.
- A question records when it was asked and what the reading said then, and nobody can alter either.
- No minute has two readings from logs, and a reading's log and minute never change.
- The boat never gains readings past 300,000, nor an outing past 10,000.
- A reading never loses its outing or its sails, and none is logged with retired sails. A question never outlives its reading, so an author who deletes one, or takes its log back, ends its questions too.

Those rules go by each person's role: ashore, crew or owner. That a newcomer starts ashore, and that only an owner gives roles, is only tested. A typed reading is accepted exactly when you're aboard, its outing exists, its sails are in use and there's room under both limits. That any other valid change is accepted, including a log that there's room for, is only tested. So is that a change saves what was sent, apart from what's said below of logs and stretches.

**The diagram** (src/logbook.stet, polar.stet, progress.stet and diagram.stet). Whenever diagrams are sent:
- They're made from every saved reading, once. A reading is left out of its point exactly when it has an open question.
- A reading is pooled by its own sails, the band of its true wind and the nearest angle, whichever side it's on. Converting an apparent wind is only tested.
- There's a point exactly where three or more unquestioned readings are pooled, for sails that aren't retired. Its speed is the middle one, or halfway between the middle two.
- A point's angle is the median of the same readings' true angles, with a half going to the wider degree. It's never outside those readings' angles.
- Progress is a point's speed times the cosine of that angle, and is sent to the nearest hundredth of a knot. The cosine has nine decimal places. That this is enough is tested, for every point that could be recommended.
- The advice is one of that diagram's own points, so it's never for a missing angle or retired sails. It was sailed at 30° to 80° for upwind, or at 120° or wider for downwind. No other point in that range makes better progress, and there's advice whenever there's such a point.
- Each runner-up is the best upwind point for its sails, and the better ones come first. That none is missing is only tested.
- Nobody is sent to measure closer than 30° to the wind. Which places are suggested is only tested.

**A point's readings** (src/point_readings.stet) are sent a page at a time. Each page is cut from a list that has each of that point's readings once and no others, and comes with their number. The list's order, and cutting the right page from it, are only tested.

**Outings** (src/logbook.stet and outings.stet). An outing lists all its own readings and no others, each with its sails, true angle and speed. Each score, there and in the list of outings, is the sum of the speeds over the sum of the shared curve's, to the nearest percent. It leaves out just the readings that are questioned or have no point. A reading's own percent is worked out in the same way.

The minute, wind, side and author that are listed for a reading are only tested. So are which outings are listed, and which points are drawn behind one.

**Logs** (share/minutes.stet, share/log_plan.stet and src/logs.stet). The proof starts from the rows that were read from the file, so it wouldn't notice one that was lost or misread. Reading them is only tested: the lines, the columns, the times, the rounding, whether the wind is true or apparent, and which rows are ignored. Whenever a log is saved:
- Each reading that's added is for a steady minute that wasn't already in, and has the sails of the last step that had begun by then. It has the medians of that minute's rows, with a half going up, and the side of an earliest row.
- Every steady minute that has sails and wasn't already in gets a reading. No other reading is added, changed or deleted, and the reply is how many were made.

Taking a log back deletes the readings that are marked as that log's, and no others. That each save gives its readings a mark of their own is only tested. So are which questions stay, the list of logs, and what's shown before saving.

**A stretch's sails** (src/stretches.stet). For a stretch that doesn't end before it begins, the change is accepted exactly when you're aboard, the outing exists and the sails are in use. If it's refused, nothing changes. Otherwise:
- Each of your readings in that outing whose minute is in the stretch gets those sails, and keeps everything else.
- No other reading is added, changed or deleted, and nor is any question.
- You're told how many of yours had other sails. The count before confirming is worked out in the same way, from the readings as they are then.

The count of other people's readings is only tested. So is that a crash saves all of the change or none, which rests on the store.

**Someone ashore** (src/privacy.stet) is refused whenever they ask for or try to change the boat's data, and the refusal is the same whatever sails, outings, readings, logs and questions it has. Reading or changing their own name tells them nothing of those either.

That's proved of a list of calls that's kept by hand. Visitors, signing in, the owner's calls and any call that's missing from the list are only tested (src/access.tests). Nothing checks whether the time that a reply takes gives anything away.

## What's checked at run time
- The rules about changes are also checked before each one is saved. None is left as a `guard_rule`, which would only be checked then.
- Rows that an earlier release saved are outside the proofs. A new release checks as it starts that each reading has its outing and sails, that each question has its reading, and that no minute has two readings.
- The limits on numbers, text and a file's size are checked as a call arrives, as is that no two steps share a minute and that a stretch doesn't end before it begins. The store refuses a second set of sails with the same name.

The compiler checks that an outing's details and a question's words can only be opened for someone aboard.

## What's only tested
`stet test --thorough --scripts` covers the rest. Besides what's named above, that's who may let people aboard or see their email addresses, whose turn a question is, an outing's date, the sails' colors, refusing a decision from a screen that's behind, and all that the page shows, including that no line crosses a pool with no point, which dot a press opens, and that an open log follows its outing's date. src/model.tests is a plain model of the diagrams, suggestions and scores. The server is compared with it over a whole season (src/season.tests), and after each of a generated list of steps, including logs, stretches, refused steps and crashes (src/voyage.tests). share/log_plan.tests has a plain model of a log's minute, and share/log_file.tests draws joined logs, quotes and line ends. test/whole_day.py gives the built server the largest logs, and changes a whole day's sails.

## Parts of the page
It uses Stet's look, data_table, tabs, dialog, menus, toasts, tooltips, avatar, icons, and the file button and progress of uploads. We left out its queue and drop zone, since one log is looked at before anything is sent. There's no part for charts, so the half circle is our own SVG. We left out combobox, since a phone's own select suits a handful of sails, and sortable, since their order means nothing. We left out zoomable too, since the whole diagram fits a phone, and a table below it has every figure and link.

## Putting it online
Stet's pages are experimental, and `stet doc KNOWN.pages` lists their known bugs.

For a hosting service, run `stet release --verify --target x86_64-linux-gnu` and then `stet deploy docker`, which adds a Dockerfile and out/backup. Ship everything in out/, and give it these settings. If a proxy is in front of it, that has to let through a request of a little over 10 MB, for a log. Once a log has been saved, a release from before logs can't open the data. `stet doc DEPLOY BACKUPS` has the rest.
- HOST=0.0.0.0 serves other machines, and PORT is 8080 by default. HOSTS lists the names that people call it by, separated by commas, such as notes.example.com or a router's nas.lan or nas.fritz.box. The server refuses any other, apart from an address or a local name such as localhost.
- STET_BEHIND_PROXY=https says that a proxy in front of it handles TLS. With no proxy, as on a local network, set it to `none`. Passwords and cookies then travel unencrypted.
- DATA is the folder that it saves in, which has to be on a disk that lasts. After the first start, set DATA_THERE=1, so that it won't start empty if that disk is missing. Back it up with `out/backup --from FOLDER --to NEW_FOLDER`, and never with cp.
- ADMIN_EMAIL and ADMIN_PASSWORD add the owner. Use an address that's yours, since its mail can reset the password. If no owner can sign in, a new address adds another. Owners can demote or disable each other.
- SMTP is the mail relay's HOST:PORT, and SMTP_LOGIN is user:password@HOST if it needs a login. MAIL_FROM is the sender's address, and SITE_URL is where a mail's links lead.
