# What Our Sloop Can Do

Friends who share a sailboat log steady readings of wind, angle, speed and sails. The app pools them into a half-circle diagram for each band of wind, and says which sails and heading make the best progress upwind. Each outing is compared with the shared curve, anyone aboard can question a reading, and there's a card to print for the cockpit. NOTES.md has the rules.

    ADMIN_EMAIL=you@example.com ADMIN_PASSWORD=a-long-password stet run --watch

Open http://127.0.0.1:8081 and sign in with those, as the owner. List the sails, and then invite your friends under Crew, or let them aboard once they've joined. `stet run` prints the mail that it would send, and needs Node 22.15 or later. The server also starts with no settings, but then has no owner to let anyone aboard.

To read the code, start with src/state.stet for the data and its rules, and src/access.stet for who may do what. src/polar.stet makes the points, src/progress.stet picks the best, and the screens are in site/src/.

## What's proved, and what's only tested
`stet prove` shows that no mutation can break these, taking the store's own code on trust:
- Only those aboard change outings, readings and questions, and only the owner changes the sails.
- Only its author logs, changes or deletes a reading, and only its starter or the owner changes an outing.
- Only its asker words a question, and only the reading's author replies. An author can't close someone else's question while the reading stands.
- A reading never loses its outing or its sails, and none is logged with retired sails.

That the calls which should work do work is only tested. These are proved about the diagram's functions:
- A reading's side makes no difference to where it's pooled.
- There's a point exactly where three or more unquestioned readings are pooled, and at most half of them are faster than it, and at most half slower.
- The advice is one of the points for the band and the sails that were asked about, and no other in its range of angles makes better progress. There's advice whenever there's such a point, and it's never closer than 30° to the wind.

The rest is only tested, by `stet test --scripts`. That includes handing the saved readings and questions to those functions, the edges of the bands, apparent wind, the exact median of an even number of readings, the cosines' values, the outings' scores, that someone ashore sees nothing, and all that the page shows. The compiler checks that an outing's details and a question's words can only be opened for someone aboard.

## Parts of the page
It uses Stet's look, data_table, tabs, dialog, menus, toasts, tooltips, avatar and icons. There's no part for charts, so the half circle is our own SVG. We left out combobox, since a phone's own select suits a handful of sails, and sortable, since their order means nothing. We left out zoomable too, since the whole diagram fits a phone, and a table below it has every figure and link.

## Putting it online
Stet's pages are experimental, and `stet doc KNOWN.pages` lists their known bugs.

For a hosting service, run `stet release --verify --target x86_64-linux-gnu` and then `stet deploy docker`, which adds a Dockerfile and out/backup. Ship everything in out/, and give it these settings. `stet doc DEPLOY BACKUPS` has the rest.
- HOST=0.0.0.0 serves other machines, and PORT is 8080 by default. HOSTS lists the names that people call it by, separated by commas, such as notes.example.com or a router's nas.lan or nas.fritz.box. The server refuses any other, apart from an address or a local name such as localhost.
- STET_BEHIND_PROXY=https says that a proxy in front of it handles TLS. With no proxy, as on a local network, set it to `none`. Passwords and cookies then travel unencrypted.
- DATA is the folder that it saves in, which has to be on a disk that lasts. After the first start, set DATA_THERE=1, so that it won't start empty if that disk is missing. Back it up with `out/backup --from FOLDER --to NEW_FOLDER`, and never with cp.
- ADMIN_EMAIL and ADMIN_PASSWORD add the owner. Use an address that's yours, since its mail can reset the password. If no owner can sign in, a new address adds another. Owners can demote or disable each other.
- SMTP is the mail relay's HOST:PORT, and SMTP_LOGIN is user:password@HOST if it needs a login. MAIL_FROM is the sender's address, and SITE_URL is where a mail's links lead.
