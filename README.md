# Buried at the Back

A warehouse puzzle for a group. A supervisor writes a *shift*: some dead-end lanes, and a sequence of deliveries and collections, only some of which are announced. Each player gets one run at it, and picks a lane for every pallet. Each pallet that's in the way of a collection costs two extra crane moves. Finishing opens the review, which replays the run, traces each extra move to its placement, ranks everyone, and shows what hindsight could have done. It also lists the *turning points*, where the run was really lost, says whether each was misjudged or bad luck, and lets any placement be tried again. "Overall" adds up the rankings of the shifts that its reader has finished or written. There's also a practice warehouse, which saves nothing.

    ADMIN_EMAIL=you@example.com ADMIN_PASSWORD=choose-one stet run --watch

Open http://127.0.0.1:8081, sign in, and press Write a shift, Shuffle and Publish. Anyone can join as a player, with a mailed code that `stet run` prints. On the People screen, supervisors invite players. Admins also give out roles and disable accounts, and can demote or disable each other. `--watch` and the tests need Node 22.15 or later.

NOTES.md has the rules, and the choices that the brief left open.

## Holding a contest
- **Second accounts can't be detected,** and one can scout a shift's surprises. So a contest that matters needs joining turned off, in share/joining.stet, and staff who are trusted, since they can invite a second address of their own.
- **A name that's taken is refused, but look-alike letters aren't caught,** such as a Cyrillic А for a Latin A. Invisible characters are ignored when names are compared, and a new name can't be blank, turn the text around or say "(you)". Accounts from before those rules keep their names.
- **Closing a shift fixes its ranking** for as long as it stays closed. A run that's under way can still be finished, but it's then *late*, and is never ranked.
- **Second accounts that play badly earn their owner points** in "Overall", and disabling them doesn't take those back.
- **"Overall" can differ from one person to the next,** since it leaves out the shifts whose rankings its reader can't open yet. Read the final result from someone who has finished or written every shift.
- **A surprise counts as unforeseen even if a player could have deduced it,** as when the announced deliveries wouldn't fit without it. So a turning point can be "Bad luck" though a sharp player saw it coming.
- **The Publish dialog warns of a copy whose surprises are known,** if it has just the same deliveries and collections as a shift that its author has published. A sequence with even one step changed gets no warning.

## What's proved
`stet prove` shows the rules below, with these limits:
- It takes Stet's store and sign-in on trust, and says nothing of a call that panics.
- It covers the server's replies and the game in share/, but not what the page draws.
- The list of shifts and a rival's page are proved right when they open. That they do open is only tested.
- That a score is shown under the right player's name is only tested.

The rules:

- **The crane** (share/yard.stet). A pallet leaves a lane only from the front, and no lane holds more than its depth. Digging a pallet out takes one move, and two for each one in front of it, and leaves the rest in their order.
- **A run** (share/promises.stet, src/runs.stet). Each pallet is stored in the lane that its player chose. Each step happens once and in order, and the crane stops at the pallet at the dock. A score is all the moves beyond one for each step.
- **Nobody gets stuck** (the same files). On a shift that has passed the check for mistakes, some lane always takes the next pallet, whatever was chosen before, and the last placement finishes the run. The server accepts each such placement, even if the shift was closed after the run began, and the shift stays in that player's list.
- **The trace** (share/promises.stet, share/trace.stet, src/reviews.stet). Whoever finishes is sent their own run. Every extra move is charged to exactly one placement, that of the pallet which was lifted, and the charges add up to the score. Each names the lane that was chosen, and the collections that it blocked.
- **Turning points** (share/turning.stet, share/promises.stet), even when the review calls them estimates.
  - The unavoidable, misjudged and bad-luck moves add up to the run's extra moves. The points are in order, each is a placement that was really made, and each cost is positive.
  - Each saving is real. If a lane "would have saved 4", there's a run that keeps the earlier placements and takes that lane. It saves those 4 moves, and the cost of every later turning point too. The search isn't proved, so that run is checked on every call.
  - A turning point with no surprise still to come is misjudged, and its best lanes are the ones that it says would have saved moves.
  - Any other verdict comes only from the board that its player saw, so it's the same whichever surprises were still to come. With none to come, the verdict is checked against that one on every call, and if they differ the review says "These are estimates."
  - It isn't proved that "unavoidable" moves couldn't be avoided, that no turning point or better lane is missed, or that a verdict is right when a surprise was still to come. Those are tested for shifts with nine places or fewer. On a larger shift, each can be wrong.
- **Ranks** (src/reviews.stet, src/shifts.stet). A review ranks exactly the finished runs, less the late ones and the author's, each once and with its saved score. One outranks another exactly when it took fewer moves, and a tie is listed in order of finishing. The list of shifts gives your own rank and score. A rival's page opens only for a ranked run, gives its rank, and replays it. A review says whether its reader's run was late.
- **Overall** (src/overall.stet, src/access.stet).
  - It adds up the rankings of exactly the published shifts that its reader has finished or written, and counts each ranked run once. Each player in them has one row, with the right "Played", "Wins" and "Points", and only the reader's is marked as theirs.
  - The most points come first. A place is one more than the number of players with more points, so one player is placed above another exactly when they have more.
  - That players who tie are listed by name is only tested.
- **Secrets** (src/privacy.stet, src/access.stet).
  - A review opens for the author and for those who have finished, and for nobody else.
  - Anyone else who looks at that shift is told nothing of its surprises to come, its hindsight run or a rival's run, even in a refusal. Nor do those surprises decide whether a lane is accepted.
  - Someone else's draft isn't listed, and looking it up gets the same reply as for no shift at all.
  - This covers what's sent for a shift's own screens and for its card in the list, and what it adds to "Overall". That nothing leaks in another way, as by the order of the list or the reply to a change, is only tested.
- **Roles** (src/people.stet). Only an admin changes a member's role, invites someone as more than a player, disables or enables anyone, or withdraws a disabled invitation. That a supervisor can't demote or enable someone by inviting them again is only tested. The first admin comes from the settings.
- **Publishing** (src/drafts.stet). The lanes and the sequence that are published are those that the author's page sent for it.
- **The warning about a copy** (src/drafts.stet). The server warns exactly when the draft has a surprise, and its author has published a shift with the same deliveries and collections in the same order. If there are several, it names the one whose draft was created last. Nobody else's shift affects it.
- **Closing** (src/shifts.stet). An admin can always close or reopen a published shift. So can its author, except for reopening one that an admin closed.
- **Every change to saved data** (src/rules.stet).
  - Nobody joins or is invited under a name that another account has. The exception is an admin who's added from the settings. Every new name has passed the check for a plain one. Which spellings count as one name, which are plain, and that a free name is accepted, are only tested.
  - Placements are final, only its player adds to a run, and only an open shift is begun.
  - A run finishes at the server's time for its last placement, and that time and its score never change.
  - A run is saved as late exactly when its shift is closed at its last placement, and that never changes. No run joins, leaves or changes in the ranking of a closed shift.
  - A saved run is one that the crane could have made, with the score that it really took.
  - Only someone who is now a supervisor or an admin creates, edits, publishes or deletes a draft, and only their own. Only its author or an admin closes or reopens a shift. Once an admin has closed someone else's, only an admin reopens it.
  - A published shift is never rewritten or deleted, and has passed the check for mistakes.

## What's checked at run time
- The rules on saved data are also checked as each change is made. Two more are only checked: that nobody but a supervisor or an admin sets another's name, and that a published shift has a hindsight run which the crane could make, with its true score.
- The proofs don't cover rows that another release saved. So when the game's code has changed, the server first checks that each published shift is still playable, and that each run, with hindsight or not, still has its score. If not, it doesn't start (`stet doc STORE-RULES.invariants`).

## What's only tested
`stet test --scripts` covers these.

- That a secret doesn't leak in any other way: in a mutation's reply, in a reply about another shift, or to someone who may see the review, as an unfinished run, a late one or the author's could. Scenes are played with and without the secret, on open and closed shifts, and every route's replies are compared. That leaves out how long a reply takes, and when an open page is told to refresh.
- That a player can't be sure how many surprises a shuffled shift has from how many pallets have no announcement. The proofs say nothing of what can be guessed from how a sequence was made, or from a copy of it.
- That writing, publishing and copying a shift work, and that placing works through races, lost replies, crashes and restarts. The races are tried in about ten orders each.
- The lanes that a charge suggests instead, and the pallets that were most often in the way.
- That the hindsight run is the best unless its figure says "at most". That's compared with trying every run on small shifts, and on large ones that are made to have a run with no extra moves. A figure that says "at most" is often the best too, but the search couldn't rule out a better one.
- That this search answers within five seconds, and holds up no other call. test/largest_shift.py times it, and it took 0.2 s on a desktop machine.
- That turning points and verdicts are exact with nine places or fewer. They're compared with trying every run, on shifts of up to eight pallets. On larger shifts, that the unavoidable part is never above the hindsight run's, and that "These are estimates." is only left out when nothing better was missed.
- That turning points arrive within ten seconds. test/largest_review.py times the slowest shifts that we know in Chromium, where they took under a second on a desktop machine. No phone has been timed.
- That a retry saves nothing, and that only those who may see a run get its turning points or a retry. Both happen on the page, from a finished run that the server has sent, so they have no routes of their own.
- That "Overall" keeps up as runs finish, and is quick for a large group. test/large_group.py times it, and with 200 players and 365 shifts it took 0.1 s on a desktop machine.
- That "Overall" and a shift's ranking fit screens from 320 wide up. test/narrow_tables.py measures them in Chromium, and no other browser has been tried.
- That data from the first release still opens, with its shared names and its closed shifts. test/first_release_data.zip is a small store that it saved, and test/before_late_runs_data.zip is one from before a run could be late.
- The rest of accounts, and everything that the page shows.

The access test notes that drafts/par shows nothing of anyone's. That's right, since it reads no saved data. It isn't listed as an exception, so that the test would notice if that changed.

## Finding your way
- share/ is the game, which the server and the page both use. Start with yard.stet and board.stet. rulebook.stet states the game a second time for the proofs, so a change to the game goes in both. search.stet finds cheap runs, for the hindsight run and for turning.stet.
- src/ is the server. state.stet has the data, and access.stet says who may see and do what. solver.stet finds the hindsight run, with annealing.stet for large shifts.
- site/src/ is the page, with a file for each screen. floor.stet draws the warehouse. Turning points are worked out in a worker, as Wasm, each time that a review opens, and `effort` in share/alternatives.stet sets how hard it tries on a large shift.

The page uses Stet's look, data table, sortable list, undo, dialog, menus, tabs, toasts, shortcuts and icons. It leaves out two parts that might fit. extra/sortable's board doesn't draw the lanes, since it lets any row be moved again, to any position. widgets/tooltips isn't used, since what a player needs has to be in view on a touch screen too.

## Putting it online
Stet's pages are experimental.

For a hosting service, run `stet release --verify --target x86_64-linux-gnu` and then `stet deploy docker`, which adds a Dockerfile and out/backup. Ship everything in out/, and give it these settings. `stet deploy --help` lists the other ways to run it.
- HOST=0.0.0.0 serves other machines, and PORT is 8080 by default. HOSTS lists the names that people call it by, separated by commas, such as notes.example.com or a router's nas.lan or nas.fritz.box. The server refuses any other, apart from an address or a local name such as localhost.
- STET_BEHIND_PROXY=https says that a proxy in front of it handles TLS. With no proxy, as on a local network, set it to `none`. Passwords and cookies then travel unencrypted.
- DATA is the folder that it saves in, which has to be on a disk that lasts. After the first start, set DATA_THERE=1, so that it won't start empty if that disk is missing. Back it up with `out/backup --from FOLDER --to NEW_FOLDER`, and never with cp. Once an admin has closed someone else's shift, the first release won't start on that folder unless it's told to forget who closed it, as its log explains. In the same way, once a run is late, an earlier release has to be told to forget that, and then ranks it.
- ADMIN_EMAIL and ADMIN_PASSWORD add an admin. Use an address that's yours, since its mail can reset the password. If no admin can sign in, a new address adds another.
- SMTP is the mail relay's HOST:PORT, and SMTP_LOGIN is user:password@HOST if it needs a login. MAIL_FROM is the sender's address, and SITE_URL is where a mail's links lead.
