# Buried at the Back

Buried at the Back is a warehouse puzzle that a group plays in their browsers. A supervisor writes a *shift*, which is a few dead-end lanes and a sequence of deliveries and collections. Some collections are announced, and the rest are surprises. Each player gets one *run* at the shift, and picks a lane for every pallet that arrives. A pallet that's in the way of a collection costs two extra crane moves, and the fewest moves win. Afterward, a review shows each player where their run was lost.

## Try it
You need Stet, and Node 22.15 or later. Start the app from this folder:

    ADMIN_EMAIL=you@example.com ADMIN_PASSWORD=choose-one stet run --watch

Open http://127.0.0.1:8081, and sign in with that address and password.

### Write a shift
1. Press **Write a shift**, and change the title to Monday.
2. Press **Remove lane C**, and then the minus beside lane B. Lane A is now three deep, and B is two.
3. Pick these goods in order, from **Deliver next** and **Collect next**:
   - Deliver Apples, Books and Coffee, and collect Apples.
   - Deliver Drums, and collect Coffee.
   - Deliver Eggs, and collect Books and Eggs.
4. Turn off **Announce** beside the collection of Apples, which makes it a surprise.
5. The editor says "Ready to publish. The best run possible takes 0 extra moves." Press **Publish**, and then **Publish it**.

### Play it
Open the menu with three dots on Monday's card, and choose **Try it yourself**. Click a lane for each pallet, once the crane has stopped.

1. Put Apples, Books and Coffee in lane A. The surprise truck comes for Apples, so the crane sets the other two aside and puts them back. That's 4 extra moves.
2. Put Drums in lane B. Coffee is at the front of A, and leaves in one move.
3. Put Eggs in lane A. They're in the way of Books, which costs 2 more.

The page says "Shift finished, with 6 extra moves." Press **See the review**.

### Read the review
The top shows 15 **Crane moves**, 6 **Extra moves** and 0 **Extra with hindsight**, which is what the app managed when it knew every surprise. There are 0 **Ranked runs**, since an author's own run is never ranked.

**Turning points** are the placements where the run was really lost. The summary says "6 extra moves: 0 unavoidable, 2 misjudged, 4 bad luck."
- Books in lane A cost 4. That was bad luck, since nothing that was announced warned against it.
- Eggs in lane A cost 2. That was misjudged, since you had been told that Books would leave first.

**Where the extra moves came from** charges 2 each to Books, Coffee and Eggs, which are the pallets that the crane had to move aside. To do better, press **Try again from here** beside Books under **Step by step**, and play B, B, A, A. That ends with "0 extra moves, against 6". A retry isn't saved, and nor is anything under **Practice**.

### Bring in others
Anyone can join as a player, with a mailed code that `stet run` prints instead of sending. On the **People** screen, supervisors invite players. Admins also give out roles and disable accounts, and can demote or disable each other. Players who finish a shift appear in its **Ranking**, and **Overall** adds the rankings up.

## Holding a contest
- **Second accounts can't be detected,** and one can scout a shift's surprises. So a contest that matters needs joining turned off, in share/joining.stet. It also needs staff who are trusted, since they can invite a second address of their own.
- **Second accounts that play badly earn their owner points** in "Overall", and disabling them doesn't take those back.
- **A name that's taken is refused, but look-alike letters aren't caught,** such as a Cyrillic А for a Latin A. An older account may also have a name that would now be refused.
- **Closing a shift fixes its ranking** only for as long as it stays closed. A run that's finished in that time is *late*, and is never ranked.
- **"Overall" can differ from one person to the next,** since it has only the shifts that its reader has finished or written. Read the final result from someone who has finished or written them all.
- **A surprise counts as unforeseen even if a player could have deduced it,** as when the announced deliveries wouldn't fit without it. So a turning point can be "Bad luck" though a sharp player saw it coming.
- **The Publish dialog warns of a copy whose surprises are known,** but only if its author has published just the same deliveries and collections. A sequence with even one step changed gets no warning.

## What's proved, and what's only tested
`stet prove` proves the rules below for the server's replies and the game in share/. It takes Stet's store and sign-in on trust, and says nothing of a call that panics, or of what the page draws.

- **The crane.** A pallet leaves a lane only from the front, and no lane holds more than its depth. Nobody gets stuck in a run, whichever lanes they choose. A score is the crane's real extra moves, and each of those is charged to exactly one placement.
- **Turning points.** The unavoidable, misjudged and bad-luck moves add up to the run's extra moves. One with no surprise still to come is misjudged, and any other verdict comes only from what its player could see. The search isn't proved, so the run behind each saving is checked on every call.
- **Rankings.** A review ranks exactly the finished runs, less the late ones and the author's, and fewer moves always rank higher. "Overall" adds up exactly the rankings that its reader may open.
- **Secrets.** A review opens only for the author and those who have finished. What anyone else is sent for that shift's screens, its card and its part in "Overall" tells them nothing of its surprises to come or a rival's run. Looking up someone else's draft gets the same reply as for no shift at all.
- **Staff.** Only an admin changes a member's role, invites someone as more than a player, or disables or enables anyone. Only a supervisor or an admin writes a shift, and only its author or an admin closes it. The warning about a copy depends on nobody else's shift.
- **Saved data.** Placements are final, a published shift is never rewritten or deleted, and a closed shift's ranking never changes. Every new name has passed the checks that it's plain to read and not taken, though an admin from the settings may share one. These rules are also checked on every change. Rows that another release saved aren't covered, so after the game's code changes, the server only starts if their shifts are playable and their scores true.

`stet test --scripts` runs the tests. These things are only tested:
- The hindsight run is the best unless its figure says "at most". When the lanes have nine places or fewer, the unavoidable moves really couldn't be avoided, no turning point is missed, and each verdict is right. On a larger shift, "These are estimates." means that they may be wrong.
- No secret leaks in another way, as by the reply to a change, or to someone who may see the review. The tests leave out how long a reply takes and when a page is told to refresh.
- A score is shown under the right name, the list of shifts and a rival's page do open, and the right spellings count as one name or as plain.
- A supervisor can't demote or enable someone by inviting them again.
- A player can't be sure how many surprises the editor's Shuffle has put in a shift.
- The searches answer in time on a desktop machine, play survives races, lost replies and crashes, and data from earlier releases opens.
- The rest of the app works, including the editor, retries and everything that the page shows. Layout is measured only in Chromium.

## Putting it online
Stet's pages are experimental.

For a hosting service, run `stet release --verify --target x86_64-linux-gnu` and then `stet deploy docker`, which adds a Dockerfile and out/backup. Ship everything in out/, and give it these settings. `stet deploy --help` lists the other ways to run it.
- HOST=0.0.0.0 serves other machines, and PORT is 8080 by default. HOSTS lists the names that people call it by, separated by commas, such as warehouse.example.com. The server refuses any other, apart from an address or a local name such as localhost.
- STET_BEHIND_PROXY=https says that a proxy in front of it handles TLS. With no proxy, as on a local network, set it to `none`. Passwords and cookies then travel unencrypted.
- DATA is the folder that it saves in, which has to be on a disk that lasts. After the first start, set DATA_THERE=1, so that it won't start empty if that disk is missing. Back it up with `out/backup --from FOLDER --to NEW_FOLDER`, and never with cp.
- ADMIN_EMAIL and ADMIN_PASSWORD add an admin. Use an address that's yours, since its mail can reset the password. If no admin can sign in, a new address adds another.
- SMTP is the mail relay's HOST:PORT, and SMTP_LOGIN is user:password@HOST if it needs a login. MAIL_FROM is the sender's address, and SITE_URL is where a mail's links lead.

If you go back to a release from before admins' closings or late runs were saved, it won't start on data that has them until it's told to forget them, as its log explains. It then ranks the late runs.

## Changing it
NOTES.md has the rules in full, and AGENTS.md is a map of the code. The page leaves out two of Stet's parts that might fit. The board in extra/sortable doesn't draw the lanes, since it lets any row be moved again. widgets/tooltips isn't used, since what a player needs has to be in view on a touch screen too.
