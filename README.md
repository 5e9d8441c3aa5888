# Buried at the Back

A warehouse puzzle for a group. A supervisor writes a *shift*: some dead-end lanes, and a sequence of deliveries and collections, only some of which are announced. Each player gets one run at it, and picks a lane for every pallet. Each pallet that's in the way of a collection costs two extra crane moves. Finishing opens the review, which replays the run, traces each extra move to its placement, ranks everyone, and shows what hindsight could have done. There's also a practice warehouse, which saves nothing.

    ADMIN_EMAIL=you@example.com ADMIN_PASSWORD=choose-one stet run --watch

Open http://127.0.0.1:8081, sign in, and press Write a shift, Shuffle and Publish. Anyone can join as a player, with a mailed code that `stet run` prints. On the People screen, admins make supervisors and can demote or disable each other, and supervisors can invite and disable players. `--watch` and the tests need Node 22.15 or later.

NOTES.md has the rules, and the choices that the brief left open.

## What's proved
`stet prove` shows these, taking Stet's store on trust.

- **The crane** (share/yard.stet). A pallet leaves a lane only from the front, and no lane holds more than its depth. Digging a pallet out takes one move, and two for each one in front of it, and leaves the rest in their order.
- **Every change to saved data** (src/rules.stet). These are also checked as each change is made.
  - Placements are final, only its player adds to a run, and only an open shift is begun.
  - A saved run is one that the replay accepts, with the score that the replay counts. That the replay follows the sequence is only tested.
  - Only a supervisor or an admin writes a shift, and only its author changes it, though an admin can close or reopen it.
  - A published shift is never rewritten or deleted, and has passed the check for mistakes. That such a shift can always be finished is only tested.
- **Secrets** (src/access.stet, share/board.stet). The list of what's coming never has an unannounced collection in it. The function that hands out rivals' runs and the whole sequence only does so for the author, or for someone who has finished. The compiler checks that just five functions, and the rules, can look inside a saved sequence or run.
- **Ranks** (src/ranking.stet). One run outranks another exactly when it took fewer moves. Gathering the runs to rank is only tested.

## What's only tested
`stet test --scripts` covers these.

- That no reply hints at a draft, a coming surprise or a rival's run. Scenes are played with and without the secret, and the replies are compared. That leaves out how long a reply takes, and in some scenes the routes that edit a draft.
- That whatever is allowed works, including through races, lost replies, crashes and restarts.
- The trace of extra moves, and the hindsight run. On a large shift its search may miss a better run, and the page then says so.
- Accounts and roles, and everything that the page shows.

## Finding your way
- share/ is the game, which the server and the page both use. Start with yard.stet and board.stet.
- src/ is the server. state.stet has the data, and access.stet says who may see and do what.
- site/src/ is the page, with a file for each screen. floor.stet draws the warehouse.

The page uses Stet's look, data table, sortable list, undo, dialog, menus, tabs, toasts, shortcuts and icons. It leaves out two parts that might fit. extra/sortable's board doesn't draw the lanes, since it lets any row be moved again, to any position. widgets/tooltips isn't used, since what a player needs has to be in view on a touch screen too.

## Putting it online
Stet's pages are experimental, and `stet doc KNOWN.pages` lists their known bugs.

For a hosting service, run `stet release --verify --target x86_64-linux-gnu` and then `stet deploy docker`, which adds a Dockerfile and out/backup. Ship everything in out/, and give it these settings. `stet doc DEPLOY BACKUPS` has the rest.
- HOST=0.0.0.0 serves other machines, and PORT is 8080 by default. HOSTS lists the names that people call it by, separated by commas, such as notes.example.com or a router's nas.lan or nas.fritz.box. The server refuses any other, apart from an address or a local name such as localhost.
- STET_BEHIND_PROXY=https says that a proxy in front of it handles TLS. With no proxy, as on a local network, set it to `none`. Passwords and cookies then travel unencrypted.
- DATA is the folder that it saves in, which has to be on a disk that lasts. After the first start, set DATA_THERE=1, so that it won't start empty if that disk is missing. Back it up with `out/backup --from FOLDER --to NEW_FOLDER`, and never with cp.
- ADMIN_EMAIL and ADMIN_PASSWORD add an admin. Use an address that's yours, since its mail can reset the password. If no admin can sign in, a new address adds another.
- SMTP is the mail relay's HOST:PORT, and SMTP_LOGIN is user:password@HOST if it needs a login. MAIL_FROM is the sender's address, and SITE_URL is where a mail's links lead.
