# Reviews

## 2027-01-08, at fc1ed6d
One small bug. I found no lost data, panic, leak or wrong score.

I tried the built server, by its routes and in Chromium:
- **Calls:** strangers, bad lanes and ids, plans at each limit, odd names and titles, inviting again,
  two admins demoting each other at once, and `kill -9` while 16 people played.
- **The editor:** two devices, dragging, Undo, a change during the Publish and Delete dialogs, and
  unsaved work through a reload, a demotion, a sign-out and the end of a session.
- **Playing:** keys, double clicks, going offline, a slow line, a retry of a retry, and the browser's
  history. A rival's placements sent nothing to the open page of someone who hadn't finished.
- **Turning points:** 1,900 runs of shuffled shifts, half of them with every collection announced.
  The 800 with nine places or fewer all matched an exhaustive model.
- **Overall:** 60 players and 365 shifts. It matched the rankings added up by hand, and took 11 ms.

### Bug: a placement is called "Bad luck" on a shift that has no surprises
**Input.** Publish four lanes, each five deep, with this sequence. A plus is a delivery, and a minus
is an announced collection.

    +books +radios +wheat +eggs +paint +carrots +apples +bikes +guitars -eggs +drills +wine +fish
    +pizza +plants +chairs +coffee +milk -coffee -wine -fish +sweets -paint +helmets +grapes -drills
    +lamps -milk -guitars +tents -wheat +shirts +drums -grapes -carrots -tents -books -sweets

Play AACCCDCCBDBBBDCBDBDBCDBC, and open the review.

**The right answer** is that placement 2 is misjudged, and that 0 moves are bad luck. NOTES.md calls
a turning point misjudged if another lane would have allowed fewer extra moves on what its player
could see, and here they could see everything. By an exhaustive search, Radios in A leaves at best 4
extra moves, and Radios in B leaves 2, as in ABABCADDAACDBBBCBDCDCBCC.

**What it did.** It said "52 extra moves: 2 unavoidable, 48 misjudged, 2 bad luck." The card for
placement 2 says "Lane B, C or D would have saved 2", and then "Bad luck: nothing announced warned
against it." The review does say "These are estimates." But NOTES.md has estimates come from the best
runs found, and this verdict contradicts the better run on its own card. It happened in 5 of 351 runs
of fully announced shifts with 18 places or more, and in none on a smaller one.

### For the owner to decide
Each of these could hurt a user, though the notes or the ticket allow it. I saw them all.

1. **"Overall" can tell two players that each is first.** This is the open question in NOTES.md. Take
   the ticket's shifts. Ann plays Monday as ABBAA. Bo plays Monday as AAABB and Tuesday as AAB, and Cy
   plays Tuesday as ABA. Sam closes both. Bo and Sam see Bo first, with 3 points to Ann's 2. Ann sees
   herself first, with 2 to Bo's 1, and will unless Tuesday is reopened. An admin sees no results.
   The table favors its reader, since it leaves out just the shifts that they missed. With 60 players
   who each played about 70% of the shifts, both players whose tables I opened saw themselves first,
   and the author saw a third player there.
2. **A player can pass for another.** With "ann" taken, a stranger joined as "Ann" followed by a
   zero-width space (U+200B), and was ranked beside her. A Cyrillic А works too. So does the name
   "Ann Lee (you)", which gives Ann Lee two rows that say "Ann Lee (you)". Nobody can rename an account
   that has joined, and disabling it leaves its results.
3. **"Extra with hindsight" can be far from the best.** On one shuffled shift of four lanes, six deep,
   it was 20, above turning points that said "6 unavoidable". The turning points beat it in 29 of 100
   shifts of that size, and in 51 of 100 with lanes 6, 5, 4, 3, 2 and 1 deep. Only the "With hindsight"
   tab says that there may be a better run, and the figure at the top of the review doesn't.
4. **A copy with one more delivery at its end gets no warning,** though everyone who played the
   original knows all its surprises. I added Milk to Monday.
5. **On a screen 320 wide, "Points" is out of view in "Overall"** until the table is scrolled
   sideways, even with names as short as "Bo". It fits at 360, and at the ticket's 390.

## 2027-01-08, at 6a27557
One small bug, in a phone's layout. I found no lost data, panic, leak or wrong score. The code is as
it was for the review above, so its bug still stands.

I tried what that review didn't, on the built server, by its routes and in Chromium:
- **Accounts:** restarts after the first admin was demoted or disabled, ADMIN_EMAIL set to a member's
  address, used and disabled links, joining in place of an invitation, a second account in the same
  browser, Back after signing out, and markup in names, titles and briefings.
- **Mail:** a relay that refuses, defers or hangs on some addresses, and `kill -9` during its outage.
- **The data folder:** cut short, damaged, missing, behind a link, and opened by two servers.
- **The editor:** 140 rounds of random edits, each followed by a reload, a link, Back or a closed
  tab. Also two tabs of one draft, and plain http on a local name.
- **Reviews:** 1,989 runs of shifts that Shuffle wouldn't make, with up to 24 pallets in nine places
  or fewer, often full. Each summary, turning point and charge on the page matched an exhaustive model.
- **Load:** 200 players and 365 shifts, with 150 callers following "Overall" while 30 played. A
  placement took at most 0.2 s, and a finished run reached an open table in 2 s.

I couldn't try out/backup or the Dockerfile, since `stet deploy docker` needs a tool that wasn't there.

### Bug: on a phone 360 wide, "Overall" cuts through the last digit of "Points"
**Input.** Play the ticket's case 2, and open "Overall" on a screen 360 wide and 800 high.

**The right answer** is five whole columns. The ticket and NOTES.md say that the table fits a phone.
The ticket's own case is 390 wide, but 360 is a common phone, and src/phone.tests tries it too.

**What it did.** The table is 13 pixels too wide and scrolls sideways. Until then, the 3, 2 and 1
under "Points" are each cut nearly in half, though "Player" has room to spare. It's the same with one
row, and with totals of up to five digits. So the review above is mistaken that it fits at 360. It
does at 375 and 390. A shift's own ranking is 29 pixels too wide at 360, which hides the figures
under "Extra".

### For the owner to decide
README.md or NOTES.md allows each of these, but it could hurt a user. I saw them all.

1. **Second accounts can buy points in "Overall", and nobody can take them back.** README.md warns
   only of scouting. On the ticket's shifts, Ann plays AAABB and AAB, and Bo plays ABBAA and ABA, so
   they tie on 3. Ann joins again as ann+1@ and ann+2@, and both play Tuesday as ABA. She now leads by
   5 to 3, and still does once an admin has disabled both. Scouting leaves no run to see, either: an
   account that stopped before its last placement saw Monday's surprise, and wasn't in the ranking.
2. **Closing a shift doesn't make its result final.** Bo finishes Monday as AAABB, and Ann places one
   pallet. Sam and then an admin close it. Sam sees "1 ranked run", with Bo the winner, and no sign
   of Ann's run. Ann then finishes with BBAA, and takes the win. So a player can begin a shift, wait
   until its answer has been talked over, and change a result that has been announced.
3. **"Bad luck" can be said of a surprise that a player could be sure of.** Take lanes two and one
   deep, with in Apples, in Books, in Coffee, surprise Apples, in Drums, out Coffee, out Books, out
   Drums. "Coming up" shows four deliveries in a row for three places, and only Apples has no
   announcement, so it has to leave before Drums. Play AABA, and Apples in A, which cost 4, is "Bad
   luck: nothing announced warned against it." NOTES.md leaves Drums out of that verdict.
