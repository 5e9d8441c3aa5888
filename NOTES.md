# Notes

## Open questions
None.

## Rules that always hold
A *shift* is one puzzle: its lanes, and its sequence of deliveries and collections. A *run* is one
player's way through it. Its *outlook* is the fewest extra moves that it could still end with, given
its placements so far and knowing every surprise. The outlook before the first placement is
*unavoidable*. A *turning point* is a placement that raised the outlook, and its cost is the rise.
A run is *late* if it's finished while its shift is closed.

The warehouse:
- A pallet leaves a lane only when nothing stands in front of it.
- No lane holds more than its depth.
- Every extra move is charged to exactly one placement: that of the pallet which was in the way.

Players:
- Everyone who plays a shift gets the same lanes and the same sequence.
- I get one run at a shift. My placements are final, and nobody else can place a pallet for me.
- Until I finish, I can't see an unannounced collection before it happens.
- Until I finish, I can't see anything of a rival's run, not even that there is one.
- My score is the number of moves that the crane really made for me.
- My run finishes when I make its last placement, and nobody can change that time.
- Only finished runs are ranked or shown to others, and nobody is ranked below someone who took as many moves or more.
- While a shift is closed, its ranking never changes, even if someone finishes just as it's closed.
- A late run earns nothing and counts nowhere, and nobody else sees it, even after reopening.
- Nobody joins or is invited under a name that another account has, even if two try at once.
- Every new name is plain, as under Accounts.

Overall:
- The table agrees with the rankings that it adds up, and counts no run twice.
- Nobody is placed below someone with the same points or fewer.

Hindsight, turning points and retries:
- "Extra with hindsight" says "at most" unless no run can do better.
- The unavoidable moves and the turning points' costs add up to the run's extra moves, and each
  saving is shown by a run that the crane could really make.
- A turning point with no surprise still to come is never called bad luck.
- A turning point's verdict never depends on a surprise that was still to come, except that an
  estimate may use the fact that there was none.
- A retry never changes anyone's run, score or rank, and nobody else sees it.
- Whoever may see a run may see its turning points and retry it, and nobody else may.

Supervisors:
- Only a supervisor or an admin writes shifts, and only in their own name.
- Nobody else sees or changes my draft.
- A published shift can always be played to its end, whichever lanes a player chooses.
- A published shift is never rewritten or deleted. Its author or an admin can close it.
- The warning that a draft's surprises are known never depends on anyone else's shift.
- I can see the sequence and the ranked runs of my own shift at any time.

Admins:
- Only an admin gives out roles. Being one shows them nobody's sequence or run.
- Only an admin disables or enables an account, or withdraws a disabled invitation.
- Once an admin closes someone else's shift, only an admin can reopen it.

## Other rules
The game:
- Blockers wait in the aisle, and then go back into their own lane in their old order. Each costs
  two extra moves, one out and one back.
- From the start, players see every delivery and every announced collection, in order. Nothing
  marks where an unannounced collection falls, or how many there are.
- A run begins with its first placement. Nobody can begin a closed shift, but a run that's under
  way can still be finished. A closed shift is hidden from the players who never began it.
- Runs with the same number of moves share a rank, and the one that finished first is listed first.
- An author may try their own shift, and that run is never ranked. On anyone else's shift, a
  supervisor or an admin is ranked like any other player.
- A disabled player's finished runs stay ranked, since people who leave keep their results.
- On a phone, the extra moves and the next three entries of "Coming up" are in view along with lanes
  that are up to three deep. A title and briefing that are too long for that scroll by themselves.

Overall:
- My table adds up the rankings of the shifts that I've finished or written, open or closed, however
  old they are. Finishing late counts as finishing. No other shift counts, since even a closed one
  can be reopened. The screen says which shifts count. With no rows, it says "No results yet."
- Each player in those rankings has a row, even if they're disabled. "Played" counts their ranked
  runs, and "Wins" those that are ranked first, alone or tied.
- A ranked run earns one point, and one more for each run in the same ranking that took more moves.
  An unfinished or late run, an author's run of their own shift, a retry and Practice earn nothing.
- The most points come first. Equal points share a place, as in 1, 1, 3, and are listed by name.
  Names are compared as under Accounts, so an accented first letter comes after Z.
- The table keeps up as runs finish.
- From 320 wide up, it shows all five columns, and a shift's ranking shows "Rank", "Player", "Moves"
  and "Extra". No heading or figure is cut and nothing scrolls sideways, with any name and up to five
  digits of points. Long names wrap.

Turning points:
- They're listed for my own run, a rival's, Practice and a retry, however old the run is. Each names
  every lane that would have kept the outlook, and its better run takes the first of them.
- One is *misjudged* if another lane would have allowed fewer extra moves on what its player could
  see: the lanes as they stood, and "Coming up" with no further surprise. A delivery that would then
  find the warehouse full is left out, with its collection. Any other is *bad luck*.
- With no surprise still to come, it's misjudged on a shift of any size, and its best lanes are
  those that would have kept the outlook.
- They're exact with nine places or fewer. On a larger shift they come from the best runs found, and
  the review says "These are estimates." unless the search ruled out anything better. Costs are
  still positive, and the unavoidable part is never above "Extra with hindsight".
- They arrive within ten seconds. Neither the rest of the review nor anyone's play waits for them.

Retries:
- Any placement of any replayed run can be tried again, as often as I like, even on a closed shift.
  That includes the hindsight run, a better run and another retry.
- A retry keeps the earlier placements, and is compared with the run that it came from. Leaving it,
  or reloading the page, ends it.

Writing a shift:
- A shift has 2 to 6 lanes, each 1 to 6 deep, and up to 24 pallets, each of different goods.
- A shift needs at least one collection. A pallet that's never collected stays in its lane.
- A draft can be saved while its sequence has mistakes, but can't be published.
- Unsaved work in the editor stays on that device through a reload, a link or a closed tab. It's
  erased when its author signs out, or the site is opened after their session has ended, since the
  next person there may be a player.
- The editor searches for the best run when it opens, and when the lanes or the sequence change.
  That and Publish each answer within five seconds, and hold up nobody else.
- A shift keeps the hindsight run that it was published with, even if the search has since improved.
- A shuffled sequence leaves a random number of pallets uncollected, up to half of the places.
  Shifts that an earlier release shuffled stay as they were published.
- A supervisor can copy a shift of their own to a new draft, and publish it, even if an admin closed
  the original.
- The Publish dialog warns when the draft has a surprise, and the same deliveries and collections,
  in the same order, as one of its author's published shifts, open or closed. Lanes, titles and
  which collections are announced don't matter. The author may still publish, and runs are ranked
  as usual.
- A supervisor who is made a player loses sight of their drafts until they get the role back. They
  can still review and close what they published, and reopen it unless an admin closed it.

Closing a shift:
- While a shift is closed, a run under way that would otherwise be ranked says "This shift has
  closed, so your run won't be ranked." If it's finished after reopening, it's ranked.
- Whoever finishes late gets the review as usual, which says "Finished after closing, so not
  ranked." That goes for an author's own run too. They can't play the shift again.
- A run that was finished before the app recorded lateness keeps its rank.
- When an admin closes someone else's shift, its author's card says "Closed by an admin". Closing
  it again doesn't lift that. Once an admin reopens it, the author can close and reopen it again.
- An admin's closing counts even if the author had just closed the shift. An admin who closes their
  own shift does so as its author.
- A shift that was closed before the app recorded who did it counts as closed by its author.

Accounts:
- A supervisor can invite players, and withdraw a player's invitation that isn't disabled.
- Names are compared without capitals, outer spaces or invisible characters, which are Unicode's
  default ignorables. A run of spaces counts as one. Someone who's joining is told that their name is
  taken when they enter their code, which they can use again.
- A name isn't *plain* if it has a direction control (U+202A to U+202E, U+2066 to U+2069), or if, as
  names are compared, it's blank or has "(you)" in it. Joining or inviting is then refused with "Use
  a plain name that others can read.", and no mail is sent.
- An older account keeps a name that isn't plain. So does an older invitation that's sent again.
- Invited and disabled accounts hold their names, and withdrawing an invitation frees its name.
- An address can be invited again under its own name. Accounts that already share a name keep it,
  and an admin who's added from the settings is called "Admin" even if someone else is.
