# Notes

## Open questions
None.

## Rules that always hold
A run's *outlook* is the fewest extra moves that it could still end with, given its placements so far
and knowing every surprise. The outlook before the first placement is *unavoidable*. A *turning
point* is a placement that raised the outlook, and its cost is the rise.

The warehouse:
- A pallet leaves a lane only when nothing stands in front of it.
- No lane holds more than its depth.
- Every extra move is charged to exactly one placement: that of the pallet which was in the way.

Players:
- Everyone who plays a shift gets the same lanes and the same sequence.
- I get one run at a shift. My placements are final, and nobody else can place a pallet for me.
- Until I finish, I can't see an unannounced collection before it happens, or anything of a rival's
  run, not even that there is one.
- My score is the number of moves that the crane really made for me.
- My run finishes when I make its last placement, and nobody can change that time.
- Only finished runs are ranked or shown to others, and nobody is ranked below someone who took as
  many moves or more.
- "Overall" agrees with the rankings that it adds up, and counts no run twice. Nobody is placed below
  someone with the same points or fewer.
- Every new name is plain, and nobody joins or is invited under one that another account has, even if
  two try at once.

Closing:
- While a shift is closed, its ranking never changes, even if someone finishes just as it's closed.
  A run that's finished in that time is *late*. It earns nothing and counts nowhere, and nobody else
  sees it, even after reopening.
- A shift's author or an admin can close it. Once an admin closes someone else's, only an admin can
  reopen it.

Hindsight, turning points and retries:
- "Extra with hindsight" says "at most" unless no run can do better.
- The unavoidable moves and the turning points' costs add up to the run's extra moves, and each
  saving is shown by a run that the crane could really make.
- A turning point with no surprise still to come is never called bad luck.
- A turning point's verdict never depends on a surprise that was still to come, except that an
  estimate may use the fact that there was none.
- A retry never changes anyone's run, score or rank, and nobody else sees it.
- Whoever may see a run may see its turning points and retry it, and nobody else may.

Supervisors:
- Only a supervisor or an admin writes shifts, and only in their own name.
- Nobody else sees or changes my draft.
- A published shift can always be played to its end, whichever lanes a player chooses.
- A published shift is never rewritten or deleted, and nor is its hindsight run.
- The warning that a draft's surprises are known never depends on anyone else's shift.
- I can see the sequence and the ranked runs of my own shift at any time.

Admins:
- Only an admin gives out roles. Being one shows them nobody's sequence or run.
- Only an admin disables or enables an account, or withdraws a disabled invitation.

## Other rules
Playing:
- Blockers go back into their own lane, in their old order.
- From the start, players see every delivery and every announced collection, in order. Nothing marks
  where a surprise falls, or how many there are.
- A run begins with its first placement.
- On a phone, the extra moves and the next three entries of "Coming up" are in view along with lanes
  that are up to three deep. A title and briefing that are too long for that scroll by themselves.

Rankings:
- Runs with the same number of moves share a rank, and the one that finished first is listed first.
- On anyone else's shift, a supervisor or an admin is ranked like any other player.
- A disabled player's finished runs stay ranked, and count in "Overall".
- "Most often in the way" lists up to five pallets from the ranked runs, and ties go by name.
- "Overall" counts open and closed shifts alike, says which shifts count, and keeps up as runs
  finish. With no rows, it says "No results yet."
- Each player in those rankings has a row. "Played" counts their ranked runs, and "Wins" those that
  are ranked first, alone or tied.
- A ranked run earns one point, and one more for each run in the same ranking that took more moves.
  No other run earns any.
- The most points come first. Equal points share a place, as in 1, 1, 3, and are listed by name.
  Names are compared as below, so an accented first letter comes after Z.
- From 320 wide up, "Overall" shows all five columns, and a ranking shows "Rank", "Player", "Moves"
  and "Extra". No heading or figure is cut and nothing scrolls sideways, with any name and up to five
  digits of points. Long names wrap.

Turning points and retries:
- Turning points are listed for my own run, a rival's, Practice and a retry. Each names every lane
  that would have kept the outlook, and its better run takes the first of them.
- One is *misjudged* if another lane would have allowed fewer extra moves on what its player could
  see: the lanes as they stood, and "Coming up" with no further surprise. A delivery that would then
  find the warehouse full is left out, with its collection. Any other is *bad luck*. With no surprise
  still to come, its best lanes are those that would have kept the outlook.
- With more than nine places they come from the best runs found, and the review says "These are
  estimates." unless the search ruled out anything better. Costs are still positive, and the
  unavoidable part is never above "Extra with hindsight".
- They arrive within ten seconds. Neither the rest of the review nor anyone's play waits for them.
- Any placement of any replayed run can be tried again, as often as I like, even on a closed shift.
  That includes the hindsight run, a better run and another retry.
- A retry keeps the earlier placements, and is compared with the run that it came from. Leaving it,
  or reloading the page, ends it.

Writing a shift:
- A shift has 2 to 6 lanes, each 1 to 6 deep, and up to 24 pallets, each of different goods. Its
  title has up to 60 characters and isn't blank, and its briefing has up to 300.
- A shift needs at least one collection. A pallet that's never collected stays in its lane.
- A draft can be saved while its sequence has mistakes, but can't be published.
- Unsaved work in the editor stays on that device through a reload, a link or a closed tab. It's
  erased when its author signs out, or the site is opened after their session has ended, since the
  next person there may be a player.
- The editor searches for the hindsight run when it opens, and when the lanes or the sequence change.
  That and Publish each answer within five seconds, and hold up nobody else.
- A shuffled sequence leaves a random number of pallets uncollected, up to half of the places.
- A supervisor can copy a shift of their own to a new draft, and publish it, even if an admin closed
  the original.
- The warning about a copy needs a surprise in the draft, and doesn't stop its author publishing.
  Closed shifts count, and lanes, titles and which collections are announced don't matter. If several
  shifts match, it names the one whose draft was created last.
- A supervisor who is made a player loses sight of their drafts until they get the role back. They
  can still review, close and reopen what they published, as any author can.

Closing:
- Nobody can begin a closed shift, and it's hidden from the players who never began it.
- A run that's under way can go on, and is ranked if it's finished after reopening. Meanwhile, one
  that would otherwise be ranked says "This shift has closed, so your run won't be ranked."
- Finishing late counts as finishing, so it opens the review and adds the shift to that player's
  "Overall". The review says "Finished after closing, so not ranked.", even to the author.
- An admin's closing of someone else's shift counts even if its author had just closed it. The
  author's card says "Closed by an admin" until an admin reopens it, and the author can then close and
  reopen it again. An admin who closes their own shift does so as its author.
- In data that doesn't record them, no run is late, and a closed shift was closed by its author.

Names and invitations:
- A name has up to 100 characters. Names are compared without capitals, outer spaces or invisible
  characters, which are Unicode's default ignorables. A run of spaces counts as one.
- A name isn't *plain* if it has a direction control (U+202A to U+202E, U+2066 to U+2069), or if, as
  names are compared, it's blank or has "(you)" in it. Joining or inviting is then refused with "Use
  a plain name that others can read.", and no mail is sent.
- Someone who's joining is told that their name is taken when they enter their code, which they can
  use again.
- Invited and disabled accounts hold their names. An admin who's added from the settings is called
  "Admin" even if someone else is.
- An address can be invited again under its own name. An older account or invitation keeps a name
  that's shared or isn't plain, though a new spelling of it has to be plain.
- A supervisor can withdraw a player's invitation that isn't disabled, and withdrawing frees its name.
