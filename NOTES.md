# Notes

## Open questions
The brief is silent on these. Each has the answer that the app gives today.

- **Where do blockers go?** They wait in the aisle, and then go back into their own lane in their
  old order. So a placement really is final, and a full warehouse can't get stuck. Each blocker
  costs two extra moves, one out and one back.
- **How much does an announcement tell?** From the start, players see every delivery and every
  announced collection, in order. Nothing marks where an unannounced collection falls, or how many
  there are, though a player may work out that the lanes can't hold everything without one.
- **May a supervisor play their own shift?** Yes, to try it. They know what's coming, so that run
  is never ranked. On anyone else's shift, a supervisor or an admin is a player like any other.
- **What stops someone from scouting a shift with a second account?** Nothing. Turning joining off
  in share/joining.stet stops players, but a supervisor or an admin can still invite a second
  address of their own. The alternative is to have only invited players, and not rank staff.
- **Should a copy of a shift keep its surprises?** It does. So if it's published as it is, whoever
  finishes one knows the other's surprises, and is ranked beside those who don't. The alternative
  is to leave such a player's second run unranked.
- **Should a disabled player's runs stay ranked?** They do, so nobody can take a cheat's run or
  name out of a ranking. The alternative is to hide them while the account is disabled.
- **Should a supervisor be able to disable a rival, or undo what an admin did?** They can disable
  any player partway through a run, and enable one whom an admin disabled. An author can reopen a
  shift that an admin closed. The alternative is to leave all three to admins.
- **Must names differ?** No, so a player can join under a rival's name, and a ranking shows both
  alike. The alternative is to refuse a name that's taken.

## Rules that always hold
A *shift* is one puzzle: its lanes, and its sequence of deliveries and collections. A *run* is one
player's way through it.

The warehouse:
- A pallet leaves a lane only when nothing stands in front of it.
- No lane holds more than its depth.
- Every extra move is charged to exactly one placement: that of the pallet which was in the way.

Players:
- Everyone who plays a shift gets the same lanes and the same sequence.
- I get one run at a shift. My placements are final, and nobody else can place a pallet for me.
- Until I finish, I can't see an unannounced collection before it happens.
- Until I finish, I can't see anything of a rival's run, not even that there is one.
- My score is the number of moves that the crane really made for me.
- My run finishes when I make its last placement, and nobody can change that time.
- Only finished runs are ranked or shown to others, and nobody is ranked below someone who took as many moves or more.

Supervisors:
- Only a supervisor or an admin writes shifts, and only in their own name.
- Nobody else sees or changes my draft.
- A published shift can always be played to its end, whichever lanes a player chooses.
- A published shift is never rewritten or deleted. Its author or an admin can close and reopen it.
- I can see the sequence and the finished runs of my own shift at any time.

Admins:
- Only an admin gives out roles. Being one shows them nobody's sequence or run.

## Other rules
- A shift has 2 to 6 lanes, each 1 to 6 deep, and up to 24 pallets, each of different goods.
- A shift needs at least one collection. A pallet that's never collected stays in its lane.
- A draft can be saved while its sequence has mistakes, but can't be published.
- Unsaved work in the editor stays on that device through a reload, a link or a closed tab. It's
  erased when its author signs out, or the site is opened after their session has ended, since the
  next person there may be a player.
- A shuffled sequence leaves a random number of pallets uncollected, up to half of the places.
- A run begins with its first placement. Nobody can begin a closed shift, but a run that's under
  way can still be finished. A closed shift is hidden from the players who never began it.
- Runs with the same number of moves share a rank, and the one that finished first is listed first.
- A supervisor can copy a shift of their own to a new draft.
- A supervisor who is made a player loses sight of their drafts until they get the role back. They
  can still review, close and reopen what they published.
