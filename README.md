# Bedtime for Ten Thousand Hens

This is a small world to watch and meddle with, in a browser. Ten thousand hens file up the ramps of
an enormous barn at dusk, and you draw the rails and ramps that they use. Each hen wants a high
perch, beside a friend, and away from anyone who has beaten her. She remembers so few other hens that
most of her neighbors are strangers, and strangers may fight. A hen who loses her perch picks on
someone lower down, and so a ripple runs down the roost. An evening takes about three minutes, and
darkness fixes whatever tapestry of speckled, copper and white feathers they've made.

It's written in Stet, and you need a browser that has WebGPU. Run these from this folder:

    stet run     # serves the page at http://127.0.0.1:8080
    stet prove   # proves the rules
    stet test    # runs the tests, which takes several minutes, since some use Chromium

## A first evening
1. Start the page with `stet run`, and open http://127.0.0.1:8080. Press **Hold sun**, so that you
   can take your time, and wait for the view to draw back to the whole barn.
2. Press **Rebuild**, which is just a picture of a barn in a narrow window, and choose **Bare barn**.
   Every hen comes down to the floor.
3. Choose **Rails**, and drag across the middle of the back wall. Your rails are drawn in bright
   dashes, because no hen can get to them yet.
4. Choose **Ramp**, and drag from the floor up into your rails. The dashes turn to wood.
5. Watch the hens file up. In half a minute, **Perched** counts more than a hundred.
6. Press **Hold sun** again to let it sink, and the rails go on filling until dark. Then press
   **Morning** to bring everyone down for another evening.

## What is proved, and what is only tested
The rules that the hens live by are proved, which means that they hold whatever you draw and however
the evening goes. A hen never challenges one that she remembers losing to. Both birds record the same
result of a contest. Each perch holds one hen, and a displaced hen always gets a real place. The
sections below give these in full, with the other proved rules, in lists that say they are proved.

Everything else is only tested. That includes what the hens choose to do, how fast and how far the
rails fill, and all that the page shows. "Where the proofs stop" and "What the tests cover" have the
details.

## The rules
Timber means rails and ramps, and a sitter is a hen on a perch. Distances are in hens' widths. The
sun goes by its slider, from 0 in the afternoon to 100 when it's dark.

### Looking
- Drag, scroll or pinch to move about. With **Look** chosen, tap a hen to see a card with her name,
  and threads to the hens that she remembers. **Follow a ripple** takes you from each falling hen to
  the next.
- To use the keyboard, tab to the barn. The arrows aim, in small steps with Shift, and + and - zoom.
  Enter taps, Space begins and ends a drag, and Escape puts the aim away.
- Every control fits in any window from 320 by 568 up, upright or on its side. A long card scrolls,
  under its name and its Peck buttons.

### Contests and memories
These are proved.
- **A hen never challenges one that she remembers losing to.** Every contest goes through one
  function, which then changes no spot or memory. It refuses no other challenge.
- **A challenger wins if she's the stronger,** unless the defender remembers beating her. Then the
  defender wins again.
- **Both birds record the same result of any contest.** Either may forget it later, but two hens who
  remember each other never disagree. Making friends can't overwrite a contest that either remembers.
- **In her turn, a hen puts another off the rails only by winning a contest, then and there.** She
  takes that hen's perch, the contest is counted, and both record it. The loser is never a hen that
  she remembers losing to.
- **A hen remembers at most six others,** and one thing about each. A meeting puts that hen first,
  and keeps her five latest others as they were, in order.
- **Only a meeting changes a memory,** and only those of the two who met. Building, sawing,
  rebuilding and scattering grain change none.

### A place for every hen
These are proved.
- **Each perch holds one hen,** as does each step of a ramp and each spot on the floor. Every hen is
  on exactly one spot, and it's one that has been built. The built steps are exactly those of the
  barn's ramps, so every hen has a position.
- **A displaced hen always gets a place on a ramp or the floor.** There's always room. In a contest
  the winner has the perch, and nobody else moves. Taking away a perch or a ramp drops its hens to
  the floor, moves nobody else, and can't panic.
- **A hen who flies down always lands on the floor.** If she's on a rail or a ramp and isn't sleepy,
  that's how her turn ends. That she lands roughly below where she was is only tested.
- **Trading and shuffling cost nobody her perch.** Two hens who trade places are both perched, or
  both not. A shuffle moves each sitter by at most one perch along her rail, and can't panic.
- **Making way along the rails puts no hen off them, and changes no memory.** That goes for a
  shuffle, and for a sitter who moves to another perch to let others by.

### Building, Undo and coming back
- **Rails** and **Ramp** put up timber in any shape, and **Saw** takes it away. A ramp has to be five
  hens long, and can't pass outside the walls.
- **Rebuild** has three ready-made roosts and a bare barn. None has quite enough perches, or any
  that's out of reach. It clears the rails even if you choose the roost that's already there.
- **Undo,** or Ctrl+Z or Cmd+Z, takes back the last change to the timber, up to 20 in a row. One whole
  drag, tap or Rebuild is one change, unless it altered nothing. In the middle of a drag, Undo takes
  back the drag so far, and the rest is a new change. The saw, Rebuild and Undo work in the dark too.
- **The browser keeps the timber** after every change, and the page opens with it. Hens, memories,
  grain, sun and Undo start afresh. A first visit opens with the Great roost. So does one where what
  was kept can't be read or couldn't have been built, and the page says so. With two tabs open, the
  last change is the one kept, and the other tab's barn stays as it is. If the browser won't keep a
  change, the page says so once, and everything else works.

This rule is proved.
- **Undo and a reload put back exactly the rails and ramps of an earlier record.** A hen whose timber
  goes lands on the floor, and no other hen moves, so timber that's put back is empty. Undo changes
  no memory, nor the grain, the barn's light or the count of contests. That it's the right record is
  only tested.

### Within reach
Timber is within reach if a hen could get to it from the floor by these moves, in any number. Where
hens sit makes no difference.
- She can go from the floor onto a ramp that stands on it, or onto a rail at one of the three lowest
  heights.
- She can walk along a rail or a ramp, either way.
- She can hop, in any direction, between two pieces of timber that come within three widths of each
  other. Hens use a rail that's a hop from a ramp, on any side, as readily as one that it touches.

**A hop is measured** in a straight line, between the nearest points of the two lines that hens stand
on. A ramp's line runs from its foot to its top. A rail's runs half a width past the middle of each
end perch, as it's drawn. Exactly three widths counts, and a thousandth more is allowed for rounding.
Rails are 1.4 widths apart in height. So a hen hops a gap of three missing perches in one rail, of
two to the next height up or down, and of one to the height after that.

**All other timber is out of reach,** and is drawn broken into bright dashes. **Out of reach** counts
its perches, taken or empty, and a line says how to mend it. A hen on it is cut off, as her card says.
She keeps her place, on a ramp too, and may move, make friends and fight on the timber that's still
joined to hers. She flies down for grain and at Morning.

These are proved.
- **Timber is out of reach exactly when no chain of hops leads to it from the floor,** after every
  change. How far a hop goes, which timber a hen can get onto from the floor, and what the page marks
  and counts are only tested.
- **No hen gets onto timber that's out of reach,** except from timber that's joined to it, whether by
  a hop, a trade, a contest or a fall. A displaced hen never lands on it.

### Filling the rails
- **Hens use all that's within reach.** While sleepy hens wait, they make for the empty perches,
  however far, along rails, from rail to rail and from ramp to ramp. They go by a ramp where there is
  one, and to the highest perches first. Sitters move along to make way, and don't stop to change
  places while they do. If a route is cut, they choose again, within a second of a pause in the drag.
- **One ramp carries about eight hens a second,** or 1,400 in an evening, whatever the roost's width.
  One low perch carries about three, at any of the three lowest heights, and so does an upright ladder
  of single perches that begins with it. A larger roost needs more ways up.
- **A sitter may gamble her perch** by leaving it for a ramp, of her own accord. No other perch is
  held for her, so she may find them all taken, and end on the floor.
  - She may go when a passing ramp leads to room that's a good way higher. She may also go, even to a
    lower rail, when the only route to some empty perches is along her full rail and then onto a
    ramp, and those perches outnumber the hens who are already on their way. Then it's the hen
    nearest the ramp who goes, and the others move along the rail.
  - Either way, she sets out only if she reckons to arrive before the sun reaches 96. She allows a
    second for every five widths of ramp on the way to the farthest empty perch, and two where the
    file has to queue for long hops. She goes by the pace that the sun sinks by itself, even while
    it's held. If you hurry it, she may be caught out, and sleeps where she is.

### Egging a hen on
A sitter's card has **Peck left** and **Peck right**, for left and right as you see them. They're
disabled in the dark. A press sets her on the nearest sitter on that side, at her own height and at
most six widths away, middle to middle.
- **The contest follows at once,** however drowsy they are, with the usual odds. It goes by the
  perches that they hold at the press, even if a body is still on its way there, so a peck doesn't
  wait for her to land. A hen who loses her perch to it falls as hen 1 of a ripple. Between friends,
  the result replaces the friendship. Undo doesn't take it back.
- **A line on the card says how it went,** or why there was no contest. It stays until the next press,
  or until you stop watching her, and tapping her again doesn't clear it.
- **You go on watching her.** If you came to her by following a ripple, any press ends the following.

These are proved.
- **A press brings one contest at most, with that nearest hen,** so she never passes over her for the
  next. A sitter always fights, unless it's dark, nobody is near enough, she remembers losing to that
  hen, or either is cut off and their timber isn't joined. So a cut-off hen can't peck her way out.
- **The contest is counted, and both record it.** If she wins, she has that perch, the loser is off
  the rails, and nobody else moves. If she loses, nobody moves. No press costs her a perch, or cuts
  anyone off.
- **A press that brings no contest changes nothing in the barn:** no place, memory or count, nor how
  the rest of the evening goes.

### Grain and the sun
- **Grain** tempts hens off the rails that it falls past. They go back up stronger, and often looking
  for a fight.
- **Lower the sun** by its slider or by dragging it in the sky, and it sinks from where you leave it.
  **Hold sun** keeps it still. Once it reaches 96, held or not, hens stop queuing for the ramps.
- After dark, **Morning** brings everyone down for another evening, with their memories intact.

These are proved.
- **No grain is lost.** Every kernel that's scattered is in a heap on the floor, or has been eaten.
- **Once it's dark, neither the passing of time nor grain changes any hen's spot, memories or
  feathers.**
- **Only a move by hand ends a sunrise** before the sun is all the way up. Holding the sun stops it,
  and changes nothing of where it's going, so a sunrise or a sunset carries on when it's let go.
  That the sun does move is only tested.
- **A press of Hold sun within half a second of Morning does nothing,** and any other holds the sun or
  lets it go. That Hold sun takes Morning's place, so that a double press counts once, and that the
  page passes on each press, are only tested.

## Known limits
- With one ramp, moving a held sun back up to about 10 can stall the queue until the sun is lowered
  again.
- A sun that's held late can leave nearer perches on a long second ramp empty, because a sitter goes
  by the time to the farthest.
- On a small phone, a notice can cover part of the card or the zoom buttons.
- On a phone on its side, Show all may leave the floor behind the toolbar.
- The page has only been run on Chromium's software GPU, so its frame rate on a real one is
  unmeasured.

## Where the proofs stop
- Nothing proves that a sitter who gambles her perch gets another.
- Spots, memories, ramps and grain can only be changed by site/src/rules and life/barn.stet, and
  package.stet says who may make fresh ones. But code that can edit a whole barn could put back an
  earlier copy, and page/world.stet could make a new one. Neither is done, and tests follow memories
  through Rebuild and Morning, both in the barn and on the page. Another follows 50 quarrels between
  neighbors, and fails if the ones that the challenger lost are undone.
- That every hen gets her turns is only tested.
- Who is the stronger is a weighted toss of a coin. The weights and the odds are only tested.
- That the page tells the barn how dark it is, and draws the ramps that the barn has, is only tested.
- A whole tick or stroke of a tool isn't proved free of panics. Some indexes and sums are checked as
  it runs, and so is that a meeting is between two different hens. That hens begin on the floor, that
  a plan's ramps fit, and that every step of a ramp is indoors, are checked on every call and tried
  by the tests.

## What the tests cover
- They try what hens choose: to climb high, make friends and sit by them, shun bullies, follow their
  own kind, shuffle along, pass a displacement down, go to grain, and want a fight once they've fed.
- They check that a ramp serves the rails within three widths of it, how full the ready-made roosts
  get, and how many hens a ramp or a ladder carries, for ones that are drawn at random.
- They check that hens fill all that's within reach, a short move at a time, and that cut-off hens
  keep their places. In an evening left alone, no sitter who has set out may be on a ramp at dark.
- They check that hens stop queuing at 96, and that Morning brings every hen down, however the sun is
  held and let go.
- They check that no control is cut off or covered, in 47 sizes of window, with and without a touch
  screen.
- They check that each Peck button sends the watched hen to its own side, that the line and the
  figures agree with what happened, that the loser begins a ripple, and that you go on watching the
  same hen.
- They check what counts as one change, that Undo takes back the last 20 in order, that every change
  is saved and reads back the same, and that a spoiled roost is refused.
- They check that each tool puts up or takes down what's under it, by pointer and by keyboard, and
  they follow the first evening above.
- They check that a hen's body heads for the spot that the rules gave her, whatever the viewer does.
  She has the spot from the moment that she sets off, so bodies can overlap on the way.
- They read the page's figures and its card, and look in the picture for hens on the floor, the ramps
  and the rails, and for timber, its dashes, grain, streaks, rings, the sun, the moon and a lantern.
  Loose feathers are tested only as functions, and the hens' poses were only looked at.

## The code
It's all in site/src. Each folder uses only those above it.

| Folder | What's there |
|-|-|
| rules | It keeps who stands where, who remembers what, and the grain, in whole numbers. |
| life | It has what the hens do with that, eight times a second. Start at evening.stet. |
| paint | It has the shaders. There are no images, since every shape is cut from a quad. Start at scene.stet. |
| page | It has the controls, the view, and the loop in world.stet. |
| page_tests | It has the tests of the page, with a file for each subject. Those of its opening are in app.tests. |

In life, a hen's turn goes by where she is: milling.stet has the floor, climbing.stet the ramps, and
roosting.stet the rails. boarding.stet takes her off the floor. hops.stet has the limits on a hop, and
reach.stet what's within reach. egging.stet has the Peck buttons' rules, and sky.stet the sun's.

Hens find empty perches in two ways.
- **Near perches** are those that a shuffle along a rail reaches from a ramp that stands on the floor.
  survey.stet counts the room beside each ramp twice a second, and climbing.stet uses that to choose
  where a hen steps off.
- **Far perches** are all the others within reach. After the timber changes, routes.stet finds the
  easiest route from the floor to every spot. ways.stet keeps just the routes that lead to far
  perches, and counts the room along them at every tick. passing.stet moves hens along those.

A hen on a ramp tries the ways first, and goes by the survey if they have no room for her.
journeys.stet asks both whether a sitter has time to set out.

The page uses Stet's look, icons, menus, toasts, shortcuts, gestures and zoom buttons. It leaves out
`Zoomable` itself, which enlarges markup, because the barn has to be drawn afresh at each zoom. It
leaves out tooltips too, since the line above the toolbar explains each tool, on a touch screen as
well. It saves through `Storage`, because a `storage.slot` follows the other tabs, and the barn
mustn't. What's saved is a `Blueprint`, whose layout `stet accept` records in saved/.
