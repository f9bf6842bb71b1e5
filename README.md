# Bedtime for Ten Thousand Hens

Ten thousand hens file up the ramps of an enormous barn at dusk. Each wants a high perch, beside a
friend, and away from anyone who has beaten her. She remembers only six other hens, so most of her
neighbors are strangers, and strangers may fight. A hen who loses her perch picks on someone lower
down, and so a ripple runs down the roost. An evening takes about three minutes, and darkness fixes
whatever tapestry of speckled, copper and white feathers they've made.

    stet run     # serves it at http://127.0.0.1:8080, for a browser that has WebGPU
    stet prove   # proves the rules
    stet test    # runs the tests, some of them in Chromium

## What you can do
- **Look.** Drag, scroll or pinch to move about. Tap a hen to see her name, and threads to the hens
  that she remembers. **Follow a ripple** takes you from each falling hen to the next.
- **Egg a hen on,** with **Peck left** and **Peck right** on her card, as below.
- **Draw rails and ramps,** or **saw** them away. Hens fill any shape that's within reach, as
  below. **Rebuild** has three ready-made roosts and a bare barn. None has quite enough perches, or
  any that's out of reach. It clears the rails even if you choose the roost that's already there. A
  ramp has to be five hens long, and can't pass outside the walls. Hens use a rail that comes within
  three hens' widths of a ramp, on any side, as readily as one that it touches.
- **Undo,** or Ctrl+Z or Cmd+Z, takes back the last change to the rails and ramps, up to 20 in a row,
  even in the dark. One whole drag, tap or Rebuild is one change, unless it altered nothing. A hen on
  timber that Undo takes away lands on the floor, and timber that it puts back is empty. In the
  middle of a drag, it takes back the drag so far, and the rest is a new change.
- **Come back later.** The browser keeps the rails and ramps after every change, and the page opens
  with exactly those. Hens, memories, grain, sun and Undo start afresh. A first visit opens with the
  Great roost. So does one where what was kept can't be read or couldn't have been built, and the page
  says so. With two tabs open, the last change is the one kept, and the other tab's barn stays as it is.
  If the browser won't keep a change, the page says so once, and everything else works.
- **Scatter grain.** It tempts hens off the rails that it falls past. They go back up stronger, and
  often looking for a fight.
- **Lower the sun,** by its slider or by dragging it in the sky, or hold it still. After dark,
  **Morning** brings everyone down for another evening, with their memories intact. A second press
  within half a second is part of the first. A sunrise that's held and let go carries on, and so does
  a sunset. Moving the sun by hand ends a sunrise, and the sun sinks from there. Once the sun reaches
  96, held or not, hens stop queuing for the ramps.
- **Use the keyboard.** Tab to the barn. The arrows aim, in small steps with Shift, and + and - zoom.
  Enter taps, Space begins and ends a drag, and Escape puts the aim away.
- **Use a phone.** Every control fits in any window from 320 by 568 up, upright or on its side. A long
  card scrolls, under its name and its Peck buttons. On a phone on its side, Show all may leave the
  floor behind the toolbar.

## Within reach
Timber means rails and ramps. It's within reach if a hen could get to it from the floor by these
moves, in any number. Where hens sit makes no difference.
- From the floor onto a ramp that stands on it, or onto a rail at one of the three lowest heights.
- Along a rail or a ramp, either way.
- A hop, in any direction, between two pieces of timber that come within three widths of each other.

**A hop is measured** in a straight line, between the nearest points of the two lines that hens stand
on. A ramp's line runs from its foot to its top. A rail's runs half a width past the middle of each
end perch, as it's drawn. Exactly three widths counts, and a thousandth more is allowed for rounding.
Rails are 1.4 widths apart in height. So a hen hops a gap of three missing perches in one rail, of
two to the next height up or down, and of one to the height after that.

- **Hens use all of it.** While sleepy hens wait, they make for the empty perches, however far, along
  rails, from rail to rail and from ramp to ramp. They go by a ramp where there is one, and to the
  highest perches first. Sitters move along to make way, and don't stop to change places while they
  do. If a route is cut, they choose again, within a second of a pause in the drag.
- **One ramp carries about eight hens a second,** or 1,400 in an evening, whatever the roost's width.
  One low perch carries about three, at any of the three lowest heights, and so does an upright ladder
  of single perches that begins with it. A larger roost needs more ways up.
- **Where the only route is along a full rail and then onto a ramp,** the hen nearest the ramp may go,
  of her own accord and even to a lower rail. She goes only for an empty perch that nobody else is
  making for. The others then move along the rail.
- **A sitter sets out on a ramp only if she'd arrive before the sun reaches 96.** She allows a second
  for every five widths of ramp on the way to the farthest empty perch, and two where the file has to
  queue for long hops. She goes by the pace that the sun sinks by itself, even while it's held. If you
  hurry it, she may be caught out, and sleeps where she is.
- **A sitter may gamble her perch** for another, find it taken, and end on the floor.
- **All other timber is out of reach,** and is drawn broken into bright dashes. **Out of reach** counts
  its perches, taken or empty, and a line says how to mend it.
- **A hen on it is cut off,** as her card says. She keeps her place, on a ramp too, and may move,
  make friends and fight on the timber that's still joined to hers. She flies down for grain and at
  Morning. Nobody joins her, even from other timber that's cut off. A displaced hen lands on a ramp
  within reach, or on the floor.

**A known limit:** with one ramp, moving a held sun back up to about 10 can stall the queue until the
sun is lowered again.

## Egging a hen on
A perched hen's card has **Peck left** and **Peck right**, for left and right as you see them. They're
disabled in the dark. A press sets her on the nearest perched hen on that side, at her own height and
at most six widths away, middle to middle. It goes by the perches that they hold at the press, even if
a body is still on its way there, so a peck doesn't wait for her to land.

- **The contest follows at once,** however drowsy they are, with the usual odds, and counts in
  Contests. If she wins, she takes the other's perch, and the loser falls as hen 1 of a ripple. If she
  loses, both stay. Between friends, the result replaces the friendship. Undo doesn't take it back.
- **Two older rules outrank a press.** She won't peck a hen that she remembers losing to. Nor is there
  a contest if either hen is cut off, unless their timber is joined, so a cut-off hen can't peck her
  way out. In neither case does she pass over that hen for the next.
- **A line on the card says how it went,** or why there was no contest. It stays until the next press,
  or until you stop watching her, and tapping her again doesn't clear it.
- **You go on watching her.** If you came to her by following a ripple, any press ends the following.

## The rules
These are proved.
- **A hen never challenges one that she remembers losing to.** Every contest goes through one
  function, which then changes no spot or memory. It refuses no other challenge.
- **A challenger wins if she's the stronger,** unless the defender remembers beating her. Then the
  defender wins again.
- **Both birds record the same result of any contest.** Either may forget it later, but two hens who
  remember each other never disagree. Making friends can't overwrite a contest that either remembers.
- **Each perch holds one hen,** as does each step of a ramp and each spot on the floor. Every hen is
  on exactly one spot, and it's one that has been built. The built steps are exactly those of the
  barn's ramps, so every hen has a position.
- **A displaced hen always gets a place on a ramp or the floor.** There's always room. In a contest
  the winner has the perch, and nobody else moves. Taking away a perch or a ramp drops its hens to
  the floor, moves nobody else, and can't panic.
- **A hen who flies down always lands on the floor.** If she's on a rail or a ramp and isn't sleepy,
  that's how her turn ends. That she lands roughly below where she was is only tested.
- **In her turn, a hen puts another off the rails only by winning a contest, then and there.** She
  takes that hen's perch, the contest is counted, and both record it. The loser is never a hen that
  she remembers losing to.
- **Pressing Peck brings one contest at most, with the nearest hen on that side.** A perched hen
  always fights, unless it's dark, nobody is near enough, she remembers losing to that hen, or one is
  cut off from the other. The contest is counted and both record it. If she wins, she has that perch,
  the loser is off the rails, and nobody else moves. If she loses, nobody moves. No press costs her a
  perch, or cuts anyone off.
- **A press that brings no contest changes nothing in the barn:** no place, memory or count, nor how
  the rest of the evening goes.
- **Trading and shuffling cost nobody her perch.** Two hens who trade places are both perched, or
  both not. A shuffle moves each sitter by at most one perch along her rail, and can't panic.
- **Making way along the rails puts no hen off them, and changes no memory.** That goes for a
  shuffle, and for a sitter who moves to another perch to let others by.
- **Timber is out of reach exactly when no chain of hops leads to it from the floor,** after every
  change. How far a hop goes, which timber a hen can get onto from the floor, and what the page marks
  and counts are only tested.
- **No hen gets onto timber that's out of reach,** except from timber that's joined to it, whether by
  a hop, a trade, a contest or a fall. A displaced hen never lands on it.
- **A hen remembers at most six others,** and one thing about each. A meeting puts that hen first,
  and keeps her five latest others as they were, in order.
- **Only a meeting changes a memory,** and only those of the two who met. Building, sawing,
  rebuilding and scattering grain change none.
- **No grain is lost.** Every kernel that's scattered is in a heap on the floor, or has been eaten.
- **Once it's dark, neither the passing of time nor grain changes any hen's spot, memories or
  feathers.** The saw, Rebuild and Undo still work.
- **Only a move by hand ends a sunrise** before the sun is all the way up. Holding the sun stops it,
  and changes nothing of where it's going. A press of Hold sun within half a second of Morning does
  nothing, and any other holds it or lets it go. That the sun does move, and that the page passes on
  each press, are only tested.
- **Undo and a reload put back exactly the rails and ramps of an earlier record.** A hen whose timber
  goes lands on the floor, and no other hen moves. Undo changes no memory, nor the grain, the
  barn's light or the count of contests. That it's the right record is only tested.

Where the proofs stop:
- A hen may give up her own perch for a ramp, and nothing proves that she gets another.
- Spots, memories, ramps and grain can only be changed by site/src/rules and life/barn.stet, and
  package.stet says who may make fresh ones. But code that can edit a whole barn could put back an
  earlier copy, and page/world.stet could make a new one. Neither is done, and tests follow memories
  through Rebuild and Morning, both in the barn and on the page. Another follows 50 quarrels between
  neighbors, and fails if the ones that the challenger lost are undone.
- That every hen gets her turns is only tested.
- Who is the stronger is a weighted toss of a coin. The weights and the odds are only tested.
- That the page tells the barn how dark it is, and draws the ramps that the barn has, is only tested.
- A whole tick or stroke of a tool isn't proved free of panics. Some indexes and sums are checked as
  it runs, and so is that a meeting is between two different hens. That hens begin on the floor, that
  a plan's ramps fit, and that every step of a ramp is indoors, are checked on every call and tried
  by the tests.

These are only tested:
- What hens choose: to climb high, make friends and sit by them, shun bullies, follow their own
  kind, shuffle along, pass a displacement down, go to grain, and want a fight once they've fed.
- That a ramp serves the rails within three widths of it, and how full the ready-made roosts get.
- How many hens a ramp or a ladder carries, for ones that are drawn at random.
- That hens fill all that's within reach, a stride at a time. That in an evening left alone, no sitter
  who has set out is still on a ramp at dark. That cut-off hens keep their places.
- That Morning brings every hen down, however the sun is held and let go.
- That no control is cut off or covered, in 47 sizes of window, with and without a touch screen.
- That each Peck button sends the watched hen to its own side, and that the line and the figures
  agree with what happened. That the loser begins a ripple, and that you go on watching the same hen.
- What counts as one change, and that Undo takes back the last 20 in order.
- That every change is saved and reads back the same, and that a spoiled roost is refused.
- That each tool puts up or takes down what's under it, by pointer and by keyboard.
- That a hen's body heads for the spot that the rules gave her, whatever the viewer does. She has the
  spot from the moment that she sets off, so bodies can overlap on the way.
- The page. Tests read its figures and its card, and look in the picture for hens on the floor, the
  ramps and the rails, and for timber, its dashes, grain, streaks, rings, the sun, the moon and a lantern.
  Loose feathers are tested only as functions, and the hens' poses were only looked at.

It has only been run on Chromium's software GPU, so its frame rate on a real one is unmeasured.

## The code
It's all in site/src. Each folder uses only those above it.

| Folder | What's there |
|-|-|
| rules | Who stands where, who remembers what, and the grain, in whole numbers |
| life | What the hens do with that, eight times a second. Start at evening.stet. reach.stet has what's within reach, passing.stet the hens who go far, egging.stet the Peck buttons' rules, and sky.stet the sun's |
| paint | The shaders. There are no images, since every shape is cut from a quad. Start at scene.stet |
| page | The controls, the view, and the loop in world.stet |

The page uses Stet's look, icons, menus, toasts, shortcuts, gestures and zoom buttons. It leaves out
`Zoomable` itself, which enlarges markup, because the barn has to be drawn afresh at each zoom. It
leaves out tooltips too, since the line above the toolbar explains each tool, on a touch screen as
well. It saves through `Storage`, because a `storage.slot` follows the other tabs, and the barn
mustn't. What's saved is a `Blueprint`, whose layout `stet accept` records in saved/.
