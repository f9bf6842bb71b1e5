# Bedtime for Ten Thousand Hens

Ten thousand hens file up the ramps of an enormous barn at dusk. Each wants a high perch, beside a
friend, and away from anyone who has beaten her. She remembers only six other hens, so most of her
neighbors are strangers, and strangers may fight. A hen who loses her perch picks on someone lower
down, and so a ripple runs down the roost. An evening takes about three minutes, and darkness fixes
whatever tapestry of speckled, copper and white feathers they've made.

    stet run     # serves it at http://127.0.0.1:8080, for a browser that has WebGPU
    stet prove   # proves the rules
    stet test    # runs the tests, some of them in Chromium

## What you can do
- **Look.** Drag, scroll or pinch to move about. Tap a hen to see her name, and threads to the hens
  that she remembers. **Follow a ripple** takes you from each falling hen to the next.
- **Draw rails and ramps,** or **saw** them away. Hens can hop a few rails, but need a ramp to go
  farther. **Rebuild** has three ready-made roosts and a bare barn. None has quite enough perches.
- **Scatter grain.** It tempts hens off the rails that it falls past. They go back up stronger, and
  often looking for a fight.
- **Lower the sun,** by its slider or by dragging it, or hold it still. After dark, **Morning** brings
  everyone down for another evening, with their memories intact.

## The rules
These are proved. The state that they're about is in site/src/rules, and no other code can write it.
- **A hen never challenges one that she remembers losing to.** Every contest goes through one
  function, which then changes nothing. It refuses no other challenge.
- **Both birds record the same result of any contest.** Either may forget it later, but two hens who
  remember each other never disagree. Making friends can't overwrite a contest that either remembers.
- **Each perch holds one hen,** as does each step of a ramp and each spot on the floor. Every hen is
  on exactly one spot, and it's one that has been built.
- **A displaced hen always gets a place on a ramp or the floor,** whether she lost a contest or her
  rail was sawn away. There's always room. In a contest the winner has the perch, and nobody else moves.
- **A hen remembers at most six others,** and a new meeting never crowds out her five latest.
- **No grain is lost.** Every kernel that's scattered is in a heap, or has been eaten.
- **Once it's dark, the passing of time changes no hen's spot or memories.** The saw still works.

That two hens who trade places are both perched, or both not, is checked on every call.

These are only tested:
- What hens choose: to climb high, sit by friends, shun bullies, follow their own kind, shuffle
  along, pass a displacement down, and go to grain, but not in the dark.
- That a hen's body heads for the spot that the rules gave her, whatever the viewer does. She has the
  spot from the moment that she sets off, so bodies can overlap on the way.
- The page. Tests read its figures and its card, and look in the picture for hens on the floor, the
  ramps and the rails, and for timber, grain, streaks, rings, the sun, the moon and a lantern.
  Loose feathers are tested only as functions, and the hens' poses were only looked at.

It has only been run on Chromium's software GPU, so its frame rate on a real one is unmeasured.

## The code
It's all in site/src. Each folder uses only those above it.

| Folder | What's there |
|-|-|
| rules | Who stands where, who remembers what, and the grain, in whole numbers |
| life | What the hens do with that, eight times a second. Start at evening.stet |
| paint | The shaders. There are no images, since every shape is cut from a quad. Start at scene.stet |
| page | The controls, the view, and the loop in world.stet |

The page uses Stet's look, icons, menus, toasts, gestures and zoom buttons. It leaves out `Zoomable`
itself, which enlarges markup, because the barn has to be drawn afresh at each zoom. It leaves out
tooltips and shortcuts too: the line above the toolbar explains each tool, on a touch screen as well,
and the tools all need a pointer.
