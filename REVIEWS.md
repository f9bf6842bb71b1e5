# Reviews
Bugs 2 to 6 below have since been fixed. The owner has chosen to keep bugs 1 and 7, and all that was
left for the owner to decide, as README.md says.

## 2027-01-09, at c5e1a28
**Tried on the barn itself:** whole evenings in 40 scribbles, 20 drawn shapes and the three ready-made
roosts; 450 small roosts with the sun held, which all filled; 3,000 random strokes, Undos, handfuls,
sun moves and bursts of pecks between the slices of a tick; and 244,000 random ramps, none of which
would be refused as unbuildable after a reload. **On the page:** 48 ramps and a 49th, 20 Undos and a
reload, Ctrl+Z after the card closes, a pinch with Rails chosen, a drag let go over the toolbar,
repeated pecks, 60 random steps, and nine window sizes. Nothing panicked, no timber was lost, and I
saw no claim broken. A real GPU wasn't tried.

Places are in widths: (across from the barn's middle, up from the floor). The first two bugs begin
with Bare barn, a rail of 40 perches from (-79.5, 33) to (-40.5, 33), and an upright ramp from the
floor to (-80, 33). With life/helpers.tests, that's `add_rail(edit barn, 20, 24, 40)` and
`add_ramp(edit barn, vec2(-80, 5), vec2(-80, -33))`.

### Bug 1: a sitter leaves her rail for a perch that's spoken for, and ends on the floor
- **Input:** add eight rails of 20 perches, centered on (0, 60) (tiers 36 to 43, from column 94), and
  a ramp from (-50, 33) to (0, 61). The only route to them is along the first rail. Leave a whole
  evening alone, with 10,000 hens.
- **Right:** README.md says that she goes "only for an empty perch that nobody else is making for",
  and that "one who leaves a rail for a ramp on the way gets another perch".
- **Seen:** in each of ten evenings (`Barn(0)` to `Barn(9)`), 2 to 7 hens left a perch for a ramp and flew
  down to the floor, with no contest. In `Barn(1)`, Una Featherfoot had sat for 138 seconds. She
  stepped onto the second ramp when two perches above were empty and four hens were already on it, and
  was on the floor 1.25 seconds later. On the page, with the sun held at 60, a card went from "Perched
  on rail 21, beside a friend" to "Filing up a ramp" to "Queuing for a ramp", with no "Lost to".

### Bug 2: sitters set out too late to arrive, and sleep on the ramp
- **Input:** add instead eight rails of 170 perches (tiers 36 to 43, from column 20), and a ramp from
  (-40, 33) to (60, 56). Leave a whole evening alone. On the page, tap a hen at the first rail's right
  end when the sun's slider reaches 94.
- **Right:** as above, she "gets another perch", and doesn't go "in the last of the light".
- **Seen:** in each of five evenings, 32 to 35 hens gave up a perch on the first rail with the sun at
  93 to 95, and were still on the second ramp at dark. Over 200 perches above them were empty. On the
  page, the card went from "Perched on rail 21" to "Asleep on a ramp", with no contest.

### Bug 3 (small): controls are covered or cut off on some phones
- **Input:** in a window 667 by 375, a phone on its side, watch a perched hen and peck until her card
  lists four hens. Press Zoom in. Separately, open the page 360 or 320 wide.
- **Right:** each control is in view, and a press on it works it, as at 390 by 800.
- **Seen:** the card covers the zoom buttons, and the press lands on another hen's name. The toolbar
  is never narrower than 372, so at 360 it runs off the right edge with its hint. At 320, the word
  "Grain" and about half of Hold sun are off the screen.

### For the owner to decide
- **May a sitter gamble her perch for a higher one?** It happens in the ready-made roosts too. In one
  evening each, hens who left a perch with no contest and had none at dark numbered 88 in Diamonds, 5
  in Rainbow and 2 in the Great roost. README.md doesn't mention it.
- **Should a quick second peck wait for her to land?** With hens six widths apart, a win and then
  another press an eighth of a second later made her body jump five widths at once. The places and
  memories were right.

## 2027-01-09, a second look, at ad2f480
This left alone what the review above covers. Its bugs weren't tried again, and the code is the same.

**Tried on the barn itself:** README.md's rates, for one ramp at nine angles, for hops of up to three
widths and for each low height; 48 ready-made roosts cut about in mid-evening, in which every perch
within reach was then used; a whole wall of rails, with more perches than hens; five evenings in a row;
the sun moved back up; whether hens who dive for grain get any; and that all 10,000 names differ.
**On the page:** Morning twice and by keyboard, 25 ripples followed, an hour in a hidden tab, memory
over three minutes of night, and pictures of a full roost and of its fall. Nothing panicked, and I saw no
claim broken. A real GPU wasn't tried.

Bugs 4 and 7 use **the block**: Bare barn, 30 rails of 40 perches, and an upright ramp through their
middle. That's `for tier in 20..50 { add_rail(edit barn, tier, 84, 40) }` and
`add_ramp(edit barn, vec2(0, 5), vec2(0, -75))`, with 10,000 hens.

### Bug 4: a ramp through a narrow roost carries a third fewer hens, and leaves it unfilled
- **Input:** leave a whole evening alone in the block.
- **Right:** it fills. It has 1,200 perches, and README.md says that "one ramp carries about eight hens
  a second, or 1,400 in an evening".
- **Seen:** the ramp carried about five a second. In five evenings (`Barn(0)` to `Barn(4)`), 949 to 979
  hens were perched at dark, with 9,000 on the floor. The same 1,200 perches as 20 rails of 60 filled
  every time. With 40 rails, a width of 52 seated about 960, and a width of 54 about 1,465. On the
  page, a tall block drawn with Rails ended at "979 of 1,218", and a wide one at "1,186 of 1,186".

### Bug 5: a low perch at the third height carries about one hen a second, not three
- **Input:** in Bare barn, add five rails of 100 perches (tiers 12 to 16, from column 54), and a ladder
  of single perches in column 104, from tier 2 to tier 11. Leave a whole evening alone.
- **Right:** its 510 perches fill, or nearly. README.md counts "the three lowest heights" alike as ways
  up, and says that one low perch carries "about three" hens a second.
- **Seen:** 227 to 246 hens were perched at dark, in five evenings. With the ladder begun at tier 1 it
  was 462 to 483, and from tier 0 the roost was full each time. On the page, an upright stroke of
  Rails that ended at the third height had seated 239 hens at dark, of 1,620 perches.

### Bug 6: a double click on Morning calls the morning off
- **Input:** in the dark, click Morning twice, 150 ms apart, without moving the pointer. Separately,
  press Morning, and two seconds later press Hold sun, and then press it again to let go.
- **Right:** Morning "brings everyone down for another evening". A sunrise that's held and let go
  carries on.
- **Seen:** the second click landed on Hold sun. Fifteen seconds later the sun stood at 96, with 2,632
  hens still perched. Letting it go brought back the dark. The sunrise that was held at 59 also
  turned into a sunset when it was let go, with about 2,900 hens still perched.

### Bug 7 (small): once the sun is moved back up, sleepy hens can't get to the ramp
- **Input:** in the block, hold the sun at 60 for a minute, and then move it to 10, still held.
- **Right:** "While sleepy hens wait, they make for the empty perches." With the sun at 10 from the
  start, all but one at most of the 300 or so sleepy hens are perched in two minutes.
- **Seen:** in `Barn(0)`, 47 hens were perched, and no more in eight minutes. The ramp was empty, as
  were 1,153 perches, and 239 cards said "Queuing for a ramp". All five barns stalled with the sun at
  8, and stalled or crawled at 10 and 11. At 14 they filled, and the Great roost didn't stall. On the
  page, it stayed at "79 of 1,218" for four minutes, with nobody on the ramp.

### For the owner to decide
- **Should choosing the roost that's already there knock everyone off it?** In the dark, Rebuild and
  Great roost took "1,636 of 9,866" to 0, with the same timber. Undo stayed disabled, since that counts
  as a change that "altered nothing".
- **Should hens still start up a ramp with the sun held at 96 to 99?** At 96, 9,847 stayed on the floor
  for a minute under 8,253 empty perches, and at 95 they went up. README.md gives a last call only
  for sitters.
- **Should Show all leave the floor in view on a phone on its side?** At 667 by 375, the toolbar and
  its hint cover all of it, and that's where most hens begin.
