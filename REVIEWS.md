# Reviews

## 2027-01-09, at c5e1a28
**Tried on the barn itself:** whole evenings in 40 scribbles, 20 drawn shapes and the three ready-made
roosts; 450 small roosts with the sun held, which all filled; 3,000 random strokes, Undos, handfuls,
sun moves and bursts of pecks between the slices of a tick; and 244,000 random ramps, none of which
would be refused as unbuildable after a reload. **On the page:** 48 ramps and a 49th, 20 Undos and a
reload, Ctrl+Z after the card closes, a pinch with Rails chosen, a drag let go over the toolbar,
repeated pecks, 60 random steps, and nine window sizes. Nothing panicked, no timber was lost, and I
saw no claim broken. A real GPU wasn't tried.

Places are in widths: (across from the barn's middle, up from the floor). The first two bugs begin
with Bare barn, a rail of 40 perches from (-79.5, 33) to (-40.5, 33), and an upright ramp from the
floor to (-80, 33). With life/helpers.tests, that's `add_rail(edit barn, 20, 24, 40)` and
`add_ramp(edit barn, vec2(-80, 5), vec2(-80, -33))`.

### Bug 1: a sitter leaves her rail for a perch that's spoken for, and ends on the floor
- **Input:** add eight rails of 20 perches, centered on (0, 60) (tiers 36 to 43, from column 94), and
  a ramp from (-50, 33) to (0, 61). The only route to them is along the first rail. Leave a whole
  evening alone, with 10,000 hens.
- **Right:** README.md says that she goes "only for an empty perch that nobody else is making for",
  and that "one who leaves a rail for a ramp on the way gets another perch".
- **Seen:** in each of ten evenings (`Barn(0)` to `Barn(9)`), 2 to 7 hens left a perch for a ramp and flew
  down to the floor, with no contest. In `Barn(1)`, Una Featherfoot had sat for 138 seconds. She
  stepped onto the second ramp when two perches above were empty and four hens were already on it, and
  was on the floor 1.25 seconds later. On the page, with the sun held at 60, a card went from "Perched
  on rail 21, beside a friend" to "Filing up a ramp" to "Queuing for a ramp", with no "Lost to".

### Bug 2: sitters set out too late to arrive, and sleep on the ramp
- **Input:** add instead eight rails of 170 perches (tiers 36 to 43, from column 20), and a ramp from
  (-40, 33) to (60, 56). Leave a whole evening alone. On the page, tap a hen at the first rail's right
  end when the sun's slider reaches 94.
- **Right:** as above, she "gets another perch", and doesn't go "in the last of the light".
- **Seen:** in each of five evenings, 32 to 35 hens gave up a perch on the first rail with the sun at
  93 to 95, and were still on the second ramp at dark. Over 200 perches above them were empty. On the
  page, the card went from "Perched on rail 21" to "Asleep on a ramp", with no contest.

### Bug 3 (small): controls are covered or cut off on some phones
- **Input:** in a window 667 by 375, a phone on its side, watch a perched hen and peck until her card
  lists four hens. Press Zoom in. Separately, open the page 360 or 320 wide.
- **Right:** each control is in view, and a press on it works it, as at 390 by 800.
- **Seen:** the card covers the zoom buttons, and the press lands on another hen's name. The toolbar
  is never narrower than 372, so at 360 it runs off the right edge with its hint. At 320, the word
  "Grain" and about half of Hold sun are off the screen.

### For the owner to decide
- **May a sitter gamble her perch for a higher one?** It happens in the ready-made roosts too. In one
  evening each, hens who left a perch with no contest and had none at dark numbered 88 in Diamonds, 5
  in Rainbow and 2 in the Great roost. README.md doesn't mention it.
- **Should a quick second peck wait for her to land?** With hens six widths apart, a win and then
  another press an eighth of a second later made her body jump five widths at once. The places and
  memories were right.
