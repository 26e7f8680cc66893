# Reviews

## 2027-01-07, at 455ed0d
I drove the built program on a terminal, and found four bugs, all in how bridges and turnings are drawn.

What I tried: the ticket's seven maps; about 30,000 generated junctions (side roads, staggered crossroads,
roundabouts, slip roads, crescents and roads in pieces); panning crowded maps a cell at a time; random
keys and screen sizes on maps up to 100,000 km across; searches with accents and wide characters; bad
files, and a file that's linked, piped or replaced while open; and a few ways and directions. Three maps
of 125,000 lines opened in under 0.5 s and zoomed in under 0.3 s, where a zoom took up to 0.2 s before
bridges. I didn't try README.md's heap of 125,000 streets in a 200 m square.

Each map below is as it opens on a screen of 80 by 24. A slash parts the lines of a file.

### Bugs, worst first
**1. A footpath beside a highway turns a bridge into a crossroads.**

`highway: 0,0 2000,0` / `road: 500,-300 500,300` / `road: 1800,0 1800,-300` / `path: 500,-20 1800,-20`

- Right: the cell of 500,0 is `━`, as it is without the path. The road there has no junction with the
  highway, and nor has the path, which runs 20 m from it to a side road 1.3 km away (rule 12).
- Seen: it's `┿`. With A at 500,-300 and B at 0,0, the bottom line says `no way to drive`, which is
  the ticket's own complaint. If the path starts at 400,-20 and lists 500,-20, the cell is `━` again.

**2. A turning is lost when a bigger road joins nearby.**

`road: 0,0 1000,0` / `street: 200,0 600,-70 600,-300` / `highway: 410,0 100,200`

- Right: the street is drawn joined to the road where they part (rule 3, and NOTES.md on roads that
  leave a junction). It's `┬` there without the highway, and was `┭` before bridges. No road crosses
  another, and the highway is nowhere near the cell of the street's junction.
- Seen: the street meets nothing, and looks like a dead end. Yet from 0,0 to 600,-300 the bottom line
  says `drive 836 m`. One step of zoom in shows the turning.

      ╶─────────────────┺━╾──────────
                          ╰─────────╮

**3. A slip road loses its turning when a straight, slanting highway is given in two pieces.**

`highway: -100,200 20,-40` / `highway: 20,-40 100,-200` / `road: 0,0 60,-140 -140,-140` /
`street: 20,-40 220,-40`

- Right: the road is drawn joined where it parts from the highway. NOTES.md says that a road that ends
  is followed along the one that goes straight on, and the second piece is exactly in line. With the
  one line `highway: -100,200 20,-40 100,-200`, the row is `╶───┺┓`.
- Seen: the row is `╶───┗┓`, and the road meets the highway nowhere. It's the same one step out.

**4. A dead end puts a street's corner on top of a road.**

`road: 0,-10 1000,-10` / `street: 510,-20 510,-300` / `street: 510,-20 700,-100` /
`highway: 505,300 505,-5`

- Right: the cell of 510,-10 shows the road's `─`, as it does without the highway, or else the
  highway's end. The streets are the lowest there, and have no junction with either.
- Seen: it's `╭` in the street's color, so the row reads `────╭────`. The road is cut, and the street
  seems to turn onto its eastern half.

### For the owner to decide
README.md or NOTES.md allows each of these, but they could mislead staff.
- **Should a path that ends at a bridge make it a crossroads?** `motorway: 0,0 4000,0` /
  `road: 1500,-900 1500,900` / `path: 1500,0 1700,-300` shows `┿`, at a scale that doesn't draw the path.
  From 1500,-900 to 0,0 there's `no way to drive`.
- **Should a street that's reached by a service road look cut off?** `road: 0,0 1000,0` /
  `street: 300,0 300,-25 700,-25 700,0` / `street: 500,-25 500,-300` shows a plain road, with no turning
  anywhere, and the last street as a dead end. This is NOTES.md's open question, but here the service
  road's two junctions with the road itself are hidden too.
- **How far from its junction may a turning be drawn?** `highway: 0,0 2000,0` /
  `road: 100,0 100,-25 1700,-25 1700,300` shows `┷` at the bridge, and nothing at the real turning,
  1.6 km to the west.
- **Should a mark beside a street that leads nowhere give no way?** With `road: 0,0 1000,0` /
  `street: 100,30 120,30`, there's `no way to drive` from 110,20 to 900,0, though A is 20 m from the
  road. The screen doesn't say that moving the mark would help.
