# Reviews

## 2027-01-07, at 8af0ec5
A second review of the same code, which looked where the one below didn't. I found two small bugs. The
four below aren't fixed yet, and matter more.

What I tried, all through the built program on a terminal:
- The way on 2,000 generated maps with loops, hairpins and gaps, against a model of my own. All 4,000
  answers agreed. At three scales each way was unbroken, and kept to its true course from end to end.
- Making up 6,100 counties, none of which crashed.
- Eleven large maps, such as a coast of a million points, GPS tracks, 125,000 fields and a district
  given twice. No opening, zoom, pan or way took over 0.9 s.
- Nested and overlapping areas, ten kinds of terminal, pasting, keys typed ahead into the dialogs,
  signals, small screens, odd titles, and names and searches in several scripts.
- README.md's heap of 125,000 streets in a 200 m square. It opens in 9 s, a zoom takes 6 s and a way
  about 48 s, as README.md warns. Ctrl-C waits until the way is done.

Each map below is on a screen of 80 by 24. A slash parts the lines of a file.

### Bugs, worst first
**1. With no colors, a searched island's shore is drawn as a ring road.**

`water: 0,0 1000,0 1000,500 0,500` / `island Inch: 300,150 700,150 700,350 300,350`, with NO_COLOR=1 or
TERM=dumb. Search for Inch, and press `0`.

- Right: the water's edge doesn't look like a road (rule 8). A searched lake's shore is drawn in `~`
  for that reason.
- Seen: it's drawn in a road's characters. Adding `road: 300,150 700,150 700,350 300,350 300,150` gives
  the very same screen, bold and all, so staff can't tell whether a road goes round the island.

      ~ ~ ╭───────────────────╮ ~ ~
       ~ ~│       Inch        │~ ~
      ~ ~ │         ◆         │ ~ ~

**2. On a small map, a long name at the east edge can't be read by any pan or zoom.**

`landmark Royal National Lifeboat Institution Station: 80,0` / `road: 0,0 80,0`. Pan east until it stops.

- Right: zoomed right in, the whole name can be seen (rule 7). It's the only name on the map, and
  takes 43 of the 80 columns.
- Seen: `✦ Royal National Lifeboat Institution St`, and the rest is past where panning stops. No other
  scale shows it whole, and only a search does. It's the same with the landmark alone in the file.

### For the owner to decide
README.md or NOTES.md allows each of these, but they could mislead or hinder staff.
- **Should two dead ends at a river look like a bridge?** `road: 0,0 499,0` / `river: 500,-300 500,300` /
  `road: 501,0 1000,0` shows `───╴───` over the river, even at the closest scale. Only half a character
  is missing, yet from 0,0 to 1000,0 there's `no way to drive`.
- **Should a park hide water?** With `water Long Lake: 0,0 4000,0 4000,600 0,600` /
  `park: 1500,-200 2500,-200 2500,800 1500,800`, the park is the smaller, so it's drawn as dry land right
  across the lake. A park with the same outline as a lake hides all of the water.
- **Should a searched field look like a road with no colors?** In maps/combe.map, Glebe Field is
  outlined in a road's characters, only bold. Unlike bug 1, no rule is against it.
- **Should search ignore punctuation?** `st john` doesn't find St. John's, nor `stoke on` Stoke-on-Trent.
  The box says `Nothing has that name.`
- **Is panning still "about as quick as today"?** On 125,000 streets strewn across each other, at 160
  by 50, a pan takes 42 ms, against 17 ms before bridges. After a key is held for 3 s, the map goes on
  moving for 0.9 s, where it used to stop at once. On a grid of streets it's 16 ms against 13 ms.

## 2027-01-07, at 455ed0d
I drove the built program on a terminal, and found four bugs, all in how bridges and turnings are drawn.

What I tried: the ticket's seven maps; about 30,000 generated junctions (side roads, staggered crossroads,
roundabouts, slip roads, crescents and roads in pieces); panning crowded maps a cell at a time; random
keys and screen sizes on maps up to 100,000 km across; searches with accents and wide characters; bad
files, and a file that's linked, piped or replaced while open; and a few ways and directions. Three maps
of 125,000 lines opened in under 0.5 s and zoomed in under 0.3 s, where a zoom took up to 0.2 s before
bridges. I didn't try README.md's heap of 125,000 streets in a 200 m square.

Each map below is as it opens on a screen of 80 by 24. A slash parts the lines of a file.

### Bugs, worst first
**1. A footpath beside a highway turns a bridge into a crossroads.**

`highway: 0,0 2000,0` / `road: 500,-300 500,300` / `road: 1800,0 1800,-300` / `path: 500,-20 1800,-20`

- Right: the cell of 500,0 is `━`, as it is without the path. The road there has no junction with the
  highway, and nor has the path, which runs 20 m from it to a side road 1.3 km away (rule 12).
- Seen: it's `┿`. With A at 500,-300 and B at 0,0, the bottom line says `no way to drive`, which is
  the ticket's own complaint. If the path starts at 400,-20 and lists 500,-20, the cell is `━` again.

**2. A turning is lost when a bigger road joins nearby.**

`road: 0,0 1000,0` / `street: 200,0 600,-70 600,-300` / `highway: 410,0 100,200`

- Right: the street is drawn joined to the road where they part (rule 3, and NOTES.md on roads that
  leave a junction). It's `┬` there without the highway, and was `┭` before bridges. No road crosses
  another, and the highway is nowhere near the cell of the street's junction.
- Seen: the street meets nothing, and looks like a dead end. Yet from 0,0 to 600,-300 the bottom line
  says `drive 836 m`. One step of zoom in shows the turning.

      ╶─────────────────┺━╾──────────
                          ╰─────────╮

**3. A slip road loses its turning when a straight, slanting highway is given in two pieces.**

`highway: -100,200 20,-40` / `highway: 20,-40 100,-200` / `road: 0,0 60,-140 -140,-140` /
`street: 20,-40 220,-40`

- Right: the road is drawn joined where it parts from the highway. NOTES.md says that a road that ends
  is followed along the one that goes straight on, and the second piece is exactly in line. With the
  one line `highway: -100,200 20,-40 100,-200`, the row is `╶───┺┓`.
- Seen: the row is `╶───┗┓`, and the road meets the highway nowhere. It's the same one step out.

**4. A dead end puts a street's corner on top of a road.**

`road: 0,-10 1000,-10` / `street: 510,-20 510,-300` / `street: 510,-20 700,-100` /
`highway: 505,300 505,-5`

- Right: the cell of 510,-10 shows the road's `─`, as it does without the highway, or else the
  highway's end. The streets are the lowest there, and have no junction with either.
- Seen: it's `╭` in the street's color, so the row reads `────╭────`. The road is cut, and the street
  seems to turn onto its eastern half.

### For the owner to decide
README.md or NOTES.md allows each of these, but they could mislead staff.
- **Should a path that ends at a bridge make it a crossroads?** `motorway: 0,0 4000,0` /
  `road: 1500,-900 1500,900` / `path: 1500,0 1700,-300` shows `┿`, at a scale that doesn't draw the path.
  From 1500,-900 to 0,0 there's `no way to drive`.
- **Should a street that's reached by a service road look cut off?** `road: 0,0 1000,0` /
  `street: 300,0 300,-25 700,-25 700,0` / `street: 500,-25 500,-300` shows a plain road, with no turning
  anywhere, and the last street as a dead end. This is NOTES.md's open question, but here the service
  road's two junctions with the road itself are hidden too.
- **How far from its junction may a turning be drawn?** `highway: 0,0 2000,0` /
  `road: 100,0 100,-25 1700,-25 1700,300` shows `┷` at the bridge, and nothing at the real turning,
  1.6 km to the west.
- **Should a mark beside a street that leads nowhere give no way?** With `road: 0,0 1000,0` /
  `street: 100,30 120,30`, there's `no way to drive` from 110,20 to 900,0, though A is 20 m from the
  road. The screen doesn't say that moving the mark would help.
