# Notes

## Rules that must always hold
1. No name or mark is ever written over a name, or over a place's symbol.
2. While I pan at one scale, every name stays where it is on the map.
3. Roads that share a junction still meet, however far I zoom out, and so does a road that ends on
   another. At every scale that draws both, they're drawn joined, there or where they part, unless a
   third road passes over them there. Then the junction is hidden until zooming in parts them. That
   includes a junction on a service road or a slip road that's under its main road.
4. The place that I searched for is drawn and named at every scale, however minor it is.
5. The distance between my two marks is right to the nearest metre, whatever the scale.
6. A map file is shown whole, or refused with the line that's wrong. Nothing is silently left out.
7. Zoomed right in, I see the name of every place that has room for its name.
8. With no colors, I can always tell water from a road, and I never take an area's edge for a road.
9. The way is one that I can really travel: only lines that I may use, joined at real junctions.
10. No such way is shorter, and if there is one, it's found.
11. The way and its length are the same at every scale, whatever I've searched for.
12. I can tell a bridge from a turning, with or without colors. A line that only runs beside the upper
    road never turns a bridge into a crossroads.
13. A bridge looks the same however I pan, even at the screen's edge.

## Other rules
### Maps and their files
- With no file and no seed, the county is that of seed 1. A file with no title is an `Untitled map`.
- A map file's lines end with a line feed, or a carriage return and a line feed. A comment runs to the
  end of its line, even if it reads like a feature. One with any other line break inside it is refused,
  since it could hide a feature.
- A name or a title with a colon and then `x,y` in it is refused, as two lines that have run
  together. But a title may give a scale, such as 1:25,000.
- Within a kind, the feature that spans further from west to east or from south to north is more
  important, and then the one that's earlier in the file.
- A junction moves no line by more than 1 m. An end is lengthened if 1 m to the north, south, east or
  west puts it exactly on the other line, and otherwise that line bends to it. A line ends on another
  part of itself only if it goes over 1 m from that end in between.

### Panning and zooming
- Panning stops when the crosshair reaches the map's edge. The closest scale is 2 m to a column, and
  zooming out stops once the map fits in 24 columns and 8 rows.
- Once a map's longest-lasting kind of place or line would drop away, nothing more does. So a map of
  just streets and areas doesn't go blank, and one of just areas keeps them all.
- Simplifying moves a line or an outline by at most three quarters of a column. It takes at most a
  quarter of an area's size, and may leave alone an outline that crosses itself.

### Names
- A place's name goes one blank to the left or right of its spot, or touches it from the row above or
  below. It has room if it's two blanks from more important labels in its row. At the closest scale,
  if there's no such room, one blank from a symbol will do.
- A place whose name finds no room isn't drawn at that scale. If it's the searched place that covers
  its symbol, it keeps its name where there's room.
- A line is named once it's as long as its name, and again about every 64 columns. An area is named
  once, in its middle, when it's at least half as wide as its name. That's so even if a smaller area
  is painted there, so a lake's name, or its symbol when it's searched for, may be on its island.
- A name may cover a road or a junction, if no other position hides less.
- A name is cut by the screen's edge, and not moved. Half of a wide character shows as a blank.

### Areas and colors
- A half cell is filled if its middle is in the area, so an area that's under a column across may not
  show at that scale, and a map of nothing but scattered ponds can open blank.
- Areas that fill less ground are painted over those that fill more.
- On a terminal with under 256 colors, areas are told apart by a closer texture. An urban area shows
  its texture only where there are no colors. Nothing else is drawn in the color of its ground.

### Bridges and turnings
- Roads bridge railways, and both bridge rivers. Railways that pass through the same cell are drawn
  joined, even if they have no junction, and so are rivers and streams.
- A cell shows its upper road, and the roads that have a junction with that one there, even if it's
  with a later part that's under the earlier. Where a third road ends on two that cross, it joins them,
  even at a scale that drops it. Water or a railway that ends there doesn't.
- A *fork* is two roads that leave a junction of their own through the same cells, and is drawn joined
  where they part. A line that leaves a side road, however close to the main road, is no fork off the
  main road. A slip road that ends under its main road is a fork if what it ends on leaves the cell by
  just one other side. If it ends on a crossing road, that stays a bridge until zooming in parts them.
- A fork's roads are followed from piece to piece, and where the upper one ends on a road that goes
  straight on, that one is followed. Two roads that end at one point, or 1 m apart, are *pieces* of one
  road if they're of one kind or go straight on, to within 45 degrees. Where more end at a point, those
  of one kind pair up first, each two that are the straightest way on from each other.
- A road that only ends in a cell doesn't hide other roads' junction or fork there, unless it comes in
  by the same side as one of them. If they're under a road that goes through the cell, the end is what
  shows.

### Searching
- Search ignores case, accents, invisible characters and extra spaces. Whole names come first, then
  starts of names, then starts of words. Ties go to the more important kind, and then the nearer.
- A flight goes to the middle of a line or an area. A key during a flight ends it at its destination,
  and then acts there. A key with Ctrl, such as Ctrl-L, leaves the flight to go on, though Ctrl-C quits.
- The searched place's label stays with it when it's panned off the screen, and the top line goes on
  naming it. `0` zooms out further if that brings all of its name onto the screen.
- A searched line keeps its color through a cell where it's under another. A road, a railway or a river
  shows over a searched area's outline.

### Marks and the way
- With one mark, the distance is to the crosshair. A third mark starts again as A. The choice of
  driving or walking outlasts the marks, even when they're cleared.
- A mark's letter steps to a cell beside its own to keep off a label or the other letter, and not to
  touch a name. If none is clear, it takes the first free cell to the east. The mark itself stays put.
- Two lines that cross where a third ends are joined through that one, if the way may use it.
- The way crosses a junction's gap straight, to the nearest spot on any segment within 1 m. The gap
  counts toward its length, and toward the leg before it, or the first leg.
- The way is drawn over every line. Where that's the searched line, its color shows through, and it
  keeps its symbol and its name. The crosshair shows the way that's under it. Nothing is drawn between
  a mark and its spot on the road, since nobody knows that it can be crossed.
- Where two lines lie along each other, the directions may name either. Legs of one name are run
  together if only a leg of 0 m was between them.

### Narrow screens
- On the bottom line, the help hint, then the scale and then the way's length give way to the marks'
  distance. On the top line, the position gives way to the searched name.
- In the search list, the kind and then the distance give way to a name. In the directions, a name
  gives way to its length.
