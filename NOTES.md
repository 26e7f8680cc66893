# Notes

## Open questions
- **What do map files look like?** The spec gives no format. This one has a feature on each line, in
  whole metres on a flat grid, such as UTM or a national grid. It doesn't read latitude and longitude.
- **What is a junction?** Here it's a point that two lines both list, as in OpenStreetMap. A road
  that only crosses or touches another between its points isn't joined to it, and may be a bridge.
- **Which distance do two marks give?** Here it's the straight line, and not the way by road.
- **What if the searched place is panned off the screen?** "Always drawn and named" could mean that
  its name follows the screen's edge, but labels mustn't jump. So the label stays with the place, and
  the top line goes on naming it.

## Rules that must always hold
1. No name is ever written over another name, or over a place's symbol.
2. While I pan at one scale, every name stays where it is on the map.
3. Roads that share a junction still meet there, however far I zoom out.
4. The place that I searched for is drawn and named at every scale, however minor it is.
5. The distance between my two marks is right to the nearest metre, whatever the scale.
6. A map file is shown whole, or refused with the line that's wrong. Nothing is silently left out.
