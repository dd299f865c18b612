# Notes

## Open questions
None.

## What must always hold
1. The picture that I unpack is the very picture that I packed, dot for dot, whether it's blank,
   pure noise or one dot wide.
2. If my data is cut short or fails its checksum, I'm told that it's damaged. It never passes for a
   good picture.
3. Unpacking always ends, and never crashes, whatever bytes I give it.
4. What I pack today can be unpacked by every later version.
5. A print with solid areas, outlines and regular hatching costs me well under a bit a dot.
6. Twenty million dots pack or unpack in seconds, in the memory of a few rows and the estimates.
