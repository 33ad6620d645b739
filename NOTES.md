# Notes

## Rules that must always hold
1. Every lens covers one stripe from every view, in order. A job is refused if, and only if, its
   lenses are too narrow to give each view a whole dot.
2. Rounding never builds up. However far along the wall a stripe is, it starts within half a dot of
   where the exact ratio puts it, and an aimed wall's alignment line is exactly where it's given below.
3. Panels are divided at the dot nearest a lens boundary, so no lens is shared by two panels, and no
   panel is empty. On an aimed wall that's a real lens's boundary, even where the cut crosses a stripe.
   No wall that `plan` accepts crashes `weave` because of where its cuts fall.
4. Each dot of a panel and of its bleed is the dot that the unsplit picture has at that place on the wall,
   so the trimmed panels rejoin into that picture, and no mark is ever printed on it. It's the same
   picture whether or not the wall is aimed or has a bleed.
5. A calibration strip has exactly the spacing that its label would give a wall.
6. mounting.txt lists every view, in the order in which they were woven. Its mounting order, which is the
   plan's, has every panel once, and never before the ones below it and to its left.
7. A job's folder is complete or isn't there, and no existing file is overwritten.
8. A view is woven only if every byte after its header is one of its pixels, and none is missing.
9. On an aimed wall, with each sheet bonded by its frame, a visitor at the spot sees the middle of each
   lens's stripes, on every panel.
10. A sheet of the size to order covers any panel's whole frame, with a lens to spare across.

## Other rules
- Panels touch. No room is left between them for a gap or a border.
- Lenses are upright, and a printer's dots are square.
- An edge that falls exactly halfway across a dot goes to the left.
- With a bleed above 0, and only then, mounting.txt's step 1 ends by saying to find the cuts by the crop
  marks alone.
- The plan and mounting.txt have the "Order" line just before their first blank line. Its width is the
  widest frame's, plus a lens of the measured spacing rounded up to whole dots. Its height is the tallest
  frame's. Each is then rounded up to whole mm. A frame goes around the bleed, and reaches
  13 * ceil(dpi / 50) dots beyond it.
- On an aimed wall, the measured spacing is the stripes'. With depth = thickness / index, real lens
  boundary n is at spot + (n * spacing - spot) * distance / (distance + depth). Only the cuts between
  columns move there, and not the picture's two outer edges.
- An aimed lens whose center is c, on a panel whose cuts have the exact middle m, has its alignment line
  centered on c + (c - m) * depth / bench. Of two dots that are just half a stripe from there, the line
  has the left one. The lines fill the frame, beyond the wall's ends too.
- An aimed plan's "Walk" is spacing * distance / depth. It, "Sheet" and the spot are rounded once, with a
  half going up.
- A calibration strip counts as two views, black and white, so it's refused below two dots per lens.
- With an even number of strips, the extra one is below the spacing that was given.
- Prints are uncompressed RGB TIFF. Colors are copied as they are, and there's no color profile.
- mounting.txt has a line for each view, between its table and its instructions, and two for a file
  that's given twice. A name is whole and as it was typed. It's quoted and escaped as in the message for
  a missing file, so a line break is `\x0a`, a double quote is `\x22` and a backslash is `\x5c`.
- A view has to be a file and not a pipe. If several views are bad, the first that was listed is named.
- A view's header ends one byte after its 255, and a view of the right size from there is accepted,
  whatever its pixels look like. One with bytes to spare is refused with both counts, unless its header's
  last line seems to go on, as with CR LF, which has its own message.
- A view is watched for changes until the job's last panel is woven. One that's removed, or has another
  file renamed over it, is woven as it was when the job began.
- `--out` has to be in a folder that exists, and can't be `.` or a link. If a job fails, an empty folder
  that was already there stays.
- Ctrl-C, SIGTERM or SIGHUP stops a job, removes what it has written, and ends the program by that
  signal. If the job was all but done, its folder may be there, complete.
- A run that's killed outright, or by a second Ctrl-C, or that can't clean up within 30 s, leaves
  .partial-tree-of-NAME beside `--out`, until the next run with that `--out`. If that has been copied
  or opened to other users, it has to be removed by hand.
- Apart from the bleed and those that aim a wall, numbers may have six decimal places. To keep the
  arithmetic in range, they stop at 10,000 dpi, a length of 1 km, 0.01 to 10,000 lpi, a `--pitch` of 1 m,
  and 1,000 strips.
- Memory grows with a panel's width in dots: about 36 MB for a single 100 m panel at 1440 dpi. Each
  panel that's being written needs its own.
