# Notes

## Open questions
- Should mounting.txt say to find the cuts by the crop marks alone on walls with no bleed too? A panel
  that's narrower than its label, which is about 35 mm, has the label after its right crop mark, so that
  side is wider than the margin that's given. For now only a bleed brings the warning.

## Rules that must always hold
1. Every lens covers one stripe from every view, in order. A job is refused if, and only if, its
   lenses are too narrow to give each view a whole dot.
2. Rounding never builds up. However far along the wall a stripe is, it starts within half a dot of
   where the exact ratio puts it.
3. Panels are divided at the dot nearest a lens boundary, so no lens is shared by two panels, and no
   panel is empty. On an aimed wall that's a real lens's boundary, even where the cut crosses a stripe.
4. Trimmed and put side by side, the panels are the unsplit picture, dot for dot. It's the same picture
   whether or not the wall is aimed or has a bleed. No mark is ever printed on the picture or its bleed.
5. A calibration strip has exactly the spacing that its label would give a wall.
6. The mounting order has every panel once, and never before the ones below it and to its left.
7. A job's folder is complete or isn't there, and no existing file is overwritten.
8. mounting.txt lists every view, in the order in which they were woven.
9. A view is woven only if every byte after its header is one of its pixels, and none is missing.
10. On an aimed wall, with each sheet bonded by its frame, a visitor at the spot sees the middle of each
    lens's stripes, on every panel. However far along the wall, each alignment line is exactly where
    it's given below.
11. Every dot of bleed is the dot that the unsplit picture has at that place on the wall.
12. Without `--bleed`, or with 0, the plan and every file have no trace of the option, byte for byte.
13. A sheet of the size to order covers any panel's whole frame, with a lens to spare across.
14. No wall that `plan` accepts crashes `weave` because of where its cuts fall.

## Other rules
- Panels touch. Nothing is left out for a gap or a frame.
- A print grows by the bleed that it has on each side. The margin that mounting.txt gives starts where the
  bleed ends, so the frame, the crop marks and the label move out. Crop marks stay in line with the cuts.
  With a bleed above 0, mounting.txt's step 1 ends by saying to find the cuts by the crop marks alone.
- The picture has as many whole lenses as fit on the wall, so it can be up to a lens narrower.
- Columns share those lenses as evenly as they can. A panel can be up to a lens wider or narrower than
  its share of the wall. Aiming draws every cut toward the spot, so the outer columns can be wider still,
  and can hold more real lenses than the table gives them.
- Order sheets by the "Order" line, which the plan and mounting.txt have just before their first blank
  line. Its width is the widest frame's, plus a lens of the measured spacing rounded up to whole dots. Its
  height is the tallest frame's. Each is then rounded up to whole mm. A frame goes around the bleed, and
  reaches 13 * ceil(dpi / 50) dots beyond it.
- On an aimed wall, the measured spacing is the stripes'. With depth = thickness / index, real lens
  boundary n is at spot + (n * spacing - spot) * distance / (distance + depth). Only the cuts between
  columns move there, and not the picture's two outer edges.
- An aimed lens whose center is c, on a panel whose side edges have the exact middle m, has its alignment
  line centered on c + (c - m) * depth / bench. The line has the dots whose centers are within half a
  stripe of there, and the left one of a tie. The lines fill the frame, beyond the wall's ends too.
  The side edges are the cuts, so m, which mounting.txt calls the picture's middle, leaves out any bleed.
- An aimed plan's "Sheet" is the real lenses per inch, and its "Walk" is spacing * distance / depth.
  Those and the spot are rounded once, with a half going up.
- An edge that falls exactly halfway across a dot goes to the left.
- Lenses are upright, and a printer's dots are square.
- A job needs at least two views, and each panel needs a whole lens and a row of dots.
- A calibration strip counts as two views, black and white, so it's refused below two dots per lens.
- With an even number of strips, the extra one is below the spacing that was given.
- Prints are uncompressed RGB TIFF. Colors are copied as they are, and there's no color profile.
- mounting.txt has a line for each view, between its table and its instructions, and two for a file
  that's given twice. A name is whole and as it was typed. It's quoted and escaped as in the message for
  a missing file, so a line break is `\x0a`, a double quote is `\x22` and a backslash is `\x5c`.
- A view has to be a file and not a pipe. If several views are bad, the first that was listed is named.
- A view's header ends one byte after its 255, and a view of the right size from there is accepted,
  whatever its pixels look like. One with bytes to spare is refused with both counts, unless its header's
  last line seems to go on, as with CR LF, which has its own message.
- A job fails if a view's size or modification time changes before its last panel is woven. A view
  that's removed, or has another file renamed over it, is woven as it was when the job began.
- `weave` and `calibrate` exit 1 and save nothing if one of their files is removed or changes size while
  they run. An empty folder that was already at `--out` stays.
- `--out` has to be a new or empty folder in one that exists, and can't be `.` or a link.
- Ctrl-C, SIGTERM or SIGHUP stops a job, removes what it has written, and ends the program by that
  signal. If the job was all but done, its folder may be there, complete.
- A run that's killed outright, or by a second Ctrl-C, or that can't clean up within 30 s, leaves
  .partial-tree-of-NAME beside `--out`, until the next run with that `--out`. If that has been copied
  or opened to other users, it has to be removed by hand.
- Apart from those that aim a wall, numbers may have six decimal places. To keep the arithmetic in
  range, they stop at 10,000 dpi, a length of 1 km, 0.01 to 10,000 lpi, a `--pitch` of 1 m, and 1,000
  strips.
- Memory grows with a panel's width in dots: about 36 MB for a single 100 m panel at 1440 dpi. Each
  panel that's being written needs its own.
