# Notes

## Open questions
- **Should the stripes be corrected for viewing distance?** The spec doesn't mention it, so they
  aren't: one measured spacing is used for the whole wall. A visitor close to a wide wall will see
  the change sweep along it, and not happen everywhere at once.
- **Do the panels touch?** They're taken to butt together, since they have to rejoin into the
  unsplit picture. Nothing is left out for a gap or a frame, and there's no bleed.
- **Which file formats does the print shop use?** The spec names none. Views are binary PPM, and
  prints are uncompressed RGB TIFF, which can state the printer's resolution exactly.

## Rules that must always hold
1. Every lens covers one stripe from every view, in order. A job is refused if, and only if, its
   lenses are too narrow to give each view a whole dot.
2. Rounding never builds up. However far along the wall a stripe is, it starts within half a dot of
   where the exact ratio puts it.
3. Panels are divided at the dot nearest a lens boundary, so no lens is shared by two panels.
4. Trimmed and put side by side, the panels are the unsplit picture, dot for dot. No mark is ever
   printed on the picture.
5. A calibration strip has exactly the spacing that its label would give a wall.
6. The mounting order has every panel once, and never before the ones below it and to its left.
7. A job's folder is complete or isn't there, and nothing that already exists is overwritten.
