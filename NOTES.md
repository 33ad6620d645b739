# Notes

## Open questions
- **Should the stripes be corrected for viewing distance?** The spec doesn't mention it. One measured
  spacing is used for the whole wall, and each panel's sheet is set from straight ahead of that panel.
  But the strips are read from where visitors will stand, which gives a spacing a little wider than the
  sheet's own. Each panel then aims at a spot in front of itself, and the picture can jump at a seam:
  by calculation, about 4 of 12 views, for 1200 mm panels at 40 lpi that are seen from 3 m. With the
  sheet's own spacing there's no jump, but the change sweeps along the wall. For it to happen everywhere
  at once, the job would need the distance. Try two real panels before printing a wall.
- **How closely should the spacing be measured?** The default strips are 0.02 lpi apart and 150 mm long.
  The nearest can be half a lens out across a 1200 mm panel, and the instructions leave a second round
  to the installer. They mention a smaller `--step`, but not the longer `--length` that it needs.
- **Should a view with bytes to spare be refused?** They're ignored, since PPM lets one file hold several
  pictures. So a view that has four bytes a pixel, too small a size in its header, or a blank line after
  it, is woven as a wrong picture with no warning.
- **Should mounting.txt list the views?** They're used in the order given, and nothing shows it. A shell
  expands view*.ppm as 1, 10, 11, 12, 2 and so on, which would only be seen on the wall.
- **Do the panels touch?** They're taken to butt together, since they have to rejoin into the
  unsplit picture. Nothing is left out for a gap or a frame, and there's no bleed.
- **Which file formats does the print shop use?** The spec names none. Views are binary PPM, and
  prints are uncompressed RGB TIFF, which can state the printer's resolution exactly. Most rows
  repeat the one above, so a compressed TIFF could be much smaller, and quicker to write.

## Rules that must always hold
1. Every lens covers one stripe from every view, in order. A job is refused if, and only if, its
   lenses are too narrow to give each view a whole dot.
2. Rounding never builds up. However far along the wall a stripe is, it starts within half a dot of
   where the exact ratio puts it.
3. Panels are divided at the dot nearest a lens boundary, so no lens is shared by two panels.
4. Trimmed and put side by side, the panels are the unsplit picture, dot for dot. No mark is ever
   printed on the picture.
5. A calibration strip has exactly the spacing that its label would give a wall.
6. The mounting order has every panel once, and never before the ones below it and to its left.
7. A job's folder is complete or isn't there, and no existing file is overwritten.

## Other rules
- The picture has as many whole lenses as fit on the wall, so it can be up to a lens narrower.
- Columns share those lenses as evenly as they can. A panel can be up to a lens wider or narrower than
  its share of the wall, so order sheets by the plan's sizes.
- An edge that falls exactly halfway across a dot goes to the left.
- Lenses are upright, and a printer's dots are square.
- A job needs at least two views, and each panel needs a whole lens and a row of dots.
- A calibration strip counts as two views, black and white, so it's refused below two dots per lens.
- With an even number of strips, the extra one is below the spacing that was given.
- Colors are copied as they are, and the prints have no color profile.
- A view has to be a file and not a pipe. Anything after its pixels is ignored. But a view with bytes
  to spare is refused if its header's last line goes on past the one byte that PPM allows, as with CR LF.
- A job fails if a view's size or modification time changes before its last panel is woven. A view
  that's removed, or has another file renamed over it, is woven as it was when the job began.
- `--out` has to be a new or empty folder in one that exists, and can't be `.` or a link.
- Ctrl-C, SIGTERM or SIGHUP stops a job, removes what it has written, and ends the program by that
  signal. If the job was all but done, its folder may be there, complete.
- A run that's killed outright, or by a second Ctrl-C, or that can't clean up within 30 s, leaves
  .partial-tree-of-NAME beside `--out`, until the next run with that `--out`. If that has been copied
  or opened to other users, it has to be removed by hand.
- Numbers may have six decimal places. To keep the arithmetic in range, they stop at 10,000 dpi, a
  length of 1 km, 0.01 to 10,000 lpi, a `--pitch` of 1 m, and 1,000 strips.
- Memory grows with a panel's width in dots: about 36 MB for a single 100 m panel at 1440 dpi. Each
  panel that's being written needs its own.
- Panels are written one at a time, which is slower, if `--out` has a very long name, or if a killed
  run's leftover was copied or opened to other users.
