# Reviews

## 2027-01-08, at 3e92766

**No bug was found.**

What was tried, all on the built program:

- 1,500 random jobs against a new model in exact fractions, at 1 to 600 dpi, aimed and not, with ties and
  with bleeds wider than a panel. In the 1,164 that fit, the table's lengths and every dot of picture,
  bleed, frame and crop mark were right. The other 336 were rightly refused, and left nothing.
- 100 calibration pages, with each label read back from its dots and compared with its strip.
- Odd and extreme numbers, odd PPM headers and file names, links, pipes, and many forms of `--out`.
- Two jobs at once, a kill and a rerun, `nohup`, a 40 s pause, limits on file size and open files, a view
  that's overwritten in mid-job, and a file put into `--out` in mid-job.
- README.md's 6 m aimed wall with a 10 mm bleed (26 GB in 20 s), 144 views, 10,000 panels, a 100 m
  panel and a 1 km wall. These were only timed.

Not tried: a real printer or lens sheet, and another program's TIFF reader.

### For the owner to decide

These could hurt a user, and the worst is first.

1. **A sheet that's ordered by the plan's sizes is too small to align.** README.md and NOTES.md say to
   order by them, but they're after trimming, and the sheet has to cover the frame too. With
   `--dpi 600 --lpi 40.12 --wall 200x100 --panels 2x1 --distance 3000 --thickness 0.8 --bleed 3`, r1c1
   is listed as 99.40 x 99.99 mm, and its frame is 115.61 x 113.20. Nothing says to add 6.6 mm a side,
   and the bleed. Should the plan give a size to order?
2. **With a bleed, two of mounting.txt's instructions can mislead,** and only README.md warns of it. In
   that job it gives a margin of 12.19 mm, but r1c1's right cut is 15.20 mm from the print's edge, so
   trimming by the figure leaves 3 mm on. And the "picture's middle" means halfway between the cuts,
   which is 1.5 mm from the middle that the installer sees. Should mounting.txt say both?
3. **An empty `--out` folder loses its sharing, with no warning.** One with mode 2770 and another group
   came back as 750, in the user's own group, so a print shop in that group couldn't open it. An empty
   folder that's a mount point is refused, with "the two are on different disks".
4. **An aimed plan's "lenses" aren't the real lenses,** as NOTES.md says, but the plan doesn't. With
   `--views 30 --dpi 600 --lpi 20 --wall 3000x1000 --panels 3x1 --distance 2000 --thickness 3.3
   --index 1.49 --spot 3000`, r1c1 is given 787 and holds 789.6. A sheet cut by that count is 3.3 mm short.
5. **Two known gaps give wrong prints with exit 0.** Each takes a coincidence.
   - `cp -p` of a view with the same size and time over one in use gave 667 panels of the old picture,
     and 9,333 of the new.
   - A view whose header ends in CR LF, and which is also exactly one byte short, is woven with its
     colors shifted. `printf 'P6\r\n2 1\r\n255\r\n\377\0\0\377\0'` is red, and prints green.
