# Reviews

## 2027-01-08, at 3e92766

**No bug was found.**

What was tried, all on the built program:

- 1,500 random jobs against a new model in exact fractions, at 1 to 600 dpi, aimed and not, with ties and
  with bleeds wider than a panel. In the 1,164 that fit, the table's lengths and every dot of picture,
  bleed, frame and crop mark were right. The other 336 were rightly refused, and left nothing.
- 100 calibration pages, with each label read back from its dots and compared with its strip.
- Odd and extreme numbers, odd PPM headers and file names, links, pipes, and many forms of `--out`.
- Two jobs at once, a kill and a rerun, `nohup`, a 40 s pause, limits on file size and open files, a view
  that's overwritten in mid-job, and a file put into `--out` in mid-job.
- README.md's 6 m aimed wall with a 10 mm bleed (26 GB in 20 s), 144 views, 10,000 panels, a 100 m
  panel and a 1 km wall. These were only timed.

Not tried: a real printer or lens sheet, and another program's TIFF reader.

### For the owner to decide

These could hurt a user, and the worst is first.

1. **A sheet that's ordered by the plan's sizes is too small to align.** README.md and NOTES.md say to
   order by them, but they're after trimming, and the sheet has to cover the frame too. With
   `--dpi 600 --lpi 40.12 --wall 200x100 --panels 2x1 --distance 3000 --thickness 0.8 --bleed 3`, r1c1
   is listed as 99.40 x 99.99 mm, and its frame is 115.61 x 113.20. Nothing says to add 6.6 mm a side,
   and the bleed. Should the plan give a size to order?
2. **With a bleed, two of mounting.txt's instructions can mislead,** and only README.md warns of it. In
   that job it gives a margin of 12.19 mm, but r1c1's right cut is 15.20 mm from the print's edge, so
   trimming by the figure leaves 3 mm on. And the "picture's middle" means halfway between the cuts,
   which is 1.5 mm from the middle that the installer sees. Should mounting.txt say both?
3. **An empty `--out` folder loses its sharing, with no warning.** One with mode 2770 and another group
   came back as 750, in the user's own group, so a print shop in that group couldn't open it. An empty
   folder that's a mount point is refused, with "the two are on different disks".
4. **An aimed plan's "lenses" aren't the real lenses,** as NOTES.md says, but the plan doesn't. With
   `--views 30 --dpi 600 --lpi 20 --wall 3000x1000 --panels 3x1 --distance 2000 --thickness 3.3
   --index 1.49 --spot 3000`, r1c1 is given 787 and holds 789.6. A sheet cut by that count is 3.3 mm short.
5. **Two known gaps give wrong prints with exit 0.** Each takes a coincidence.
   - `cp -p` of a view with the same size and time over one in use gave 667 panels of the old picture,
     and 9,333 of the new.
   - A view whose header ends in CR LF, and which is also exactly one byte short, is woven with its
     colors shifted. `printf 'P6\r\n2 1\r\n255\r\n\377\0\0\377\0'` is red, and prints green.

## 2027-01-08, a second review, at fc8b10b

**One bug was found.**

### A job can exit 0 with panels missing

If another program removes a finished print while the job is still running, the folder is put in place
without it, and nothing is said. A user could do that by clearing out old prints to make room for the job.

Input, in an empty folder. It writes 6.5 GB, and the `until` only waits for r1c1 to be finished:

    printf 'P6 1 1 255 \377\0\0' > red.ppm
    printf 'P6 1 1 255 \0\0\377' > blue.ppm
    interlace weave red.ppm blue.ppm --dpi 600 --lpi 40.12 --wall 3000x1200 --panels 5x4 --out job &
    until [ "$(find . -name r4c2.tif)" ]; do sleep 0.01; done
    find . -name r1c1.tif -delete
    wait $!

**The right answer** is exit 1 and no job/, or else all 20 prints. NOTES.md's rule 7 is "A job's folder is
complete or isn't there". The job does fail in that way if r1c1.tif is removed as soon as it appears.

**The program** exited 0 and printed nothing, in six runs of six, one of them with a release build. job/
didn't exist when the file was removed. It then had 19 prints, and mounting.txt listed 20.

These also exited 0:

- `find . -name '*.tif' -delete`, one second into a job of that size, left job/ with no prints at all. With
  an `--out` name of 250 letters, it left 11 of the 20.
- `calibrate --dpi 600 --lpi 40.12 --length 1200 --step 0.0025 --out job` left only instructions.txt, when
  strips.tif was removed as soon as it appeared.
- `rm -rf .partial-tree-of-job`, 0.1 s into a job of 800 small panels, left 165 to 199 files in 4 runs of
  32. The others rightly failed. In those four, `rm` may have still been running when the job ended.

### What else was tried

All on the built program, and where the first review didn't look:

- 2,169 small runs of `weave` and `calibrate`, with an error, a Ctrl-C or a kill injected at each of their
  file and thread calls in turn. Every folder was whole or absent, none was absent after exit 0, and a
  rerun always worked and cleared the leftover.
- libtiff 4.5 read every row of over 450 prints, among them one 10 m wide and three within 120 KB of
  4 GiB, on both sides of the change to BigTIFF.
- Both rounds of calibration, by reading the printed dots through a simulated sheet. For panels of 600 to
  3000 mm, the label that was chosen was within 0.05 of a lens across a panel.
- In mid-job: the parent folder renamed, opened to its group or copied by hard links, `--out` made into a
  link, a second job inside `--out`, and signals to `calibrate`. Also a paused job that was resumed after
  another had taken its place.
- A 5.4 GB view, views that weren't in the cache, one core, views dated 1601 to 9999, names that aren't
  UTF-8, closed or full standard streams, a plan of 1.44 million panels, and a release build.

Not tried: a real printer or lens sheet, a real FAT or network disk, and another kind of processor.

### For the owner to decide

The first review's five points are still open. There's one more:

6. **For panels over 3 m wide, the second round of calibration can miss the sheet's spacing.** The first
   round can be 0.01 lpi out, and the second's 21 strips only reach 30 / length to either side. A sheet of
   40.129 lpi reads as 40.12, and then for a 6000 mm panel the nearest strip is 40.125, which is 0.94 of
   a lens out across it. Should the instructions say to calibrate again if the best strip is the first or
   the last, or if none turns all at once?
