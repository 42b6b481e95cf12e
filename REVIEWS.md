# Reviews

## 2027-01-09, of 89afa69
Columns and bundles are counted from 1, as on the charts.

### Bugs
**1. "Weave it" on the teacher's tied skein loses the student's saved one.**
- Input: on a new skein, with Fine and No fold, tie columns 11 to 41 of bundle 17 and dip in indigo. Switch
  on "Let her carry on". Five seconds later, while she's tying the pomegranates, press "Weave it". Reload.
- Right answer: the indigo skein is back, with its 31 ties. README.md says "The teacher's changes are never
  saved, and nor is her skein if you only weave it."
- What it did: it saved her white skein over the student's, with no notice. The page opened as on a first
  visit, with nothing to undo. Likewise, ask for the fish, and press "Weave it" at "Fish: cutting the ties."
  A reload then has the fish on the frame, and the student's skein is gone.

**2. A gold tag says "Lined up" under evenly spaced bands that are scattered.**
- Input: on a new skein, with Broad and No fold, drag from bundle 1 to bundle 32 at columns 5, 20, 35 and
  50. Dip in indigo, weave it, and choose the gold tag at 155, with easing on. Let it weave 160 rows.
- Right answer: upright bands, or else no gold tag there. SPEC.md has the loom mark "widths at which the
  colors line up", and README.md says that easing brings evenly spaced bands into line at each gold tag.
- What it did: it said "Lined up: 84% of the thread repeats after 316 ends, which is 2 rows." The cloth was
  white flecks all over, with no band to be seen. Plain indigo is 80% of this skein. The loom does meet
  README.md's definition of "in line", which is only that easing has nothing left to change.

### For the owner to decide
- **Should Undo save a skein that's wholly the teacher's?** With the indigo skein of bug 1 saved, ask for the
  flames and then the fish, letting each finish. Press Undo once, and reload. The frame has the flames, and
  the student's skein is gone. README.md says both that Undo saves and that the teacher's changes never are.
- **Should the frame's skein outlast a crash, as the book does?** I made ten strokes, two seconds apart, and
  then kept, renamed and removed a sample. When Chromium was killed and started again, the book had all three
  changes, and the frame had none of the strokes. The help says that the skein "is there when you come back".
- **May a dye have more than one step?** The fish have "3. Indigo" and "4. Indigo", where the ticket asks for
  one step for each dye. This is README.md's open question. I agree that one chart can't give those shades.

### What else was tried, with nothing found
- 400 random pictures, with plans of up to 12 steps, dyed from their headings and their charts' ties. Each gave
  its shades, and its instructions' counts and count of baths were right. Twenty were also woven as samples,
  at random widths, and gave their swatches.
- Every gold tag of the eight patterns, after 30 lengths of drift. Each was in line within 28 rows, and
  neighboring rows then matched about equally well whatever the drift had been.
- Shortcuts under the help, a plan and the question before a removal, and a drag off the skein's edge.
- The built page in Chromium: a double click on "Keep this cloth", a name edited in its middle or through an
  input method, and downloads whose names were blank, 300 letters long, Hebrew, Japanese or full of symbols.

No real GPU, phone or other browser was tried.
