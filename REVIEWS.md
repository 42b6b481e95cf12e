# Reviews
Bugs 1 to 4 have since been fixed, and the owner's questions answered, as README.md now says. Bug 5 is open.

## 2027-01-09, of 89afa69
Columns and bundles are counted from 1, as on the charts.

### Bugs
**1. "Weave it" on the teacher's tied skein loses the student's saved one.**
- Input: on a new skein, with Fine and No fold, tie columns 11 to 41 of bundle 17 and dip in indigo. Switch
  on "Let her carry on". Five seconds later, while she's tying the pomegranates, press "Weave it". Reload.
- Right answer: the indigo skein is back, with its 31 ties. README.md says "The teacher's changes are never
  saved, and nor is her skein if you only weave it."
- What it did: it saved her white skein over the student's, with no notice. The page opened as on a first
  visit, with nothing to undo. Likewise, ask for the fish, and press "Weave it" at "Fish: cutting the ties."
  A reload then has the fish on the frame, and the student's skein is gone.

**2. A gold tag says "Lined up" under evenly spaced bands that are scattered.**
- Input: on a new skein, with Broad and No fold, drag from bundle 1 to bundle 32 at columns 5, 20, 35 and
  50. Dip in indigo, weave it, and choose the gold tag at 155, with easing on. Let it weave 160 rows.
- Right answer: upright bands, or else no gold tag there. SPEC.md has the loom mark "widths at which the
  colors line up", and README.md says that easing brings evenly spaced bands into line at each gold tag.
- What it did: it said "Lined up: 84% of the thread repeats after 316 ends, which is 2 rows." The cloth was
  white flecks all over, with no band to be seen. Plain indigo is 80% of this skein. The loom does meet
  README.md's definition of "in line", which is only that easing has nothing left to change.

### For the owner to decide
- **Should Undo save a skein that's wholly the teacher's?** With the indigo skein of bug 1 saved, ask for the
  flames and then the fish, letting each finish. Press Undo once, and reload. The frame has the flames, and
  the student's skein is gone. README.md says both that Undo saves and that the teacher's changes never are.
- **Should the frame's skein outlast a crash, as the book does?** I made ten strokes, two seconds apart, and
  then kept, renamed and removed a sample. When Chromium was killed and started again, the book had all three
  changes, and the frame had none of the strokes. The help says that the skein "is there when you come back".
- **May a dye have more than one step?** The fish have "3. Indigo" and "4. Indigo", where the ticket asks for
  one step for each dye. This is README.md's open question. I agree that one chart can't give those shades.

### What else was tried, with nothing found
- 400 random pictures, with plans of up to 12 steps, dyed from their headings and their charts' ties. Each gave
  its shades, and its instructions' counts and count of baths were right. Twenty were also woven as samples,
  at random widths, and gave their swatches.
- Every gold tag of the eight patterns, after 30 lengths of drift. Each was in line within 28 rows, and
  neighboring rows then matched about equally well whatever the drift had been.
- Shortcuts under the help, a plan and the question before a removal, and a drag off the skein's edge.
- The built page in Chromium: a double click on "Keep this cloth", a name edited in its middle or through an
  input method, and downloads whose names were blank, 300 letters long, Hebrew, Japanese or full of symbols.

No real GPU, phone or other browser was tried.

## 2027-01-09, of 4c8ae00
A second look at the same code, so the bugs' numbers go on from those above. All of this was seen in the built
page, in Chromium with software WebGPU. The window was 1100 by 700 unless another size is given.

### Bugs
**3. A double click on a sample's "Weave" ties the skein behind the book, and can lose the student's.**
- Input: keep four cloths, and save the indigo skein of bug 1. Reload, ask for the fish, and let her finish.
  Open the book, and double-click the middle of the first sample's "Weave". Reload.
- Right answer: the sample is woven, and the indigo skein comes back with its 31 ties. A single click leaves
  it saved. The student pressed only "Weave", and README.md says that the teacher's changes are never saved.
- What it did: it tied 48 spots of the fish, and saved them over the student's skein, with no notice. After
  the reload the frame had the tied fish, and nothing to undo. A double click on that sample's "Put on the
  frame" gave its skein with 24 ties, where README.md says "untied". This happens where the button lies over
  the skein, which depends on the window and the number of samples.

**4. Upright bands are said to be "Drifting", one end from a gold tag where the cloth does drift.**
- Input: on a new skein, with the tools as the page opens (Broad and Large tiles), drag from bundle 1 to
  bundle 32 at columns 7 and 16. Dip in indigo, and weave it. Choose the gold tag at 208, and let it weave
  160 rows. Press "Narrower" once, and let it weave 160 more.
- Right answer: 207 has the tag, or at least isn't said to drift. SPEC.md has the loom mark the widths where
  the colors line up, and README.md says "A steady width isn't said to drift". Counted outside the program,
  96% of this thread repeats after six rows at 207. All of it would, but for the feathering.
- What it did: at 208 it said "Lined up: 76%…" under a slanting lattice of flecks. At 207 it said "Drifting:
  1 end narrower than the mark at 208." under seven upright bands. By the same count, the gold tags at 101,
  118, 146 and 236 are each one end from a steady width too. README.md does have every width within two ends
  of a tag say "Drifting", but its reason is feathering, which isn't what makes 207 stand out.
- This is akin to bug 2, but taking a wrong tag away isn't all that it asks: the good width is hidden too.
  Bug 2 also needs only one stroke with these tools. Column 5 alone gives flecks at a gold 189, and nine gold
  tags leave none for 207, where the page itself says that 97% repeats.

**5. A lost GPU blanks the swatches and the charts.** This is a small one, and nothing saved is lost.
- Input: open the book and a tying plan. End the browser's GPU process, as DevTools' `Browser.crashGpuProcess`
  does, and wait 15 seconds.
- Right answer: they're still there, or come back as the workshop does. README.md says that they're painted
  "without the GPU", and swatch.stet that a swatch "outlasts a lost GPU".
- What it did: every chart and swatch was blank, with no notice, until its sheet was closed and opened again.

### For the owner to decide
- **Should a picture that's whole be called "Out of line"?** With the opening stars, switch easing off, weave
  two rows at the gold 222, and go back to 177. The stars are whole and in their places, but the line says
  "Out of line: ease the turns to bring the picture back." Switching easing on then scrambles about 23 rows
  to arrive at the same picture. That meets README.md's definition of "in line".
- **May the notice of an unsaved skein cover "Keep this cloth"?** With the browser's storage switched off, "Your
  changes couldn't be saved on this device." lay over that button at five sizes of window, from 390 to 1920
  wide. Once it was dismissed, the next stroke wasn't saved either, and nothing said so.

### What else was tried, with nothing found
- 106 minutes of the teacher at Fast, with the clock sped up. The page's heap stayed at 5 to 7 MB, and one
  Undo at the end left the student's skein saved with its 31 ties.
- A full book: its speed, a double click on "Remove" just where "Remove it" comes up, and shortcuts after a
  removal. A reload straight after a removal or a rename, and killing the browser straight after a removal.
- Two tabs that rename in turn, that remove the same sample, or where one removes a sample whose plan is
  open in the other. Keeping, renaming and removing with the browser's storage really full.
- 55 strokes and then 50 Undos, the help or a right click in the middle of a stroke, a finger that leaves the
  skein, and the shortcuts after using the slider, a switch or a button that's then disabled.
- 18 windows from 320 by 480 to 3840 by 2000, in which no control's middle was covered.

No real GPU, phone or other browser was tried.
