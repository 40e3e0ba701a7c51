# Reviews

## 2027-01-08, at 6789d51

I drove the built page in Chromium, by mouse, touch, clipboard, dropping and inserted text. I tried
the ticket's cases on chart 1, odd pastes, 250 years of values near a trillion, 250-year zigzags, and
repeated, cut and conflicting hand-ins. I also tried two tabs, Back, full and damaged storage, and a
site in a subfolder. 60,000 random sketches, full of ties and gaps, gave no panic and named no year
outside the data. I found nothing wrong with the crossings, and no way to change a revealed guess.

### Bugs

**1. The teacher is told "Nobody added" when students were added, and isn't told who was refused.**

- **Input:** take three hand-ins of chart 1, from Ana, Ben, and Ana again with another guess. Put them
  into *Paste hand-ins here* as a keyboard's inserted text, the way a phone's keyboard gives its
  clipboard. I used Chromium's `Input.insertText`, and had no real phone.
- **Right:** "a list says what became of each". That's two added and one refused, as with Ctrl+V.
- **Seen:** the whole list is "Nobody added: this text has no code. Ask for all that “Copy my results”
  now gives." Under it is "2 students in the class". One good hand-in alone gets the same message,
  and also goes in. With its line breaks taken out, it gets "Added Ana, with 1 chart."
- **On any computer,** paste the three with Ctrl+V, and press Enter as if to send them. The right list
  is replaced by that same message.

**2. Results with no code vanish without a refusal, if the next student sent only their code.**

- **Input:** one paste has Ana's results, stopping before "This code is for your teacher". Then comes
  "From Ben:", and Ben's code alone, from `[trend-code]` to `[end-of-code]`. A student may well send
  just that, since the text says "This code is for your teacher. Hand it in whole."
- **Right:** two lines, a refusal and then "Added Ben". README.md says that results with no code are
  refused, and that the list says what became of each. It does if the next hand-in is whole.
- **Seen:** only "Added Ben, with 1 chart." Ana isn't in the class, and nothing says so.

**3. A Saltmere chart's very rows get into a lesson twice, and one shows the other's answer.**

- **Input:** tick *Begin with the six Saltmere charts*. Paste chart 1's 25 rows, choose 2022 as the
  last year that students see, and add the chart.
- **Right:** no link. README.md says that "the very same rows are refused", and that there's no link
  while a chart repeats one of Saltmere's. The link is withheld if the chart stops in 2012, and a
  repeat of the teacher's own chart is refused though it stops elsewhere.
- **Seen:** "7 charts", and a link. Before anything is drawn, chart 7 shows ten of chart 1's twelve
  hidden years, with its low point.

### For the owner to decide

I saw each of these. They follow README.md's rules or aren't covered by them, and could hurt someone.

1. **Should a sketch that's never a twentieth out be able to have a timing mistake?** Paste 120, 130,
   145, 160, 175, 190, 210.4, 209.8, 195, 170, 150, 140 for 2010 to 2021, and trace it perfectly. The
   page rounds both top guesses to 210, and says "Placed the peak late". On Saltmere's chart 3, a
   tracing with 8400, 8390, 8380, 8370 from 2015 is at most 120 out, of the 250 that are overlooked.
   It "Placed the peak early". Both count toward a habit.
2. **Should a crossing in a gap be said to be "between" two years?** Paste 40, 45, 50, 60, 90, 95 for
   1800, 1850, 1900, 1950, 2000 and 2020, and draw 74, 75, 76. The lines meet in 1974. The page says
   "crossed the real one in 1950", when the sketch was at its furthest over.
3. **Should a chart stay in the form if the lesson can't be saved?** With storage full, *Add to the
   lesson* warns, lists the chart, and erases its saved draft. After a reload, both are gone.
4. **Should a saved class that can't be read say so?** With its text cut short, *Class results* shows
   "0 students in the class", and no warning.
5. **Should correcting a value warn that it cuts a chart off from its sketches?** After a shown 5 is
   changed to 5.1, a hand-in from the old link is "Added", but the chart is "Drawn by 0 students".
   A small note says that one sketch fits no chart.
6. **Should a curly apostrophe make another student?** O'Neil and O’Neil are two, with two guesses for
   one chart. Phones often type the curly one.
7. **Should a row with a blank column be refused?** With columns Year, A and B, where A stops and B
   begins, the paste joins them into one series without a word.

These limits, which the owner has already accepted, are as README.md says. A German 1.050 is read as
1.05. Namesakes who drew different charts become one student. The axis tells of a hidden negative
value. A wobbly sketch that traces a modest peak exactly is told that it missed it.

## 2027-01-08, a second review, at 27f39be

I looked where the first review didn't, in the built page in Chromium. I drew as a hand does, starting
off a year, wobbling and overshooting, by mouse and simulated touch, and I drew by keys. I tried foreign
number formats, reordering and removing a chart in mid-edit, mangled links, plain HTTP, and a name typed
through an input method. I collected odd names, and sorted, removed from and copied the table. Twelve
readers shared a lesson of six 250-year charts, with no lag. I found no way to see an answer early or to
change a revealed guess. The code is as the first review left it, so I didn't try its bugs again.

### Bugs

**1. A stroke that starts just right of a year gives that year a guess that wasn't drawn there.**

- **Input:** press *Fill in an example*, add the chart, and try it as a student. At 1280 pixels, press
  the mouse at 36, one pixel right of 2005's dashed line. Drag in straight lines through 17 in 2010,
  4 in 2015 and 1 in 2020, which traces the real line, and reveal.
- **Right:** about 36 in 2005, and no mistake. README.md says "What's judged is what the student drew".
  Starting one pixel *left* of the line gives 34.9, "About the right slope" and "Caught the peak".
- **Seen:** 2005's guess slides down to 26.7, the stroke's height halfway to 2010. The findings are
  "Imagined a fall" and "Placed the peak early", and both count toward habits. The slide can be seen
  before the reveal.
- **It's the same by touch,** 2 pixels off. On Saltmere's chart 6, a tracing that starts 2 pixels right
  of 109 in 1960 gets 101. A stroke from the last known point is spared.

**2. A level line can still "catch" a turn, if the last known value is between the drawing's steps.**

- **Input:** paste 30, 35, 40, 45, 50, 55, 60.4, 68, 55, 50, 46, 42, 38, 34, 30, 27, 25 for 2000 to
  2016, shown through 2006. As a student, press → ten times and ↓ ten times, and reveal. That's level
  through 2015, and then down to 20.
- **Right:** "Placed the peak late", by 8 years, since a flat top is timed by its last year. The same
  keys get just that with 60 in place of 60.4. The ticket "Mend what the review left open" asked for it.
- **Seen:** "Caught the peak. The real peak came in 2007, and yours in 2006, 1 year earlier." The page
  itself put the level line at 60, and the student can't draw 60.4. It happens with 60.04 too.

**3. A value with a space for thousands and a decimal comma can be read a thousand times too large.**

- **Input:** paste `1 250,125`, `1 300`, `980` and `1 410` for 2000 to 2003, with a tab after each year.
  The space may be a plain one, or a French spreadsheet's narrow one.
- **Right:** 1,250.125 in 2000. Its thousands are already grouped by a space, so it "can only have a
  decimal comma", as README.md puts it. `1 250,5` is read that way.
- **Seen:** no complaint, and "the highest 1,250,125 in 2000". If every value has three decimals, the
  whole series is a thousand times too large, and its shape looks right. The preview does state it.

### For the owner to decide

I saw each of these. They follow README.md's rules or aren't covered by them, and could hurt someone.

1. **Should one pixel decide the timing of a nearly level line?** Drag Saltmere's chart 1 level at 25.5
   through 2023, and up to 34. A dip of one pixel in 2013 "Placed the low point early". In 2015 it
   "Caught the low point", and in 2022 it placed it late. Few hands draw an exactly flat bottom.
2. **Should the last year keep following a pointer that has left the chart?** Trace Saltmere's chart 5,
   and carry on in the same direction for 40 pixels past its right edge. The stroke crossed 2024 at 55,
   but the guess is 69, and it "Exaggerated the rise". The page says to drag "all the way to 2024".
3. **Should handing over be offered wherever the last reader's name is?** Ana signs Saltmere, and leaves.
   Ben opens the teacher's link in that browser. It has her name, and no *Hand over* until he reveals a
   chart. His results are copied as "Name: Ana" unless he notices, and handing over then takes his
   sketch away from him.
4. **Should large early values make the hidden years too small to get wrong?** Paste 319000, 555000,
   442000, 262000, 47000, 24000, 13500, 2800, 27800, 309, 86, 66, 63, 188, 13 for every fifth year from
   1950, shown through 1975. Draw a rise to 45,000. All three findings are right, and one reads "it fell
   by 23,987 cases, and your line rose by 21,000 cases: a good match."
5. **Should two-digit years be refused?** 98, 99, 00, 01 and 02 are taken as the years 0, 1, 2, 98 and
   99, so the series is put out of order with no complaint.
6. **Should *Edit* in one tab show that chart in another?** If tab A has chart C unfolded, pressing
   *Edit* on chart B in a second tab puts B's rows on A's screen too. A might be on the projector.
   README.md says that *Edit* unfolds a chart "in that tab alone".
7. **Should README.md say that the site needs a web host?** It says "no server" and "works in any
   folder". Opened from disk, the page says only "This page doesn't run from a file. Put it on a web
   server."
