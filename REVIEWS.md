# Reviews

## 2027-01-08, at 6789d51

I drove the built page in Chromium, by mouse, touch, clipboard, dropping and inserted text. I tried
the ticket's cases on chart 1, odd pastes, 250 years of values near a trillion, 250-year zigzags, and
repeated, cut and conflicting hand-ins. I also tried two tabs, Back, full and damaged storage, and a
site in a subfolder. 60,000 random sketches, full of ties and gaps, gave no panic and named no year
outside the data. I found nothing wrong with the crossings, and no way to change a revealed guess.

### Bugs

**1. The teacher is told "Nobody added" when students were added, and isn't told who was refused.**

- **Input:** take three hand-ins of chart 1, from Ana, Ben, and Ana again with another guess. Put them
  into *Paste hand-ins here* as a keyboard's inserted text, the way a phone's keyboard gives its
  clipboard. I used Chromium's `Input.insertText`, and had no real phone.
- **Right:** "a list says what became of each". That's two added and one refused, as with Ctrl+V.
- **Seen:** the whole list is "Nobody added: this text has no code. Ask for all that “Copy my results”
  now gives." Under it is "2 students in the class". One good hand-in alone gets the same message,
  and also goes in. With its line breaks taken out, it gets "Added Ana, with 1 chart."
- **On any computer,** paste the three with Ctrl+V, and press Enter as if to send them. The right list
  is replaced by that same message.

**2. Results with no code vanish without a refusal, if the next student sent only their code.**

- **Input:** one paste has Ana's results, stopping before "This code is for your teacher". Then comes
  "From Ben:", and Ben's code alone, from `[trend-code]` to `[end-of-code]`. A student may well send
  just that, since the text says "This code is for your teacher. Hand it in whole."
- **Right:** two lines, a refusal and then "Added Ben". README.md says that results with no code are
  refused, and that the list says what became of each. It does if the next hand-in is whole.
- **Seen:** only "Added Ben, with 1 chart." Ana isn't in the class, and nothing says so.

**3. A Saltmere chart's very rows get into a lesson twice, and one shows the other's answer.**

- **Input:** tick *Begin with the six Saltmere charts*. Paste chart 1's 25 rows, choose 2022 as the
  last year that students see, and add the chart.
- **Right:** no link. README.md says that "the very same rows are refused", and that there's no link
  while a chart repeats one of Saltmere's. The link is withheld if the chart stops in 2012, and a
  repeat of the teacher's own chart is refused though it stops elsewhere.
- **Seen:** "7 charts", and a link. Before anything is drawn, chart 7 shows ten of chart 1's twelve
  hidden years, with its low point.

### For the owner to decide

I saw each of these. They follow README.md's rules or aren't covered by them, and could hurt someone.

1. **Should a sketch that's never a twentieth out be able to have a timing mistake?** Paste 120, 130,
   145, 160, 175, 190, 210.4, 209.8, 195, 170, 150, 140 for 2010 to 2021, and trace it perfectly. The
   page rounds both top guesses to 210, and says "Placed the peak late". On Saltmere's chart 3, a
   tracing with 8400, 8390, 8380, 8370 from 2015 is at most 120 out, of the 250 that are overlooked.
   It "Placed the peak early". Both count toward a habit.
2. **Should a crossing in a gap be said to be "between" two years?** Paste 40, 45, 50, 60, 90, 95 for
   1800, 1850, 1900, 1950, 2000 and 2020, and draw 74, 75, 76. The lines meet in 1974. The page says
   "crossed the real one in 1950", when the sketch was at its furthest over.
3. **Should a chart stay in the form if the lesson can't be saved?** With storage full, *Add to the
   lesson* warns, lists the chart, and erases its saved draft. After a reload, both are gone.
4. **Should a saved class that can't be read say so?** With its text cut short, *Class results* shows
   "0 students in the class", and no warning.
5. **Should correcting a value warn that it cuts a chart off from its sketches?** After a shown 5 is
   changed to 5.1, a hand-in from the old link is "Added", but the chart is "Drawn by 0 students".
   A small note says that one sketch fits no chart.
6. **Should a curly apostrophe make another student?** O'Neil and O’Neil are two, with two guesses for
   one chart. Phones often type the curly one.
7. **Should a row with a blank column be refused?** With columns Year, A and B, where A stops and B
   begins, the paste joins them into one series without a word.

These limits, which the owner has already accepted, are as README.md says. A German 1.050 is read as
1.05. Namesakes who drew different charts become one student. The axis tells of a hidden negative
value. A wobbly sketch that traces a modest peak exactly is told that it missed it.
