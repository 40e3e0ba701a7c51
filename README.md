# Draw the Trend First

This page has students commit to a belief before they see the evidence. Each chart stops partway, and
the student sketches the rest. The real line then unrolls, and three *findings* say how the sketch
differs in level, slope and timing. A mistake that's made on two charts is named as a *habit*.

It comes with six charts about the invented city of Saltmere. A teacher can also make a lesson from her
own figures, collect her class's sketches, and project them.

## Running it

It's written in Stet, whose pages are experimental, and has been tried only in Chromium. It has no
server of its own, but it needs a web host, and doesn't run from a file on disk.

    stet run --watch    # serves it at http://127.0.0.1:8080, with Node 22.15 or later
    stet test --scripts # runs the tests, which need Chromium and Python
    stet prove          # proves the claims
    stet release        # writes a site that works in any folder, to site/dist

## Giving a lesson

1. **Make a chart.** Open *For teachers*, paste two columns of years and values, and give the chart a
   headline. To follow this example, press *Fill in an example* instead. It counts video shops:

       Year, Shops
       1985, 4
       1990, 15
       1995, 26
       2000, 33
       2005, 36
       2010, 17
       2015, 4
       2020, 1

   Students will see it up to 2000. Check the preview, and press *Add to the lesson*.
2. **Share it.** *Copy the link for students* gives a link that carries the whole lesson. For now,
   press *Try it as a student*.
3. **Sketch it.** Students drag across the shaded years, or use the arrow keys. Tab to the chart, press
   → four times to draw a level line, and press *Lock in and reveal*. The findings are "Too high",
   "Played down the fall" and "Missed the peak". The first one reads:

   > Your line averaged 33 shops, and the real one 14.5 shops. You were furthest out in 2020: 32 shops
   > over.
4. **Hand it in.** Type Ana under *Your name*, and press *Copy my results*. The copied text is a
   *hand-in*, which a student sends by email or any other way. On a shared computer, they then press
   *Hand over to the next reader*.
5. **Collect it.** Open *For teachers*, *Class results* and *My lesson*, and paste into *Paste hand-ins
   here*. The page says "Added Ana, with 1 chart."
6. **Discuss it.** Press *Class’s lines* to show what everyone drew, and then *Real line* to show the
   answer and count their mistakes. *Show the habits and students* lists the class.

## What's proved, and what's only tested

The rules in bold must always hold. A proof covers every input, but only for what's worked out, and only
for calls that return. Drawing a result, putting it into words, and judging without a crash are only
tested. So are pasted rows and links.

### Keeping the answer hidden

- **The answer stays hidden until every missing year has a guess.** It's proved that a sketch can be
  revealed just when it's complete, and gives out the real values and earlier readers' lines only then.
  Until then only the axis depends on them, and it tells just [two things](#what-gives-an-answer-away).
  That nothing else on the page shows the answer or its explanation is only tested.
- **Opening *For teachers* or *Class results*, or pasting hand-ins, never by itself shows a hidden value,
  a finding or an explanation.** This is only tested.
- **A revealed guess can't be changed.** It's proved that drawing, erasing, revealing, typing a name and
  handing over to the next reader never change or remove one, and that only six small functions save
  anything. That those don't write over it is only tested, as is its outlasting a reload, a second tab
  and a reworded lesson.
- **The next reader starts blank.** It's proved that handing over waits for a yes, clears the name, and
  leaves every chart blank and hidden. The earlier lines that show are just those revealed for that chart.
- **Collecting never changes or reveals the charts of whoever reads in this browser.** It's proved that
  only the article can draw, reveal or hand over, and only *Class results* can get an answer from the
  class. That saving the class doesn't write over their sketches is only tested.

### Judging fairly

- **What's judged is what the student drew.** It's proved that drawing, erasing and revealing each take
  effect, on that chart alone, and that those guesses are compared with the real values. Turning a drag
  or a key into guesses is only tested.
- **Feedback names only years in the data.** This is proved, except that the year by which a flat top or
  bottom is called on time is only tested.
- **What's said of level and slope is true.** It's proved that the verdicts, the averages and the widest
  gap follow from the two lines. The slope is judged in parts, which are proved to meet where they should
  and leave out no year. Which part gets the headline is only tested.
- **A student is told that their line crossed the real one only if it was clearly on both sides, in that
  order.** This is proved, and so are the year, the direction and the count, and that none is missed.
- **What's said of timing is true.** Timing is about peaks and low points, or *turns*. It's proved that
  just the right ones are found, that each one that counts gets a finding, that a late one is clearly
  later and an early one earlier, and that a flat top is [timed as it should be](#timing). So is pairing
  each with its nearest, unless the real line turns more than three times. Then it's only tested whether
  a mistake is called late or early, or else missed or imagined.
- **If the real line turns that often, a turn that both lines make is never counted against the
  student,** unless its counterpart is already on time with another. That's proved, and so is that one
  turn answers for only one, that a pair that's on time anyway stays so, and that such a line's small
  turns are never mistakes. That no other pairing would excuse one more is only tested.
- **No finding blames a student for a turn that was already plain in the years shown.** This is proved.
- **A sketch that traces the real line exactly has no mistake.** This is proved, though guesses are
  rounded, so not every line can be traced that exactly.
- **A habit is reported only if it's in two of the reader's sketches.** It's proved to be listed just when
  it's in two or more that this reader revealed, each of different data. Which findings count as which
  habit is only tested.
- **A year that's marked on a chart covers no other, and no mark.** The places that are chosen for them
  are proved not to overlap. Measuring the chart, and which years are left out, are only tested.
- **The preview states the lowest and highest values.** They're proved to be those of the rows as read,
  and the earliest on a tie.

### Keeping a class

- **The class's results judge each student just as their own page did.** It's proved that a hand-in has
  just that reader's revealed sketches of the lesson, and that the class judges those very sketches and
  finds the same habits. That a hand-in survives email, that a damaged one is refused, and that the words
  are the same are only tested.
- **Each student counts once.** It's proved that no two have matching names, that there are at most 200,
  that each has one row and one line on each chart that they drew, and that the counts of mistakes and
  habits are right and in order for the sketches that they're given. Giving them the right sketches,
  which names match, the other counts, the order of names and the copied table are only tested.
- **A guess that's held is never replaced by a later hand-in.** It's proved that taking a hand-in changes
  no guess, and that one which reads is refused, whole, just if it has a different guess or there's no
  room. Removing a student drops only their guesses, and it and *Empty the class* wait for a yes. Finding
  the hand-ins in a paste, reporting on them, and keeping the saved class safe are only tested.
- **The page never says that nobody was added by a paste that added someone.** It says "Nobody added"
  only if all of the paste was refused. This is only tested.
- **The class's *middle line* is each year's median guess.** With an even number, it's halfway between the
  middle two, rounded down to a thousandth. That's proved, but giving it the class's lines is only tested.

## The rules in detail

A *series* is a chart's years and values, and where it stops. The *last known value* is the last one that
students see, and the *hidden years* come after it. In judging a sketch, a difference of up to a twentieth
of the chart's height is overlooked, and that's called *the twentieth*.

### Making a lesson

- **A series has 4 to 250 years,** which may have gaps. Values go up to a trillion either way, may be
  written as 1E+11 or 1.1E+11, and are rounded to three decimals.
- **A comma groups thousands,** unless the column shows that it's decimal, and then all its values are
  read that way. It shows that by a value such as 2,5 or 1 250,125. It also shows it by a value such as
  1 300, if none has a point or two commas. A comma at the end of a row is ignored.
- **A space can group thousands,** whether it's plain, no-break or narrow. A value that groups by both a
  space and another mark is refused.
- **The preview shows the values as read.** It draws the hidden years too, dotted and labeled as hidden.
- **A chart with the very same rows as another of hers is refused.** There's no link while a saved chart
  can't be read, or repeats a Saltmere chart that's in the lesson and stops in the same year. The page
  names that chart.
- **The lesson and a half-written chart are kept in the browser,** and are the same in every tab. The
  half-written chart is folded away whenever *For teachers* is opened or reloaded, and when another tab
  fills an empty form. *Continue your chart*, or *Edit*, unfolds it, and other tabs stay folded.

### Drawing

A guess is rounded to a *step*. Steps are at most a hundredth of the chart's height apart, or else a
thousandth of a unit. The last known value is a step of its own, so a line that's drawn level from it is
exactly level, and the steps beside it can still be drawn. The keys carry it along, and come back to it.
It's written under its year, where it hides nothing.

A drag follows six rules.

1. Each year gets the height at which the drag last passed it, or else began beside it.
2. Ending on a year, or short of one that the drag hasn't met, sets that year.
3. So does ending straight above or below where it began, if it has met no other year.
4. A height that's reached by moving straight up or down, on a year or beside the one where the drag
   began, stays if the drag goes on.
5. Once it's a few pixels past the right edge, the last year keeps the height at which it was passed.
6. A drag that begins on the last known point, to within two pixels or so, is level for as long as it
   stays at the height where it began.

Handing over starts afresh under a new reader's number. Earlier readers' lines show in gray once the new
reader has revealed that chart.

### Level

The level compares the two lines' averages over the hidden years, and says so if errors only cancel out.
The averages are given to within a two-hundredth of the chart's height, or else to three decimals.

A sketch *changes sides* if it's over the real line by more than the twentieth in one hidden year, and as
clearly under it in a later one, or the other way round. The finding then ends like this: "Your line
crossed the real one in 2018, from over to under."

- **The year is the data's nearest to where the lines meet,** or the earlier on a tie. That's their first
  meeting, as straight pieces, after the last year that was clearly on the old side.
- **Only the first change is given.** If there are more, "It changed sides 3 times in all." follows.
- **A crossing is no mistake.** It counts toward no headline, habit or count, and isn't drawn.

### Timing

A line has to move by more than the twentieth on both sides of a peak or low point for it to be a turn. If
the shown years alone do that, it counts for nothing, on either line. A line with more than three turns is
*jagged*. Only its *large* turns count, which swing by more than three twentieths. On any other line,
all turns count.

A real turn and a drawn one that count are paired if they're of one kind, and each is the other's nearest.
They're *on time* if they're out by no more than the *leeway*, which is a tenth of the hidden span,
rounded down to whole years. Otherwise the sketch is early or late. A real turn with no partner is
*missed*, and a drawn one is *imagined*.

- **A *flat* top or bottom in the sketch is paired by its nearest year, but timed by its last,** against
  the real turn, which may be flat too. It's still flat if it dips by no more than the twentieth, and
  comes back to the very same height.
- **With a deeper dip it's two turns, unless they make one large turn,** which is called a *twin* on either
  line. It's named by both years, and goes by the nearer. Each part can answer for a turn of its own, and a
  part that was plain in the shown years doesn't count. If both count, a turn that's drawn between them is
  on time, even if one part answers for another turn and the other is beyond the leeway.
- **Where the real line is jagged, two turns of one kind and any size are *the same turn*** if their
  nearest years are within the leeway, even if one is flat, and their heights are within the twentieth.
  They're called on time, after the other findings, and the turns that are left are paired as usual.
  The closest are paired first, and change partners only if that excuses one more. Of two peaks that are
  drawn beside one real peak, one can still be imagined.

Choosing a finding marks it on the chart, and the timing puts a ring on every turn that it names. A flat
top or bottom in the sketch has its ring on the year that it was timed by, and any other ring is on its
turn's first year. A ring's year is moved, or left out where there's no room, and the sketch's years give
way to the real line's. The labels that follow the pointer can still pass over them.

### Slope

The slope compares each stretch between the real line's turns that count, or the whole span if there are
more than three. Only a stretch's two ends are compared, and a flat top or bottom goes with the stretch
after it. A change matches if it's out by no more than the twentieth, or a quarter of the real change. So do
two changes that are each within the twentieth.

### Class results

- **A hand-in needs a name of 1 to 40 characters,** not counting extra spaces. It ends with a *code*, which
  carries the name and the sketches, each with its series and headline.
- **Any number of hand-ins can be pasted at once,** amid other text, wrapped or quoted with ">". They're
  taken in order, their text is never shown, and one list says what became of each. Text that's dropped,
  or inserted by a phone's keyboard, gets the same list. Blank text leaves the list as it is.
- **A code that was changed or cut short is refused,** and so are results with no code. The list can't say
  whose they were, so go by their place in it.
- **Names that differ only in case or extra spaces are one student,** spelled as at first. Accents count,
  and so does the dot on a Turkish i.
- **A later hand-in adds new charts.** Its guesses are checked against all that are held, in view or not,
  so removing the student is the only way to replace one.
- **A sketch belongs to the chart with its exact series.** Those that fit no chart of the lesson in view are
  kept and counted, and count toward nothing else. The class is kept in the browser, apart from its
  readers' sketches.
- **A chart is uncovered in two steps, in that tab alone.** The first shows every student's line, and the
  middle line. The second shows the real line, the explanation, the middle line's findings, and how many of
  the students who drew the chart made each kind of mistake. The middle line counts toward nothing.
- **The habits and the table wait behind a button.** A habit is counted out of the whole class, including a
  student who has no chart in view. The table counts and names each student's habits. *Copy the table* is
  in order of name, and has every chart's headlines, even if the chart is covered.
- **Counts are listed commonest first,** with ties as in a reader's own list of habits, and no zeros.
- **Everything is covered again** by a reload, by leaving the screen, or by viewing the other lesson. So is
  a chart that loses its last sketch, and the table once the class is empty.

## Limits

### What gives an answer away

- **The axis has to fit the answer, so it tells two things.** A tall axis tells how far the line gets from
  the last known value. The room above and below is about equal, so as not to tell which way, but the axis
  stops at zero unless the data go below it. So a very large rise shows, and so does a hidden negative
  value. If the preview's axis tells too much, show more of the years.
- **Overlapping series are allowed,** since a teacher may want a sequel, and one can show another's answer.
- **A form that's already unfolded shows whichever chart is then edited in another tab,** even on a
  projector.
- **The page only keeps an honest reader honest.** The answers are in its code or in the link, encoded but
  not encrypted. Anyone can clear the browser's storage, pose as the next reader, or forge a hand-in. *For
  teachers* has no password, so anyone at that browser can unfold its rows, or uncover its class's charts.

### Pastes that are misread

- **A column that doesn't show its decimal comma is read the English way.** So a German spreadsheet's 950
  and 1.050 are 950 and 1.05, and 1,050 is 1050. Check the preview.
- **Years are taken as written,** so 98, 99, 00 and 01 are put in the order 0, 1, 98, 99.
- **Blank cells are skipped,** so two columns of values become one series if no row fills both.

### Findings that may surprise

- **A sketch that's never a twentieth out can still have a timing mistake,** since a turn goes by its very
  highest or lowest year. In a nearly level line, one pixel can decide between early, on time and late. A
  careful tracing of a peak of 210.4 and 209.8 can be rounded to a flat top, and be late.
- **A real line that isn't jagged excuses no small turn.** A sketch with four small wobbles can trace a
  modest peak exactly, and be told that it missed it.
- **Large early values can make the hidden years too small to get wrong.** A rise can then be called a good
  match for a fall.
- **A crossing's year can be far from where the lines meet,** if the series has gaps. On Saltmere's census
  chart, lines that meet in 1966 are said to cross in 1970.

### Students who are mixed up or missed

- **Namesakes can't be told apart.** If two students called Sam drew one chart differently, the second is
  refused. If they didn't, they become one student, whose habits mix their sketches. So have them add an
  initial.
- **Someone who hands in under two names counts twice.** O'Neil and O’Neil, with a curly apostrophe, are
  two names.
- **On a shared computer, another lesson opens with the last reader's name.** It offers no handing over
  until one of its charts is revealed, and that sketch then stays with the last reader.
- **Results with no code get no line in the list** if the next student sent only their code.

### Work that can be lost

- **Changing a value, or the last year shown, makes another chart, with no warning.** It starts blank in the
  new link, and is cut off from the class's sketches, though a hand-in from the old link is still "Added".
- **A browser that can't save warns, and carries on.** A reload then unlocks a revealed guess, and loses
  the hand-ins, charts and typing that were added meanwhile.
- **Damaged storage is refused as it's read,** and the charts or the class then start empty, with no
  warning. A link that was cut short says so.
- **A full class can be large and slow.** 200 students with six charts of 25 years take 0.2 MB, and each
  step takes under half a second. With 250 years each, they take 2 MB of the 5 that a browser allows, and
  opening or changing the table takes 3 seconds, or 20 if every line is a scribble.

## Finding your way in the code

The rules are in site/src/rules, which has no vars or views. Start with the claims on `Review`, and with
timing_spec.stet and crossing_spec.stet. The views are in site/src, where app.stet claims which of them may
save, reveal or hand over. The tests share samples.tests and bumpy.tests for series, gestures.tests for
drawing, and pupils.tests for a class.

- **A spec function or a slow model is never merged with the code that it checks,** since one slip would
  then change both.
- **`only_the_axis_tells` lists today's ways to read a sketch,** so a new one has to be added there. It
  leaves out comparing or saving a whole series, as the saved sketches and a link do.

The page uses Stet's look, icons, dialog, toasts, extra/data_table, extra/sortable and extra/text_order. The
charts are drawn here, since there's no part for them. Three parts that might have fitted were left:

- **tabs** would hide two of the three findings, which are meant to be read side by side. The lesson in view
  is chosen by a link, so that a reload keeps it.
- **tooltips** follow an element, and a chart's labels follow a position.
- **uploads** are for files, and a series or a hand-in is pasted.
