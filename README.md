# Draw the Trend First

An article about the invented city of Saltmere, whose six charts stop halfway. You draw the rest, the
real line unrolls, and the page says how your sketch differs in level, slope and timing. A closing
section names the mistakes that you made more than once. A teacher can collect her class's sketches,
and project them.

It's a page with no server, written in Stet. Stet's pages are experimental, and this one has been
tried only in Chromium. The site needs a web host, and doesn't run from a file on disk.

    stet run --watch    # serves it, with Node 22.15 or later
    stet test --scripts # some of the tests need Chromium, and the script Python too
    stet prove          # proves the claims
    stet release        # writes a site that works in any folder, to site/dist

## Rules and limits

- **The axis stops at zero unless the data go below it.** So it can
  [tell](#what-the-axis-gives-away) of a negative value or a very large rise.
- **A smooth series doesn't get the rule for [jagged lines](#jagged-lines).** A sketch with four small
  wobbles can trace a modest peak exactly, and be told that it missed it.
- **Overlapping series are allowed,** since a teacher may want a sequel, and one can show another's
  answer. Only the very same rows are refused, and a Saltmere chart's only if they're also shown
  through the same year.
- **A browser that can't save still reveals and warns.** A reload then unlocks the guess. It also loses
  a chart that was added to the lesson meanwhile, and its draft.
- **A sketch that's never a twentieth out can still have a timing mistake,** since a turn goes by its
  very highest or lowest year. So in a nearly level line, one pixel can decide between early, caught
  and late.
- **Large early values can make the hidden years too small to get wrong.** A rise can then be called a
  good match for a fall, if both are within the twentieth.
- **A shown turn counts for nothing,** in the slope or the timing, and a half-shown twin goes by its
  hidden year.
- **A peak drawn between hidden twins is on time.**
- **A [crossing](#crossings) is given a year that the data have,** since feedback names no other. So
  on the census chart, lines that meet in 1966 are said to cross in 1970.

## Using it

- **Students** drag across the shaded years, or use the arrow keys, and press *Lock in and reveal*.
  Choosing a finding marks it on the chart. *Copy my results* gives a text to
  [hand in](#class-results). The last known value is written under its year, where it can't hide a
  line or a ring.
- **A drag** follows six rules.
  1. Each year gets the height at which the drag last passed it, or else began beside it.
  2. Ending on a year, or short of one that the drag hasn't met, sets that year.
  3. So does ending straight above or below where it began, if it has met no other year.
  4. A height that's reached by moving straight up or down, on a year or beside the one where the drag
     began, stays if the drag goes on.
  5. Once it's a few pixels past the right edge, the last year keeps the height at which it was passed.
  6. A drag that begins on the last known point, to within two pixels or so, is level for as long as it
     stays at the height where it began.
- **A ring's year** never covers another year or a ring. It's moved, or left out where there's no room
  beside its ring, and the sketch's years give way to the real line's. Every ring is drawn. The labels
  that follow the pointer can still pass over them.
- **Teachers** open *For teachers*, paste two columns of years and values, and copy a link that
  carries the whole lesson. A series has 4 to 250 years, which may have gaps. Values go up to a
  trillion either way, may be written as 1E+11 or 1.1E+11, and are rounded to three decimals. The
  lesson and a half-written chart are kept in the browser, and are the same in every tab.
- **Years are taken as written,** so 98, 99, 00 and 01 are put in the order 0, 1, 98, 99.
- **Blank cells are skipped,** so two columns of values become one series if no row fills both.
- **A half-written chart is folded away** whenever the desk is opened or reloaded, and when another tab
  fills a form that was empty. *Continue your chart*, or *Edit*, unfolds it. Until then the page holds
  none of its rows, explanation or preview. Other tabs stay folded, but one that's already unfolded
  shows whichever chart is then edited, even on a projector.
- **A pasted comma** groups thousands, unless one of the values, such as 2,5, can only have a decimal
  comma. Then they're all read that way. A comma at the end of a row is ignored. That rule can't
  tell a point that groups thousands from a decimal one, so if no value has a decimal comma, a German
  spreadsheet's 950 and 1.050 are read as 950 and 1.05. Likewise 1,050 is 1050 unless another value
  shows otherwise.
- **A space between thousands,** plain, no-break or narrow, makes a comma decimal. So 1 250,125 is
  1,250.125, and the other values are read that way too. Beside 1 300, so is the comma in 980,250,
  unless some value has a point or two commas. A value that groups by both a space and another mark
  is refused.
- **The preview** is where to spot that. It draws the hidden years too, dotted and labeled as hidden
  from students, and states the lowest and highest values as read, each with its earliest year.
- **There's no link** while a saved chart can't be read, or repeats a Saltmere chart that's in the
  lesson and stops in the same year. The desk names that chart.
- **On a shared computer,** *Hand over to the next reader* gives blank charts under a new reader's
  number. Earlier lines are kept, and show in gray once the new reader has revealed that chart.
  Another lesson opens with the last reader's name, and offers no handing over until one of its
  charts is revealed. That sketch then stays with the last reader.

## Class results

**Handing in.** *Copy my results* needs a name of 1 to 40 characters, not counting extra spaces. It's
kept until the reader hands over. The text ends with a code that carries the name, and that reader's
revealed sketches of the lesson, each with its series and headline.

**Collecting.** *For teachers* leads to *Class results*. Paste any number of hand-ins, amid other text,
wrapped or quoted with ">". They're taken in order, and a list says what became of each.

- **What's pasted is never shown,** since it has findings and real values in it. It's taken at once.
- **Text that arrives in one go gets one list,** whether it's pasted, dropped or inserted by a phone's
  keyboard. Line breaks or spaces alone leave the list as it is. It says "Nobody added" only if
  nothing in that text was taken.
- **A code that was changed or cut short is refused,** and so are results that have no code. The list
  can't say whose they were, so go by their place in it. But results with no code get no line at all
  if the next student sent only their code.
- **Names that differ only in case or extra spaces are one student,** spelled as at first. Accents
  count, and so does the dot on a Turkish i. O'Neil and O’Neil, with a curly apostrophe, are two.
- **Namesakes can't be told apart.** If two students called Sam drew one chart differently, the second
  is refused. If they didn't, they become one student, whose habits mix their sketches. So have them
  add an initial. Likewise, someone who hands in under two names counts twice.
- **A later hand-in adds new charts.** If it has a different guess for any chart that's held, in view or
  not, it's refused whole. Removing the student is the only way to replace a guess.
- **The class has up to 200 students,** and is kept in the browser, apart from its readers' sketches.
- **A sketch belongs to the chart with its exact series.** Those that fit no chart of the lesson in view
  are kept and counted, and count toward nothing else. So correcting a value cuts a chart off from its
  sketches, with no warning, and a hand-in from the old link is still "Added".

**Discussing.** A chart is uncovered in two steps, in that tab alone. It's covered again by a reload, by
leaving the screen, by viewing the other lesson, or by losing its last sketch.

1. Every student's line, and the middle line. That's each year's median guess, or with an even number,
   halfway between the middle two, rounded down to a thousandth.
2. The real line, the explanation, the middle line's findings, and how many of the students who drew
   the chart made each kind of mistake. The middle line counts toward nothing.

**Students.** The habits and the table wait behind a button, and are put away again at the same times,
or when the class is empty. A habit is counted out of the whole class, including a student who has no
chart in view. In both lists of counts, the commonest is first, ties go as in the closing section, and
zeros are left out. The table gives each student's number of habits, and names them in the column that
gets the spare width. A long name wraps. *Copy the table* is in order of name, and has every chart's
headlines, even if the chart is covered.

**At full size,** 200 students with six charts of 25 years take 0.2 MB, and each step takes under half a
second. With 250 years each, they take 2 MB of the 5 that a browser allows, and opening or changing the
table takes 3 seconds, or 20 if every line is a scribble. A browser that can't save the class says so.

## The rules that it keeps

**The proofs are about what's worked out, and not how it's shown.** In every row, putting a result into
sentences and drawing it are only tested. The terms are explained under
[How a sketch is judged](#how-a-sketch-is-judged).

| Rule | Proved | Only tested |
|-|-|-|
| The answer stays hidden until every missing year has a guess. | A sketch gives out the real values just when it's revealed, and it can be revealed just when it's complete. Until then, only the axis depends on them, and it tells [two things](#what-the-axis-gives-away). Earlier readers' lines wait for the reveal too. | That nothing else on the page shows the answer or the explanation. Whole pages are compared for two answers that have the same axis. |
| Opening *For teachers* never by itself shows a hidden value or an explanation. | | All of it. Two tabs are used at random, and each has to show the form just if it asked for it. |
| A revealed guess can't be changed. | Drawing, erasing, revealing, typing a name and handing over never change or remove a revealed sketch. No control saves anything except through six one-line functions, which app.stet lists. | That those six don't write over the saved sketches. That a guess outlasts a reload, a second tab and a reworded lesson. |
| What's judged is what the student drew. | Until the reveal, drawing, erasing and revealing each take effect, on that chart alone. Both lines begin with the known part, and go on with the guesses or the real values. | Turning a drag or a key into guesses. Random strokes are checked against where they passed, began and ended, and level lines are tried from any last known value. |
| The next reader starts blank. | Handing over waits for a yes, clears the name, and leaves every chart blank and hidden. The gray lines are just the earlier readers' revealed sketches of that series. | |
| Feedback names only years in the data. | The years of the widest gap, a crossing, each stretch and each turn are all in the series. | The year that a flat top or bottom is said to be timed by, when it's on time. |
| What's said of level and slope is true. | Each verdict follows from the two lines' values, and the widest gap is the widest. The two averages are right, to within a two-hundredth of the chart's height or else to three decimals. The stretches leave out no year. They meet at the real turns that count, unless there are more than three. | Which stretch gets the headline. |
| A student is told of a crossing only if their line was clearly on both sides, in that order. | A crossing is found just when the line was clearly on both sides. Its direction is the first change's, and its count is the number of changes. Its year is the hidden year that's nearest to that change's first meeting, or the earlier on a tie. | |
| What's said of timing is true. | The turns that are found are just those that the hidden years show, and each that counts gets a finding. A late turn is later, and an early one earlier, by more than a tenth of the hidden span. A flat top or bottom in the sketch is on time only if its last year is, with the exceptions for [jagged lines](#jagged-lines). Unless the real line is jagged, two turns that count are paired just when each is the other's nearest. | On a jagged series, whether a mistake is called late or early, or else missed or imagined. |
| A sketch that traces the real line exactly has no mistake. | If every guess equals the real value, the level is close, each stretch matches, and each turn is on time. Guesses are [rounded](#how-a-sketch-is-judged), so not every series can be traced that exactly. | |
| No finding blames a student for a turn that was already plain in the years shown. | No timing finding is about a turn, of either line, if the shown years had already moved more than the twentieth away from it. Nor is any turn timed by one. | |
| On a jagged series, a turn that both lines make is never counted against the student. | It's a mistake only if its counterpart is already on time with another turn. One turn answers for only one, a pair that's on time without this rule stays so, and a jagged line's small turn is never a mistake. | That no other pairing would excuse one more. Random sketches are checked against every way to pair their turns. |
| A habit is reported only if it's in two of the reader's sketches. | A habit is listed just when it's in two or more of the present reader's revealed sketches, each of a different series. | Which findings count as which habit. |
| The class's results judge each student just as their own page did. | A hand-in has just the present reader's revealed sketches of the lesson. Once it's taken, the class judges those very sketches, and finds their habits as the closing section does. | That the code carries a hand-in unchanged through wrapping and quoting, and that a damaged one is refused. That the findings are word for word the same. |
| Each student counts once. | No two students have names that match, and there are at most 200. Each has one row in the table, and one line on each chart that they drew. Each count is the number of sketches, or of students, with that mistake or habit. The commonest come first, and there are no zeros. | That matching ignores just case and extra spaces. That the right sketches are handed over to be counted. "Drawn by", the number of sketches that fit no chart, the order of names, and the copied table. |
| A guess that's held is never replaced by a later hand-in. | Taking a hand-in changes or drops no guess, and removing a student drops only theirs. A hand-in whose code reads is refused just if it has a different guess or there's no room, and then none of it goes in. *Remove* and *Empty the class* wait for a yes. | Finding each hand-in in a paste, trying it, and telling the teacher what became of it. That nothing else writes over the saved class, and that it outlasts a reload and a second tab. |
| The list never says that nobody was added by a paste that added someone. | | All of it. Random pastes are checked against the size of the class. Inserted, composed and dropped text has to get the list that a paste does. |
| The middle line is each year's median. | It's the median of the lines that it's given, rounded down, and lies between two of their guesses. | Giving it the class's lines. |
| Opening or pasting into *Class results* never by itself shows a hidden value, a finding or an explanation. | | All of it. Whole screens are compared for two answers that have the same axis. Two tabs are used at random, and each has to show just what it asked for. |
| Collecting never changes or reveals the charts of whoever reads in this browser. | Only the article can draw, reveal or hand over. Only *Class results* can get an answer from the saved class. | That saving the class doesn't write over the readers' sketches. |
| A ring's year covers no other year, and no ring. | The places that are chosen for the years overlap no ring and none of each other. | Measuring the chart. That a year is left out only where there's no room, and that the real line's years choose first. |
| The preview states the lowest and highest values. | They're the lowest and highest of the rows as read, and the earliest on a tie. | Reading the rows. |

The rules are in site/src/rules, which has no vars or views. Start with the claims on `Review`, and
with timing_spec.stet and crossing_spec.stet. The proofs also stop in these places:

- **They're about calls that return.** That judging a sketch never panics is only tested.
- **Pasting and links are only tested.**
- **`only_the_axis_tells` lists today's ways to read a sketch,** so a new one has to be added there.
  It leaves out comparing or saving a whole series, as the saved sketches and a link do.
- **A sketch is filed under its exact series.** If a teacher changes a value or the last year shown,
  that chart starts blank in her new link.
- **What's saved, a link or a code is checked as it's read,** and refused if it's damaged. The charts
  or the class then start empty, with no warning.

These rules keep an honest reader honest. With no server, the answers are in the page's code or in
the link, where they're encoded but not encrypted. Someone can also clear the browser's storage, or
pose as the next reader. *For teachers* has no password, so anyone can unfold the rows that were pasted
in that browser, or uncover its class's charts. A code's checksum catches damage, and not forgery.

### What the axis gives away

The axis has to fit the answer, so it's worked out from the hidden values. It's proved to depend on
just two things about them:

- **How far the line gets from the last known value.** A tall axis over a calm known part tells of a
  large change. The room below and above is about equal, so as not to tell which way, unless the axis
  stops at zero. So a very large rise does show.
- **Whether any value is negative.** The axis goes below zero just when the data do. Under a known
  part that doesn't, that tells of a hidden negative value.

A teacher sees the axis in her preview. If it tells too much, she can show more of the years.

## How a sketch is judged

A difference in height of up to a twentieth of the chart's is overlooked. That's "the twentieth".

A guess is rounded as it's drawn, to steps of at most a hundredth of the chart's height, or else to
three decimals. So a careful tracing of a peak of 210.4 and 209.8 can become a flat top, and be late.

The last known value is a step of its own, so a line that's drawn level from it is exactly level. The
keys carry it along, and come back to it. The steps beside it can still be drawn.

- **Level** compares the averages of the hidden years, and says so if errors only cancel out.
- **Slope** compares each stretch between the real line's turns that count, or the whole span if there
  are more than three. Only a stretch's two ends are compared, and a flat top or bottom goes with
  the stretch after it. A change that's within a quarter of the real one is a match, and so are two
  changes that are each within the twentieth.
- **Timing** pairs a real peak or low point with a drawn one if each is the other's nearest. It's on
  time if it's out by no more than a tenth of the hidden span, rounded down to whole years.

A flat top or bottom in the sketch is paired by its nearest year, but timed by its last, when the line
leaves it. That year is measured against the real turn, which may itself be flat. A top still counts
as flat if it dips by no more than the twentieth, and comes back to the very same height. With a
deeper dip it's two turns, or else a [twin](#jagged-lines), which goes by its nearest year.

Its ring is on the year that it was timed by. Every other ring is on its turn's first year: the real
line's, a twin's, and an imagined turn's, which isn't timed.

A turn swings by more than the twentieth on both sides. If the shown years alone do that, it's never
reported for either line, and isn't counted among the line's turns, for the slope or for what follows.
So a turn may be in the known years only if it took the hidden ones to show it. All other turns count,
apart from a [jagged line's](#jagged-lines) small ones.

### Crossings

A sketch changes sides when it's clearly over the real line in one hidden year and clearly under it in
a later one, or the other way round. Clearly means by more than the twentieth. Whatever its headline,
its level finding then ends like this: "Your line crossed the real one in 2018, from over to under."

- **The year is where the lines meet,** drawn in straight pieces from value to value. It's their first
  meeting after the last year that was clearly on the old side.
- **It's rounded to the nearest year in the data,** and to the earlier one if it's exactly halfway.
  That's the nearest whole year, unless the series skips that one.
- **Only the first change is given.** If there are more, "It changed sides 3 times in all." follows.
- **A crossing is no mistake.** It counts toward no headline, habit or count, and isn't drawn.

### Jagged lines

A line with more than three turns is jagged. Only its large turns, which swing by more than three
twentieths of the chart's height, can be mistakes, so a small bump that wasn't drawn is none.

Where the real line is jagged, a real turn and a drawn one, large or small, are the same turn if:

- both are peaks, or both are low points;
- their nearest years are no more than a tenth of the hidden span apart, even if one is flat; and
- their heights differ by no more than a twentieth of the chart's height.

They're called on time, after the other findings, and count toward no habit. The turns that are left
are paired as usual. The rule has limits:

- **One turn answers for only one,** and a pair that's on time without this rule stays so. Of two
  peaks drawn beside one real peak, one can still be imagined. The closest turns are paired first,
  and change partners only if that excuses one more.
- **A real line with three turns or fewer doesn't get the rule.** A scribble over a smooth line can
  miss its peak, though one of the scribble's small bumps lies on it.

A large turn may reach the very same height twice, with a small dip between. It's named by both
years, but each part can answer for a turn of its own. A part that was plain in the shown years
doesn't count at all. If both parts count, a turn that's drawn between them is on time. It stays so
when one part answers for another turn, even if the other is more than a tenth of the span away.

## Stet's parts

It uses the look, icons, dialog, toasts, extra/data_table, extra/sortable and extra/text_order. The
charts are drawn here, since there's no part for them. Three that might have fitted were left:

- **tabs,** because the three findings are meant to be read side by side. The lesson in view is chosen
  by a link, so that a reload keeps it.
- **tooltips,** because a chart's labels follow a position, and not an element.
- **uploads,** because a series or a hand-in is pasted, and no file is chosen or sent.
