# Draw the Trend First

An article about the invented city of Saltmere, whose six charts stop halfway. You draw the rest, the
real line unrolls, and the page says how your sketch differs in level, slope and timing. A closing
section names the mistakes that you made more than once.

It's a page with no server, written in Stet. Stet's pages are experimental, and this one has been
tried only in Chromium.

    stet run --watch    # serves it, with Node 22.15 or later
    stet test           # some of the tests need Chromium
    stet release        # writes a site that works in any folder, to site/dist

## Using it

- **Students** drag across the shaded years, or use the arrow keys, and press *Lock in and reveal*.
  Choosing a finding marks it on the chart. *Copy my results* gives a text to hand in. The last known
  value is written under its year, where it can't hide a line or a ring.
- **Teachers** open *For teachers*, paste two columns of years and values, and copy a link that
  carries the whole lesson. A series has 4 to 250 years, which may have gaps. Values go up to a
  trillion either way, and are rounded to three decimals.
- **On a shared computer,** *Hand over to the next reader* gives blank charts under a new reader's
  number. Earlier lines are kept, and show in gray once the new reader has revealed that chart.

## The rules that it keeps

| Rule | Proved | Only tested |
|-|-|-|
| The answer stays hidden until every missing year has a guess. | A sketch gives out the real values just when it's revealed, and a reveal works just when it's complete. | That nothing else on the page shows the answer, the explanation included. |
| A revealed guess can't be changed. | Nothing that's done to the notebook of sketches changes or removes a revealed one. | That the notebook outlasts a reload, a second tab and a reworded lesson. |
| Feedback names only years in the data. | Every year in a finding is one of the series' years. | Putting the findings into sentences. |
| A habit is reported only if it's in two of the reader's sketches. | A habit is listed just when it appears in two or more reviews. Each review is of the present reader's revealed sketch of a different series. | Which findings count as which habit, and showing the list. |
| No finding blames a student for a turn that was already plain in the years shown. | No timing finding is about a turn, of either line, that a later shown value is more than the overlooked twentieth away from. | That a turn which took the hidden years to show still counts. |
| On a jagged series, a turn that both lines make is never counted against the student. | Nothing. | All of it. Random sketches are checked against every way to pair their turns. |

Whether a verdict is the right one is only tested, and so are drawing, pasting and links. The rules
are in site/src/rules, which has no vars or views.

These rules keep an honest reader honest. With no server, the answers are in the page's code or in
the link, where they're encoded but not encrypted. Someone can also clear the browser's storage, or
pose as the next reader. *For teachers* has no password, and shows the rows that were pasted in that
browser.

## How a sketch is judged

A difference of up to a twentieth of the chart's height is overlooked. The axis leaves about as much
room above the last known value as below it, so as not to hint at the direction. It stops at zero
unless the data go lower, so a very large rise does show in the axis.

- **Level** compares the averages of the hidden years, and says so if errors only cancel out.
- **Slope** compares each stretch between the real line's turning points, or the whole span if there
  are more than three. A change that's within a quarter of the real one is a match.
- **Timing** pairs a real peak or low point with a drawn one if each is the other's nearest. It's on
  time if it's out by no more than a tenth of the hidden span, rounded down to whole years.

A turn swings by more than the twentieth on both sides. If the shown years alone do that, it's never
reported for either line, and isn't counted among the line's turns, for the slope or for what follows.
So a turn may be in the known years only if it took the hidden ones to show it.

### Jagged lines

A line with more than three turns is jagged. Only its large turns, which swing by more than three
twentieths of the chart's height, can be mistakes, so a small bump that wasn't drawn is none.

Where the real line is jagged, a real turn and a drawn one, large or small, are the same turn if:

- both are peaks, or both are low points;
- they're no more than a tenth of the hidden span apart; and
- their heights differ by no more than a twentieth of the chart's height.

They're called on time, after the other findings, and count toward no habit. The turns that are left
are paired as usual. The rule has limits:

- **One turn answers for only one,** and a pair that's on time without this rule stays so. Of two
  peaks drawn beside one real peak, one can still be imagined. The closest turns are paired first,
  and change partners only if that excuses one more.
- **A real line with three turns or fewer doesn't get the rule.** A scribble over a smooth line can
  miss its peak, though one of the scribble's small bumps lies on it.

A large turn may reach the very same height twice, with a small dip between. It's named by both
years, but each part can answer for a turn of its own, and a part that was plain in the shown years
isn't named.

## Stet's parts

It uses the look, icons, dialog, toasts, extra/data_table and extra/sortable. The charts are drawn
here, since there's no part for them. Three that might have fitted were left:

- **tabs,** because the three findings are meant to be read side by side.
- **tooltips,** because a chart's labels follow a position, and not an element.
- **uploads,** because a series is pasted, and no file is chosen or sent.
