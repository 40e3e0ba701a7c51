// The three notes under a revealed chart.
import icons { Icon }
import ./marks
import ./rules/review { Review }
import ./rules/wording { Aspect, Note, Voice }

// A scribble can have a dozen turns, so sentences past this many are folded away.
const sentences_shown = 4

// `marked` is the one that's shown on the chart.
pub view Findings(
  review: Review,
  unit: Str,
  marked: Aspect?,
  voice: Voice = wording.to_reader,
  on.mark: Aspect,
) {
  <div class="findings">
    for aspect in Aspect.all {
      <Finding
        aspect={aspect}
        note={wording.describe(review, aspect, unit, voice: voice)}
        is_marked={marked == aspect}
        on.mark={on.mark(aspect)}
      />
    }
  </div>
}

view Finding(aspect: Aspect, note: Note, is_marked: Bool, on.mark) {
  live fold = min(note.sentences.size, sentences_shown)

  <div class="finding {aspect.name}" class.right={note.is_right}>
    <span class="kicker">{aspect.label}</span>
    <h3>
      <Icon name={if note.is_right { icons.check } else { icons.equal_not }}/>
      {note.headline}
    </h3>
    for sentence in note.sentences[..@fold] { <p>{sentence}</p> }
    if note.sentences.size > @fold {
      <details>
        <summary>"{note.sentences.size - @fold} more"</summary>
        for sentence in note.sentences[@fold..] { <p>{sentence}</p> }
      </details>
    }
    <button class="link" aria-pressed={is_marked} on.click={on.mark()}>
      if is_marked { {marks.caption(aspect)} } else { "Show the {aspect.name} on the chart" }
    </button>
  </div>
}
