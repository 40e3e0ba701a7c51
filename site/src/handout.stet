// A teacher's lesson, packed into a link. It goes after the #, so no server ever sees it.
import codec
import json { Json }
import ./rules/lesson { Lesson, Passage }
import ./rules/plan { Plan }
import ./rules/problem { Problem }
import ./saltmere

pub const default_title = "What happened next?"

pub const default_introduction =
  "Each chart stops partway. Draw what you believe came next, and then face the evidence."

data Handout { title: Text, introduction: Text, has_saltmere: Bool, passages: List<Passage> }
Handout is Json

// Base64 also keeps the answers from being read off the address bar.
pub fn pack(plan: Plan) -> Text fails Problem {
  handout = Handout {
    title: if plan.title.is_blank() { default_title } else { plan.title.trim() },
    introduction: if plan.introduction.is_blank() {
      default_introduction
    } else {
      plan.introduction.trim()
    },
    has_saltmere: plan.has_saltmere,
    passages: passages_of(plan),
  }

  codec.base64_url(json.encode(handout))
}

// A chart that was accepted may have been saved by an earlier version of the page, or may repeat
// one of Saltmere's, which a lesson would leave out.
fn passages_of(plan: Plan) -> List<Passage> fails Problem {
  var passages = opening(plan.has_saltmere)
  first_of_hers = passages.size
  for chart in plan.charts {
    passage = chart.passage() catch problem {
      fail blocked_by(chart.title, problem.unquoted else problem.message)
    }

    if passages.first_where(it => it.series == passage.series) is some(twin) {
      fail blocked_by(chart.title, "“{twin.title}” already has these rows.")
    }

    passages.push(passage)
  }

  passages[first_of_hers..]
}

fn blocked_by(title: Str, why: Str) -> Problem {
  Problem { message: "There’s no link until you edit “{title}”. {why}" }
}

fn opening(has_saltmere: Bool) -> List<Passage> {
  if has_saltmere { saltmere.article.passages } else { [] }
}

// Returns none if the link was cut short or tampered with.
pub fn unpack(code: Str) -> Lesson? {
  bytes = try codec.from_base64(code)
  handout = try json.try_decode<Handout>(try bytes.utf8())
  passages = opening(handout.has_saltmere) + handout.passages
  if passages.is_empty() { return none }
  Lesson(handout.title, handout.introduction, passages)
}

// What a plan has for students. It's `empty` if it has no charts.
pub type Offer = ready(code: Text, lesson: Lesson) | empty | refused(Text)

// The lesson is read back from its link, so that the teacher sees just what her students get.
pub fn offer(plan: Plan) -> Offer {
  code = pack(plan) catch problem { return :refused(problem.message) }
  lesson = unpack(code) else return :empty
  :ready(code, lesson)
}
