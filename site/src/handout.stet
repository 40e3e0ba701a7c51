// A teacher's lesson, packed into a link. It goes after the #, so no server ever sees it.
import codec
import json { Json }
import ./rules/lesson { Lesson, Passage }
import ./rules/paste { Problem }
import ./rules/plan { Plan }
import ./saltmere

pub const default_title = "What happened next?"

pub const default_introduction =
  "Each chart stops partway. Draw what you believe came next, and then face the evidence."

data Handout { title: Text, introduction: Text, has_saltmere: Bool, passages: List<Passage> }
Handout is Json

// Base64 also keeps the answers from being read off the address bar. This fails if an earlier
// version of the page saved a chart that today's would refuse.
pub fn pack(plan: Plan) -> Text fails Problem {
  handout = Handout {
    title: if plan.title.is_blank() { default_title } else { plan.title.trim() },
    introduction: if plan.introduction.is_blank() {
      default_introduction
    } else {
      plan.introduction.trim()
    },
    has_saltmere: plan.has_saltmere,
    passages: plan.charts.map(chart => chart.passage() catch problem {
      fail Problem { message: "There’s no link until you edit “{chart.title}”. {problem.message}" }
    }),
  }

  codec.base64_url(json.encode(handout))
}

// Returns none if the link was cut short or tampered with.
pub fn unpack(code: Str) -> Lesson? {
  bytes = try codec.from_base64(code)
  handout = try json.try_decode<Handout>(try bytes.utf8())
  opening = if handout.has_saltmere { saltmere.article.passages } else { [] }
  passages = opening + handout.passages
  if passages.is_empty() { return none }
  Lesson(handout.title, handout.introduction, passages)
}
