// The parts of a screen that its controls jump to.

// Charts are numbered from 1.
pub type Section = top | chart(Int) | habits | students

table Section.id(self) -> Text {
  :top           => "top"
  :chart(number) => "chart-{number}"
  :habits        => "habits"
  :students      => "students"
}

// The focus goes too, so that a keyboard or a screen reader carries on from there.
pub fn go_to(section: Section) {
  Window.focus(section.id())
  Window.scroll_to(section.id())
}
