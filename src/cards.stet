// What each box of the chart says, and how large it is. A question's card has a row of tabs along
// its bottom, one for each arrow that leaves it. Sizes are in pixels.
import ./amount { Amount }
import ./cases { Question, Table, not_covered_text }
import ./diagram { Id, Shape }
import ./lettering
import ./traffic { Arrow }

// Every width is a multiple of this, so that vertical lines either coincide or are well apart.
pub const grid = 16

// A line meets a card or a tab this far from its left edge.
pub const line_inset = 2 * grid

pub const usual_width = 12 * grid
pub const padding = 10
pub const font_size = 14
pub const line_height = 18
pub const small_font_size = 13
pub const small_line_height = 16

const min_tab_width = 4 * grid
const tab_room = 130

pub type Kind = question | action | not_covered | reference

pub data Tab { lines: List<Text>, to: Id, width: Amount }

pub data Card {
  kind: Kind,
  lines: List<Text>,
  note: Text? = none,
  tabs: List<Tab> = [],
  width: Amount,
}

pub spec fn Card.leads_to(self, box: Int) -> Bool {
  any tab in @tabs { tab.to == box }
}

pub fn Card.text_height(self) -> Amount {
  note_height = if @note is none { 0 } else { small_line_height + 2 }
  amount.of(2 * padding + @lines.size * line_height + note_height)
}

pub fn Card.tab_height(self) -> Amount {
  lines = @tabs.map(tab => tab.lines.size).max() else return 0
  amount.of(padding + lines * small_line_height)
}

pub fn Card.height(self) -> Int { @text_height() + @tab_height() }

fn total_width(tabs: [Tab]) -> Amount { amount.sum(tabs.map(tab => Int(tab.width))) }

// How far a tab is from the card's left edge.
pub fn Card.tab_offset(self, at: Size) -> Amount { total_width(@tabs[..at]) }

// A share is a sum of rounded parts, so exactly 1% or 99% may come out this much to either side.
const rounding_error = 1e-12

// Never rounds to 0% or 100%, since those would say that something never or always happens.
pub fn share_of_calls(share: F64) -> Text {
  if share == 0.0 { return "no counted calls" }
  if share < 0.01 - rounding_error { return "under 1% of calls" }
  if 0.99 + rounding_error < share < 1.0 - rounding_error { return "over 99% of calls" }
  "{(share * 100.0).to_fixed(0)}% of calls"
}

fn width_for(lines: [Text], size: u8, at_least: Amount) -> Amount {
  amount.of(max(lettering.widest(lines, size) + 2 * padding, at_least).round_up(grid))
}

fn tab_for(question: Question, exit: Arrow) -> Tab {
  proved require every answer in exit.answers { answer < question.answers.size }
  claim never panics except [amount.too_large]
  claim result.to == exit.to

  var lines = List<Text>()
  for at, answer in exit.answers {
    label = if at == 0 { question.answers[answer] } else { "or {question.answers[answer]}" }
    lines.append(lettering.wrap(label, small_font_size, tab_room))
  }

  Tab { lines, to: exit.to, width: width_for(lines, small_font_size, min_tab_width) }
}

// There's one tab for each box that the branches lead to.
pub spec fn are_tabs_for(tabs: [Tab], branches: [Id]) -> Bool {
  (every tab in tabs { branches.has(tab.to) })
    and (every next in branches {
      any tab in tabs { tab.to == next }
    })
    and every late in 0..tabs.size {
      every early in 0..late { tabs[early].to != tabs[late].to }
    }
}

fn question_card(question: Question, branches: [Id]) -> Card {
  proved require branches.size == question.answers.size
  claim never panics except [amount.too_large]
  claim are_tabs_for(result.tabs, branches) and result.kind is :question

  var tabs = traffic.arrows(branches).map(exit => tab_for(question, exit))
  needed = total_width(tabs)
  lines = lettering.wrap(question.text, font_size, max(needed, usual_width) - 2 * padding)
  width = width_for(lines, font_size, max(needed, usual_width))
  for _ in 0..(width - needed) / grid {
    narrowest = tabs.find_min_by(tab => tab.width) else panic("a fork has arrows")
    tabs[narrowest].width = amount.of(tabs[narrowest].width + grid)
  }

  Card { kind: :question, lines, tabs, width }
}

fn ending_card(kind: Kind, text: Str, note: Str) -> Card {
  lines = lettering.wrap(text, font_size, usual_width - 2 * padding)
  Card { kind, lines, note, width: width_for(lines, font_size, usual_width) }
}

pub fn reference_text(label: Str) -> Text { "Go to {label}" }

// A marker, which stands in for a question that's drawn elsewhere.
pub fn reference_card(label: Str) -> Card {
  lines: List<Text> = [reference_text(label)]
  Card { kind: :reference, lines, width: width_for(lines, font_size, min_tab_width) }
}

// `share` is the share of all calls that reach the box.
pub fn Card.new(table: Table, shape: Shape, share: F64) -> Card {
  proved require match shape {
    :fork(question, branches) =>
      question < table.questions.size and branches.size == table.questions[question].answers.size
    :ending(found) => found is not :action(action) or action < table.actions.size
  }

  claim never panics except [amount.too_large]
  claim terminates
  claim are_tabs_for(result.tabs, shape.branches()) and result.kind is not :reference

  match shape {
    :fork(question, branches) => question_card(table.questions[question], branches)
    :ending(:action(action)) => ending_card(:action, table.actions[action], share_of_calls(share))
    :ending(:not_covered) => ending_card(:not_covered, not_covered_text, "The table has no action")
  }
}
