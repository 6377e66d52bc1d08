// What a comparison reports, and how it's worded.

import unicode
import ./location { Location }
import ./tag { Tag }

// If only one document has something, the other's location is where it would go.
pub data Difference { change: Change, left: Location, right: Location }

pub type Change =
  | text(left: List<Run>, right: List<Run>)  // The words, spaces or their formatting differ.
  | removed(Tag)                             // Only the left document has this element.
  | added(Tag)                               // Only the right one has it.
  | renamed(left: Text, right: Text)
  | attribute(name: Text, left: Text?, right: Text?)  // As written, unless ignored or masked.
  | formatting(left: List<Tag>, right: List<Tag>)     // The formatting around an element differs.

// Some text in one style, with its spaces collapsed unless they're preserved.
pub data Run { text: Text, style: List<Tag> = [] }

pub Difference is Shown {
  fn text(self) -> Text { "{@change} (left: {@left}; right: {@right})" }
}

pub Change is Shown {
  fn text(self) -> Text {
    match self {
      :text([], right) => "text {show_runs(right)} was added"
      :text(left, []) => "text {show_runs(left)} was removed"
      :text(left, right) => "text {show_runs(left)} became {show_runs(right)}"
      :removed(tag) => "{show_tag(tag)} was removed"
      :added(tag) => "{show_tag(tag)} was added"
      :renamed(left, right) => "<{left}> became <{right}>"
      :attribute(name, left, right) =>
        "attribute {name} went from {show_value(left)} to {show_value(right)}"
      :formatting(left, right) => "formatting went from {show_style(left)} to {show_style(right)}"
    }
  }
}

fn show_runs(runs: [Run]) -> Text { runs.map(show_run).join(" ") }

fn show_run(run: Run) -> Text {
  end_tags = run.style.reversed().map(tag => "</{tag.name}>")
  "{run.style.map(show_tag).join("")}{quoted(run.text)}{end_tags.join("")}"
}

fn show_style(style: [Tag]) -> Text {
  if style.is_empty() { "plain" } else { style.map(show_tag).join("") }
}

fn show_tag(tag: Tag) -> Text {
  attributes = tag.attributes.map(((name, value)) => " {name}={quoted(value)}")
  "<{tag.name}{attributes.join("")}>"
}

fn show_value(value: Str?) -> Text { value.map(quoted) else "unset" }

// Escapes whatever can't be seen, since that's often the whole difference.
fn quoted(text: Str) -> Text {
  var escaped = ""
  for character in text.chars {
    match character {
      '\n' => escaped.add(`\n`)
      '\r' => escaped.add(`\r`)
      '\t' => escaped.add(`\t`)
      '"' | '\\' => escaped.add("\\{character}")
      _ if unicode.is_printable(character) => escaped.push_char(character)
      else => escaped.add("\\u\{{Int(character).hex(1)}}")
    }
  }

  "\"{escaped}\""
}
