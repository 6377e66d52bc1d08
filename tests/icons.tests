// Formatting that has attributes, and is empty or holds only whitespace.

import equimark { Node, Profile, equivalent, html_rules }
import random { Rng }
import ./support/generate { trials }
import ./support/helpers { same, sample_rules }

test "an icon is never lost" {
  inside = each("", " ", "<b></b>", "<b> </b>")
  expect not same(
    sample_rules,
    "<i class=save>{inside}</i>",
    each("", "<i class=trash>{inside}</i>"),
  )
}

test "icons that hold a space are counted" {
  star = "<i class=star> </i>"
  expect not same(sample_rules, star.repeat(5), star.repeat(3))
}

test "an icon's spaces collapse into one" {
  expect same(sample_rules, "<i class=save> <!--x--> </i>", "<i class=save> </i>")
}

test "an element that holds an icon may be indented, even if the icon holds a space" {
  (tag, name) = each(("a href=/", "a"), ("span", "span"), ("label", "label"), ("canvas", "canvas"))
  icon = each("<i class=icon> </i>", "<i class=icon></i>", "<b><i class=icon> </i></b>")
  expect same(html_rules(), "<li><{tag}> {icon} </{name}></li>", "<li><{tag}>{icon}</{name}></li>")
}

test "the icon, its space, its link and the spaces between words are still compared" {
  link = "<a href=/> <i class=icon> </i> </a>"
  other = each(
    link.replace("icon", "other"),
    link.replace("href=/", "href=/x"),
    link.replace("> </i>", "></i>"),
    "<a href=/> </a>",
  )
  expect not same(html_rules(), "<li>{link}</li>", "<li>{other}</li>")
  expect not same(html_rules(), "<p>a{link}b</p>", "<p>a<a href=/><i class=icon> </i></a>b</p>")
}

// Picks an element, gives it an attribute that no profile ignores, and writes it `count` times.
// Returns false if there's none.
fn repeat_one(edit nodes: List<Node>, count: Size, edit rng: Rng) -> Bool {
  for at in rng.sample(List.filled_by(nodes.size, index => index), nodes.size) {
    if edit nodes[at] is :element(element) {
      if rng.below(3) > 0 and repeat_one(edit element.children, count, edit rng) { return true }

      element.attributes["key"] = "1"
      repeated = nodes.remove(at)
      for _ in 0..count { nodes.insert(at, repeated) }
      return true
    }
  }

  false
}

test "losing an element that has attributes is noticed, even beside its twins" (seed: u32) {
  var rng = random.new(seed)
  for trial in trials(seed) {
    count = rng.below(3)
    var fewer = copy trial.left, more = copy trial.left, same_choices = copy rng
    if repeat_one(edit fewer, count, edit rng)
        and repeat_one(edit more, count + 1, edit same_choices) {
      expect not equivalent(fewer, more, Profile.new(trial.rules))
    }
  }
}
