// Formatting that has attributes, and is empty or holds only whitespace.

import equimark { html_rules }
import ./support/helpers { same, sample_rules }

test "an icon is never lost" {
  inside = each("", " ", "<b></b>", "<b> </b>")
  expect not same(
    sample_rules,
    "<i class=save>{inside}</i>",
    each("", "<i class=trash>{inside}</i>"),
  )
}

test "icons that hold a space are counted" {
  star = "<i class=star> </i>"
  expect not same(sample_rules, star.repeat(5), star.repeat(3))
}

test "an icon's spaces collapse into one" {
  expect same(sample_rules, "<i class=save> <!--x--> </i>", "<i class=save> </i>")
}

test "an element that holds an icon may be indented, even if the icon holds a space" {
  (tag, name) = each(("a href=/", "a"), ("span", "span"), ("label", "label"), ("canvas", "canvas"))
  icon = each("<i class=icon> </i>", "<i class=icon></i>", "<b><i class=icon> </i></b>")
  expect same(html_rules(), "<li><{tag}> {icon} </{name}></li>", "<li><{tag}>{icon}</{name}></li>")
}

test "the icon, its space, its link and the spaces between words are still compared" {
  link = "<a href=/> <i class=icon> </i> </a>"
  other = each(
    link.replace("icon", "other"),
    link.replace("href=/", "href=/x"),
    link.replace("> </i>", "></i>"),
    "<a href=/> </a>",
  )
  expect not same(html_rules(), "<li>{link}</li>", "<li>{other}</li>")
  expect not same(html_rules(), "<p>a{link}b</p>", "<p>a<a href=/><i class=icon> </i></a>b</p>")
}
