// What a difference says. locations.tests checks where it points.

import ./support/helpers { changes, sample_rules }

test "a lost space is reported" {
  expect changes(sample_rules, "a<b> </b>c", "ac") == [`text "a c" became "ac"`]
  expect changes(sample_rules, "<pre>a\n  b</pre>", "<pre>a\n b</pre>")
    == [`text "\n  " became "\n "`]
}

test "formatting is reported, on text and around an element" {
  expect changes(sample_rules, "a b c", "a <u>b c</u>") == [`text "b c" became <u>"b c"</u>`]
  expect changes(sample_rules, "<u>a</u> <u>b</u>", "")
    == [`text <u>"a"</u> " " <u>"b"</u> was removed`]
  expect changes(sample_rules, "<pre><b>a  b</b></pre>", "<pre></pre>")
    == [`text <b>"a  b"</b> was removed`]
  expect changes(sample_rules, "<a href=1><img></a>", "<img>")
    == [`formatting went from <a href="1"> to plain`]
}

test "only the attributes that really differ are reported, as they were written" {
  expect changes(
    sample_rules,
    "<input class='a b' type=text id=x>",
    "<input class='b a' type=date>",
  ) == [`attribute id went from "x" to unset`, `attribute type went from "text" to "date"`]
}

test "a renamed element is one difference" {
  expect changes(sample_rules, "<p>a</p>", "<h1>a</h1>") == ["<p> became <h1>"]
}

test "text that moves among unordered children is reported" {
  expect changes(sample_rules, "<ul>a<x/></ul>", "<ul><x/>a</ul>")
    == [`text "a" was removed`, `text "a" was added`]
}

test "separate changes come back in reading order" {
  expect changes(sample_rules, "<p>a x b</p>c<p>d</p>", "<p>1 x 2</p>3<p>4</p>")
    == [`text "a" became "1"`, `text "b" became "2"`, `text "c" became "3"`, `text "d" became "4"`]
}

test "a space that's only preserved on one side is the same space" {
  expect changes(sample_rules, "<code><sup>a b</sup></code>", "<sup>a b</sup>")
    == ["formatting went from <code> to plain"]
}

test "a space that didn't change isn't reported along with one that was lost" {
  expect changes(sample_rules, "x<u> </u>y z", "xy z") == [`text "x" <u>" "</u> "y" became "xy"`]
}

test "children may trade places if either name of a renamed element is unordered" {
  expect changes(sample_rules, "<ol><x/><y/></ol>", "<ul><x/><y/></ul>") == ["<ol> became <ul>"]
  expect changes(sample_rules, "<ol><x/><y/></ol>", "<ul><y/><x/></ul>") == ["<ol> became <ul>"]
  expect changes(sample_rules, "<ul><y/><x/></ul>", "<ol><x/><y/></ol>") == ["<ul> became <ol>"]
}

test "changed unordered children with the same tag are paired as they were written" {
  expect changes(
    sample_rules,
    "<ul><li>a 1</li><li>b 2</li></ul>",
    "<ul><li>b 3</li><li>a 4</li></ul>",
  ) == [`text "a 1" became "b 3"`, `text "b 2" became "a 4"`]
}
