import /tests/support/generate { all_trials }
import ./reader { parse_html }
import ./rules { Rules }

test "the search finds a difference by itself, whenever there is one" (seed: u32) {
  for trial in all_trials(seed) {
    profile = Profile.new(trial.rules)
    (left, right) = (outline.entries(trial.left, profile), outline.entries(trial.right, profile))
    var report = Report { left: Locator.new(left), right: Locator.new(right) }
    report.search(canonical_tokens(left, profile), canonical_tokens(right, profile), profile)
    expect report.differences.is_empty()
      == (meaning(trial.left, profile) == meaning(trial.right, profile))
  }
}

fn last_resort(left_source: Str, right_source: Str) -> Text {
  profile = Profile.new(Rules { formatting: ["b"], preserving: ["pre"], unordered: ["ul"] })
  documents = (parse_html(left_source), parse_html(right_source))
  (left, right) = (outline.entries(documents.0, profile), outline.entries(documents.1, profile))
  (change, here, there) =
    first_mismatch(canonical_tokens(left, profile), canonical_tokens(right, profile))
  "{change}: {Locator.new(left).locate(here)}; {Locator.new(right).locate(there)}"
}

test "the last resort reports the first word, space or element that differs" {
  expect last_resort("a b", "a <b>b</b>")
    == `text "b" became <b>"b"</b>: /text()[1], byte 2; /b[1]/text()[1], byte 0`
  expect last_resort("a b", "a")
    == `text " " was removed: /text()[1], byte 1; the end of the document`
  expect last_resort("<pre></pre>", "<pre>\t</pre>")
    == `text "\t" was added: the end of /pre[1]; /pre[1]/text()[1], byte 0`
  expect last_resort("<x/><y/>", "<y/>") == "<x> was removed: /x[1]; /y[1]"
  expect last_resort("<ul><b>a</b></ul>", "<ul/>")
    == "<b> was removed: /ul[1]/b[1]; the end of /ul[1]"
  expect last_resort("", "<y/>") == "<y> was added: the end of the document; /y[1]"
}
