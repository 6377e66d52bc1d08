fn worded(change: Change) -> Text { "{change}" }

test "text is shown with its formatting, and with invisible characters escaped" {
  bold = Run { text: "a", style: [Tag { name: "b" }, Tag { name: "i" }] }
  odd = Run { text: "é \t\r\n\u{a0}\"\\" }
  expect worded(:text([bold], [])) == `text <b><i>"a"</i></b> was removed`
  expect worded(:text([], [odd])) == `text "é \t\r\n\u{a0}\"\\" was added`
  expect worded(:text([bold, Run { text: "b" }], [Run { text: "ab" }]))
    == `text <b><i>"a"</i></b> "b" became "ab"`
}

test "changes to elements are worded" {
  link = Tag { name: "a", attributes: [("href", "/")] }
  expect worded(:removed(link)) == `<a href="/"> was removed`
  expect worded(:added(link)) == `<a href="/"> was added`
  expect worded(:renamed("p", "h1")) == "<p> became <h1>"
  expect worded(:attribute("id", none, "")) == `attribute id went from unset to ""`
  expect worded(:formatting([link], [])) == `formatting went from <a href="/"> to plain`
}
