import ./reader { parse_html }

fn attributes_of(source: Str) -> List<(Text, Text)> {
  profile = Profile.new(Rules {
    sets: [SetAttribute { name: "class" }, SetAttribute { element: "a", name: "rel" }],
    defaults: [
      DefaultAttribute { name: "dir", value: "ltr" },
      DefaultAttribute { element: "bdi", name: "dir", value: "auto" },
      DefaultAttribute { element: "a", name: "rel", value: "y x" },
    ],
  })

  [:element(element)] = parse_html(source) else panic("expected one element")
  profile.tag(element).attributes
}

test "attributes are sorted, and their values are kept exactly" {
  expect attributes_of("<p title=' b  a' id=X />") == [("id", "X"), ("title", " b  a")]
}

test "a set ignores order, repeats and spacing, on the elements that it's for" {
  expect attributes_of("<a class=' b\ta b' rel='d c' />") == [("class", "a b"), ("rel", "c d")]
  expect attributes_of("<p rel='d c' />") == [("rel", "d c")]
}

test "a default is left out, and an element's own overrides the general one" {
  expect attributes_of(each("<p dir=ltr />", "<bdi dir=auto />", "<a rel='x y x' />")) == []
  expect attributes_of("<bdi dir=ltr />") == [("dir", "ltr")]
  expect attributes_of("<p dir=auto />") == [("dir", "auto")]
}

test "an empty attribute counts unless that's its default" {
  expect attributes_of("<p hidden class=' ' />") == [("class", ""), ("hidden", "")]
}

test "rules that contradict each other are refused" {
  expect Profile.new(Rules { blocks: ["b"], formatting: ["b"] }) fails :conflicting_layouts("b")
  expect Profile.new(Rules { blocks: ["p"], inline_blocks: ["p"] }) fails :conflicting_layouts("p")
  expect Profile.new(Rules { unordered: ["b"], formatting: ["b"] }) fails :unordered_formatting("b")
  expect Profile.new(Rules { unseen_on_spaces: ["b"] }) fails :not_formatting("b")
}

test "a hidden element or a fallback has no other layout, but may be preserving and unordered" {
  expect Profile.new(Rules { hidden: ["x"], blocks: ["x"] }) fails :conflicting_layouts("x")
  expect Profile.new(Rules { hidden: ["x"], fallbacks: ["x"] }) fails :conflicting_layouts("x")
  expect "{ProfileError.conflicting_layouts("x")}"
    == "<x> is in more than one of blocks, inline_blocks, formatting, hidden and fallbacks"
  expect Profile.new(Rules { hidden: ["x"], preserving: ["x"], unordered: ["x"] }) succeeds
  expect Profile.new(Rules { fallbacks: ["x"], preserving: ["x"], unordered: ["x"] }) succeeds
}

test "two defaults conflict only if they mean different things" {
  defaults: List<DefaultAttribute> = [
    DefaultAttribute { name: "class", value: "a b" },
    DefaultAttribute { name: "class", value: "b a" },
  ]

  expect Profile.new(Rules { defaults }) fails :conflicting_defaults(none, "class")
  _ = Profile.new(Rules { defaults, sets: [SetAttribute { name: "class" }] })
}

test "a rule may be repeated" {
  expect Profile.new(Rules { blocks: ["p", "p"] }).layout("p") == :block
}
