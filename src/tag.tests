import ./reader { parse_html }
import ./rules { DefaultAttribute, Rules, SetAttribute }

fn attributes_of(source: Str) -> List<(Text, Text)> {
  profile = Profile.new(Rules {
    sets: [SetAttribute { name: "class" }, SetAttribute { element: "a", name: "rel" }],
    defaults: [
      DefaultAttribute { name: "dir", value: "ltr" },
      DefaultAttribute { element: "bdi", name: "dir", value: "auto" },
      DefaultAttribute { element: "a", name: "rel", value: "y x" },
    ],
  })

  [:element(element)] = parse_html(source) else panic("expected one element")
  Tag.of(element, profile).attributes
}

test "attributes are sorted, and their values are kept exactly" {
  expect attributes_of("<p title=' b  a' id=X />") == [("id", "X"), ("title", " b  a")]
}

test "a set ignores order, repeats and spacing, on the elements that it's for" {
  expect attributes_of("<a class=' b\ta b' rel='d c' />") == [("class", "a b"), ("rel", "c d")]
  expect attributes_of("<p rel='d c' />") == [("rel", "d c")]
}

test "a default is left out, and an element's own overrides the general one" {
  expect attributes_of(each("<p dir=ltr />", "<bdi dir=auto />", "<a rel='x y x' />")) == []
  expect attributes_of("<bdi dir=ltr />") == [("dir", "ltr")]
  expect attributes_of("<p dir=auto />") == [("dir", "auto")]
}

test "an empty attribute counts unless that's its default" {
  expect attributes_of("<p hidden class=' ' />") == [("class", ""), ("hidden", "")]
}
