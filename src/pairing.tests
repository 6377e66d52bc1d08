import ./flatten { flatten }
import ./outline
import ./profile { Profile }
import ./reader { parse_html }
import ./token { Token, items_of }
import ./rules { Rules }

fn tokens_of(source: Str) -> List<Token> {
  profile = Profile.new(Rules {})
  flatten(outline.entries(parse_html(source), profile), profile)
}

fn paired(left: Str, right: Str, pair_up: fn([Item], [Item]) -> List<Pair>) -> List<(Size, Size)> {
  pair_up(items_of(tokens_of(left)), items_of(tokens_of(right)))
    .map(pair => (pair.left, pair.right))
}

fn ordered(left: Str, right: Str) -> List<(Size, Size)> {
  paired(left, right, (a, b) => in_order(a, b))
}

test "a stronger likeness wins over an earlier position" {
  expect ordered("<p id=1>a</p>", "<p>a</p><p id=1>a</p>") == [(0, 1)]
  expect ordered("<p id=1>a</p>", "<p id=1>b</p><p>a</p>") == [(0, 1)]
  expect ordered("<p id=1>a</p>", "<p>b</p><p id=1>b</p>") == [(0, 1)]
  expect ordered("<p id=1>a</p>", "<h1>a</h1><p>b</p>") == [(0, 1)]
  expect ordered("<p id=1>a</p>", "<h1>b</h1><h1>a</h1>") == [(0, 1)]
  expect ordered("<br>", "<img>") == []
}

test "spaces don't pull elements out of line" {
  expect ordered("<x>1</x> <y>2</y>", "<z/> <x>3</x> <y>4</y>") == [(0, 2), (1, 3), (2, 4)]
}

test "in any order, each element gets one partner, and exact matches go first" {
  expect paired("<x>a</x><x>a</x><y/>", "<y/><x>b</x><x>a</x>", in_any_order)
    == [(0, 2), (2, 0), (1, 1)]
}
