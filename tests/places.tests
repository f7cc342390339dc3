// Finds each value in a file, so that a test can put a slip in its place.
import json

// A value in a file: the steps to it, how a message names it, and its JSON.
pub data Place { steps: List<Text>, path: Text, typed: Text }

// Lists this value, and every one inside it.
pub fn places_in(node: json.Node, steps: List<Text> = [], path: Str = "") -> List<Place> {
  var found: List<Place> = [Place { steps, path, typed: node.json() }]
  if node.as_list() is some(items) {
    for at, item in items { found += places_in(item, steps + ["{at}"], "{path}[{at}]") }
  }

  if node.as_object() is some(members) {
    for member in members {
      inner = "{path}.{member.name}"
      found += places_in(member.value, steps + ["{member.name}"], inner.trim_prefix("."))
    }
  }

  found
}

pub fn retyped(file: json.Doc, place: Place, value: Str) -> Text {
  var tree = file.tree()
  expect tree.put_at(place.steps.map(step => step[..]), json.parse(value).tree())
  tree.json()
}
