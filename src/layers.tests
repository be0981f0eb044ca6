import ./helpers { built_in, pick, slip_of }
import ./search { Position }

fn assembled(text: Str) -> Assembly { assemble(slip_of(text).items) }

// Each layer's name, limit and attachment.
fn outline(text: Str) -> List<Text> {
  assembled(text).layers
    .map(layer => "{layer.name}: {units(layer, :limit)} xs {units(layer, :attachment)}")
}

fn units(layer: Layer, term: Term) -> Text {
  if layer.value_of(term) is some(:money(amount)) { "{amount / 100}" } else { "?" }
}

test "a layer runs from its heading to the next" {
  expect outline("Layer 1\nlimit 5 xs 1\nLayer 2\nLayer:\nxs 6")
    == ["Layer 1: 5 xs 1", "Layer 2: ? xs ?", "Layer at 4:1: ? xs 6"]
}

test "a heading that's repeated goes back to its layer" {
  expect outline("Layer 1 limit 5\nLayer 2 limit 7\nLAYER 1 xs 1\nLayer 2 xs 6")
    == ["Layer 1: 5 xs 1", "Layer 2: 7 xs 6"]
}

test "a repeated heading may be in another case, in any alphabet" {
  slip = statements.read_slip("ÉTAGE 1\nétage 1", phrases.parse("layer: étage"))
  expect assemble(slip.items).layers.size == 1
}

test "a term before the first heading is in no layer" {
  expect assembled("Retention 1\nLayer 1 limit 5").strays.size == 1
  expect outline("Retention 1\nLayer 1 limit 5") == ["Layer 1: 5 xs ?"]
}

test "a term may be repeated or mentioned, but not contradicted" {
  expect outline("Layer 1 The limit applies. Limit 5k, limit 5,000 xs 1") == ["Layer 1: 5000 xs 1"]
  expect outline("Layer 1 limit 5 xs 1 limit " + each("6", "5.001", "unlimited"))
    == ["Layer 1: ? xs 1"]
}

test "with no headings, a layer begins where a term is given again" {
  expect outline("limit 5 xs 1 limit 7 xs 6") == ["Layer at 1:1: 5 xs 1", "Layer at 1:14: 7 xs 6"]
  expect outline("limit 5\n\nxs 1\n\nlimit 7") == ["Layer at 1:1: 5 xs 1", "Layer at 5:1: 7 xs ?"]
}

test "with no headings, a layer doesn't take a term from the next one's paragraph" {
  expect outline("limit 5\n\nxs 6\nlimit 7") == ["Layer at 1:1: 5 xs ?", "Layer at 3:1: 7 xs 6"]
}

expect outline(each("", "There is no limit to the excess.")).is_empty()

test "layers whose names begin alike aren't merged" {
  expect outline("Working Layer 1\nlimit 5 xs 5\nWorking Layer 2\nto be agreed")
    == ["Working Layer 1: 5 xs 5", "Working Layer 2: ? xs ?"]
  expect outline("Layer 1(a)\nlimit 5 xs 5\nLayer 1(b)\nlimit 5 xs 12")
    == ["Layer 1(a): 5 xs 5", "Layer 1(b): 5 xs 12"]
}

const ordinals: List<Text> = ["", "First ", "2nd ", "Working ", "Upper Middle ", "Lower Middle "]
const labels: List<Text> = ["1", "2", "12", "No. 1", "1a", "1.1", "A", "A1", "A2", "IV", "Two"]
const parts: List<Text> = ["", ".2", ".2.1", "-A", "-2", "/B", "(a)", "(ii)", "(2)", " (b)", " A"]

data DrawnName { ordinal: u8, label: u8, part: u8 }

fn DrawnName.text(self) -> Text {
  "{pick(ordinals, @ordinal)}Layer {pick(labels, @label)}{pick(parts, @part)}"
}

test "each name has a layer of its own, which its terms may name" (drawn: List<DrawnName>) {
  names = Set.of(drawn.map(name => name.text())).keys()
  ending = each("\n", ": ")
  slip = names.map(name => "{name}{ending}limit for {name}: 5k xs 1\n").join("")
  expect outline(slip) == names.map(name => "{name}: 5000 xs 1")
}

test "a title that ends with \"Excess of Loss\" doesn't hide the heading under it" {
  expect outline("Layer 1\nlimit 5 xs 5\n\nProperty Excess of Loss\nLayer 2\nto be agreed")
    == ["Layer 1: 5 xs 5", "Layer 2: ? xs ?"]
}

// The lines are made of the starts of the built-in phrases, since those are what can run on.
test "no line hides the heading that starts the next" (name: DrawnName) {
  for phrase in built_in {
    words = phrase.text.split(' ').list()
    for count in 1..words.size {
      if words[count - 1] is "in" | "of" | "to" { continue }  // The sentence itself runs on.

      line = "Class: property {words[..count].join(" ")}"
      layers = assembled("{line}\r\n  {name.text()}\nlimit 5").layers
      expect layers.map(layer => layer.citation)
        == [Citation { phrase: name.text(), position: Position { line: 2, column: 3 } }]
    }
  }
}
