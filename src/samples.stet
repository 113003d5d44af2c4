// Made-up notes on the accounts of a made-up aunt.
import random

pub data Note { key: Text, text: Text }

const kinds: List<Text> = ["bank", "cloud", "dating", "forum", "mail", "music", "pension", "shop"]
const name_starts: List<Text> = ["amber", "birch", "copper", "fern", "harbor", "quill", "willow"]
const name_ends: List<Text> = ["box", "gate", "line", "nest", "point", "works"]
const hiding_places: List<Text> = ["atlas", "biscuit tin", "glovebox", "piano stool", "sewing box"]

const next_steps: List<Text> = [
  "Send them the death certificate.",
  "Save the photos before closing it.",
  "Cancel the monthly payment.",
  "Ask for the balance to go to the estate.",
  "Tell her friends there, and then close it.",
  "Close it unread, as she asked.",
]

fn pick(edit rng: random.Rng, words: [Text]) -> Text { words[rng.below(words.size)] }

// A number always gives the same note, and no other number gives that key or that reference.
pub fn note(number: Size) -> Note {
  var rng = random.new(number)
  service = pick(edit rng, name_starts) + pick(edit rng, name_ends)
  key = "{pick(edit rng, kinds)}/{service}/maud{number}@mail.example"
  var text = "Reference EST-{number}-{rng.between(1000, 9999)}. "
  text.add("The password is in the {pick(edit rng, hiding_places)}. {pick(edit rng, next_steps)}\n")

  // A few notes are long enough to need pages of their own.
  if rng.below(100) == 0 {
    for day in 1..rng.between(30, 150) {
      text.add("Day {day}: rang {service}, and was kept on hold.\n")
    }
  }

  Note { key, text }
}

test "each number has its own key" (first: u16, second: u16) {
  expect (note(first).key == note(second).key) == (first == second)
}
