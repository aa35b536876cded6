// Composes the aunt's messages. She has only a few things on her mind at a time, and goes on
// recombining them, so her phrases repeat, nest and overlap.
import random { Rng }

const culprits: List<Text> = [
  "the vicar",
  "your uncle herbert",
  "the colonel's parrot",
  "that dreadful mrs pym",
  "the goat next door",
  "poor cousin mabel",
  "the new curate",
  "the man from the gasworks",
  "your uncle's goose",
  "the colonel",
]

const deeds: List<Text> = [
  "has eaten",
  "has sat on",
  "has run off with",
  "is hiding behind",
  "will not give back",
  "has been rude about",
  "has tried to sell",
  "is making eyes at",
  "has buried",
]

const treasures: List<Text> = [
  "my best hat",
  "the prize marrow",
  "my second best teapot",
  "your uncle's trombone",
  "the christmas pudding",
  "my good umbrella",
  "the colonel's wooden leg",
  "the last of the sherry",
  "my stuffed owl",
]

const aggravations: List<Text> = [
  "yet again",
  "in front of the bishop",
  "on a sunday",
  "for the third time",
  "without so much as asking",
  "in broad daylight",
  "at the church fete",
]

const preambles: List<Text> = [
  "i am told",
  "tell your mother",
  "i repeat",
  "i fear that",
  "cook swears that",
  "and now",
]

// She says one of these several times running, which makes occurrences that overlap.
const laments: List<Text> = ["oh dear", "do come", "too bad", "my nerves", "the shame"]

const greetings: List<Text> = ["dear child", "dearest", "grave news", "most urgent"]
const farewells: List<Text> = ["love auntie", "come at once", "wear a vest", "send gin"]

// What's on her mind for one message.
type Worries {
  culprits: List<Text>,
  deeds: List<Text>,
  treasures: List<Text>,
  aggravations: List<Text>,
  preamble: Text,
  lament: Text,
}

fn pick(edit rng: Rng, phrases: [Text]) -> Text { phrases[rng.below(phrases.size)] }

fn Worries.new(edit rng: Rng, variety: Size) -> Worries {
  Worries {
    culprits: rng.sample(culprits, variety),
    deeds: rng.sample(deeds, 2),
    treasures: rng.sample(treasures, variety),
    aggravations: rng.sample(aggravations, variety - 1),
    preamble: pick(edit rng, preambles),
    lament: pick(edit rng, laments),
  }
}

fn Worries.sentence(self, edit rng: Rng) -> Text {
  culprit = pick(edit rng, @culprits)
  treasure = pick(edit rng, @treasures)
  news = "{culprit} {pick(edit rng, @deeds)} {treasure}"
  match rng.below(12) {
    0..=2 => news
    3..=6 => "{news} {pick(edit rng, @aggravations)}"
    7..=8 => "{@preamble} {news}"
    9 => "keep {culprit} away from {treasure}"
    10 => "{@lament} {news}"
    else => List.filled(rng.between(3, 5), @lament).join(" ")
  }
}

// Returns the words of a message that has this many sentences between its greeting and its
// farewell. No sentence comes twice, since coding a whole one would be too easy a choice.
pub fn compose(edit rng: Rng, sentence_count: Int) -> List<Text> {
  require 0 <= sentence_count <= 20  // She would run out of different things to say.

  worries = Worries.new(edit rng, if sentence_count < 9 { 2 } else { 3 })
  var sentences: List<Text> = [pick(edit rng, greetings)]
  while sentences.size <= sentence_count { sentences.push_unique(worries.sentence(edit rng)) }
  sentences.push(pick(edit rng, farewells))

  text = sentences.join(" STOP ")
  text.words().map(word => "{word}")
}

test "a message has the sentences that were asked for, all different" (seed: u32) {
  count = each(0, 4, 20)
  var rng = random.new(seed)
  text = compose(edit rng, count).join(" ")
  expect Set.of(text.split_text(" STOP ").map(part => "{part}")).size == count + 2
}

test "a seed always gives the same message, and another seed gives another" {
  var first = random.new(1), again = random.new(1), other = random.new(2)
  message = compose(edit first, 6)
  expect message == compose(edit again, 6) and message != compose(edit other, 6)
}
