// What state a saved scrapbook is in, and which of its stories can be salvaged.
import json { Json }
import ./cast { Delivery }
import ./knock_ons { Flight }
import ./scrapbook { Scrapbook }

pub type Condition =
  | nothing_saved
  | healthy
  // Some of it can't be read, and these are the stories that can.
  | damaged(salvaged: Scrapbook)
  // It isn't a scrapbook at all, as when it's cut short.
  | hopeless

pub fn Condition.has_lost_stories(self) -> Bool { self is :damaged(_) | :hopeless }

pub fn examine(saved: Str?) -> Condition {
  text = saved else return :nothing_saved
  if json.try_decode<Scrapbook>(text) is not none { return :healthy }
  raw = json.try_decode<RawScrapbook>(text) else return :hopeless
  :damaged(Scrapbook {
    kept: readable_items<Delivery>(raw.kept),
    knock_ons: readable_items<Flight>(raw.knock_ons),
  })
}

// A saved scrapbook with its lists left unread, so that a fault in one can't spoil the other.
data RawScrapbook is Json { kept: json.RawJson?, knock_ons: json.RawJson? }

fn readable_items<T: Json + Owned>(list: json.RawJson?) -> List<T> {
  text = list?.text() else return []
  items = json.try_decode<List<json.RawJson>>(text) else return []
  items.filter_map(item => json.try_decode<T>(item.text()))
}

test "a list that's no list doesn't cost the other its stories" {
  junk = each("7", `"all"`, `{"favor":"hat","block":"mint"}`)
  expect examine(`{"kept":[{"favor":"hat","block":"mint"}],"knock_ons":` + junk + "}")
    == :damaged(Scrapbook { kept: [Delivery { favor: :hat, block: :mint }] })
  expect examine(`{"knock_ons":[{"knock_on":"gerald","block":"mint"}],"kept":` + junk + "}")
    == :damaged(Scrapbook { knock_ons: [Flight { knock_on: :gerald, block: :mint }] })
}

test "nothing is guessed from a scrapbook that's cut short, or from text that isn't one" {
  whole =
    `{"kept":[{"favor":"hat","block":"mint"}],"knock_ons":[{"knock_on":"cat","block":"plum"}]}`
  expect examine(whole) == :healthy and examine(none) == :nothing_saved
  for size in 0..whole.size { expect examine(whole.first_bytes(size)) == :hopeless }
  for text in ["null", "[{whole}]", whole + whole] { expect examine(text) == :hopeless }
}
