// What's saved, and how damaged text is read and set aside.
import json
import test_tabs { BrowserTab, css, open_blank_tab, wait }
import ./helpers { open_courtyard, open_with_saved, watch, wind }
import ./rules/cast { Favor }
import ./rules/knock_ons { KnockOn, all_flights }
import ./rules/yard { Block }

with test_tabs

// Opens the scrapbook, which has to hold that many stories, and closes it again.
fn tells_of_loss(tab: BrowserTab, count: Int) -> Bool {
  tab.click("Scrapbook: {count} of 50")
  does_tell = tab.is_visible("Some saved stories couldn't be read.")
  tab.click("Close")
  does_tell
}

test "two tabs that play at once fill the same scrapbook" {
  set_time_limit(120s)
  (one, other) = (open_courtyard(), open_courtyard())
  wind(one, "Cat")
  wait(250ms)
  watch(other, "Hat")
  expect one.is_visible("Scrapbook: 2 of 50") and other.is_visible("Scrapbook: 2 of 50")
}

test "an impossible story is left out, the others are kept, and that's said for the whole visit" {
  set_time_limit(120s)
  text = `{"kept":[{"favor":"coffee","block":"plum"},{"favor":"coffee","block":"tomato"},`
    + `{"favor":"coffee","block":"rose"}]}`
  tab = open_with_saved(text)
  tab.click("Scrapbook: 2 of 50")
  expect tab.is_visible("Coffee 2/5") and tab.count(css(".clue")) == 3
  tab.click("Close")
  expect tells_of_loss(tab, 2) and tab.stored(:local, "scrapbook") == text
  watch(tab, "Coffee")
  expect tells_of_loss(tab, 3) and tab.stored(:local, "scrapbook.unread") == text
  tab.reload()
  expect not tells_of_loss(tab, 3)
}

test "good favors and knock-ons are both kept from among bad ones" {
  set_time_limit(120s)
  tab = open_with_saved(
    `{"kept":[{"favor":"tea","block":"rose"},7,{"favor":"hat","block":"mint"}],`
      + `"knock_ons":[{"knock_on":"gerald","block":"plum"},{"knock_on":"gerald","block":"mint"}]}`
  )
  expect tells_of_loss(tab, 2)
  tab.click("Scrapbook: 2 of 50")
  tab.click("Hat 1/5")
  expect tab.name_of(css(".album canvas")) == "The hat reaches a weathercock"
  tab.click("Knock-ons 1/20")
  expect tab.name_of(css(".album canvas")) == "Gerald reaches Captain Stubbs"
}

test "text that's cut short gives an empty scrapbook that says so, and is set aside" {
  set_time_limit(120s)
  text = each(`{"kept":[{"favor":"coffee","blo`, `{"kept":[{"favor":"hat","block":"mint"},`)
  tab = open_with_saved(text)
  expect tells_of_loss(tab, 0)
  watch(tab, "Coffee")
  expect tells_of_loss(tab, 1) and tab.stored(:local, "scrapbook.unread") == text
}

test "with nothing saved, or a story saved twice, nothing is said or set aside" {
  set_time_limit(120s)
  twice = `{"kept":[{"favor":"coffee","block":"plum"},{"favor":"coffee","block":"plum"}]}`
  count = each(0, 1)
  tab = open_with_saved(if count == 0 { none } else { some(twice) })
  expect not tells_of_loss(tab, count)
  watch(tab, "Coffee")
  expect not tells_of_loss(tab, count + 1) and tab.stored_keys(:local) == ["scrapbook"]
}

test "JSON with only unknown fields gives an empty scrapbook that says nothing, and is copied" {
  set_time_limit(120s)
  text = `{"foo":1}`
  tab = open_with_saved(text)
  expect not tells_of_loss(tab, 0)
  watch(tab, "Coffee")
  expect tab.stored(:local, "scrapbook.replaced") == text
}

test "text that names a list twice gives an empty scrapbook that says so, and is set aside" {
  set_time_limit(120s)
  text = `{"kept":[{"favor":"hat","block":"mint"}],"kept":[{"favor":"cat","block":"mint"}]}`
  tab = open_with_saved(text)
  expect tells_of_loss(tab, 0)
  watch(tab, "Coffee")
  expect tab.stored(:local, "scrapbook.unread") == text
}

const damaged = `{"kept":[7,{"favor":"hat","block":"mint"}]}`

test "with no room to set a damaged text aside, it isn't saved over, and its stories still show" {
  set_time_limit(120s)
  tab = open_with_saved(damaged)
  tab.set_storage_full(true)
  watch(tab, "Coffee")
  expect tab.is_visible("Scrapbook: 2 of 50") and tab.stored(:local, "scrapbook") == damaged
  tab.set_storage_full(false)
  watch(tab, "Cat")
  tab.reload()
  expect tab.is_visible("Scrapbook: 3 of 50") and tab.stored(:local, "scrapbook.unread") == damaged
}

test "a damaged text is set aside beside an earlier one, and not over it" {
  set_time_limit(120s)
  tab = open_with_saved(damaged)
  tab.store(:local, "scrapbook.unread", "older")
  tab.reload()
  wait(6500ms)
  expect tab.is_visible("Scrapbook: 2 of 50")
  expect tab.stored(:local, "scrapbook.unread") == "older"
  expect tab.stored(:local, "scrapbook.unread.2") == damaged
}

test "two tabs that open a damaged scrapbook at once both add to it, and both go on saying so" {
  set_time_limit(120s)
  (one, other) = (open_with_saved(damaged), open_courtyard())
  wind(one, "Cat")
  wait(250ms)
  watch(other, "Kiss")
  expect tells_of_loss(one, 3) and tells_of_loss(other, 3)
  expect one.stored_keys(:local) == ["scrapbook", "scrapbook.unread"]
}

test "what was kept from a damaged text goes when another tab replaces or erases that" {
  tab = open_with_saved(damaged)
  expect tab.is_visible("Scrapbook: 1 of 50")
  tab.store(:local, "scrapbook", each(none, some("7"), some("\{}")))
  expect tab.is_visible("Scrapbook: 0 of 50")
}

const unreadables: List<Text> = [
  "7",
  "null",
  `"coffee"`,
  "[]",
  "\{}",
  "1e999",
  `{"favor":"hat"}`,
  `{"knock_on":"hat","block":3}`,
  `{"favor":"tea","block":"rose"}`,
  `{"favor":"hat","favor":"cat","block":"mint"}`,
  `{"favor":"\ud800","block":"mint"}`,
  "[".repeat(500) + "]".repeat(500),
]

// Any block may be named, so some of the stories couldn't have happened.
type Entry = favor(Favor, Block) | knock_on(KnockOn, Block) | junk(is_favor: Bool, kind: u8)

fn saved_text(entries: [Entry]) -> Text {
  var kept = List<Text>(), knock_ons = List<Text>()
  for entry in entries {
    match entry {
      :favor(favor, block) => kept.push(json.fill(`{"favor":?,"block":?}`, favor, block))
      :knock_on(it, block) => knock_ons.push(json.fill(`{"knock_on":?,"block":?}`, it, block))
      :junk(true, kind) => kept.push(unreadables[kind % unreadables.size])
      :junk(false, kind) => knock_ons.push(unreadables[kind % unreadables.size])
    }
  }

  "\{\"kept\":[{kept.join(",")}],\"knock_ons\":[{knock_ons.join(",")}]}"
}

// Which of the fifty it is, if any.
fn Entry.episode(self) -> Episode? {
  match self {
    :favor(favor, block) =>
      :favor(try favor.possible_deliveries().first_where(it => it.block == block))
    :knock_on(knock_on, block) =>
      :knock_on(try all_flights().first_where(it => it.knock_on == knock_on and it.block == block))
    :junk(_, _) => none
  }
}

fn possible(entries: [Entry]) -> Set<Episode> { Set.of(entries.filter_map(it => it.episode())) }

fn expect_just(book: Scrapbook, stories: Set<Episode>) {
  expect book.count() == stories.size
  for episode in stories { expect book.has(episode) }
}

test "whatever is saved beside them, just the possible stories are shown" (
  entries: List<Entry>,
  is_from_another_tab: Bool,
) {
  set_time_limit(240s)
  (text, good) = (saved_text(entries), possible(entries))
  if entries.all(it => it.episode() is not none) {
    expect examine(text) == :healthy
    expect_just(json.decode<Scrapbook>(text), good)
  } else {
    :damaged(salvaged) = examine(text) else panic("the damage wasn't found")
    expect_just(salvaged, good)
  }

  tab = open_blank_tab()
  if is_from_another_tab { tab.visit("/") }
  tab.store(:local, "scrapbook", text)
  if not is_from_another_tab { tab.visit("/") }
  expect tab.is_visible("Scrapbook: {good.size} of 50")
}

// The text is there as the page opens, or another tab saves it, which this one may not hear of.
type Arrival = before | heard | unheard

test "the possible stories are saved again with the next, and only damaged text is set aside" {
  set_time_limit(240s)
  (arrival, is_damaged) = (each(Arrival.all), each(false, true))
  junk = List.filled_by(2 * unreadables.size, i => Entry.junk(i % 2 == 0, u8(i / 2)))
  stories = Block.all.filter(block => block != :mustard).flat_map(block => {
    Favor.all.map(it => Entry.favor(it, block)) + KnockOn.all.map(it => Entry.knock_on(it, block))
  })

  entries = (junk + stories).filter(it => is_damaged or it.episode() is not none)
  text = saved_text(entries)
  tab = open_with_saved(if arrival == :before { some(text) } else { none })
  if arrival != :before {
    tab.store(:local, "scrapbook", text, is_heard: arrival == :heard)
  }

  watch(tab, "Coffee")
  good = possible(entries + [:favor(:coffee, :mustard)])
  expect tab.is_visible("Scrapbook: {good.size} of 50")
  expect_just(json.decode<Scrapbook>(tab.stored(:local, "scrapbook") else ""), good)
  expect tab.stored(:local, "scrapbook.unread") == (if is_damaged { some(text) } else { none })
}
