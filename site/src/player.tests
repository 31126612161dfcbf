// Does what a player does: presses buttons, and reads the pictures back from their coordinates.
import test_tabs { BrowserTab, css, wait }
import ./rules/braid { Dog }

data Point { x: F64, y: F64 }

fn number_in(text: Str) -> F64 { text.to_float() else panic("a coordinate is a number") }

fn points_of(tab: BrowserTab, selector: Str) -> List<Point> {
  path = tab.attribute(css(selector), "d") else panic("a path has points")
  path.replace("M", "").words().list().map(pair => {
    (x, y) = pair.cut(',')
    Point { x: number_in(x), y: number_in(y else "") }
  })
}

fn x_of(tab: BrowserTab, selector: Str) -> F64 {
  transform = tab.attribute(css(selector), "transform") else ""
  number_in(transform.replace("translate(", "").cut(' ').0)
}

// The initials of a picture's tags or faces, from left to right.
pub fn order_of(tab: BrowserTab, parts: Str) -> Text {
  dogs = Dog.all.filter(dog => tab.count(css("{parts}.dog-{dog.name}")) == 1)
  places = dogs.map(dog => (x_of(tab, "{parts}.dog-{dog.name}"), dog.initial))
  places.sorted().map(place => place.1).join("")
}

// The dogs' initials, from left to right.
pub fn seating(tab: BrowserTab) -> Text {
  places = Dog.all.map(dog => (x_of(tab, ".dog[data-dog={dog.name}]"), dog.initial))
  places.sorted_by(place => place.0).map(place => place.1).join("")
}

// The crossings in a picture, such as "A/B C/A", from top to bottom and then from left to right.
// The upper leash is the one that the bridge runs along, and the lower is the other one at its
// middle.
pub fn crossings_in(tab: BrowserTab, picture: Str) -> Text {
  dogs = Dog.all.filter(dog => tab.count(css("{picture} .leash.dog-{dog.name}")) == 1)
  leashes = dogs.map(dog => (dog, points_of(tab, "{picture} .leash.dog-{dog.name} .strap")))
  var found = List<(F64, F64, Text)>()
  for n in 0..tab.count(css("{picture} .bridge")) {
    selector = "{picture} .bridge:nth-child({dogs.size + n + 1})"
    bridge = points_of(tab, "{selector} .strap")
    middle = bridge[bridge.size / 2]
    over = leashes.first_where(leash => bridge.all(point => leash.1.has(point)))
      else panic("a bridge is on a leash")
    under = leashes.first_where(
      leash => leash.0 != over.0 and leash.1.any(point => is_near(point, middle))
    ) else panic("a bridge crosses a leash")
    expect tab.count(css("{selector}.dog-{over.0.name}")) == 1
    expect points_of(tab, "{selector} .clearing").all(point => bridge.has(point))
    found.push((middle.y, middle.x, "{over.0.initial}/{under.0.initial}"))
  }

  found.sorted().map(crossing => crossing.2).join(" ")
}

fn is_near(a: Point, b: Point) -> Bool { (a.x - b.x).abs() < 0.2 and (a.y - b.y).abs() < 0.2 }

// The label of the arrow for a call such as "A/B".
pub fn label_of(call: Str) -> Text {
  (over, under) = (Dog.all[call[0] - 'A'], Dog.all[call[2] - 'A'])
  "Call {over.title} over {under.title}"
}

// Presses the arrows for calls such as "A/B C/A".
pub fn make_calls(tab: BrowserTab, calls: Str) {
  for call in calls.words() { tab.click(label_of(call)) }
}

// Picks dogs by their initials.
pub fn pick(tab: BrowserTab, initials: Str) {
  for initial in initials.bytes { tab.click(css(".pick", text: Dog.all[initial - 'A'].title)) }
}

// Peeks at each of some trios, such as "ABC ACF".
pub fn peek_at(tab: BrowserTab, trios: Str) {
  for trio in trios.words() {
    pick(tab, trio)
    tab.click("Peek")
  }
}

// The initials of the dogs that are picked.
pub fn picked_in(tab: BrowserTab) -> Text {
  tab.texts(css(".pick[aria-pressed=true]")).map(name => name.first_bytes(1)).join("")
}

// The sniff's advice, as a screen reader announces it. It's empty if there's none.
pub fn advice_in(tab: BrowserTab) -> Text { tab.texts(css("[role=status] .advice")).join(" and ") }

// The notebook's count, such as "6 peeks, 1 sniff".
pub fn tally_in(tab: BrowserTab) -> Text { tab.texts(css(".notebook h2"))[0] }

// The number that a text such as "5 calls" starts with.
fn count_in(tab: BrowserTab, selector: Str) -> Int {
  tab.texts(css(selector))[0].cut(' ').0.to_int() else panic("a count starts with a number")
}

// Starts the fall. The hedge has to ask first exactly when there are fewer calls than crossings.
pub fn drop_hedge(tab: BrowserTab) {
  is_early = count_in(tab, ".call-count") < count_in(tab, ".sign .count")
  tab.set_frame_rate(10)
  tab.click("Drop the hedge")
  expect tab.is_visible("Drop it") == is_early
  if is_early { tab.click("Drop it") }
}

// Drops the hedge, and waits for the verdict.
pub fn reveal_result(tab: BrowserTab) {
  drop_hedge(tab)
  wait(10s)
}

// Whether every match shows in full, in a window of this height.
pub fn is_in_sight(tab: BrowserTab, selector: Str, height: Int) -> Bool {
  tab.bounding_boxes(css(selector))
    .all(box => box.y >= 0.0 and box.y + box.height <= F64(height) + 0.5)
}

// Makes some calls that lose, and drops the hedge.
pub fn miss(tab: BrowserTab, calls: Str) {
  make_calls(tab, calls)
  reveal_result(tab)
  expect tab.is_visible("Still tangled!")
}

// The count of calls, and where the dogs sit once they've settled.
pub fn standing(tab: BrowserTab) -> (Text, Text) {
  wait(3s)
  (tab.texts(css(".call-count"))[0], seating(tab))
}
