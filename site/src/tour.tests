// Takes a robot with as few names as it can have to every place and every ending, and watches the
// whole page for a name that it has no memory of. Another tour takes every way by its picture.
import test_tabs { BrowserTab, css, wait }

import ./canvas { camera_at, click_canvas }
import ./player { open_game, resume }
import ./routes { to_the_cold_door, until_reaching }
import ./rules/explanation
import ./rules/journey { Journey, Move, replay }
import ./rules/labels
import ./rules/narration
import ./rules/voice { say }
import ./scene/camera { Camera }
import ./scene/geometry { Point }
import ./scene/landmarks
import ./scene/targets { is_in_area, paint_of }
import ./scene/terrain
import ./story/endings { Ending, epilogue }
import ./story/memories { Memory, first_memories, recollection }
import ./story/places { Place }
import ./story/scenes
import ./story/vocabulary { names_in, words_of }

with test_tabs

table way_in(place: Place) -> List<Memory> {
  :pod          => [:map, :sunrise]
  :bench        => [:voice, :glove]
  :dish or :pad => [:order, :call]
  :tent         => [:voice, :footprints]
  :ice          => [:voice, :own_name]
  :geyser       => [:fall, :reflection]
  :greenhouse   => [:footprints, :sign]
  :rover        => [:voice, :footprints, :promise]
  :furnace      => [:call, :window]
  :vent         => [:voice, :footprints, :window]
  else          => []
}

// Only the records need a memory that has a name in it.
table way_to_end(ending: Ending) -> List<Memory> {
  :warmth    => [:call, :cell]
  :gift      => [:call, :window, :reflection]
  :company   => [:voice, :footprints, :window]
  :answer    => [:voice, :footprints]
  :home      => [:reflection, :drawing, :lantern]
  :view      => [:sunrise, :snow]
  :records   => [:order, :call]
  :stillness => []
}

fn needed_for(memory: Memory) -> List<Memory> {
  source = Place.all.first_where(place => place.memory == memory) else return [memory]
  way_in(source).flat_map(needed_for) + [memory]
}

// The moves that bring the robot to a ledge with those of these memories that it can get by then.
fn descend(ledge: Int, wanted: [Memory]) -> List<Move> {
  needed = wanted.flat_map(needed_for)
  var moves =
    first_memories.filter(memory => not needed.has(memory)).map(memory => Move.erase(memory))
  for next in 1..=ledge {
    ways = Place.all.filter(place => place.ledge == next)
    sources = needed.filter_map(memory => ways.first_where(place => place.memory == memory))
    if sources.first() is some(source) {
      moves += [Move.go(source), :keep]
    } else {
      moves += [Move.go(ways.filter(place => place.gate is none)[0]), :let_pass]
    }
  }

  spent = replay(moves).mind.memories.filter(memory => not wanted.has(memory))
  moves + spent.map(memory => Move.erase(memory))
}

// Most lines that have a name rest on the friend, so each tour is made with and without her.
const companies: [List<Memory>; _] = [[], [:voice, :footprints]]

// This is written out, so that it doesn't share a mistake with the table of names.
table names_kept(slot: Str) -> List<Text> {
  "My name"                    => ["Tuppence"]
  "The map"                    => ["Orison", "Halcyon"]
  "Work order" or "The ledger" => ["Corvane"]
  "Her name"                   => ["Ilse"]
  "The other one"              => ["Brindle"]
  "The sign"                   => ["Halcyon"]
  "The letter"                 => ["Tuppence", "Ilse"]
  else                         => []
}

// The capitalized words of the page's own controls.
const control_words = """
  After All Choose Cold Endings Erase Every Frozen Go How Its Lead Let Memories Memory New Nothing
  Put Room See Some Sound Start To What Which With
  """

fn forgotten_names(tab: BrowserTab) -> List<Text> {
  allowed = tab.texts(css(".slot")).flat_map(slot => names_kept(slot)) + words_of(control_words)

  // Only the screen has the canvas's description, and only the text has a fading sentence.
  shown = "{tab.screen()} {tab.texts(css("main")).join(" ")}"
  names_in(shown).filter(name => not allowed.has(name))
}

fn expect_page(tab: BrowserTab, journey: Journey, prose: Str) {
  expect forgotten_names(tab) == []
  expect tab.texts(css(".prose")) == [prose]
  expect tab.texts(css(".slot")) == journey.mind.memories.map(memory => "{memory.title}")
  expect tab.texts(css(".conclusion")) == narration.account(journey)
    .filter_map(passage => passage.conclusion.map(said => "{said.because} {said.statement}"))
}

// Walks there, keeps what it finds, and erases that again.
fn visit(tab: BrowserTab, place: Place, company: [Memory]) {
  moves = descend(place.ledge - 1, way_in(place) + company)
  resume(tab, moves)
  var journey = replay(moves)
  expect_page(tab, journey, narration.scene(journey))

  tab.click(css(".choice span", text: labels.title(journey, place)))
  expect journey.play(:go(place))
  expect_page(tab, journey, narration.tell(journey.mind, [scenes.on_the_way(place.ledge)]))
  wait(2500ms)
  expect_page(tab, journey, narration.scene(journey))

  memory = place.memory else return
  expect tab.texts(css(".scene h3, .scene .unkept"))
    == ["If I keep this", say(journey.mind, recollection(memory), blank: :unread)]
  tab.click("Keep it")
  expect journey.play(:keep)
  tab.click(css(".slot", text: memory.title))
  expect_page(tab, journey, narration.scene(journey))
  expect tab.texts(css(".decision .recollection")) == [recollection(memory)]

  tab.click("Erase it")
  expect journey.play(:erase(memory))
  expect_page(tab, journey, narration.scene(journey))
}

test "no place shows a forgotten name, on the way there or after an erasure" {
  set_time_limit(300s)
  tab = open_game()
  for place in Place.all[1..] {
    for company in companies { visit(tab, place, company) }
  }
}

test "no ending shows a forgotten name" {
  set_time_limit(120s)
  tab = open_game()
  for ending in Ending.all {
    for company in companies {
      moves = descend(Place.door.ledge, way_to_end(ending) + company)
      resume(tab, moves)
      journey = replay(moves)
      expect_page(tab, journey, narration.scene(journey))
      tab.click(css(".choice span", text: ending.deed))
      expect_page(tab, journey, narration.tell(journey.mind, epilogue(ending, journey.is_cold)))
      expect tab.texts(css("h2")) == [ending.title]
      said = explanation.explain(journey)
      expect tab.texts(css(".explanation p"))
        == [said.greeting, said.answer, "{said.evidence} {said.remainder}".trim()]
    }
  }
}

test "nothing that the cold adds to the page has a forgotten name" {
  set_time_limit(120s)
  tab = open_game()
  moves = to_the_cold_door + [:erase(:glove)]
  for size in until_reaching(:ice, moves).size..=moves.size {
    resume(tab, moves[..size], is_cold: true)
    journey = replay(moves[..size], is_cold: true)
    expect_page(tab, journey, narration.scene(journey))
  }
}

test "the walk to the rover calls to someone, once her name has gone" {
  tab = open_game()
  resume(tab, descend(6, way_in(:rover)))
  tab.click(css(".choice span", text: "Her rover"))
  expect tab.texts(css(".prose")) == ["Hold on, someone."]
}

// Each part's outline starts on the landmark, as in "M-14 -38L…". This is the farthest such point.
fn extremity(place: Place) -> Point {
  starts = landmarks.parts(place).filter_map(((_, outline)) => {
    end = try outline.bytes[1..].find_where(letter => letter is 'A'..='z')
    (x, y) = outline[1..end + 1].cut(' ')
    (try x.to_int(), try (try y).to_int())
  })

  (across, down) = starts.max_by(((x, y)) => x * x + y * y) else panic("a landmark has an outline")
  Point(F64(across), F64(down))
}

// Spots on a landmark, and near both ends of its label, whose letters are 11.5 pixels on a phone.
fn spots_on(camera: Camera, place: Place, label: Text?) -> List<Point> {
  site = terrain.site(place)
  scale = if place == :door { camera.scale } else { camera.figure_scale() }

  // A click comes in whole pixels, so one that's aimed at the very edge may land outside it.
  inward = Point(0.0, -20.0) - extremity(place)
  tip = camera.to_screen(site) + extremity(place) * scale + inward * (1.0 / inward.length())
  text = label else return [tip]
  middle = camera.to_screen(site + if place == :door { Point(80.0, 14.0) } else { Point(6.0, 8.0) })
  reach = 2.5 * F64(text.size)
  [tip, middle + Point(-reach, 12.0), middle + Point(reach, 12.0)]
}

test "on a phone, each landmark and its label lead to their own place" {
  set_time_limit(300s)
  is_overview = each(false, true)
  tab = open_game()
  tab.resize(390, 800)
  tab.set_reduced_motion(true)
  if is_overview { tab.press("m") }
  var strays = List<Text>()
  for place in Place.all[1..] {
    moves = descend(place.ledge - 1, way_in(place) + [:map])
    journey = replay(moves)
    camera = camera_at(tab, place.ledge - 1, is_overview: is_overview)
    label = if is_overview { none } else { labels.label(journey, :place(place)) }
    for spot in spots_on(camera, place, label) {
      resume(tab, moves)
      wait(500ms)
      click_canvas(tab, Point(spot.x.round(), spot.y.round()))
      if tab.texts(css("h2")) != [labels.title(journey, place)] { strays.push(place.name) }
    }
  }

  expect strays == []
}

// The pixels of a landmark that are in another way's area, but clear of that one's paint.
fn contested_pixels(camera: Camera, place: Place) -> List<Point> {
  pixels = paint_of(place, camera).map(spot => Point(spot.x.round(), spot.y.round()))
  Place.all.filter(rival => rival.ledge == place.ledge and rival != place).flat_map(rival => {
    theirs = paint_of(rival, camera)
    pixels.filter(
      pixel => is_in_area(camera, rival, pixel)
        and theirs.all(spot => (pixel - spot).length() > 1.5)
    )
  })
}

test "where the overview crowds landmarks together, a click on one's paint chooses that one" {
  set_time_limit(300s)
  tab = open_game()
  tab.set_reduced_motion(true)
  tab.press("m")
  var strays = Set<Place>(), clicks = 0
  for place in Place.all[1..] {
    moves = descend(place.ledge - 1, way_in(place) + [:map])
    camera = camera_at(tab, place.ledge - 1, is_overview: true)
    pixels = contested_pixels(camera, place)
    for group in pixels.chunks(pixels.size / 5 + 1) {
      resume(tab, moves)
      wait(500ms)
      click_canvas(tab, group[0])
      clicks += 1
      if tab.texts(css("h2")) != [labels.title(replay(moves), place)] { strays.add(place) }
    }
  }

  expect clicks > 0
  expect strays.keys() == []
}
