import test_tabs { open_tab, wait }
import ./playing { after_flights, board, open_story, take_off_anyway, text_of }

test "a heavier elephant trumpets lower" {
  expect 100.0 < tune(:choosing(:maximus))[0].from < tune(:choosing(:mo))[0].from
}

test "muting outlasts a reload" with test_tabs {
  tab = open_tab("/")
  tab.click("Mute")
  tab.reload()
  tab.click("Unmute")
  expect tab.is_visible("Mute")
}

// `starts` has the moment at which each note begins to sound.
data FakeSpeaker { is_awake: Bool = false, starts: List<Moment> = [] }

FakeSpeaker is Speaker {
  fn wake(edit self) { @is_awake = true }

  fn start(edit self, note: Note) {
    expect @is_awake
    @starts.push(Clock.now() + 1ms * ((1000.0 * note.delay).to_int() else panic("no such delay")))
  }

  fn hush(edit self) { @starts.retain(start => start <= Clock.now()) }
}

fn notes_started() -> List<Note> { Speaker.start.calls.map(call => call.args.note) }

test "a muted page starts no note, and an elephant trumpets once it's unmuted"
    with test_tabs, Speaker = FakeSpeaker {} {
  tab = open_tab("/")
  for label in ["Mute", "Draw", "Left talon"] { tab.click(label) }
  take_off_anyway(tab)
  wait(5s)
  expect text_of(tab, ".planner h2") == "Flight 2 of 4" and notes_started() == []
  for label in ["Unmute", "Draw"] { tab.click(label) }
  expect notes_started().map(note => note.is_brassy) == [true, true]
}

test "every moment of a game plays its own tune once, unless the page is muted"
    with test_tabs, Speaker = FakeSpeaker {} {
  // On this last flight Magnus gets off, and then she tips.
  var story = after_flights(3)
  board(edit story, [:magnus], [])
  playing.draw(edit story, :cedric)
  tab = open_story(story)
  mutes = each(false, true)
  if mutes { tab.click("Mute") }
  tab.reload()
  tab.click("Right talon")
  take_off_anyway(tab)
  wait(10s)
  expect text_of(tab, ".total") == "250 coins"  // That's 10 in fares, and 12 peanuts.
  moments = [Phase.loading, :flying, :landed(:mango), :flying, :tipped, :over]
  expect moments.all(moment => not tune(moment).is_empty())
  expect notes_started() == if mutes { [] } else { moments.flat_map(tune) }
}

port Listener {
  notes_heard() -> Int
}

FakeSpeaker is Listener {
  fn notes_heard(self) -> Int { @starts.count(start => start <= Clock.now()) }
}

test "the rest of a tune doesn't start after Mute, in this tab or another"
    with test_tabs, Speaker, Listener = FakeSpeaker {} {
  tab = open_story(playing.loaded([:mo], []))
  muter = if each(false, true) { open_tab("/") } else { tab }
  tab.click("Take off")
  wait(100ms)
  expect notes_started().size == 3 and Listener.notes_heard() == 1
  muter.click("Mute")
  wait(5s)
  expect Listener.notes_heard() == 1
}
