// Where each claimant is during a scene, and whom a convinced relative greets.
import ./cast { Relative, Room }
import ./helpers { ask, printed, scenes, season_after }
import ./parts { part_of }
import ./stand_ins { erratic_season }

test "the rival waits for the player to leave a room before he speaks in it" {
  var show = season_after([])
  expect printed(edit show, "tell augusta 19")
    .has("AS YOU LEAVE, the other Dorian corners Augusta and Everett in the library.")

  show = season_after([])
  expect printed(edit show, each("wait", "tell b 5"))
    .has("MEANWHILE, the other Dorian corners Augusta and Everett in the library.")
}

test "a relative whom the player convinces in person greets him" {
  var show = season_after(["tell a 19"])
  expect ask(edit show, "tell a 17").contains(
    "Augusta rises from the wheelchair that she has never needed. \"Dorian. You are late.\" "
      + "Augusta is CONVINCED."
  )
}

test "a relative who is convinced by a trap doesn't greet the player, who is elsewhere" {
  var show = season_after(["t a 6", "t c 24", "t d 7"], seed: 5609)
  text = ask(edit show, "plant c 12")
  expect text.contains(
    "[lie 12, caught him: +6, so trust is 10] Delphine returns his roses, vase first, and runs off "
      + "to look for you in slow motion. \"Wait for me, Dorian, wherever you are!\" "
      + "Delphine is CONVINCED."
  )
  expect not text.contains("slaps you")
}

// A relative only greets the player in his own scene, and does so just when he convinces them. One
// who is convinced in the rival's has another line.
fn check_greetings(yours: Str, rivals: Str) {
  for relative in Relative.all {
    part = part_of(relative)
    news = "{relative.title} is CONVINCED."
    expect yours.contains("] {part.convinced} {news}") == yours.contains(news)
    expect rivals.contains("] {part.convinced_by_trap} {news}") == rivals.contains(news)
    expect not rivals.contains(part.convinced)
  }
}

// Returns the room that's named before the claimant's first speech, if he made one.
fn room_of(scene: Str, label: Str) -> Room? {
  (setting, some(_)) = scene.cut_text(". {label} ") else return none
  Room.all.first_where(room => setting.contains(room.place)) else panic("a scene has a room")
}

// The claimants are never in one room at once, and otherwise their scenes run side by side.
fn check_whereabouts(yours: Str, rivals: Str) {
  if room_of(yours, "YOU") is some(room) and room_of(rivals, "RIVAL") == room {
    expect rivals.starts_with("AS YOU LEAVE, the other Dorian corners ")
  } else {
    expect rivals.starts_with("MEANWHILE, the other Dorian ")
  }
}

// Checks each episode of a season, and returns the narration of the player's scenes and of the
// rival's.
fn check_staging(seed: u32) -> (Text, Text) {
  var yours = "", rivals = ""
  for turn in erratic_season(seed) {
    if not turn.took_an_episode() { continue }

    text = turn.text()
    (first, second) = scenes(text)
    check_greetings(first, second)
    check_whereabouts(first, second)
    yours.add(first)
    rivals.add(second)
  }

  (yours, rivals)
}

test "the claimants never share a room, and the player is only greeted in his own" (seed: u32) {
  _ = check_staging(seed)
}

test "the staging is right in 200 seasons, which have every kind of greeting and entrance" {
  set_time_limit(120s)
  seasons = List.filled_by(200, seed => check_staging(u32(seed)))
  expect seasons.any(((yours, _)) => yours.contains("is CONVINCED."))
  expect seasons.any(((_, rivals)) => rivals.contains("is CONVINCED."))
  expect seasons.any(((_, rivals)) => rivals.contains("AS YOU LEAVE"))
}
