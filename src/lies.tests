// What comes of a lie that's allowed, as the player sees it. Each case is played in season 1.
import ./helpers { ask, season_after, tallies, wait_to_the_end }

test "a relative who can check a lie catches the player, and the truth is worth as much as ever" {
  var show = season_after([])
  text = ask(edit show, "plant blanche 5")
  expect text.contains("YOU The avalanche at St. Moritz. {show.season.memories[4].false_words}")
  expect text.contains("Everett told me in 1976. [lie 5, caught you: -3, so trust is -3]")
  expect text.contains("corners Augusta and Everett in the library.")
  expect tallies(text)[1].starts_with("memory 11, ") and text.ends_with("Lies left: 1.")

  history = ask(edit show, "recall 5")
  expect history.contains("(worth 5)") and history.contains("Everett told Blanche in 1976.")
  expect tallies(ask(edit show, "tell blanche 5"))[0] == "memory 5, no way out: +5, so trust is 2"
}

test "a lie that nobody catches uncovers nothing, and is recalled with those who heard it" {
  var show = season_after([])
  before = ask(edit show, "recall 6")
  expect tallies(ask(edit show, "plant blanche 6"))[0] == "lie 6, can't check it: 0, so trust is 0"
  expect before.contains("(worth 5?)") and not before.contains("magazine")
  expect ask(edit show, "recall 6")
    == "{before} Your lie: \"It was my trousers splitting that started it.\" "
      + "- Blanche and Mrs. Pike heard you tell it in the family crypt in episode 1."
}

test "the rival repeats a lie in the first of the best rooms, and gives back what he took" {
  var show = season_after(["tell a 19", "tell b 4"])
  text = ask(edit show, "plant blanche 1")
  expect tallies(text)
    == ["lie 1, can't check it: 0, so trust is 3", "lie 1, caught him: +3, so trust is 0"]
  expect show.season.memories[0].testimony.lie_informer == :outsider(:housekeeper)
  expect text.contains(
    "corners Conrad in the library. RIVAL The hurricane at the lighthouse. I confessed nothing"
  )
  expect text.contains("I was there in 1958. [lie 1, caught him")

  house = ask(edit show, "look")
  expect house.starts_with("=== EPISODE 4 ") and house.ends_with("Lies left: 1.")
  expect house.count("has caught him") == 1
  expect house.contains("Conrad trust 0 of 7, needs a secret, has caught him")

  history = ask(edit show, "recall 1")
  expect history.contains("(worth 5)") and not history.contains("?")
  expect history.contains("It could move Conrad and Delphine. Your lie: \"I confessed nothing")
}

test "the rival never moves those who have caught him, and doesn't seek them out" {
  var show = season_after([])
  text = ask(edit show, "plant blanche 19")
  expect text.contains("corners Augusta and Everett in the library.")
  expect text.count("[lie 19, caught him: 0, so trust is 0]") == 2

  var later = ""
  while not show.is_over() {
    later.add(ask(edit show, "wait"))
    expect show.season.standing(:augusta).trust == 0 and show.season.standing(:everett).trust == 0
  }

  expect later.contains(", has caught him: 0, so trust is 0]")
  for company in later.split_text("corners ").list()[1..].map(rest => rest.cut_text(" RIVAL ").0) {
    expect ["Blanche", "Conrad", "Delphine"].any(name => company.contains(name))
  }
}

test "the rival doesn't fall for a lie if he has the true memory" {
  var show = season_after([])
  text = ask(edit show, "plant blanche 6")
  expect show.season.memories[5].testimony.lie_informer is not none
  expect text.contains("corners Augusta and Everett in the library.")
  expect tallies(text)[1].starts_with("memory 11, ")
  expect not wait_to_the_end(edit show).contains(show.season.memories[5].false_words)
}

test "the rival never says a lie that nobody carried to him" {
  var show = season_after(["tell a 19"])
  text = ask(edit show, "plant blanche 1")
  expect show.season.memories[0].testimony.lie_informer is none
  expect text.contains("corners Conrad on the terrace")
    and tallies(text)[1].starts_with("memory 6, ")
  expect not wait_to_the_end(edit show).contains(show.season.memories[0].false_words)
}

test "catching the rival can convince a relative, even one who has heard the true memory" {
  var show = season_after(["tell a 19", "tell b 4", "tell c 5", "tell d 8", "tell b 3"])
  text = ask(edit show, "plant delphine 4")
  expect text.contains("corners Blanche on the terrace.")
  expect text.contains("[lie 4, caught him: +3, so trust is 8]")
  expect text.contains("Blanche is CONVINCED.")
  expect ask(edit show, "plant blanche 9").starts_with("Blanche is already convinced.")
  expect show.season.episode == 7 and show.season.lies_left() == 1
}

test "the ending traces a lie that the rival repeated" {
  var show = season_after(["plant blanche 19"])
  expect wait_to_the_end(edit show).contains(
    "Your lie: \"I had no idea of the way out, so I bribed the canary.\" "
      + "You said it aloud in the family crypt in episode 1. Mrs. Pike heard it said in episode 1. "
      + "Mrs. Pike told the other Dorian in episode 1. You have lost"
  )
}
