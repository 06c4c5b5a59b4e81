// Lies, as the player sees them. A case is played in season 1 unless it names another.
import ./cast { Relative }
import ./helpers { ask, season_after, tallies, wait_to_the_end }

test "a relative who can check a lie catches the player, and the truth is worth as much as ever" {
  var show = season_after([])
  text = ask(edit show, "plant blanche 5")
  expect text.contains("YOU The avalanche at St. Moritz. {show.season.memories[4].false_words}")
  expect text.contains("Everett told me in 1976. [lie 5, caught you: -3, so trust is -3]")
  expect text.contains("corners Augusta and Everett in the library.")
  expect tallies(text)[1].starts_with("memory 11, ") and text.ends_with("Lies left: 1.")

  history = ask(edit show, "recall 5")
  expect history.contains("(worth 5)") and history.contains("Everett told Blanche in 1976.")
  expect tallies(ask(edit show, "tell blanche 5"))[0] == "memory 5, no way out: +5, so trust is 2"
}

test "a lie that nobody catches uncovers nothing, and is recalled with those who heard it" {
  var show = season_after([])
  before = ask(edit show, "recall 6")
  expect tallies(ask(edit show, "plant blanche 6"))[0] == "lie 6, can't check it: 0, so trust is 0"
  expect before.contains("(worth 5?)") and not before.contains("magazine")
  expect ask(edit show, "recall 6")
    == "{before} Your lie: \"It was my trousers splitting that started it.\" "
      + "- Blanche and Mrs. Pike heard you tell it in the family crypt in episode 1."
}

test "the player has two lies, about different memories" {
  var show = season_after(["tell a 19", "plant blanche 1"])
  expect ask(edit show, "plant augusta 1").starts_with("You have already lied about that one")
  expect ask(edit show, "plant augusta 3").contains("[lie 3, ")
  expect ask(edit show, "plant augusta 8").starts_with("You have no lies left.")

  house = ask(edit show, "look")
  expect house.starts_with("=== EPISODE 4 ") and house.ends_with("Lies left: 0.")
}

test "a lie is refused for nothing if the player knows that it would be caught" {
  var show = season_after([])
  expect ask(edit show, "plant augusta 19").starts_with("Augusta and Everett can check that one")
  expect ask(edit show, "plant augusta 9").starts_with("Everett can check that one")
  _ = ask(edit show, "dig 5")
  expect ask(edit show, "plant blanche 5").starts_with("Blanche can check that one")

  expect ask(edit show, "plant") == "That line goes: plant NAME N"
  expect ask(edit show, "plant blanche") == "That line goes: plant NAME N"
  expect ask(edit show, "p b 25") == "Your memories are numbered from 1 to 24."

  house = ask(edit show, "look")
  expect house.starts_with("=== EPISODE 1 ") and house.ends_with("Lies left: 2.")
}

test "a lie is still refused once a relative who can check it has heard the true memory" {
  var show = season_after(["tell a 19"])
  expect ask(edit show, "plant augusta 19").starts_with("Augusta can check that one")
}

const has_the_true_one = "Your rival has the true one, and wouldn't fall for it."
const nobody_is_left = "Nobody is left to catch him out on that one."

test "a lie is refused for nothing if the rival has said the true memory" {
  var show = season_after(["wait"])
  expect ask(edit show, "plant blanche 11") == has_the_true_one
  house = ask(edit show, "look")
  expect house.starts_with("=== EPISODE 2 ") and house.ends_with("Lies left: 2.")

  // This one was never published.
  show = season_after(["wait"], seed: 4)
  expect not ask(edit show, "recall 7").contains("sold it")
  expect ask(edit show, "plant delphine 7") == has_the_true_one
}

test "a lie is refused if the memory is known to be published, and that uncovers nothing" {
  var show = season_after([])
  expect ask(edit show, "plant blanche 12") == has_the_true_one
  expect ask(edit show, "look").contains("Blanche trust 0 of 7")
  expect ask(edit show, "recall 12").contains("You don't know what became of it")

  _ = ask(edit show, "dig 6")
  expect ask(edit show, "plant blanche 6") == has_the_true_one
  expect ask(edit show, "plant conrad 6") == "Conrad can check that one, and would catch you."
}

test "a lie is refused for nothing if all who can check the memory are convinced" {
  var show = season_after(["tell a 19", "tell a 17", "dig 18"])
  expect ask(edit show, "plant blanche 18") == nobody_is_left
  house = ask(edit show, "look")
  expect house.starts_with("=== EPISODE 3 ") and house.ends_with("Lies left: 2.")
}

test "a lie is refused if all who can check the memory have caught the rival already" {
  var show = season_after(["plant blanche 19", "dig 9"])
  expect ask(edit show, "plant blanche 9") == nobody_is_left

  // Blanche and Delphine can still catch him.
  _ = ask(edit show, "dig 15")
  expect ask(edit show, "plant conrad 15").contains("[lie 15, ")
}

test "a lie that is only hopeless for a hidden reason is accepted" {
  var show = season_after([])
  expect ask(edit show, "plant blanche 6").contains("[lie 6, ")

  show = season_after(["tell a 19", "tell a 17"])
  expect ask(edit show, "plant blanche 18").contains("[lie 18, ")
}

test "while its history is hidden, a lie is accepted even if the player can rule out every catcher" {
  var show = season_after(["plant blanche 19"])
  for relative in [Relative.augusta, :everett] {
    expect show.season.standing(relative).has_caught_rival
  }

  expect ask(edit show, "tell c 17").contains("racehorse. [memory 17, can't check it: ")
  expect ask(edit show, "tell d 17").contains("I can't tell. [memory 17, can't check it: ")
  expect ask(edit show, "recall 17").contains("You don't know what became of it")

  // Blanche is the last who might have caught him, and she is in the room.
  text = ask(edit show, "plant b 17")
  expect text.starts_with("You find Blanche and Conrad ")
  expect tallies(text)[0] == "lie 17, can't check it: 0, so trust is 0"
}

test "the rival repeats a lie in the first of the best rooms, and gives back what he took" {
  var show = season_after(["tell a 19", "tell b 4"])
  text = ask(edit show, "plant blanche 1")
  expect tallies(text)
    == ["lie 1, can't check it: 0, so trust is 3", "lie 1, caught him: +3, so trust is 0"]
  expect show.season.memories[0].testimony.lie_informer == :outsider(:housekeeper)
  expect text.contains(
    "corners Conrad in the library. RIVAL The hurricane at the lighthouse. I confessed nothing"
  )
  expect text.contains("I was there in 1958. [lie 1, caught him")

  house = ask(edit show, "look")
  expect house.starts_with("=== EPISODE 4 ") and house.ends_with("Lies left: 1.")
  expect house.count("has caught him") == 1
  expect house.contains("Conrad trust 0 of 7, needs a secret, has caught him")

  history = ask(edit show, "recall 1")
  expect history.contains("(worth 5)") and not history.contains("?")
  expect history.contains("It could move Conrad and Delphine. Your lie: \"I confessed nothing")
}

test "the rival never moves those who have caught him, and doesn't seek them out" {
  var show = season_after([])
  text = ask(edit show, "plant blanche 19")
  expect text.contains("corners Augusta and Everett in the library.")
  expect text.count("[lie 19, caught him: 0, so trust is 0]") == 2

  var later = ""
  while not show.is_over() {
    later.add(ask(edit show, "wait"))
    expect show.season.standing(:augusta).trust == 0 and show.season.standing(:everett).trust == 0
  }

  expect later.contains(", has caught him: 0, so trust is 0]")
  for company in later.split_text("corners ").list()[1..].map(rest => rest.cut_text(" RIVAL ").0) {
    expect ["Blanche", "Conrad", "Delphine"].any(name => company.contains(name))
  }
}

test "the rival doesn't fall for a lie if he has the true memory" {
  var show = season_after([])
  text = ask(edit show, "plant blanche 6")
  expect show.season.memories[5].testimony.lie_informer is not none
  expect text.contains("corners Augusta and Everett in the library.")
  expect tallies(text)[1].starts_with("memory 11, ")
  expect not wait_to_the_end(edit show).contains(show.season.memories[5].false_words)
}

test "the rival never says a lie that nobody carried to him" {
  var show = season_after(["tell a 19"])
  text = ask(edit show, "plant blanche 1")
  expect show.season.memories[0].testimony.lie_informer is none
  expect text.contains("corners Conrad on the terrace")
    and tallies(text)[1].starts_with("memory 6, ")
  expect not wait_to_the_end(edit show).contains(show.season.memories[0].false_words)
}

test "catching the rival can convince a relative, even one who has heard the true memory" {
  var show = season_after(["tell a 19", "tell b 4", "tell c 5", "tell d 8", "tell b 3"])
  text = ask(edit show, "plant delphine 4")
  expect text.contains("corners Blanche on the terrace.")
  expect text.contains("[lie 4, caught him: +3, so trust is 8]")
  expect text.contains("Blanche is CONVINCED.")
  expect ask(edit show, "plant blanche 9").starts_with("Blanche is already convinced.")
  expect show.season.episode == 7 and show.season.lies_left() == 1
}

test "the ending traces a lie that the rival repeated" {
  var show = season_after(["plant blanche 19"])
  expect wait_to_the_end(edit show).contains(
    "Your lie: \"I had no idea of the way out, so I bribed the canary.\" "
      + "You said it aloud in the family crypt in episode 1. Mrs. Pike heard it said in episode 1. "
      + "Mrs. Pike told the other Dorian in episode 1. You have lost"
  )
}
