// A case is played in season 1 unless it names another.
import ./helpers { ask, season_after, tallies }

test "the player has two lies, about different memories" {
  var show = season_after(["tell a 19", "plant blanche 1"])
  expect ask(edit show, "plant augusta 1").starts_with("You have already lied about that one")
  expect ask(edit show, "plant augusta 3").contains("[lie 3, ")
  expect ask(edit show, "plant augusta 8").starts_with("You have no lies left.")

  house = ask(edit show, "look")
  expect house.starts_with("=== EPISODE 4 ") and house.ends_with("Lies left: 0.")
}

test "a lie is refused for nothing if the player knows that it would be caught" {
  var show = season_after([])
  expect ask(edit show, "plant augusta 19").starts_with("Augusta and Everett can check that one")
  expect ask(edit show, "plant augusta 9").starts_with("Everett can check that one")
  _ = ask(edit show, "dig 5")
  expect ask(edit show, "plant blanche 5").starts_with("Blanche can check that one")

  expect ask(edit show, "plant") == "That line goes: plant NAME N"
  expect ask(edit show, "plant blanche") == "That line goes: plant NAME N"
  expect ask(edit show, "p b 25") == "Your memories are numbered from 1 to 24."

  house = ask(edit show, "look")
  expect house.starts_with("=== EPISODE 1 ") and house.ends_with("Lies left: 2.")
}

test "a lie is still refused once a relative who can check it has heard the true memory" {
  var show = season_after(["tell a 19"])
  expect ask(edit show, "plant augusta 19").starts_with("Augusta can check that one")
}

const has_the_true_one = "Your rival has the true one, and wouldn't fall for it."
const nobody_is_left = "Nobody is left to catch him out on that one."

test "a lie is refused for nothing if the rival has said the true memory" {
  var show = season_after(["wait"])
  expect ask(edit show, "plant blanche 11") == has_the_true_one
  house = ask(edit show, "look")
  expect house.starts_with("=== EPISODE 2 ") and house.ends_with("Lies left: 2.")

  // This one was never published.
  show = season_after(["wait"], seed: 4)
  expect not ask(edit show, "recall 7").contains("sold it")
  expect ask(edit show, "plant delphine 7") == has_the_true_one
}

test "a lie is refused if the memory is known to be published, and that uncovers nothing" {
  var show = season_after([])
  expect ask(edit show, "plant blanche 12") == has_the_true_one
  expect ask(edit show, "look").contains("Blanche trust 0 of 7")
  expect ask(edit show, "recall 12").contains("You don't know what became of it")

  _ = ask(edit show, "dig 6")
  expect ask(edit show, "plant blanche 6") == has_the_true_one
  expect ask(edit show, "plant conrad 6") == "Conrad can check that one, and would catch you."
}

test "a lie is refused for nothing if all who can check the memory are convinced" {
  var show = season_after(["tell a 19", "tell a 17", "dig 18"])
  expect ask(edit show, "plant blanche 18") == nobody_is_left
  house = ask(edit show, "look")
  expect house.starts_with("=== EPISODE 3 ") and house.ends_with("Lies left: 2.")
}

test "a lie is refused if all who can check the memory have caught the rival already" {
  var show = season_after(["plant blanche 19", "dig 9"])
  expect ask(edit show, "plant blanche 9") == nobody_is_left

  // Blanche and Delphine can still catch him.
  _ = ask(edit show, "dig 15")
  expect ask(edit show, "plant conrad 15").contains("[lie 15, ")
}

test "a lie that is only hopeless for a hidden reason is accepted" {
  var show = season_after([])
  expect ask(edit show, "plant blanche 6").contains("[lie 6, ")

  show = season_after(["tell a 19", "tell a 17"])
  expect ask(edit show, "plant blanche 18").contains("[lie 18, ")
}

test "a lie with a hidden history is accepted even if the player can rule out every catcher" {
  var show = season_after(["plant blanche 19"])
  for relative in [Relative.augusta, :everett] {
    expect show.season.standing(relative).has_caught_rival
  }

  expect ask(edit show, "tell c 17").contains("racehorse. [memory 17, can't check it: ")
  expect ask(edit show, "tell d 17").contains("I can't tell. [memory 17, can't check it: ")
  expect ask(edit show, "recall 17").contains("You don't know what became of it")

  // Blanche is the last who might have caught him, and she is in the room.
  text = ask(edit show, "plant b 17")
  expect text.starts_with("You find Blanche and Conrad ")
  expect tallies(text)[0] == "lie 17, can't check it: 0, so trust is 0"
}
