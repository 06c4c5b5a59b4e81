const blanche: Holder = :relative(:blanche)
const sven: Holder = :outsider(:chauffeur)
const rival: Holder = :claimant(:rival)

fn said(voice: Voice, from: Holder, to: Holder) -> Text {
  voice.passage(Passage { from, to, when: :year(1970) }).trim_suffix(" in 1970")
}

test "the narrator describes each kind of passage" {
  expect said(narrator, :event, :claimant(:you)) == "you were there"
  expect said(narrator, :event, sven) == "Sven was there"
  expect said(narrator, blanche, sven) == "Blanche told Sven"
  expect said(narrator, blanche, :papers(:blanche)) == "Blanche put it in her Christmas newsletter"
  expect said(narrator, :papers(:delphine), sven) == "Sven read it in Delphine's diary"
  expect said(narrator, sven, :press(:tattler)) == "Sven sold it to the Harbor Tattler"
  expect said(narrator, :press(:tattler), :press(:confidential))
    == "Mansion Confidential lifted it from the Harbor Tattler"
  expect said(narrator, sven, rival) == "the other Dorian paid Sven for it"
  expect said(narrator, :papers(:delphine), rival) == "the other Dorian stole Delphine's diary"
  expect narrator.passage(Passage { from: sven, to: rival, when: :episode(2) })
    == "Sven told the other Dorian in episode 2"
}

test "a relative owns up in the first person, to whichever claimant is in the room" {
  voice = Voice { speaker: :blanche, addressee: :rival }
  expect said(voice, blanche, sven) == "I told Sven"
  expect said(voice, sven, blanche) == "Sven told me"
  expect said(voice, blanche, :papers(:blanche)) == "I put it in my Christmas newsletter"

  scene = cast.Scene { episode: 2, speaker: :you, room: :crypt }
  expect voice.passage(Passage { from: :claimant(:you), to: :scene(scene), when: :episode(2) })
    == "your competition said it aloud in the family crypt in episode 2"
}

test "names are listed as in a sentence" {
  expect names_of([:conrad]) == "Conrad"
  expect names_of([:augusta, :blanche, :conrad]) == "Augusta, Blanche and Conrad"
}
