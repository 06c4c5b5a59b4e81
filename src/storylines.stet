// The things that might have happened to the Vales. Each family's past draws on some of them.
// Details are in Dorian's words, and mention no living relative, so anyone can have witnessed them.

// Each detail is the truth, and then the false version that Dorian can plant.
pub data Storyline { title: Text, details: List<(Text, Text)> }

pub const storylines: List<Storyline> = [
  Storyline {
    title: "The night the boathouse burned",
    details: [
      ("I went back in for the accordion.", "I went back in to make sure of the accordion."),
      (
        "The matches came from the Flamingo Motel.",
        "The matches came from the bishop's stag night.",
      ),
      ("We agreed to blame the swans.", "We agreed to blame the Swiss."),
    ],
  },
  Storyline {
    title: "Father's fourth wedding",
    details: [
      ("The bride said the wrong name, twice.", "The bride got the name right, off her cuff."),
      ("I hid the real ring in the aspic.", "I fed the real ring to a dove, and they released it."),
      (
        "The priest was an actor we hired that morning.",
        "The priest was real, but the bride was an understudy.",
      ),
    ],
  },
  Storyline {
    title: "Mother's first coma",
    details: [
      (
        "She woke up once, asked for gin, and went back under.",
        "She woke up once, fired the nurse, and went back under.",
      ),
      (
        "I painted her nails green so she'd have to wake up.",
        "I wore her good mink so she'd have to wake up.",
      ),
      (
        "We found her slippers wet every morning.",
        "We found casino chips in her bed every morning.",
      ),
    ],
  },
  Storyline {
    title: "Uncle Thaddeus's first funeral",
    details: [
      (
        "The coffin was full of encyclopedias.",
        "The coffin was full of unsold copies of his poems.",
      ),
      (
        "I saw him at the back, in a veil, enjoying it.",
        "I saw him at the front, playing the organ.",
      ),
      (
        "I cribbed the eulogy from a seed catalog.",
        "I cribbed the eulogy from the warranty on a toaster.",
      ),
    ],
  },
  Storyline {
    title: "The summer of the evil twin",
    details: [
      (
        "We told them apart by how they buttered toast.",
        "We told them apart by which one curdled the milk.",
      ),
      (
        "I left sandwiches outside the attic door.",
        "I slid pancakes under the attic door, as nothing else fit.",
      ),
      (
        "We sent the wrong one back to Zurich.",
        "We sent both back to Zurich, and were sent a third.",
      ),
    ],
  },
  Storyline {
    title: "The avalanche at St. Moritz",
    details: [
      (
        "We lived for three days on cocktail onions.",
        "We lived for three days on the St. Bernard's lunch.",
      ),
      ("I wrote my will on a lift ticket.", "I wrote my will on the ski instructor."),
      ("It was my yodel that started it.", "It was my trousers splitting that started it."),
    ],
  },
  Storyline {
    title: "The regatta scandal",
    details: [
      ("I drilled the hole with Father's corkscrew.", "I made the hole with a trained woodpecker."),
      (
        "The trophy is at the bottom of the koi pond.",
        "The trophy is in the chapel, with Grandfather in it.",
      ),
      ("I never could swim. I was standing on a sandbar.", "I swam for help, and came second."),
    ],
  },
  Storyline {
    title: "The kidnapping of the poodle",
    details: [
      ("The ransom note misspelled 'poodle'.", "The ransom note was in the poodle's own writing."),
      (
        "We paid in board game money, and got change.",
        "We paid them double to keep it another week.",
      ),
      (
        "The dog that came back was a different dog.",
        "The dog that came back was a sheep, nicely clipped.",
      ),
    ],
  },
  Storyline {
    title: "The masquerade ball",
    details: [
      ("I was the back half of the horse.", "I was the front half of the horse, and came alone."),
      (
        "There were two Marie Antoinettes, and only one left.",
        "There were three Napoleons, and one of them meant it.",
      ),
      (
        "I cut the lights at eleven, an hour too early.",
        "I went to cut the lights, and started the sprinklers.",
      ),
    ],
  },
  Storyline {
    title: "Your bout of amnesia",
    details: [
      ("I faked the last two weeks to get out of tennis.", "I meant to fake it, but I forgot."),
      ("I would only answer to 'Captain Marguerite'.", "I would only answer to the dinner gong."),
      (
        "It was the smell of burnt toffee that cured me.",
        "It was a second falling piano that cured me.",
      ),
    ],
  },
  Storyline {
    title: "The theft of the Vale emerald",
    details: [
      ("The one in the safe is a cough drop.", "The one in the safe is part of a traffic light."),
      (
        "I carried it past the police in my cheek.",
        "I carried it past the police as the olive in a martini.",
      ),
      (
        "The pawnbroker gave us forty dollars and a banjo.",
        "The pawnbroker laughed, and showed us six more.",
      ),
    ],
  },
  Storyline {
    title: "The seance in the east wing",
    details: [
      ("I did the knocking, but not the last knock.", "I did the moaning. It was the oysters."),
      ("The board spelled out a recipe for chowder.", "The board spelled out its resignation."),
      (
        "Grandfather's ghost asked who had his good hat.",
        "Grandfather's ghost asked us to keep the noise down.",
      ),
    ],
  },
  Storyline {
    title: "Your elopement to Reno",
    details: [
      (
        "I lost my nerve at a gas station in Winnemucca.",
        "I lost the ring, the car and the bride at one card table.",
      ),
      (
        "The ladder was at the wrong window for an hour.",
        "The ladder was at the right window, of a bungalow.",
      ),
      ("I still have half of the annulment.", "I had the annulment made into a lampshade."),
    ],
  },
  Storyline {
    title: "The hurricane at the lighthouse",
    details: [
      (
        "We kept the lamp lit with Father's best brandy.",
        "We let the lamp go out, and took turns shouting at ships.",
      ),
      (
        "I confessed everything to a wet pelican.",
        "I confessed nothing, though the walrus kept pressing.",
      ),
      (
        "The keeper had a portrait of Mother under his bed.",
        "The keeper had Mother's third husband under his bed.",
      ),
    ],
  },
  Storyline {
    title: "Father's murder trial",
    details: [
      ("The victim sent flowers on the second day.", "The victim was foreman of the jury."),
      ("I ate Exhibit C during the recess.", "I got engaged to Exhibit C during the recess."),
      (
        "His alibi was tap lessons, and he was too proud to say.",
        "His alibi was another murder, across town.",
      ),
    ],
  },
  Storyline {
    title: "The baby on the doorstep",
    details: [
      (
        "The basket was lined with Father's stationery.",
        "The basket came with a receipt, and thirty days to decide.",
      ),
      ("I named her Tuesday, though it was a Friday.", "I named her Welcome, after the mat."),
      (
        "She had the Vale birthmark, until we bathed her.",
        "She had the Vale mustache, and still does.",
      ),
    ],
  },
  Storyline {
    title: "The battle for Vale Cosmetics",
    details: [
      ("The secret ingredient is mayonnaise.", "The secret ingredient is a smaller jar."),
      (
        "I spent the board meeting inside the credenza.",
        "I spent the board meeting posing as a bust of the founder.",
      ),
      (
        "The deciding vote was cast by a sleeping man's elbow.",
        "The deciding vote was cast by a parrot, as Father's proxy.",
      ),
    ],
  },
  Storyline {
    title: "The duel in the rose garden",
    details: [
      (
        "I loaded both pistols with capers.",
        "I loaded one pistol with snuff and one with confetti.",
      ),
      ("The Count fainted on the count of three.", "The Count took his ten paces, and kept going."),
      ("I got my scar from a rosebush on the way home.", "I got my scar from a mail-order house."),
    ],
  },
  Storyline {
    title: "The weekend down the old mine",
    details: [
      (
        "We sang the soap jingle until they found us.",
        "We played charades in the dark until they found us.",
      ),
      (
        "I knew the way out by Saturday, and didn't say.",
        "I had no idea of the way out, so I bribed the canary.",
      ),
      (
        "Someone had left a set table down there, for two.",
        "Someone had opened a gift shop down there.",
      ),
    ],
  },
  Storyline {
    title: "The unveiling of the portrait",
    details: [
      (
        "There's another face under Mother's, with a beard.",
        "It was painted by numbers, and Mother is mostly nine.",
      ),
      (
        "I cut the eyeholes, and I cut them too far apart.",
        "I cut a mouth hole, and heckled the mayor through it.",
      ),
      (
        "The painter left by the laundry chute.",
        "The painter never left. He's in the frame, holding still.",
      ),
    ],
  },
]
