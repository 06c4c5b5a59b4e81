// The things that might have happened to the Vales. Each family's past draws on some of them.
// Details are in Dorian's words, and mention no living relative, so anyone can have witnessed them.

pub data Storyline { title: Text, details: List<Text> }

pub const storylines: List<Storyline> = [
  Storyline {
    title: "The night the boathouse burned",
    details: [
      "I went back in for the accordion.",
      "The matches came from the Flamingo Motel.",
      "We agreed to blame the swans.",
    ],
  },
  Storyline {
    title: "Father's fourth wedding",
    details: [
      "The bride said the wrong name, twice.",
      "I hid the real ring in the aspic.",
      "The priest was an actor we hired that morning.",
    ],
  },
  Storyline {
    title: "Mother's first coma",
    details: [
      "She woke up once, asked for gin, and went back under.",
      "I painted her nails green so she'd have to wake up.",
      "We found her slippers wet every morning.",
    ],
  },
  Storyline {
    title: "Uncle Thaddeus's first funeral",
    details: [
      "The coffin was full of encyclopedias.",
      "I saw him at the back, in a veil, enjoying it.",
      "I cribbed the eulogy from a seed catalog.",
    ],
  },
  Storyline {
    title: "The summer of the evil twin",
    details: [
      "We told them apart by how they buttered toast.",
      "I left sandwiches outside the attic door.",
      "We sent the wrong one back to Zurich.",
    ],
  },
  Storyline {
    title: "The avalanche at St. Moritz",
    details: [
      "We lived for three days on cocktail onions.",
      "I wrote my will on a lift ticket.",
      "It was my yodel that started it.",
    ],
  },
  Storyline {
    title: "The regatta scandal",
    details: [
      "I drilled the hole with Father's corkscrew.",
      "The trophy is at the bottom of the koi pond.",
      "I never could swim. I was standing on a sandbar.",
    ],
  },
  Storyline {
    title: "The kidnapping of the poodle",
    details: [
      "The ransom note misspelled 'poodle'.",
      "We paid in board game money, and got change.",
      "The dog that came back was a different dog.",
    ],
  },
  Storyline {
    title: "The masquerade ball",
    details: [
      "I was the back half of the horse.",
      "There were two Marie Antoinettes, and only one left.",
      "I cut the lights at eleven, an hour too early.",
    ],
  },
  Storyline {
    title: "Your bout of amnesia",
    details: [
      "I faked the last two weeks to get out of tennis.",
      "I would only answer to 'Captain Marguerite'.",
      "It was the smell of burnt toffee that cured me.",
    ],
  },
  Storyline {
    title: "The theft of the Vale emerald",
    details: [
      "The one in the safe is a cough drop.",
      "I carried it past the police in my cheek.",
      "The pawnbroker gave us forty dollars and a banjo.",
    ],
  },
  Storyline {
    title: "The seance in the east wing",
    details: [
      "I did the knocking, but not the last knock.",
      "The board spelled out a recipe for chowder.",
      "Grandfather's ghost asked who had his good hat.",
    ],
  },
  Storyline {
    title: "Your elopement to Reno",
    details: [
      "I lost my nerve at a gas station in Winnemucca.",
      "The ladder was at the wrong window for an hour.",
      "I still have half of the annulment.",
    ],
  },
  Storyline {
    title: "The hurricane at the lighthouse",
    details: [
      "We kept the lamp lit with Father's best brandy.",
      "I confessed everything to a wet pelican.",
      "The keeper had a portrait of Mother under his bed.",
    ],
  },
  Storyline {
    title: "Father's murder trial",
    details: [
      "The victim sent flowers on the second day.",
      "I ate Exhibit C during the recess.",
      "His alibi was tap lessons, and he was too proud to say.",
    ],
  },
  Storyline {
    title: "The baby on the doorstep",
    details: [
      "The basket was lined with Father's stationery.",
      "I named her Tuesday, though it was a Friday.",
      "She had the Vale birthmark, until we bathed her.",
    ],
  },
  Storyline {
    title: "The battle for Vale Cosmetics",
    details: [
      "The secret ingredient is mayonnaise.",
      "I spent the board meeting inside the credenza.",
      "The deciding vote was cast by a sleeping man's elbow.",
    ],
  },
  Storyline {
    title: "The duel in the rose garden",
    details: [
      "I loaded both pistols with capers.",
      "The Count fainted on the count of three.",
      "I got my scar from a rosebush on the way home.",
    ],
  },
  Storyline {
    title: "The weekend down the old mine",
    details: [
      "We sang the soap jingle until they found us.",
      "I knew the way out by Saturday, and didn't say.",
      "Someone had left a set table down there, for two.",
    ],
  },
  Storyline {
    title: "The unveiling of the portrait",
    details: [
      "There's another face under Mother's, with a beard.",
      "I cut the eyeholes, and I cut them too far apart.",
      "The painter left by the laundry chute.",
    ],
  },
]
