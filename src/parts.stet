// Each relative's character and lines.
import ./cast { Relative }

pub data Part {
  sketch: Text,
  // They are said when a memory has no way out. The episode decides which.
  amazed: List<Text>,
  // These lead up to the ways out, for a memory that has one, and for one that has more.
  wavering: Text,
  scornful: Text,
  cannot_check: Text,
  heard_before: Text,
  // These lead up to how they know the truth, so they mustn't name a source of their own.
  caught_you: Text,
  caught_rival: Text,
  // This answers all that the rival says once they have caught him.
  has_caught_rival: Text,
  convinced: Text,
  // This is played in the rival's scene, so the player has to be elsewhere.
  convinced_by_trap: Text,
}

pub fn part_of(relative: Relative) -> Part {
  match relative {
    :augusta => Part {
      sketch: "Your grandmother. She has hardly repeated a thing since the war.",
      amazed: [
        "No stranger could have told you that. Kindly wait while I raise an eyebrow.",
        "Close the door. No stranger alive knows that.",
        "I believe I shall sit down. That never left this family.",
      ],
      wavering: "Accurate. But I was not born yesterday, or even lately.",
      scornful: "You might as well recite the telephone book.",
      cannot_check: "I was not present, and I was not informed. It may be anything.",
      heard_before: "I am old, not deaf.",
      caught_you: "That is a lie, young man, and you slouched while telling it.",
      caught_rival: "Wrong. Somebody count the spoons, and then count this man's fingers.",
      has_caught_rival: "I have turned off my hearing aid. Do go on.",
      convinced: "Augusta rises from the wheelchair that she has never needed. \"Dorian. You are late.\"",
      convinced_by_trap: "Augusta drives her wheelchair over his foot, and rings for a servant. \"Find my real grandson, wherever he is loitering, and tell him that he may stay.\"",
    }
    :blanche => Part {
      sketch: "Your aunt. She tells the help everything, and will tell your rival too.",
      amazed: [
        "But I never told a soul outside the family! It nearly killed me!",
        "Oh! Oh, my pearls! Nobody out there knows that, and I would know!",
        "Darling, that's the one thing I forgot to spread around!",
      ],
      wavering: "Oh, I do want to believe it, darling. Only there's one tiny thing.",
      scornful: "Darling, everybody has that one.",
      cannot_check: "No! Really? And nobody told ME? I can't say if it's true, but it's delicious.",
      heard_before: "Old news, darling.",
      caught_you: "Darling, no! That's too false even for me to repeat.",
      caught_rival: "A fraud! In our house! Oh, this is the happiest day of my life!",
      has_caught_rival: "Save it, darling. I only stay to describe you to people later.",
      convinced: "Blanche cries \"It's Dorian!\", checks where the sofa is, and faints onto it.",
      convinced_by_trap: "Blanche shrieks \"Then the real one is somewhere else!\", and gallops off to find you, by way of every telephone in the house.",
    }
    :conrad => Part {
      sketch: "Your brother. He has debts, and sells what he knows to whoever is buying.",
      amazed: [
        "My God. I never even sold that one.",
        "Say that again. No, don't. There's no way you could have bought that.",
        "That never got out. I'd have had a cut.",
      ],
      wavering: "Not bad. I almost put down my drink.",
      scornful: "What did that cost you, five dollars?",
      cannot_check: "I can't vouch for that one, and I'd vouch for a three-legged racehorse.",
      heard_before: "I'm not that drunk yet.",
      caught_you: "Nice try. Never pass a bad check to a man who writes them.",
      caught_rival: "Whatever you paid for that one, pal, you were robbed.",
      has_caught_rival: "I'm not buying, and I'll buy anything.",
      convinced: "Conrad hurls his glass at the nearest wall. \"Damn you, Dorian. I missed you.\"",
      convinced_by_trap: "Conrad pours a drink for his real brother, remembers that you aren't here, and loyally drinks it for you.",
    }
    :delphine => Part {
      sketch: "Your fiancee, now your stepmother. She says little, and writes it all down.",
      amazed: [
        "I never dared to write that down. Not even in code.",
        "That face is a stranger's. But no stranger could know that.",
        "Don't. I had nearly managed to forget it, and nobody out there ever knew.",
      ],
      wavering: "That is just how it was. But I have been fooled by cheekbones before.",
      scornful: "How cruel, to bring me something so secondhand.",
      cannot_check: "That is a part of Dorian's life that nobody shared with me. I can't tell.",
      heard_before: "It won't break my heart twice.",
      caught_you: "You looked into my eyes, with whoever's those are, and you lied.",
      caught_rival: "That is not how it was. And to think that I nearly swooned at you.",
      has_caught_rival: "I am gazing at the horizon until you have finished.",
      convinced: "Delphine slaps you, weeps, and slaps you again. \"Twenty years, Dorian!\"",
      convinced_by_trap: "Delphine returns his roses, vase first, and runs off to look for you in slow motion. \"Wait for me, Dorian, wherever you are!\"",
    }
    :everett => Part {
      sketch: "Your cousin, a minister. He confides in the whole family, and means well.",
      amazed: [
        "Merciful heavens. That is known to the family and the Almighty, and that's all.",
        "I have prayed for a sign, though I'd hoped for a more respectable one.",
        "No outsider has ever heard that. I feel quite faint with faith.",
      ],
      wavering: "I long to believe. But doubt is a professional hazard.",
      scornful: "Forgive me, but that is better known than the Psalms.",
      cannot_check: "Nobody has ever confessed that to me, so I really couldn't say.",
      heard_before: "Even I don't give the same sermon twice.",
      caught_you: "Oh dear. That is false witness, and it's one of the big ten.",
      caught_rival: "Get thee behind me, whoever thou art. That is not what happened.",
      has_caught_rival: "I have forgiven you, which means that I needn't listen.",
      convinced: "Everett drops to his knees. \"The prodigal! Somebody find me a calf!\"",
      convinced_by_trap: "Everett turns pale. \"And I nearly gave this one the calf!\" He hitches up his cassock, and goes out to seek you in the highways and hedges.",
    }
  }
}
