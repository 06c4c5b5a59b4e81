// Everyone and everything that can hold a detail of the family's past.

// Two men say that they are Dorian Vale. The player is the real one.
pub type Claimant = you | rival

pub table Relative | title: Str {
  augusta          | "Augusta"
  blanche          | "Blanche"
  conrad           | "Conrad"
  delphine         | "Delphine"
  everett          | "Everett"
}

pub table Outsider | title: Str {
  housekeeper      | "Mrs. Pike"
  doctor           | "Dr. Lazlo"
  chauffeur        | "Sven"
  medium           | "Madame Zora"
}

pub table Publication | title: Str {
  tattler             | "the Harbor Tattler"
  confidential        | "Mansion Confidential"
  true_heirs          | "True Heirs magazine"
}

pub table Room | place: Str {
  conservatory | "in the conservatory"
  library      | "in the library"
  terrace      | "on the terrace"
  cellar       | "in the wine cellar"
  stables      | "at the stables"
  crypt        | "in the family crypt"
  staircase    | "on the grand staircase"
}

// One claimant's conversation in one episode.
pub data Scene { episode: Int, speaker: Claimant, room: Room }

pub type Holder =
  | event  // the event itself, from which its witnesses have the detail
  | claimant(Claimant)
  | relative(Relative)
  | outsider(Outsider)
  | papers(Relative)  // whatever that relative writes in
  | press(Publication)
  | scene(Scene)  // words that were said aloud, in a house whose walls have ears

// Says whether a stranger could get at what this holder has.
pub table is_exposed(holder: Holder) -> Bool {
  :event or :claimant(_) or :relative(_)               => false
  :outsider(_) or :papers(_) or :press(_) or :scene(_) => true
}

// Whatever is said to one relative here, everyone here hears.
pub data Gathering { room: Room, relatives: List<Relative>, bystander: Outsider? }
  where every i in 0..relatives.size {
    every j in 0..i { relatives[i] != relatives[j] }
  }

pub fn Gathering.has(self, holder: Holder) -> Bool {
  match holder {
    :relative(relative) => @relatives.has(relative)
    :outsider(outsider) => @bystander == outsider
    else => false
  }
}
