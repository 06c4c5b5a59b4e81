// One episode: the player's move, the rival's answer to it, and how each listener reacts.
part of game

// A memory is named by its position in the game's list.
pub type Move =
  | tell(listener: Relative, memory: Int)
  | plant(listener: Relative, memory: Int)
  | wait

// A source is how the relative knows the truth.
pub type Response =
  | judged(Verdict)
  | caught_you(source: Passage)
  | caught_rival(source: Passage, refund: Int)
  | has_caught_rival

pub data Reaction { listener: Relative, response: Response, standing: Standing }

pub data Conversation {
  memory: Int,
  is_lie: Bool = false,
  gathering: Gathering,
  reactions: List<Reaction>,
}

// What was said in one episode.
pub data Transcript { yours: Conversation?, rivals: Conversation? }

pub type AlreadyConvinced { pub relative: Relative }

// Plays one episode: the player's move, and then the rival's.
pub fn Game.play(edit self, move: Move) -> Transcript {
  require @ending() is none
  require if move is :tell(_, memory) | :plant(_, memory) { 0 <= memory < @memories.size }
  proved require if move is :plant(_, _) {
    every relative: Relative {
      if is_on_stage(@gatherings, relative) { not believes(@memories, relative) }
    }
  }

  // A move that's refused costs nothing.
  claim if fails { identical(self, old self) }

  // Only asking for someone who has left the stage, or a forbidden lie, is refused. Any other move
  // takes one episode.
  claim fails
    == (move is :tell(listener, _) | :plant(listener, _)
        and not is_on_stage(old @gatherings, listener)
      or move_is_refused_lie(old self, move))
  claim if succeeds {
    @episode == old @episode + 1 and @dug == old @dug and @is_staged()
  }

  // The memory that was asked for is told to everyone in that relative's room.
  claim if succeeds and move is :tell(listener, memory) {
    result.yours is some(talk)
      and talk.memory == memory
      and talk.gathering == (old @gatherings).first_where(each => each.relatives.has(listener))
      and is_fair_hearing(talk, old @memories)
  }

  // The rival only repeats a lie that the player has just told, and that someone carried to him.
  claim if succeeds and result.rivals is some(talk) and talk.is_lie {
    move is :plant(_, memory)
      and talk.memory == memory
      and @memories[memory].testimony.lie_informer is not none
  }

  yours: Conversation? = match move {
    :tell(listener, memory) => @converse(:you, memory, @gathering_of(listener))
    :plant(listener, memory) => @plant(memory, @gathering_of(listener))
    :wait => none
  }

  rivals = @play_rival(move)
  @episode += 1
  @gather()
  Transcript { yours, rivals }
}

fn Game.gathering_of(self, listener: Relative) -> Gathering {
  @gatherings.first_where(each => each.relatives.has(listener))
    else fail AlreadyConvinced { relative: listener }
}

fn Game.converse(edit self, speaker: Claimant, memory: Int, gathering: Gathering) -> Conversation {
  proved require 0 <= memory < @memories.size
  proved require @memories[memory].testimony.trail.has_reached(:claimant(speaker))
  proved require if speaker == :rival {
    every listener in gathering.relatives { not believes(@memories, listener) }
  }

  claim result.memory == memory and result.gathering == gathering
  claim if speaker == :you { is_fair_hearing(result, old @memories) }
  claim if speaker == :rival {
    every relative: Relative {
      own_trust(@memories, relative) == own_trust(old @memories, relative)
    }
  }

  scene = Scene { episode: @episode, speaker, room: gathering.room }
  edit detail = @memories[memory].testimony
  hearings = detail.say(scene, gathering.relatives, gathering.bystander)
  if not detail.trail.has_reached(:claimant(:rival))
      and rival.choose_informer(edit @rng, gathering) is some(informer) {
    detail.leak(scene, informer)
  }

  prove every relative: Relative {
    keeps_faith(old @memories, @memories, relative)
      and (speaker == :you or own_trust(@memories, relative) == own_trust(old @memories, relative))
  } by {
    trust.more_hearings_keep_trust(old @memories, @memories, memory, hearings, speaker, relative)
  }

  prove if speaker == :you {
    every hearing in hearings { gains_just(old @memories, @memories, hearing) }
  } by {
    trust.own_hearings_add_up(old @memories, @memories, memory, hearings)
  }

  reactions = hearings.map(hearing => {
    standing = @standing(hearing.listener)
    is_ignored = speaker == :rival and standing.has_caught_rival
    response: Response = if is_ignored { :has_caught_rival } else { :judged(hearing.verdict) }
    Reaction { listener: hearing.listener, response, standing }
  })

  Conversation { memory, gathering, reactions }
}

fn Game.plant(edit self, memory: Int, gathering: Gathering) -> Conversation {
  proved require 0 <= memory < @memories.size
  proved require every listener in gathering.relatives { not believes(@memories, listener) }
  claim fails == cannot_lie_in_room(old self, memory, gathering)
  claim if fails { identical(self, old self) }
  claim are_worth_the_same(old @memories, @memories)

  // Just those who can check the memory catch him, and each names a true source.
  claim if succeeds {
    every reaction in result.reactions {
      if reaction.response is :caught_you(source) {
        is_source(@memories[memory].testimony.trail.passages, source, reaction.listener)
      } else {
        not @memories[memory].testimony.trail.can_check(reaction.listener)
      }
    }
  }

  if lie_rules.lie_refusal(self, memory, gathering) is some(refusal) { fail refusal }
  edit detail = @memories[memory].testimony
  catches = detail.plant(Lie { episode: @episode, gathering })
  if catches.is_empty() and rival.choose_informer(edit @rng, gathering) is some(informer) {
    detail.leak_lie(informer)
  }

  prove every relative: Relative { keeps_faith(old @memories, @memories, relative) } by {
    trust.more_catches_keep_trust(old @memories, @memories, memory, catches, :you, relative)
  }

  reactions = gathering.relatives.map(listener => Reaction {
    listener,
    response: if source_named_by(listener, catches) is some(source) {
      :caught_you(source)
    } else {
      :judged(:cannot_check)
    },
    standing: @standing(listener),
  })

  Conversation { memory, is_lie: true, gathering, reactions }
}

fn source_named_by(listener: Relative, catches: [Catch]) -> Passage? {
  catches.first_where(caught => caught.catcher == listener)?.source
}

fn Game.play_rival(edit self, your_move: Move) -> Conversation? {
  proved require if your_move is :plant(_, memory) { 0 <= memory < @memories.size }
  claim if result is some(talk) and talk.is_lie {
    your_move is :plant(_, memory)
      and talk.memory == memory
      and @memories[memory].testimony.lie_informer is not none
  }

  // He only falls for a lie that could trap him.
  claim if result is some(talk) and talk.is_lie { could_trap(old @memories, talk.memory) }

  // His turn leaves the trust of those who have caught him just where it was.
  claim every relative: Relative {
    if has_caught_rival(old @memories, relative) {
      trust_in(@memories, relative) == trust_in(old @memories, relative)
    }
  }

  // Anyone whom the player has just convinced walks out on him.
  var audiences = List<Gathering>()
  for gathering in @gatherings {
    invariant every audience in audiences {
      every relative in audience.relatives { not believes(@memories, relative) }
    }

    relatives = gathering.relatives.filter(relative => not @is_convinced(relative))
    audiences.push(Gathering { ..gathering, relatives })
  }

  have_caught_rival = Relative.all.filter(relative => @standing(relative).has_caught_rival)

  // He falls for a lie in the episode in which it's planted, or never.
  if your_move is :plant(_, memory)
      and @memories[memory].testimony.lie_informer is not none
      and rival.choose_room_for_lie(@memories[memory].testimony.trail, audiences, have_caught_rival)
        is some(gathering) {
    return @repeat_lie(memory, gathering)
  }

  plan = try rival.choose_plan(@memories, audiences, have_caught_rival)
  @converse(:rival, plan.memory, plan.gathering)
}

fn Game.repeat_lie(edit self, memory: Int, gathering: Gathering) -> Conversation {
  proved require 0 <= memory < @memories.size
  proved require @memories[memory].testimony.lie_informer is not none
  claim are_worth_the_same(old @memories, @memories)
  claim every relative: Relative {
    own_trust(@memories, relative) == own_trust(old @memories, relative)
  }

  // Whoever catches him names a true source.
  claim every reaction in result.reactions {
    if reaction.response is :caught_rival(source, _) {
      is_source(@memories[memory].testimony.trail.passages, source, reaction.listener)
    }
  }

  before = gathering.relatives.map(listener => @standing(listener))
  listening = gathering.relatives.filter(listener => not @standing(listener).has_caught_rival)
  catches = @memories[memory].testimony.repeat_lie(listening)
  prove every relative: Relative {
    keeps_faith(old @memories, @memories, relative)
      and own_trust(@memories, relative) == own_trust(old @memories, relative)
  } by {
    trust.more_catches_keep_trust(old @memories, @memories, memory, catches, :rival, relative)
  }

  var reactions = List<Reaction>()
  for i, listener in gathering.relatives {
    standing = @standing(listener)
    response: Response = if before[i].has_caught_rival {
      :has_caught_rival
    } else if source_named_by(listener, catches) is some(source) {
      :caught_rival(source, standing.trust - before[i].trust)
    } else {
      :judged(:cannot_check)
    }

    reactions.push(Reaction { listener, response, standing })
  }

  Conversation { memory, is_lie: true, gathering, reactions }
}

// Each relative in the room gives their verdict on the memory, and gains just what it earns.
pub spec fn is_fair_hearing(talk: Conversation, before: [Memory]) -> Bool {
  0 <= talk.memory < before.size
    and talk.reactions.size == talk.gathering.relatives.size
    and every i, reaction in talk.reactions {
      reaction.listener == talk.gathering.relatives[i]
        and reaction.response is :judged(verdict)
        and verdict == before[talk.memory].testimony.verdict(reaction.listener)
        and reaction.standing.trust == trust_in(before, reaction.listener) + verdict.points()
        and reaction.standing.has_heard_secret
          == (had_secret(before, reaction.listener) or verdict is :certain)
    }
}

// Every memory has the same trail and the same hearings, which are all that a verdict goes by.
pub spec fn are_worth_the_same(before: [Memory], after: [Memory]) -> Bool {
  after.size == before.size and every i in 0..before.size {
    after[i].testimony.trail == before[i].testimony.trail
      and after[i].testimony.hearings == before[i].testimony.hearings
  }
}
