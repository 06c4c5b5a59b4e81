// Answers each line that the player types.
part proofs/hidden

import ./cast { Relative }
import ./commands { Command, Mistake }
import ./drama
import ./finale
import ./game { AlreadyConvinced, Game, Move }
import ./lie_rules { LieRefusal }
import ./page { Page }
import ./rehearsal
import ./screens
import ./trust { believes }
import ./view { View }
import ./wording { names_of }

pub type Session { pub readonly season: Game, has_quit: Bool = false }
  claim @season.is_staged()

// All that takes an episode is waiting, or telling a relative who isn't convinced yet a memory or a
// lie that's allowed.
spec fn takes_an_episode(command: Command, season: Game) -> Bool {
  command is :play(:wait)
    or command is :play(:tell(listener, _)) and not believes(season.memories, listener)
    or command is :play(:plant(listener, memory))
      and not believes(season.memories, listener)
      and not lie_rules.move_is_refused_lie(season, :plant(listener, memory))
}

pub fn Session.new(seed: u32, edit out: Page) -> Session {
  season = Game.new(seed)
  screens.opening(edit out, seed)
  out.line()
  screens.house(edit out, View.new(season))
  Session { season }
}

pub fn Session.is_over(self) -> Bool { @has_quit or @season.ending() is not none }

pub fn Session.respond(edit self, line: Str, edit out: Page) {
  require not @is_over()

  // A mistake, a lookup or a refused move leaves the season just as it was, and a dig takes no
  // time.
  claim if commands.parse(line, old @season.memories.size) fails _ { identical(self, old self) }
  claim if commands.parse(line, old @season.memories.size) returns command {
    if takes_an_episode(command, old @season) {
      @season.episode == old @season.episode + 1
    } else if command is :dig(_) {
      @season.episode == old @season.episode
        and @season.memories == old @season.memories
        and @season.gatherings == old @season.gatherings
    } else {
      identical(@season, old @season)
    }
  }

  // Nothing is saved, so only the whole word leaves a season that isn't over.
  claim @has_quit == (line.lower_ascii().words().list() is ["quit"])

  command = commands.parse(line, @season.memories.size) catch mistake {
    out.paragraph(advice(mistake, @season.memories.size))
    return
  }

  match command {
    :play(move) => @play(move, edit out)
    :rehearse(listener, memory) => rehearse(edit out, View.new(@season), listener, memory)
    :dig(memory) => @dig(memory, edit out)
    :recall(memory) => screens.history(edit out, View.new(@season), memory)
    :family => screens.family(edit out, View.new(@season))
    :memories(listener) => screens.memories(edit out, View.new(@season), listener)
    :look => screens.house(edit out, View.new(@season))
    :help => screens.help(edit out)
    :quit => {
      @has_quit = true
      out.line("You drive off along the cliff road. They never find the body.")
    }
  }
}

fn advice(mistake: Mistake, memory_count: Int) -> Text {
  match mistake {
    :unknown_verb => "That isn't in the script. Type \"help\" for the commands."
    :unknown_relative => "Your relatives are {names_of(Relative.all)}."
    :unknown_memory => "Your memories are numbered from 1 to {memory_count}."
    :usage(verb) => "That line goes: {verb.usage}"
    :shortened_quit => "To leave the show for good, type \"quit\" in full."
  }
}

fn already_convinced(relative: Relative) -> Text {
  "{relative.title} is already convinced. Save your breath for the others."
}

fn rehearse(edit out: Page, view: View, listener: Relative, memory: Int) {
  if rehearsal.rehearse(view, listener, memory) is some(trial) {
    drama.narrate_rehearsal(edit out, view.memories[memory], trial)
  } else {
    out.paragraph(already_convinced(listener))
  }
}

fn Session.dig(edit self, memory: Int, edit out: Page) {
  @season.dig(memory) catch refusal {
    out.line(match refusal {
      :already_known => "You already know where that one has been. Try \"recall {memory + 1}\"."
      :none_left => "Your detective has stopped answering the telephone."
    })

    return
  }

  out.line("Your detective slides an envelope across the table. Digs left: {@season.digs_left()}.")
  out.line()
  screens.history(edit out, View.new(@season), memory)
}

fn Session.play(edit self, move: Move, edit out: Page) {
  episode = @season.episode

  // allow(slow-guard): it adds up five relatives' trust, once an episode.
  transcript = @season.play(move) catch refusal {
    out.paragraph(match refusal {
      AlreadyConvinced(asked) => already_convinced(asked.relative)
      LieRefusal(reason) => reason_not_to_lie(reason)
    })

    return
  }

  drama.narrate(edit out, View.new(@season).memories, episode, transcript)
  out.line()
  if @season.ending() is some(ending) {
    finale.narrate(edit out, @season, ending)
  } else {
    screens.house(edit out, View.new(@season))
  }
}

fn reason_not_to_lie(refusal: LieRefusal) -> Text {
  match refusal {
    :none_left => "You have no lies left. Even a Vale has limits."
    :already_told => "You have already lied about that one, and can barely keep it straight."
    :would_be_caught(checkers) => "{names_of(checkers)} can check that one, and would catch you."
    :rival_has_truth => "Your rival has the true one, and wouldn't fall for it."
    :nobody_to_catch_him => "Nobody is left to catch him out on that one."
  }
}
