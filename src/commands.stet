// Reads a line that the player typed.
import ./cast { Relative }
import ./game { Move }

pub type Command =
  | play(Move)
  | rehearse(listener: Relative, memory: Int)
  | dig(Int)
  | recall(Int)
  | memories(Relative?)
  | family
  | look
  | help
  | quit

pub type Mistake = unknown_verb | unknown_relative | unknown_memory | usage(Verb) | shortened_quit

// A shortened word means the first verb that it fits.
pub table Verb | usage: Str {
  tell         | "tell NAME N"
  plant        | "plant NAME N"
  wait         | "wait"
  dig          | "dig N"
  recall       | "recall N"
  rehearse     | "rehearse NAME N"
  memories     | "memories [NAME]"
  family       | "family"
  look         | "look"
  help         | "help"
  quit         | "quit"
}

// Any word but "quit" can be shortened. A blank line looks around. Memories are numbered from 1 for
// the player, and from 0 in the result.
pub fn parse(line: Str, memory_count: Size) -> Command {
  claim if succeeds
      and result is :play(:tell(_, memory) | :plant(_, memory))
        | :rehearse(_, memory)
        | :dig(memory)
        | :recall(memory) {
    0 <= memory < memory_count
  }

  lowered = line.lower_ascii()
  words = lowered.words().list()
  first = words.first() else return :look
  verb = Verb.all.first_where(each => each.name.starts_with(first)) else fail Mistake.unknown_verb
  match (verb, words[1..]) {
    (:tell, [name, number]) =>
      :play(:tell(parse_relative(name), parse_memory(number, memory_count)))
    (:plant, [name, number]) =>
      :play(:plant(parse_relative(name), parse_memory(number, memory_count)))
    (:rehearse, [name, number]) =>
      :rehearse(parse_relative(name), parse_memory(number, memory_count))
    (:wait, []) => :play(:wait)
    (:dig, [number]) => :dig(parse_memory(number, memory_count))
    (:recall, [number]) => :recall(parse_memory(number, memory_count))
    (:family, []) => :family
    (:memories, []) => :memories(none)
    (:memories, [name]) => :memories(parse_relative(name))
    (:look, []) => :look
    (:help, _) => :help
    (:quit, []) => if first == verb.name { :quit } else { fail Mistake.shortened_quit }
    else => fail Mistake.usage(verb)
  }
}

fn parse_relative(word: Str) -> Relative {
  Relative.all.first_where(each => each.name.starts_with(word)) else fail Mistake.unknown_relative
}

fn parse_memory(word: Str, memory_count: Size) -> Int {
  if word.to_int() is some(number) and 1 <= number <= memory_count { return number - 1 }
  fail Mistake.unknown_memory
}
