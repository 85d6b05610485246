// Says which of a class's chains to check, and how it's called.
import ./arguments { Arguments }
import ./chain { Chain }
import ./hierarchy { is_whole_order }
import ./program { Program }
import ./subject { Subject }
import ./trace { accepts }

pub data Plan {
  name: Text,
  call: Arguments? = none,          // If there's none, one is assumed.
  used_elsewhere: List<Text> = [],  // The keywords that another chain uses, from the same call.
  is_statement: Bool = false,
}

pub fn Plan.subject(self, program: Program, order: [Size]) -> Subject {
  Subject { program, order, name: @name, is_statement: @is_statement }
}

pub fn Plan.check(self, program: Program, order: [Size]) -> Chain {
  proved require is_whole_order(program.hierarchy.lineages, order)
  claim if result.verdict is :sound and @call is some(call) {
    accepts(@subject(program, order), call)
  }

  chain.check(@subject(program, order), @call, @used_elsewhere)
}
