// Says which of a class's chains to check, and how it's called.
import ./arguments { Arguments }
import ./chain { Chain }
import ./hierarchy { order_of }
import ./program { Program }
import ./trace { Subject, accepts }

pub data Plan {
  name: Text,
  call: Arguments? = none,          // If there's none, one is assumed.
  used_elsewhere: List<Text> = [],  // The keywords that another chain uses, from the same call.
}

pub fn Plan.subject(self, program: Program, order: [Size]) -> Subject {
  Subject { program, order, name: @name }
}

pub fn Plan.check(self, program: Program, order: [Size]) -> Chain {
  proved require order.first() is some(class)
    and order == order_of(program.hierarchy.lineages, class)
  claim if result.verdict is :sound and @call is some(call) {
    accepts(@subject(program, order), call)
  }

  chain.check(@subject(program, order), @call, @used_elsewhere)
}
