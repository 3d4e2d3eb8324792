// The family of possible rules for a machine: every combination of answers to a list of questions.
// A layout is run on a whole subset of it at once, which is split only as choices are needed.
part family_meaning

import ./diagram { Diagram, Item, Level, Levels, Subset, everything, nothing }
import ./layout { Compiler }
import ./machine { Integer, Machine, Scalar, max_scalar_size }
import ./record { Record }
import ./rules { Aligning, Answer, BitOrder, Boundary, Choice, Packing, Rules, Unit, ZeroWidth }

pub data Question { choice: Choice, answers: List<Answer> }
  where every j, answer in answers { answer.choice() == choice and not answers[..j].has(answer) }

type Questions = List<Question>
  where every j in 0..it.size, i in 0..j { it[i].choice != it[j].choice }

// The diagram has a level for each question, and an option for each of its answers. Reports list
// the questions from the last level to the first.
pub type Family {
  pub readonly machine: Machine,
  pub readonly questions: Questions,
  pub readonly sets: Diagram,
  giving: List<List<Subset>>,   // by level and option, the rules that give that answer
  pub node_limit: Int? = none,  // `split` fails once the diagram is larger than this
}
  claim @sets.option_counts.size == @questions.size and @giving.size == @questions.size
  claim every level, question in @questions {
    @sets.option_counts[level] == question.answers.size
      and are_answers(@sets, level, @giving[level])
  }

pub data TooManyNodes {}

// The rules that lead to each outcome. The subsets aren't empty, and don't overlap.
pub type Cases<T> = Map<T, Subset>

pub fn Family.new(machine: Machine) -> Family {
  claim result.machine == machine

  // With the bit fields' choices at the top of the diagram, it's several times smaller.
  questions = questions_for(machine).reversed()
  var sets = Diagram.new(questions.map(question => question.answers.size))
  var giving = List<List<Subset>>()
  spec first = sets
  for level, question in questions {
    invariant sets.keeps(first) and giving.size == level
    invariant every done in 0..level { are_answers(sets, done, giving[done]) }

    var row = List<Subset>()
    spec before = sets
    for option in 0..question.answers.size {
      invariant sets.keeps(before) and row.size == option
      invariant every done in 0..option { is_answer(sets, level, done, row[done]) }

      row.push(sets.only(level, option))
    }

    giving.push(row)
  }

  Family { machine, questions, sets, giving }
}

fn questions_for(machine: Machine) -> List<Question> {
  var questions = List<Question>()
  for scalar in machine.scalars() {
    // Some compilers give even a char a whole word, or align a 10-char number on 4.
    answers = divisors(machine, [scalar, :int]).map(it => Answer.alignment(scalar, it))
    questions.push(Question { choice: :alignment(scalar), answers })
  }

  boundaries = divisors(machine, machine.scalars())
  tails = [Answer.tail(:unpadded)] + boundaries.map(it => Answer.tail(:padded(it)))
  questions + [
    Question { choice: :array_boundary, answers: boundaries.map(it => Answer.array_boundary(it)) },
    Question {
      choice: :record_boundary,
      answers: boundaries.map(it => Answer.record_boundary(it)),
    },
    Question { choice: :tail, answers: tails },
    Question { choice: :packing, answers: Packing.all.map(it => Answer.packing(it)) },
    Question { choice: :unit, answers: units(machine).map(it => Answer.unit(it)) },
    Question { choice: :bit_order, answers: BitOrder.all.map(it => Answer.bit_order(it)) },
    Question { choice: :zero_width, answers: ZeroWidth.all.map(it => Answer.zero_width(it)) },
    Question { choice: :aligning, answers: Aligning.all.map(it => Answer.aligning(it)) },
  ]
}

// Returns the numbers that divide the size of any of these types.
fn divisors(machine: Machine, scalars: [Scalar]) -> List<Boundary> {
  var found = List<Boundary>()
  for divisor in 1..=max_scalar_size {
    if scalars.any(scalar => machine.size_of(scalar) % divisor == 0) { found.push(divisor) }
  }

  found
}

// Two integer types of one size are both candidates, as their alignments may differ.
fn units(machine: Machine) -> List<Unit> {
  claim every scalar: Integer { result.has(:fixed(scalar)) == machine.has(scalar) }

  integers: List<Integer> = [:int, :char, :short, :long, :long_long]
  [Unit.declared, :declared_apart]
    + integers.filter(it => machine.has(it)).map(it => Unit.fixed(it))
}

pub fn Family.count(self, set: Subset) -> Int {
  claim result == @sets.items().count(item => @has(set, item))

  @sets.count(set)
}

pub fn Family.intersect(edit self, a: Subset, b: Subset) -> Subset {
  claim @keeps(old self) and @is_set(result)
  claim every item: Item { @has(result, item) == (@has(a, item) and @has(b, item)) }

  @sets.intersect(a, b)
}

pub fn Family.unite(edit self, a: Subset, b: Subset) -> Subset {
  claim @keeps(old self) and @is_set(result)
  claim every item: Item { @has(result, item) == (@has(a, item) or @has(b, item)) }

  @sets.unite(a, b)
}

pub fn Family.forget(edit self, set: Subset, levels: Levels) -> Subset {
  claim @keeps(old self) and @is_set(result)
  claim every item: Item { @has(result, item) == @sets.has_variant(set, levels, item) }

  @sets.forget(set, levels)
}

// Returns one of the sets of rules in a subset, which are numbered from 0.
pub fn Family.rules_at(self, set: Subset, index: Int) -> Rules {
  var rules = Rules {}
  for level, option in @sets.item(set, index) { rules.adopt(@questions[level].answers[option]) }
  rules
}

// Returns the part of a subset that gives one answer.
pub fn Family.part_giving(edit self, set: Subset, level: Level, option: Size) -> Subset {
  claim @keeps(old self) and @is_set(result)
  claim every item: Item {
    @has(result, item) == (@has(set, item) and @sets.option(item, level) == option)
  }

  @sets.intersect(set, @giving[level][option])
}

// Sorts a subset by what `attempt` returns under each of its sets of rules, and adds it to `cases`.
// The attempt begins with nothing decided, and is made again for each answer to a choice it needs.
pub fn Family.split<T: Key + Plain>(
  edit self,
  set: Subset,
  edit cases: Cases<T>,
  attempt: fn(Rules) -> T fails Choice,
) {
  proved require @is_set(set) and @are_cases(cases)
  claim @keeps(old self) and @are_cases(cases)

  // Each set of rules is filed under what the attempt gives for it, and nothing else changes.
  claim every item: Item {
    if succeeds and (old self).has(set, item) {
      any outcome: T {
        gives(attempt, rules_of(@questions, item), outcome) and @is_in(cases, outcome, item)
      }
    }
  }

  claim every outcome: T, item: Item {
    if (old self).is_in(old cases, outcome, item) { @is_in(cases, outcome, item) }
  }

  claim every outcome: T, item: Item {
    if @is_in(cases, outcome, item) {
      (old self).is_in(old cases, outcome, item)
        or ((old self).has(set, item) and gives(attempt, rules_of(@questions, item), outcome))
    }
  }

  var pending: List<(Rules, Subset)> = [(Rules {}, set)]
  while pending.pop() is some((rules, part)) {
    invariant @keeps(old self) and @are_cases(cases)
    invariant every entry in pending { @is_pending(entry.0, entry.1, set) }
    invariant every outcome: T, item: Item {
      if @is_in(cases, outcome, item) {
        (old self).is_in(old cases, outcome, item)
          or ((old self).has(set, item) and gives(attempt, rules_of(@questions, item), outcome))
      }
    }

    invariant every outcome: T, item: Item {
      if (old self).is_in(old cases, outcome, item) { @is_in(cases, outcome, item) }
    }

    invariant every item: Item {
      if (old self).has(set, item) {
        (any entry in pending { @has(entry.1, item) }) or any outcome: T {
          gives(attempt, rules_of(@questions, item), outcome) and @is_in(cases, outcome, item)
        }
      }
    }

    if part == nothing { continue }
    if @node_limit is some(limit) and @sets.node_count() > limit { fail TooManyNodes {} }
    outcome = attempt(rules) catch choice {
      level = @questions.find_where(question => question.choice == choice)
        else panic("a record only uses the machine's types")
      @decide(level, rules, part, edit pending)
      continue
    }

    @add_case(edit cases, outcome, part)
  }
}

// Divides a part by its answers to one more question, and adds the pieces to `pending`.
fn Family.decide(
  edit self,
  level: Level,
  rules: Rules,
  part: Subset,
  edit pending: List<(Rules, Subset)>,
) {
  proved require @is_pending(rules, part, part)
  claim @keeps(old self) and (old pending).is_prefix_of(pending)
  claim every at in (old pending).size..pending.size {
    @is_pending(pending[at].0, pending[at].1, part)
  }

  claim every item: Item {
    if @has(part, item) {
      any entry in pending { @has(entry.1, item) }
    }
  }

  for option in 0..@questions[level].answers.size {
    invariant every item: Item {
      if @has(part, item) and @sets.option(item, level) < option {
        any entry in pending { @has(entry.1, item) }
      }
    }

    narrower = @part_giving(part, level, option)
    if narrower == nothing { continue }
    var decided = rules
    decided.adopt(@questions[level].answers[option])
    prove every item: Item {
      if @has(narrower, item) { rules_of(@questions, item).extends(decided) }
    } by {
      rules_give_answer(self, level, item)
    }

    pending.push((decided, narrower))
  }
}

pub fn Family.add_case<T: Key + Plain>(edit self, edit cases: Cases<T>, outcome: T, set: Subset) {
  proved require @is_set(set) and @are_cases(cases)
  claim @keeps(old self) and @are_cases(cases)
  claim every other: T, item: Item {
    @is_in(cases, other, item)
      == ((old self).is_in(old cases, other, item)
        or (other == outcome and (old self).has(set, item)))
  }

  edit known = cases.get_or_insert(outcome, nothing)
  known = @unite(known, set)
}
