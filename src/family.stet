// The family of possible rules for a machine: every combination of answers to a list of questions.
// A layout is run on a whole subset of it at once, which is split only as choices are needed.
import ./diagram { Diagram, Level, Subset, nothing }
import ./machine { Machine, Scalar, max_scalar_size }
import ./rules { Aligning, Answer, BitOrder, Boundary, Choice, Packing, Rules, Unit, ZeroWidth }

pub data Question { choice: Choice, answers: List<Answer> }

// The diagram has a level for each question, and an option for each of its answers. Reports list
// the questions from the last level to the first.
pub type Family {
  pub readonly machine: Machine,
  pub readonly questions: List<Question>,
  pub sets: Diagram,
  giving: List<List<Subset>>,   // by level and option, the rules that give that answer
  pub node_limit: Int? = none,  // `split` fails once the diagram is larger than this
}

pub data TooManyNodes {}

// The rules that lead to each outcome. The subsets aren't empty, and don't overlap.
pub type Cases<T> = Map<T, Subset>

pub fn Family.new(machine: Machine) -> Family {
  // With the bit fields' choices at the top of the diagram, it's several times smaller.
  questions = questions_for(machine).reversed()
  var sets = Diagram.new(questions.map(question => question.answers.size))
  var giving = List<List<Subset>>()
  for level, question in questions {
    giving.push(List.filled_by(question.answers.size, option => sets.only(level, option)))
  }

  Family { machine, questions, sets, giving }
}

fn questions_for(machine: Machine) -> List<Question> {
  var questions = List<Question>()
  for scalar in machine.scalars() {
    // Some compilers give even a char a whole word, or align a 10-char number on 4.
    answers = divisors(machine, [scalar, :int]).map(it => Answer.alignment(scalar, it))
    questions.push(Question { choice: :alignment(scalar), answers })
  }

  boundaries = divisors(machine, machine.scalars())
  tails = [Answer.tail(:unpadded)] + boundaries.map(it => Answer.tail(:padded(it)))
  questions + [
    Question { choice: :array_boundary, answers: boundaries.map(it => Answer.array_boundary(it)) },
    Question {
      choice: :record_boundary,
      answers: boundaries.map(it => Answer.record_boundary(it)),
    },
    Question { choice: :tail, answers: tails },
    Question { choice: :packing, answers: Packing.all.map(it => Answer.packing(it)) },
    Question { choice: :unit, answers: units(machine).map(it => Answer.unit(it)) },
    Question { choice: :bit_order, answers: BitOrder.all.map(it => Answer.bit_order(it)) },
    Question { choice: :zero_width, answers: ZeroWidth.all.map(it => Answer.zero_width(it)) },
    Question { choice: :aligning, answers: Aligning.all.map(it => Answer.aligning(it)) },
  ]
}

// Returns the numbers that divide the size of any of these types.
fn divisors(machine: Machine, scalars: [Scalar]) -> List<Boundary> {
  var found = List<Boundary>()
  for divisor in 1..=max_scalar_size {
    if scalars.any(scalar => machine.size_of(scalar) % divisor == 0) { found.push(divisor) }
  }

  found
}

// Two integer types of one size would make units that nothing could tell apart, so only one is
// used.
fn units(machine: Machine) -> List<Unit> {
  var found: List<Unit> = [:declared, :declared_apart], sizes = Set<Int>()
  for scalar in [Scalar.int, :char, :short, :long, :long_long] {
    if machine.has(scalar) and not sizes.has(machine.size_of(scalar)) {
      sizes.add(machine.size_of(scalar))
      found.push(:fixed(scalar))
    }
  }

  found
}

pub fn Family.count(self, set: Subset) -> Int { @sets.count(set) }

// Returns one of the sets of rules in a subset, which are numbered from 0.
pub fn Family.rules_at(self, set: Subset, index: Int) -> Rules {
  var rules = Rules {}
  for level, option in @sets.item(set, index) { rules.adopt(@questions[level].answers[option]) }
  rules
}

// Returns the part of a subset that gives one answer.
pub fn Family.part_giving(edit self, set: Subset, level: Level, option: Size) -> Subset {
  @sets.intersect(set, @giving[level][option])
}

// Sorts a subset by what `attempt` returns under each of its sets of rules, and adds it to `cases`.
// The attempt begins with nothing decided, and is made again for each answer to a choice it needs.
pub fn Family.split<T: Key + Plain>(
  edit self,
  set: Subset,
  edit cases: Cases<T>,
  attempt: fn(Rules) -> T fails Choice,
) {
  var pending: List<(Rules, Subset)> = [(Rules {}, set)]
  while pending.pop() is some((rules, part)) {
    if part == nothing { continue }
    if @node_limit is some(limit) and @sets.node_count() > limit { fail TooManyNodes {} }
    outcome = attempt(rules) catch choice {
      level = @questions.find_where(question => question.choice == choice)
        else panic("a record only uses the machine's types")
      for option in 0..@questions[level].answers.size {
        narrower = @part_giving(part, level, option)
        if narrower == nothing { continue }
        var decided = rules
        decided.adopt(@questions[level].answers[option])
        pending.push((decided, narrower))
      }

      continue
    }

    @add_case(edit cases, outcome, part)
  }
}

pub fn Family.add_case<T: Key + Plain>(edit self, edit cases: Cases<T>, outcome: T, set: Subset) {
  edit known = cases.get_or_insert(outcome, nothing)
  known = @sets.unite(known, set)
}
