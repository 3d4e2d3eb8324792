// What a family's subsets mean, for the claims in family.stet and in the modules that use it.
part of family

// The set of rules that an item stands for. Claims about every set of rules in the family are
// written as claims about every item.
pub spec fn rules_of(questions: [Question], item: Item) -> Rules {
  opaque

  first_answers(questions, item, questions.size)
}

spec fn first_answers(questions: [Question], item: Item, count: Int) -> Rules {
  if count <= 0 or count > questions.size { return Rules {} }
  var rules = first_answers(questions, item, count - 1)
  answer = answer_at(questions[count - 1], item, count - 1) else return rules
  rules.adopt(answer)
  rules
}

// As in the diagram, an option that's out of range counts as the first.
spec fn answer_at(question: Question, item: Item, level: Int) -> Answer? {
  question.answers.get(item.get(level) else 0) else question.answers.first()
}

// The compiler that follows an item's rules.
pub spec fn Family.compiler(self, records: [Record], item: Item) -> Compiler {
  Compiler { records, machine: @machine, rules: rules_of(@questions, item) }
}

// How an item's rules answer the question at a level.
pub spec fn Family.answer(self, item: Item, level: Int) -> Answer {
  require 0 <= level < @questions.size
  claim rules_of(@questions, item).answer_to(@questions[level].choice) == result

  proof rules_give_answer(self, level, item)

  @questions[level].answers[@sets.option(item, level)]
}

pub spec fn Family.has(self, set: Subset, item: Item) -> Bool { @sets.has(set, item) }

pub spec fn Family.is_set(self, set: Subset) -> Bool { @sets.is_set(set) }

// Whether this is an earlier family, with perhaps more subsets.
pub spec fn Family.keeps(self, earlier: Family) -> Bool {
  @machine == earlier.machine and @questions == earlier.questions and @sets.keeps(earlier.sets)
}

// Whether an item is filed under an outcome.
pub spec fn Family.is_in<T: Key + Plain>(self, cases: Cases<T>, outcome: T, item: Item) -> Bool {
  cases.get(outcome) is some(set) and @has(set, item)
}

// Whether there is an outcome, and the item is filed under it.
pub spec fn Family.is_filed<T: Key + Plain>(
  self,
  cases: Cases<T>,
  outcome: T?,
  item: Item,
) -> Bool {
  outcome is some(found) and @is_in(cases, found, item)
}

pub spec fn Family.are_cases<T: Key + Plain>(self, cases: Cases<T>) -> Bool {
  every _, set in cases { @is_set(set) }
}

// Whether an attempt gives an outcome under some of these rules' choices.
pub spec fn gives<T: Key + Plain>(
  attempt: fn(Rules) -> T fails Choice,
  rules: Rules,
  outcome: T,
) -> Bool {
  any partial: Rules {
    rules.extends(partial) and outcome_of(attempt, partial) == outcome
  }
}

// To a proof, an ordinary function's optional result is none if the call would panic.
fn outcome_of<T: Key + Plain>(attempt: fn(Rules) -> T fails Choice, rules: Rules) -> T? {
  attempt(rules) catch _ { return none }
}

// Whether a part of a subset has made all the choices in `decided` in the same way.
spec fn Family.is_pending(self, decided: Rules, part: Subset, whole: Subset) -> Bool {
  @is_set(part) and every item: Item {
    if @has(part, item) {
      @has(whole, item) and rules_of(@questions, item).extends(decided)
    }
  }
}

spec fn are_answers(sets: Diagram, level: Int, row: [Subset]) -> Bool {
  sets.option_counts.get(level) is some(options)
    and row.size == options
    and every option, set in row { is_answer(sets, level, option, set) }
}

spec fn is_answer(sets: Diagram, level: Int, option: Int, set: Subset) -> Bool {
  sets.is_set(set)
    and every item: Item { sets.has(set, item) == (sets.option(item, level) == option) }
}

// An item's rules give the answer that its option names.
pub proof fn rules_give_answer(family: Family, level: Int, item: Item) {
  require 0 <= level < family.questions.size

  spec question = family.questions[level]

  claim rules_of(family.questions, item).answer_to(question.choice)
    == question.answers[family.sets.option(item, level)]

  answer_stays(family.questions, level, item, family.questions.size)
}

proof fn answer_stays(questions: Questions, level: Int, item: Item, count: Int) {
  require 0 <= level < count <= questions.size, questions[level].answers.size > 0

  claim first_answers(questions, item, count).answer_to(questions[level].choice)
    == answer_at(questions[level], item, level)

  if level < count - 1 { answer_stays(questions, level, item, count - 1) }
}

// An item's rules make a choice by that question's level alone.
pub proof fn other_levels_are_irrelevant(questions: [Question], choice: Choice, a: Item, b: Item) {
  require every level, question in questions {
    if question.choice == choice { a.get(level) == b.get(level) }
  }

  claim rules_of(questions, a).answer_to(choice) == rules_of(questions, b).answer_to(choice)

  first_answers_agree(questions, choice, a, b, questions.size)
}

proof fn first_answers_agree(questions: [Question], choice: Choice, a: Item, b: Item, count: Int) {
  require every level, question in questions {
    if question.choice == choice { a.get(level) == b.get(level) }
  }

  claim first_answers(questions, a, count).answer_to(choice)
    == first_answers(questions, b, count).answer_to(choice)

  if count > 0 { first_answers_agree(questions, choice, a, b, count - 1) }
}
