// The answer to a customer who asks why the nearest courier didn't come.
import ../rules/board { Board }
import ../rules/findings { Finding, Letdown, finding_for, is_let_down, letdown_for }
import ../rules/plan { Plan, is_best }
import ../rules/reasons { WhatIf, reason_for }
import ../rules/times { Pair, Times }
import ./comparison { courier_name }
import ./knock_ons { KnockOn, are_the_changes, knock_ons_of }
import ./phrases { effect_text, minutes_text }

pub data Explanation { title: Text, situation: Text, alternative: Alternative? = none }

// What would follow from sending the nearest courier after all. There's only a finding if the
// answer is about the real dispatch.
pub data Alternative {
  pair: Pair,
  premise: Text,
  knock_ons: List<KnockOn>,
  verdict: Text,
  finding: Text? = none,
}

// The plan that an answer is about. Both get the same story, and the real dispatch differs only in
// these ways:
// - It's told in the past tense.
// - Of its equally good alternatives, the one that changes least is told.
// - It may have left the nearest courier idle, and an alternative may beat it.
// - It ends with a finding, which takes over the job of calling a tie.
type Subject = best_plan | real_dispatch

fn Subject.tense(self, present: Str, past: Str) -> Text {
  if self == :best_plan { present } else { past }
}

// The answer is about the real dispatch if any cell is marked, and otherwise about the best plan.
pub fn explain(board: Board, best: Plan, order: Size) -> Explanation {
  claim result
    == if board.real_dispatch() is some(real) {
      tell(:real_dispatch, board, real, order)
    } else {
      tell(:best_plan, board, best, order)
    }

  claim if board.real_dispatch() is some(real) and is_best(board.times(), best) {
    result.blames_dispatch() == is_let_down(board.times(), real, order)
  }

  real = board.real_dispatch() else return tell(:best_plan, board, best, order)
  tell(:real_dispatch, board, real, order)
}

fn tell(subject: Subject, board: Board, plan: Plan, order: Size) -> Explanation {
  claim match reason_for(board.times(), plan, order, stays_close: subject == :real_dispatch) {
    :passed_over(other) => result.alternative is some(alternative)
      and alternative.pair == other.pair
      and are_the_changes(alternative.knock_ons, board, plan, other.plan)
      and if subject == :real_dispatch {
        alternative.finding == finding_text(
          finding_for(board.times(), order),
          letdown_for(board.times(), plan, order),
          board.orders[order],
        )
      } else {
        alternative.finding is none
      }
    else => result.alternative is none
  }

  customer = board.orders[order]
  (be, can) = (subject.tense("is", "was"), subject.tense("can", "could"))
  match reason_for(board.times(), plan, order, stays_close: subject == :real_dispatch) {
    :unreachable => Explanation {
      title: "Nobody {can} reach {customer}",
      situation: "Every pairing for this order {be} crossed out or blank, so no plan {can} serve it.",
    }
    :got_nearest => Explanation {
      title: "{customer} did get the nearest courier",
      situation: outcome(subject, board, plan, order)
        + " Nobody who {can} take this order {be} nearer.",
    }
    :passed_over(other) => passed_over(subject, board, plan, other)
  }
}

fn passed_over(subject: Subject, board: Board, plan: Plan, other: WhatIf) -> Explanation {
  Pair { courier, order } = other.pair
  (nearest, customer) = (board.couriers[courier], board.orders[order])
  times = board.times()
  away = times.minutes(courier, order) else panic("the nearest courier has a time")
  finding = if subject == :real_dispatch {
    some(finding_text(finding_for(times, order), letdown_for(times, plan, order), customer))
  } else {
    none
  }

  Explanation {
    title: "Why didn't {customer} get {nearest}?",
    situation: "{nearest} {subject.tense("is", "was")} nearest, {minutes_text(away)} away, but "
      + "{errand(subject, board, plan, courier)}. {outcome(subject, board, plan, order)}",
    alternative: Alternative {
      pair: other.pair,
      premise: "If {nearest} {subject.tense("went", "had gone")} to {customer}, then at best:",
      knock_ons: knock_ons_of(board, plan, other),
      verdict: verdict(subject, times, plan, other),
      finding,
    },
  }
}

// Says what the nearest courier does instead.
fn errand(subject: Subject, board: Board, plan: Plan, courier: Size) -> Text {
  if plan.couriers.find(courier) is some(elsewhere) {
    return "{subject.tense("goes", "went")} to {board.orders[elsewhere]}"
  }

  if subject == :best_plan { panic("a nearer courier who's free would be sent") }
  "wasn't sent anywhere"
}

fn outcome(subject: Subject, board: Board, plan: Plan, order: Size) -> Text {
  customer = board.orders[order]
  wait = plan.wait(board.times(), order)
    else return "{customer} {subject.tense("isn't", "wasn't")} served."
  waits = subject.tense("waits", "waited")
  "{customer} {waits} {minutes_text(wait)} for {courier_name(board, plan, order)}."
}

// Says what the alternative does overall.
fn verdict(subject: Subject, times: Times, plan: Plan, other: WhatIf) -> Text {
  if other.loss.orders != 0 {
    only = if other.loss.orders > 0 { "Only " } else { "" }
    count = other.plan.served().with_noun("order", "orders")
    could_be = subject.tense("could be", "could have been")
    return "{only}{count} {could_be} served, rather than {plan.served()}."
  }

  total = minutes_text(other.plan.total(times))
  if other.loss.minutes != 0 {
    move = if other.loss.minutes > 0 { subject.tense("rise", "have risen") } else { "have fallen" }
    return "The total wait would {move} from {plan.total(times).with_commas()} to {total}."
  }

  match subject {
    :best_plan => "It's a tie. The total would still be {total}, so either plan would do."
    :real_dispatch => "The total wait would have stayed at {total}."
  }
}

// The claims have their own copy of these words, so that a slip in `finding_text` can't change
// both.
spec fn is_blame(finding: Str) -> Bool { finding.starts_with("Dispatch got this wrong") }

spec fn Explanation.blames_dispatch(self) -> Bool {
  @alternative is some(alternative) and alternative.finding is some(finding) and is_blame(finding)
}

fn finding_text(finding: Finding, letdown: Letdown?, customer: Str) -> Text {
  claim is_blame(result) == (finding == :every_best_plan or letdown is not none)

  blame = "Dispatch got this wrong: every best plan"
  text = match (finding, letdown) {
    (:every_best_plan, _) => "{blame} gives {customer} a nearest courier."
    (:some_best_plans, some(how)) =>
      "{blame} {remedy(how, customer)}, and some send a nearest courier."
    (:no_best_plan, some(how)) =>
      "{blame} {remedy(how, customer)}, though none sends a nearest courier."
    (:some_best_plans, none) =>
      "It's a tie: some best plans give {customer} a nearest courier, and some don't."
    (:no_best_plan, none) => "No best plan gives {customer} a nearest courier."
  }

  // The prover can't see by itself that the last two aren't blame, whatever the customer's name.
  // This has it compare their first letters.
  prove if is_blame(text) { text[0] == 'D' }
  text
}

fn remedy(letdown: Letdown, customer: Str) -> Text {
  match letdown {
    :late => "reaches {customer} sooner"
    :unserved => "serves {customer}"
  }
}

// Returns all of it as plain text, to paste into a reply.
pub fn Explanation.plain_text(self) -> Text {
  var lines: List<Text> = [@title, @situation]
  if @alternative is some(alternative) {
    lines.push(alternative.premise)
    for it in alternative.knock_ons {
      link = if it.effect is :stranded { "is" } else { "gets {it.courier}:" }
      lines.push("- {it.customer} {link} {effect_text(it.effect)}")
    }

    lines.push(alternative.verdict)
    if alternative.finding is some(finding) { lines.push(finding) }
  }

  lines.join("\n")
}
