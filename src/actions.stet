// What a transaction can ask for, how that can turn out, and the reasons why it may be refused.
import ./plans { PlanNumber }

pub type Action =
  | create(number: PlanNumber, description: Text)
  | describe(number: PlanNumber, description: Text)
  | delete(number: PlanNumber)
  | renumber(from: PlanNumber, to: PlanNumber)
  | sign_up(person: Text, number: PlanNumber)
  | cancel(person: Text, number: PlanNumber)
  | close(number: PlanNumber)
  | reopen(number: PlanNumber)
  | merge(from: PlanNumber, to: PlanNumber)

// The numbers of the plans that an action works on, but not a number that it gives to a plan.
pub fn plans_meant(action: Action) -> List<PlanNumber> {
  match action {
    :create(_, _) => []
    :describe(number, _) | :delete(number) | :renumber(number, _) => [number]
    :sign_up(_, number) | :cancel(_, number) | :close(number) | :reopen(number) => [number]
    :merge(from, to) => [from, to]
  }
}

pub type Request = begin | begin_reader | act(Action) | commit | roll_back

pub type Outcome =
  | done
  | merged(moved: Int, duplicates: Int)
  | waits(blockers: List<Text>)
  | refused(Refusal)
  | deadlock(circle: List<Text>)  // The wait would never end, so the transaction was rolled back.

pub fn Outcome.is_success(self) -> Bool { self is :done | :merged(_, _) }

pub type Refusal =
  | no_plan(PlanNumber)
  | replaced(PlanNumber)
  | number_taken(PlanNumber)
  | has_signups(number: PlanNumber, count: Int)
  | already_signed_up(person: Text, number: PlanNumber)
  | not_signed_up(person: Text, number: PlanNumber)
  | closed(PlanNumber)
  | already_closed(PlanNumber)
  | not_closed(PlanNumber)
  | merge_into_itself
  | would_deadlock
  | already_open
  | not_open
  | still_waiting
  | read_only
