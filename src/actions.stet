// What a transaction can ask to change, and the reasons why that may be refused.
import ./plans { PlanNumber }

pub type Action =
  | create(number: PlanNumber, description: Text)
  | describe(number: PlanNumber, description: Text)
  | delete(number: PlanNumber)
  | renumber(from: PlanNumber, to: PlanNumber)
  | sign_up(person: Text, number: PlanNumber)
  | cancel(person: Text, number: PlanNumber)

pub type Refusal =
  | no_plan(PlanNumber)
  | number_taken(PlanNumber)
  | has_signups(number: PlanNumber, count: Int)
  | already_signed_up(person: Text, number: PlanNumber)
  | not_signed_up(person: Text, number: PlanNumber)
