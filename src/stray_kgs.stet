// Finds each `kg` that has no weight with it. A `kg` doesn't change a number's value, so a clerk
// who wrote 0.85 kg for 0.85 a kilogram would charge a flat 0.85.
//
// A surcharge's amount is judged by itself, and so is each comparison, with both of its sides. If
// one has no weight or actual_weight, its first `kg` is a stray.
import ./formula { Amount, Condition, Surcharge }

// Returns the offset of each stray.
pub fn find_stray_kgs(surcharge: Surcharge) -> List<Size> {
  var survey = Survey {}
  survey.visit(surcharge.amount)
  condition = surcharge.condition else return survey.strays()
  survey.strays() + strays_in(condition)
}

fn strays_in(condition: Condition) -> List<Size> {
  match condition {
    :comparison(left, _, right) => {
      var survey = Survey {}
      survey.visit(left)
      survey.visit(right)
      survey.strays()
    }
    :one_of(_, _) => []
    :opposite(inner) => strays_in(inner)
    :all_of(parts) | :any_of(parts) => parts.flat_map(part => strays_in(part))
  }
}

// What has been seen in one amount or comparison. The condition of an `if` inside it is judged
// apart, so its weights and `kg`s don't count here.
type Survey {
  has_weight: Bool = false,
  first_kg_at: Size? = none,
  strays_in_conditions: List<Size> = [],
}

fn Survey.visit(edit self, amount: Amount) {
  match amount {
    :constant(_) | :quantity(:volume) | :quantity(:freight) => {}
    :quantity(:weight) | :quantity(:actual_weight) => @has_weight = true
    :kilograms(_, at) => @first_kg_at = @first_kg_at else at
    :negated(inner) | :reciprocal(inner) | :ceiling(inner) => @visit(inner)
    :sum(parts) | :product(parts) => for part in parts { @visit(part) }
    :least(left, right) | :greatest(left, right) => {
      @visit(left)
      @visit(right)
    }
    :choice(condition, if_so, otherwise) => {
      @strays_in_conditions += strays_in(condition)
      @visit(if_so)
      @visit(otherwise)
    }
  }
}

fn Survey.strays(take self) -> List<Size> {
  var strays = take @strays_in_conditions
  if not @has_weight and @first_kg_at is some(at) { strays.push(at) }
  strays
}
