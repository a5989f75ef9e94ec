import random
import ./plan { Plan }
import ./times { Count, Minutes, Times }
import ./worksheet { Worksheet }

// Reads a table such as "4 9 / x 2", where x is crossed out.
pub fn times_of(text: Str) -> Times {
  var rows = List<List<Minutes?>>()
  for line in text.split('/') {
    rows.push(line.words().list().map(word => Minutes.of(try word.to_int())))
  }

  Times { couriers: Count(rows.size), orders: Count(rows[0].size), rows }
}

// Writes a bare grid, whose people get names such as "Courier 1" when it's read.
pub fn csv_of(times: Times) -> Text {
  times.rows.map(row => row.map(cell => cell.map(it => "{it}") else "x").join(",")).join("\n")
}

pub fn values_of(sheet: Worksheet) -> Text {
  rows = List.filled_by(sheet.side, row => {
    List.filled_by(sheet.side, column => "{sheet.value(row, column)}").join(" ")
  })

  rows.join(" / ")
}

pub type SmallCount = Size where 1 <= it <= 6

// The seed also picks how much is crossed out, and how often times tie.
pub fn random_times(couriers: Count, orders: Count, seed: u32) -> Times {
  var rng = random.new(seed)
  crossed_in_ten = rng.below(9)
  limit = [3, 30, 1000][rng.below(3)]
  rows = List.filled_by(couriers, _ => List.filled_by(orders, _ => {
    if rng.below(10) < crossed_in_ten { none } else { Minutes.of(rng.below(limit)) }
  }))

  Times { couriers, orders, rows }
}

pub fn all_plans(times: Times) -> List<Plan> {
  var plans: List<Plan> = [Plan.empty(times.orders)]
  for order in 0..times.orders {
    for plan in copy plans {
      for courier in 0..times.couriers {
        if order >= plan.couriers.size
            or plan.is_busy(courier)
            or not times.allows(courier, order) {
          continue
        }

        var longer = plan
        longer.assign(courier, order)
        plans.push(longer)
      }
    }
  }

  plans
}

// Returns a dispatch that could have happened, however poor, with at least one order served.
pub fn random_dispatch(times: Times, seed: u32) -> Plan? {
  var rng = random.new(seed)
  plans = all_plans(times).filter(plan => plan.served() > 0)
  if plans.is_empty() { none } else { plans[rng.below(plans.size)] }
}

// Sorts plans by the most served, then the lowest total, then the fewest changes from the baseline.
pub fn rank(times: Times, plan: Plan, baseline: Plan) -> (Int, Int, Int) {
  changed = List.filled_by(times.orders, order => plan.couriers[order] != baseline.couriers[order])
  (-plan.served(), plan.total(times), changed.count(it => it))
}
