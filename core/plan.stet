// The choices that set one attempt at a pattern apart from the next. Saving a value in one field
// can cost one in another, so different attempts suit different supplies of samples.
//
// No choice depends on the samples. That's why supplying what a shortage asks for is always enough,
// and why more samples never lose a table.
import random

// These bound how hard the search looks for savings, and never what it accepts. Trying one partner
// for every row costs about the square of the number of gaps, and the budgets are in those units.
const search_budget = 4_000_000
const retry_budget = 30_000
const max_partners = 32
const mixed_attempts = 64

pub type Partners = Int where 1 <= it <= max_partners

pub data Plan {
  // The fields whose values are saved even at the cost of more rows.
  spared: List<Size>,
  // The fields in which old values are tried, in this order.
  traded: List<Size>,
  // How many earlier rows are tried as a new row's partner.
  partners: Partners,
  // Shuffles the gaps and the partners. Without one, they're taken in order.
  seed: Int?,
}

pub spec fn Plan.is_for(self, field_count: Int) -> Bool {
  (every field in @spared { field < field_count })
    and every field in @traded { field < field_count }
}

pub fn attempt_count(field_count: Size, gap_count: Size) -> Int {
  claim result >= 1

  1 + min(field_count + mixed_attempts, affordable(search_budget, gap_count))
}

// The first attempt aims at a small table. Then each field is spared in turn, and then mixes of
// them.
pub fn for_attempt(attempt: Size, field_count: Size, gap_count: Size) -> Plan {
  claim result.is_for(field_count)
  claim if attempt == 0 { result.spared.is_empty() }

  var fields: List<Size> = List.filled_by(field_count, field => field)
  if attempt == 0 or field_count == 0 {
    return Plan {
      spared: [],
      traded: fields,
      partners: partners(search_budget, gap_count),
      seed: none,
    }
  }

  var rng = random.new(attempt)
  rng.shuffle(edit fields)
  is_mix = attempt > field_count
  spared: List<Size> = if is_mix {
    fields.first_items(Size(rng.below(field_count) + 1))
  } else {
    [attempt - 1]
  }

  // An old value in another field may stand in the way of one in a spared field.
  traded = if is_mix and attempt % 2 == 0 { fields } else { spared }
  Plan { spared, traded, partners: partners(retry_budget, gap_count), seed: attempt }
}

fn partners(budget: Size, gap_count: Size) -> Partners {
  affordable(budget, gap_count).clamp(1, max_partners)
}

fn affordable(budget: Size, gap_count: Size) -> Size {
  if gap_count == 0 { 0 } else { budget / gap_count / gap_count }
}
