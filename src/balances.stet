// What one instruction has left, and what a purchase takes from that.
import ./paperwork { Instruction }
import ./values { Amount, Count, Money, Name, Usd }

// What an instruction hasn't used yet. Lots are only counted if it limits them.
pub data Balance {
  sacks: Amount,
  budget: Money,
  lots: Amount?,
  caps: List<Cap>,  // One for each of its `garden_limits`.
}

// The sacks that may still come from a garden, if there's a limit on them.
pub data Cap { garden: Name, sacks: Amount? }

pub fn Balance.new(instruction: Instruction) -> Balance {
  Balance {
    sacks: instruction.sacks,
    budget: instruction.budget,
    lots: instruction.max_lots,
    caps: instruction.garden_limits.map(entry => Cap {
      garden: entry.garden,
      sacks: entry.max_sacks,
    }),
  }
}

pub fn Balance.is_used_up(self) -> Bool { @sacks == 0 or @lots == 0 }

// The most sacks that it could take of one more lot from this garden, whatever they cost.
pub fn Balance.room_for(self, garden: Str) -> Amount {
  claim if @is_used_up() { result == 0 }
  claim every sacks: Int {
    if sacks >= 1 { @has_room(garden, sacks) == (sacks <= result) }
  }

  if @is_used_up() { return 0 }

  var room = @sacks
  for cap in @caps {
    if cap.sacks is some(left) and cap.garden == garden { room = min(room, left) }
  }

  room
}

pub fn Balance.spend(edit self, garden: Str, sacks: Count, cost: Money) {
  proved require @has_room(garden, sacks) and cost <= @budget
  claim @is_left_of(old self, garden, sacks, cost.units, 1)
  claim self == (old self).less(garden, sacks, cost.units)

  @sacks -= sacks
  @budget -= cost
  if edit @lots is some(left) { left -= 1 }
  for edit cap in @caps {
    if cap.garden != garden { continue }
    if edit cap.sacks is some(left) { left -= sacks }
  }
}

pub spec fn Balance.has_room(self, garden: Str, sacks: Int) -> Bool {
  sacks <= @sacks and @lots != 0 and every cap in @caps {
    if cap.garden == garden and cap.sacks is some(left) { sacks <= left }
  }
}

// What one more lot would leave. A cost that's over the budget takes all of it.
pub spec fn Balance.less(self, garden: Str, sacks: Int, cents: Int) -> Balance {
  require sacks >= 0 and cents >= 0

  Balance {
    sacks: max(@sacks - sacks, 0),
    budget: Usd.units(max(@budget.units - cents, 0)),
    lots: rest_of(@lots, 1),
    caps: @caps.map(cap => Cap {
      ..cap,
      sacks: rest_of(cap.sacks, if cap.garden == garden { sacks } else { 0 }),
    }),
  }
}

pub spec fn rest_of(limit: Amount?, used: Int) -> Amount? {
  require used >= 0

  most = limit else return none
  max(most - used, 0)
}

// Whether this is what's left of `before`, once that much has gone on one garden's tea.
pub spec fn Balance.is_left_of(
  self,
  before: Balance,
  garden: Str,
  sacks: Int,
  cents: Int,
  lots: Int,
) -> Bool {
  @sacks == before.sacks - sacks
    and @budget.units == before.budget.units - cents
    and is_reduced(before.lots, @lots, lots)
    and @caps.size == before.caps.size
    and every at, cap in before.caps {
      @caps[at].garden == cap.garden
        and is_reduced(cap.sacks, @caps[at].sacks, if cap.garden == garden { sacks } else { 0 })
    }
}

// Whether a limit that's optional has gone down by `used`.
pub spec fn is_reduced(before: Int?, after: Int?, used: Int) -> Bool {
  if before is some(limit) { after is some(left) and left == limit - used } else { after is none }
}
