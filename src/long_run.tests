// A slow, obvious version of what's said of a long run, which calls nothing of the program's. It
// raises chances to powers, where the program adds up logarithms. Its two sources are a and b.
import big { Nat }
import ./model { Chances, Ratio }

fn nat_of(number: i128) -> Nat { big.Integer.from_i128(number).magnitude }

fn over(top: Nat, bottom: Nat) -> Nat { (top.div_rem(bottom) else panic("not zero")).quotient }

// Numbers from 0 to 1 are kept to this many binary places, far more than the tests' runs need.
const places = 1024

// overlap^pulses, rounded up at each step.
fn overlap_power(first: Chances, second: Chances, pulses: Nat) -> Nat {
  one = Nat.from_u64(1)
  var overlap = Nat.zero(), power = one.shl(places)
  for fired, a in first {
    b = second.get(fired) else panic("both list every pattern")
    top = nat_of(a.top).mul(nat_of(b.top)).shl(2 * places)
    overlap = overlap.add(over(top, nat_of(a.bottom).mul(nat_of(b.bottom))).sqrt()).add(one)
  }

  for bit in reverse 0..pulses.bit_length() {
    power = power.mul(power).shr(places).add(one)
    if pulses.has_bit(bit) { power = power.mul(overlap).shr(places).add(one) }
  }

  power
}

// Whether overlap^pulses / 2 is at most the risk, and with one pulse fewer it's above the risk, or
// too close to tell.
pub fn is_fewest(pulses: Nat, first: Chances, second: Chances, risk: Ratio) -> Bool {
  limit = over(nat_of(2 * risk.top).shl(places), nat_of(risk.bottom))
  fewer = pulses.checked_sub(Nat.from_u64(1)) else return false
  overlap_power(first, second, pulses).compare(limit) <= 0
    and overlap_power(first, second, fewer).compare(limit) > 0
}

// How often each set of detectors, and no other, clicked.
pub type Seen = Map<List<Text>, Size>

// What coincidence counters would have read, without the groups that they'd leave at 0.
pub fn as_coincidences(seen: Seen) -> Seen {
  var groups = Seen()
  for group, _ in seen {
    var total = 0
    for fired, count in seen {
      if group.all(name => fired.has(name)) { total += count }
    }

    if total > 0 { groups[group] = total }
  }

  groups
}

// What the other detectors saw.
pub fn seen_without(ignored: [Text], seen: Seen) -> Seen {
  var by_others = Seen()
  for fired, count in seen {
    by_others.get_or_insert(fired.filter(name => not ignored.has(name)), 0) += count
  }

  by_others
}

// The chance of the pulses, in some one order.
data Likelihood { top: Nat, bottom: Nat }

fn likelihood(chances: Chances, seen: Seen) -> Likelihood {
  var top = Nat.from_u64(1), bottom = Nat.from_u64(1)
  for fired, count in seen {
    chance = chances.get(fired) else panic("every pattern has a chance")
    top = top.mul(nat_of(chance.top).pow(count))
    bottom = bottom.mul(nat_of(chance.bottom).pow(count))
  }

  Likelihood { top, bottom }
}

// The model has only the exact odds, so the caller says how to write a quotient.
pub fn verdict(first: Chances, second: Chances, seen: Seen, rounded: fn(Nat, Nat) -> Text) -> Text {
  (a, b) = (likelihood(first, seen), likelihood(second, seen))
  if a.top.is_zero() and b.top.is_zero() { return "The counts rule out both sources" }
  if a.top.is_zero() { return "The counts rule out a" }
  if b.top.is_zero() { return "The counts rule out b" }

  (for_a, for_b) = (a.top.mul(b.bottom), b.top.mul(a.bottom))
  (name, odds) = if for_a.compare(for_b) > 0 {
    ("a", rounded(for_a, for_b))
  } else {
    ("b", rounded(for_b, for_a))
  }

  if odds == "1" {
    "The counts favor neither source"
  } else {
    "The counts favor {name}, by {odds} to 1"
  }
}

// The sets of detectors as a table lists them: the smaller first, and then by the detectors' lines.
fn table_rows(chances: Chances) -> List<List<Text>> {
  sets = chances.keys()
  detectors = sets.max_by(fired => fired.size) else panic("there's always silence")
  sets.sorted_by(fired => (fired.size, detectors.map(name => not fired.has(name))))
}

// How often a source would give just these detectors' clicks, in as many pulses as were seen.
fn expected(chances: Chances, seen: Seen, fired: [Text]) -> Ratio {
  chance = chances.get(fired) else panic("every pattern has a chance")
  Ratio { top: chance.top * seen.values().sum(), bottom: chance.bottom }
}

// The rows that none of the `lines` names, though a source expects them 5 times or more.
fn forgotten(first: Chances, second: Chances, seen: Seen, lines: Seen) -> List<List<Text>> {
  table_rows(first).filter(fired => {
    times = [expected(first, seen, fired), expected(second, seen, fired)]
    not fired.is_empty() and not lines.has(fired) and times.any(n => n.top >= 5 * n.bottom)
  })
}

// All that goes to standard error, if the run was written down as `lines` in a file called run.
pub fn warning(first: Chances, second: Chances, seen: Seen, lines: Seen) -> Text {
  rows = forgotten(first, second, seen, lines)
  if rows.is_empty() {
    ""
  } else {
    warning_about(rows[0].join(" + "), rows.size.with_noun("row"))
  }
}

// Takes the first forgotten row's name, and how many there are, as in "2 rows".
pub fn warning_about(first: Str, rows: Str) -> Text {
  "clicks: run: warning: {first} has no line, though a source expects it 5 times or more ({rows} "
    + "in all). What isn't listed counts 0, and a line with a count of 0 confirms it\n"
}

fn rules_out(chances: Chances, seen: Seen, fired: [Text]) -> Bool {
  seen.get(fired) != 0 and expected(chances, seen, fired).top == 0
}

// Whether the larger of the seen and the expected count is more than twice the smaller, plus 20.
fn fits_badly(chances: Chances, seen: Seen, fired: [Text]) -> Bool {
  Ratio { top, bottom } = expected(chances, seen, fired)
  count = bottom * (seen.get(fired) else panic("every pattern has a count"))
  max(top, count) > 2 * min(top, count) + 20 * bottom
}

// The note on one source, given the printed verdict and table, which other tests check.
pub fn note(name: Str, chances: Chances, seen: Seen, said: Str, cells: [List<Text>]) -> Text? {
  rows = table_rows(chances)
  if rows.find_where(fired => rules_out(chances, seen, fired)) is some(at) {
    return "Note: {name} never gives {cells[at][0]} (seen {cells[at][1]})"
  }

  (other, column) = if name == "a" { ("b", 2) } else { ("a", 3) }
  standing = ["favor {name},", "favor neither source", "rule out {other}."]
  if not standing.any(words => "{said}.".contains(words)) { return none }

  row = cells[try rows.find_where(fired => fits_badly(chances, seen, fired))]
  "Note: {name} fits badly at {row[0]} (seen {row[1]}, expected {row[column]})"
}
