// Where one pilot is. Their movements arrive in the log's order, and count in order of time.
import ./movements { Record }
import ./names

const before_any = Int.min_value()

// It keeps just what a movement that's typed later could still need. Times are in seconds, and are
// those that the movements count as.
pub type Whereabouts {
  pub readonly aboard: Record? = none,  // the last boarding or berthing, unless they've left since
  boarded: Int = before_any,  // the time of that one, even if they have
  latest: Int = before_any,  // the time of the last movement of any kind
  left: Map<Text, Int> = Map(),  // when they last left each ship, if after `boarded`
  kept: Size = 0,  // the size of `left` when it was last pruned
  pub readonly history: ProofOnly<List<Record>> = proof_only([]),  // in the log's order
}
  claim every at, record in @history {
    if still_holds(@history, at) { @aboard == record }
  }
  claim if @aboard is some(record) { is_current(@history, record) }
  claim @latest == latest_time(@history) and @boarded <= @latest
  claim is_last_boarding(@history, @boarded)
  claim has_departures(@history, @boarded, @left)

spec fn ship_of(record: Record) -> Text { names.key(record.movement.ship) }

spec fn latest_time(history: [Record]) -> Int {
  claim every record in history { record.time().seconds() <= result }
  claim result == before_any or any record in history { record.time().seconds() == result }

  last = history.last() else return before_any
  max(latest_time(history[..history.size - 1]), last.time().seconds())
}

// The clock may have been set back, so a movement with no given time counts as no earlier than any
// before it in the log.
spec fn counts_as(history: [Record], at: Int) -> Int {
  opaque
  if not 0 <= at < history.size { return before_any }
  own = history[at].time().seconds()
  if history[at].movement.at is none { max(own, latest_time(history[..at])) } else { own }
}

spec fn comes_after(history: [Record], later: Int, earlier: Int) -> Bool {
  counts_as(history, later) > counts_as(history, earlier)
    or (counts_as(history, later) == counts_as(history, earlier) and later > earlier)
}

// Whether this record put the pilot on a ship, and all that they've done since is to leave others.
spec fn still_holds(history: [Record], at: Int) -> Bool {
  0 <= at < history.size
    and history[at].movement.kind is not :departure
    and every later in 0..history.size {
      if comes_after(history, later, at) {
        history[later].movement.kind is :departure
          and ship_of(history[later]) != ship_of(history[at])
      }
    }
}

// `history` is one pilot's movements.
pub spec fn is_current(history: [Record], record: Record) -> Bool {
  any at in 0..history.size { history[at] == record and still_holds(history, at) }
}

spec fn is_last_boarding(history: [Record], time: Int) -> Bool {
  (every at, record in history {
    if record.movement.kind is not :departure { counts_as(history, at) <= time }
  })
    and (time == before_any or any at in 0..history.size {
      history[at].movement.kind is not :departure and counts_as(history, at) == time
    })
}

// Whether `left` makes up no departure, and has each ship's last one if that's after `since`.
spec fn has_departures(history: [Record], since: Int, left: Map<Text, Int>) -> Bool {
  (every ship, time in left {
    any at in 0..history.size {
      history[at].movement.kind is :departure
        and ship_of(history[at]) == ship
        and counts_as(history, at) == time
    }
  })
    and every at, record in history {
      if record.movement.kind is :departure and counts_as(history, at) > since {
        left.get(ship_of(record)) is some(time) and time >= counts_as(history, at)
      }
    }
}

proof fn a_new_movement_reorders_no_others(history: [Record], record: Record) {
  claim latest_time(history + [record]) == max(latest_time(history), record.time().seconds())
  claim every at in 0..history.size {
    counts_as(history + [record], at) == counts_as(history, at)
      and counts_as(history, at) <= latest_time(history)
  } by {
    prove (history + [record])[..at] == history[..at]
  }

  claim counts_as(history + [record], history.size)
    == if record.movement.at is none {
      latest_time(history + [record])
    } else {
      record.time().seconds()
    }
}

proof fn only_the_last_boarding_can_hold(history: [Record], time: Int, left: Map<Text, Int>) {
  spec newest = history.size - 1

  require history.size > 0, history[newest].movement.kind is not :departure
  require counts_as(history, newest) == time
  require is_last_boarding(history, time), has_departures(history, time, left)

  claim every at in 0..newest { not still_holds(history, at) }
  claim still_holds(history, newest)
    == not (left.get(ship_of(history[newest])) is some(when) and when > time)
}

// Whether each movement has a given time, and no two have the same one.
pub spec fn has_distinct_times(history: [Record]) -> Bool {
  every i, record in history {
    record.movement.at is not none and every j in 0..history.size {
      j == i or history[j].time().seconds() != record.time().seconds()
    }
  }
}

// Then it makes no difference in what order they were typed.
pub proof fn the_order_of_typing_is_ignored(one: [Record], other: [Record], record: Record) {
  require has_distinct_times(one), has_distinct_times(other)
  require every each: Record { one.has(each) == other.has(each) }

  claim is_current(one, record) == is_current(other, record)

  holds_in_any_order(one, other, record)
  holds_in_any_order(other, one, record)  // The same goes the other way.
}

proof fn holds_in_any_order(one: [Record], other: [Record], record: Record) {
  require has_distinct_times(one), has_distinct_times(other)
  require every each: Record { one.has(each) == other.has(each) }

  claim if is_current(one, record) { is_current(other, record) }

  // Every movement counts as its own time, in both.
  prove every at, each in one {
    counts_as(one, at) == each.time().seconds() and other.has(each)
  }

  prove every at, each in other {
    counts_as(other, at) == each.time().seconds() and one.has(each)
  }

  // So whatever comes after a record in the one does in the other.
  prove every i in 0..one.size {
    every j in 0..other.size {
      if one[i] == other[j] and still_holds(one, i) { still_holds(other, j) }
    }
  }
}

// With no given time, the log's order decides, as it did before there was `--at`.
pub proof fn the_clock_reorders_nothing(history: [Record], earlier: Size, later: Size) {
  require every record in history { record.movement.at is none }
  require earlier < history.size, later < history.size

  claim comes_after(history, later, earlier) == (later > earlier)
}

pub fn Whereabouts.new() -> Whereabouts {
  claim result.history.is_empty()

  Whereabouts {}
}

pub fn Whereabouts.apply(edit self, record: Record) {
  claim @history == old @history + [record]

  // With no given time, a boarding or a berthing puts the pilot on that ship, whatever the clock
  // says.
  claim if record.movement.at is none and record.movement.kind is not :departure {
    @aboard == record
  }

  // And a departure takes them off it. If they're already on the next ship, they stay there.
  claim if record.movement.at is none and record.movement.kind is :departure {
    @aboard
      == if old @aboard is some(before) and ship_of(before) != ship_of(record) {
        some(before)
      } else {
        none
      }
  }

  proof a_new_movement_reorders_no_others(@history, record)
  @history = proof_only(@history + [record])
  own = record.time().seconds()
  @latest = max(@latest, own)
  time = if record.movement.at is none { @latest } else { own }
  if time < @boarded { return }

  if record.movement.kind is :departure {
    ship = names.key(record.movement.ship)
    @left[ship] = max(time, @left.get(ship) else time)
    if @aboard is some(current) and is_same_ship(current, record) { @aboard = none }
    return
  }

  // Pruning at every boarding would take quadratic time if many departures were typed first.
  if @left.size > 2 * @kept {
    @left.retain((_, when) => when > time)
    @kept = @left.size
  }

  has_left =
    time < @latest and @left.get(names.key(record.movement.ship)) is some(when) and when > time
  proof only_the_last_boarding_can_hold(@history, time, @left)
  @boarded = time
  @aboard = if has_left { none } else { record }
}

fn is_same_ship(a: Record, b: Record) -> Bool {
  a.movement.ship == b.movement.ship or names.key(a.movement.ship) == names.key(b.movement.ship)
}
