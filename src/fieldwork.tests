// Draws a crew's work on the model ship: good and bad readings, corrections, settlements, checks,
// moves and withdrawals, and an order for all of that to be uploaded in.
import random { Rng }
import ./convention { Convention }
import ./entry { Correction, Entry, Fit, FitPoint, FitPoints, Id }
import ./model { item_count, Matrix, name, Ship }
import ./samples { as_point, checked, entry_of, minute, moved, settled, withdrawn }

// A measurement or a correction, with the item's true pose from every other when it was taken.
data Reading { id: Text, item: Int, views: List<Matrix>, corrects: List<Text> = [] }

// A good reading is off by up to `noise_mm` along each axis, and one in `blunders` by far more.
pub data Fieldwork {
  real: Ship,
  rng: Rng,
  noise_mm: F64,
  has_station: Bool,
  makes_blunders: Bool = true,
  blunders: Set<Text> = Set(),
  readings: List<Reading> = [],  // those that haven't been withdrawn
  withdrawable: List<Text> = [],
}

pub fn Fieldwork.new(seed: u64, noise_mm: F64, has_station: Bool = false) -> Fieldwork {
  var rng = random.new(seed)
  real = Ship(edit rng)
  Fieldwork { real, rng, noise_mm, has_station }
}

// Makes 20 entries or so in each of these conventions.
pub fn drawn(
  seed: u64,
  noise_mm: F64,
  conventions: [Convention],
  has_station: Bool = false,
) -> Fieldwork {
  var work = Fieldwork(seed, noise_mm, has_station)
  for convention in conventions {
    work.real.adopt(convention)
    for _ in 0..20 { work.step() }
  }

  work
}

pub fn Fieldwork.step(edit self) {
  if @has_station { @station_step() } else { @plain_step() }
}

fn Fieldwork.plain_step(edit self) {
  id = "r{@real.entries.size}"
  item = 1 + @rng.below(item_count - 1)
  @real.clock += u16(@rng.below(2))  // Often there's a tie, with a reading or with a move.
  match @rng.below(20) {
    0..=2 => @real.move(item, edit @rng)
    3 => {
      // Someone reports a move that never happened, and takes it back.
      mistake = moved(id, name(item), u16(@rng.below(Int(@real.clock) + 1)))
      if not @real.entries.any(entry => is_same_move(entry, mistake)) {
        @real.entries.extend([mistake, withdrawn("not-{id}", id)])
      }
    }
    4 | 5 => @correct(id)
    6 | 7 => @settle(id)
    8 => @withdraw(id)
    9 | 10 => @check(id, item)
    else => {
      views = List.filled_by(item_count, reference => @real.seen(item, reference))
      (reference, seen) = @take_reading(Reading { id, item, views })
      @real.enter(id, item, reference, seen)
    }
  }
}

// The same work with a total station, so that some readings are points and some are fits.
fn Fieldwork.station_step(edit self) {
  if @rng.below(6) == 0 { return @fit() }
  next = @real.entries.size
  @plain_step()
  is_reading = @real.entries.get(next)?.fact.value is some(:measurement(_) | :correction(_))
  if is_reading and @rng.below(2) == 0 { @real.entries[next] = as_point(@real.entries[next]) }
}

// A blunder stretches every offset.
fn Fieldwork.fit(edit self) {
  (id, item) = ("r{@real.entries.size}", 1 + @rng.below(item_count - 1))
  var others = List.filled_by(item_count, n => n).filter(n => n != item)
  @rng.shuffle(edit others)
  if @makes_blunders and @rng.below(7) == 0 { @blunders.add(id) }
  count = 3 + @rng.below(2)
  points = others[..count].map(other => {
    var seen = @real.seen(other, item)
    if @blunders.has(id) {
      for axis in 0..3 { seen[axis][3] *= 1.1 }
    }

    FitPoint { item: Id(name(other)), offset: model.written(seen, @real.convention).0 }
  })

  @real.entries.push(entry_of(id, :fit(Fit {
    item: Id(name(item)),
    taken_at: minute(@real.clock),
    convention: @real.convention_id,
    points: FitPoints(points),
  })))

  @withdrawable.push(id)
}

fn is_same_move(a: Entry, b: Entry) -> Bool {
  a.fact.value is :move(first)
    and b.fact.value is :move(second)
    and (first.item, first.moved_at) == (second.item, second.moved_at)
}

fn Fieldwork.other_than(edit self, item: Int) -> Int {
  if @rng.below(2) == 0 { return @rng.below(item) }  // These lead to the ship without a loop.
  (item + 1 + @rng.below(item_count - 1)) % item_count
}

// Returns the reference that the surveyor chooses, and the pose that they read from there.
fn Fieldwork.take_reading(edit self, take reading: Reading) -> (Int, Matrix) {
  reference = @other_than(reading.item)
  var seen = reading.views[reference]
  for axis in 0..3 {
    seen[axis][3] += (@rng.float() * 2.0 - 1.0) * @noise_mm / 1000.0
  }

  if @makes_blunders and @rng.below(7) == 0 {
    (axis, error) = (@rng.below(3), 0.02 + @rng.float())
    if @rng.below(2) == 0 {
      seen[axis][3] += error
    } else {
      seen = model.turned(seen, axis, (axis + 1) % 3, error)
    }

    @blunders.add(reading.id)
  }

  @withdrawable.push(reading.id)
  @readings.push(reading)
  (reference, seen)
}

fn Fieldwork.correct(edit self, id: Str) {
  original = copy @rng.choice(@readings) else return
  (reference, seen) =
    @take_reading(Reading { ..original, id, corrects: original.corrects + [original.id] })
  (offset, rotation) = model.written(seen, @real.convention)
  @real.entries.push(entry_of(id, :correction(Correction {
    corrects: Id(original.id),
    reference: Id(name(reference)),
    convention: @real.convention_id,
    offset,
    rotation,
  })))
}

// The two may be on either side of a move, as they are when the move is reported afterward.
fn Fieldwork.settle(edit self, id: Str) {
  kept = copy @rng.choice(@readings) else return
  others = @readings.filter(other => other.item == kept.item and other.id != kept.id)
  overruled = @rng.choice(others) else return
  @real.entries.push(settled(id, kept.id, overruled.id))
  @withdrawable.push(id)
}

fn Fieldwork.withdraw(edit self, id: Str) {
  mistake = copy @rng.choice(@withdrawable) else return
  @readings.retain(reading => reading.id != mistake and not reading.corrects.has(mistake))
  @real.entries.push(withdrawn(id, mistake))
}

fn Fieldwork.check(edit self, id: Str, item: Int) {
  other = @other_than(item)
  var metres = @real.metres_between(item, other)
  if @makes_blunders and @rng.below(5) == 0 {
    metres += 0.006
    @blunders.add(id)
  }

  @real.entries.push(checked(id, name(item), name(other), @real.clock, metres))
  @withdrawable.push(id)
}

// Returns the entries in another order that they could have arrived in. What's observed can be any
// amount late, but decisions stay in order, and each follows what it names.
pub fn Fieldwork.uploaded_late(edit self) -> List<Entry> {
  var arrived = @real.entries.filter(entry => not is_observation(entry))
  for entry in @real.entries.filter(is_observation) {
    first = 1 + (arrived.find_last_where(earlier => is_named(earlier.id, entry)) else 0)
    last = arrived.find_where(later => is_named(entry.id, later)) else arrived.size
    arrived.insert(first + @rng.below(last - first + 1), entry)
  }

  arrived
}

fn is_observation(entry: Entry) -> Bool {
  entry.fact.value is :measurement(_) | :fit(_) | :move(_) | :check(_)
}

fn is_named(id: Id, by: Entry) -> Bool {
  match by.fact.value {
    :measurement(given) => [given.item, given.reference, given.convention].has(id)
    :fit(given) => [given.item, given.convention].has(id) or given.points.any(it => it.item == id)
    :move(given) => given.item == id or given.onto == id
    :check(given) => given.between.has(id)
    :correction(given) => given.corrects == id
    :settlement(given) => given.keep == id or given.over.has(id)
    :withdrawal(given) => given.withdraws == id
    :convention(_) | :item(_) | :amendment(_) => false
  }
}
