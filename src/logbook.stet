// A vessel's entries, in the order that they arrived, with the names in them looked up. Everything
// that the service reports is worked out from these.
import error
import ./convention { Convention, Millimetres, Placement, Position, ship_convention }
import ./entry { Entry, Fact, FitPoint, Kind, Record }
import ./fitting
import ./mounts { Item, ship }
import ./standing { Proposal }

// The name of both the ship's own frame and its convention.
pub const ship_name = "ship"

const max_entries = 10_000
const max_items = 500
const max_moves = 500

// How far ahead of the server's clock a surveyor's may be.
const clock_allowance = 5m

pub data Declared { name: Text, kind: Kind, first_mount: Item, is_retired: Bool = false }

// A measurement, a fit or a correction.
pub data Measured { item: Item, taken_at: Moment, sighting: Sighting }

// The item's placement in the frame of a reference, or a fit's points in the frame of the item.
pub type Sighting = seen_from(reference: Item, placement: Placement) | fitted_to(List<Point>)

pub data Point { item: Item, at: Position }

pub fn Sighting.references(self) -> List<Item> {
  match self {
    :seen_from(reference, _) => [reference]
    :fitted_to(points) => points.map(point => point.item)
  }
}

pub fn Sighting.has_direction(self) -> Bool {
  self is not :seen_from(_, placement) or placement.turn is not none
}

pub data Checked {
  position: Size,
  first: Item,
  second: Item,
  taken_at: Moment,
  metres: F64,
  tolerance_mm: Millimetres?,
}

// An entry's position is its index in `records`.
pub type Logbook {
  pub readonly records: List<Record> = [],
  pub readonly items: List<Declared> = [
    Declared { name: ship_name, kind: :mark, first_mount: ship },
  ],
  all_proposals: List<Proposal> = [],
  all_checks: List<Checked> = [],
  withdrawn: Set<Size> = Set(),
  settled: Set<Size> = Set(),                  // settlements, and the measurements that they kept
  corrections: Map<Size, List<Size>> = Map(),  // by the position of what they correct
  all_moves: Map<Size, mounts.Move> = Map(),   // by position
  measurements: Map<Size, Measured> = Map(),   // by position
  positions: Map<Text, Size> = Map(),          // by id
  item_numbers: Map<Text, Item> = Map(),       // by name
}
  // No id is entered twice.
  claim every position, record in @records { @positions.get(record.entry.id) == position }
  claim every id, position in @positions {
    position < @records.size and @records[position].entry.id == id
  }

// Rebuilds a logbook from the records that it has accepted before.
pub fn Logbook.new(take records: List<Record>) -> Logbook {
  claim identical(result.records, old records)

  var logbook = Logbook {}
  for record in take records {
    logbook.add(record) catch _ { panic("a stored entry was accepted once") }
  }

  logbook
}

// Whether this very entry is here already, as it is when an upload is sent again.
pub fn Logbook.has(self, entry: Entry) -> Bool {
  claim result == any record in @records { record.entry == entry }

  @positions.get(entry.id) is some(position) and @records[position].entry == entry
}

// An entry can refer only to those before it. If it's refused, the error names the field at fault.
pub fn Logbook.add(edit self, take record: Record) {
  spec given = (old record).entry.fact.value
  claim identical(@records, if succeeds { old @records + [old record] } else { old @records })
  claim if succeeds { @proposals_follow(old self, given) }
  claim if succeeds { @moves_follow(old self, given) }
  claim if succeeds { @checks_follow(old self, given) }

  id = record.entry.id
  if id == ship_name or @positions.has(id) {
    fail error.with_field(error.conflict("is the id of a different entry", code: "id_taken"), "id")
  }

  check_quota(@records.size, max_entries, "entries")
  position = @records.size
  match record.entry.fact.value {
    :convention(_) => {}
    :item(declaration) => @declare(id, declaration)
    :amendment(amendment) => @amend(amendment)
    :measurement(measurement) => @measure(position, measurement, record.entered_at)
    :fit(fit) => @add_fit(position, fit, record.entered_at)
    :correction(correction) => @correct(position, correction)
    :move(move) => @add_move(position, move, record.entered_at)
    :check(check) => @add_check(position, check, record.entered_at)
    :settlement(settlement) => @settle(position, settlement)
    :withdrawal(withdrawal) => @withdraw(withdrawal.withdraws)
  }

  @positions[id] = position
  @records.push(record)
}

fn Logbook.declare(edit self, name: Str, declaration: entry.Declaration) {
  first_mount = @item(declaration.mount, "mount")
  check_quota(@item_numbers.size, max_items, "items")
  @item_numbers[name] = @items.size
  @items.push(Declared { name, kind: declaration.kind, first_mount })
}

fn Logbook.amend(edit self, amendment: entry.Amendment) {
  item = @item_except_ship(amendment.item, "item")
  if amendment.mount is some(mount) { @items[item].first_mount = @other_item(mount, item, "mount") }
  if amendment.kind is some(kind) { @items[item].kind = kind }
  if amendment.is_retired is some(is_retired) { @items[item].is_retired = is_retired }
}

fn Logbook.measure(edit self, position: Size, measurement: entry.Measurement, now: Moment) {
  taken_at = measurement.taken_at
  check_not_ahead(taken_at, now, "taken_at")
  item = @item_except_ship(measurement.item, "item")
  sighting: Sighting = :seen_from(
    @other_item(measurement.reference, item, "reference"),
    @convention(measurement.convention).placement(measurement.offset, measurement.rotation),
  )

  @propose(position, Measured { item, taken_at, sighting }, [])
}

fn Logbook.add_fit(edit self, position: Size, fit: entry.Fit, now: Moment) {
  check_not_ahead(fit.taken_at, now, "taken_at")
  item = @item_except_ship(fit.item, "item")
  points = @points(item, fit.points, @convention(fit.convention))
  @propose(position, Measured { item, taken_at: fit.taken_at, sighting: :fitted_to(points) }, [])
}

// Returns a fit's points in order of name, so that the order of entry can't change its result.
fn Logbook.points(self, fitted: Item, given: [FitPoint], convention: Convention) -> List<Point> {
  var points = List<Point>()
  for index, point in given {
    item = @other_item(point.item, fitted, "item") catch e {
      fail error.with_field(e, "points[{index}].item")
    }

    if points.any(earlier => earlier.item == item) {
      fail invalid("points[{index}].item", "is listed twice")
    }

    points.push(Point { item, at: convention.position(point.offset) })
  }

  if fitting.are_in_line(points.map(point => point.at)) {
    fail invalid("points", "can't all be within 10 mm of a line")
  }

  points.sorted_by(point => @items[point.item].name[..])
}

fn Logbook.correct(edit self, position: Size, correction: entry.Correction) {
  (original, was) = @live_measurement(correction.corrects, "corrects")
  sighting = match was.sighting {
    :seen_from(_, _) => @corrected_reading(was.item, correction)
    :fitted_to(_) => @corrected_fit(was.item, correction)
  }

  @corrections.get_or_insert(original, []).push(position)
  @propose(position, Measured { ..was, sighting }, [original])
}

fn Logbook.corrected_reading(self, item: Item, correction: entry.Correction) -> Sighting {
  if correction.points is not none { fail invalid("points", "are only for correcting a fit") }
  reference = correction.reference else fail invalid("reference", "is missing")
  offset = correction.offset else fail invalid("offset", "is missing")
  :seen_from(
    @other_item(reference, item, "reference"),
    @convention(correction.convention).placement(offset, correction.rotation),
  )
}

fn Logbook.corrected_fit(self, item: Item, correction: entry.Correction) -> Sighting {
  points = correction.points else fail invalid("points", "are needed to correct a fit")
  if correction.reference is not none { fail invalid("reference", "isn't part of a fit") }
  if correction.offset is not none { fail invalid("offset", "isn't part of a fit") }
  if correction.rotation is not none { fail invalid("rotation", "isn't part of a fit") }
  :fitted_to(@points(item, points, @convention(correction.convention)))
}

fn Logbook.propose(edit self, position: Size, take measured: Measured, take replaces: List<Size>) {
  @all_proposals.push(Proposal {
    entry: position,
    measurement: position,
    taken_at: measured.taken_at,
    has_direction: measured.sighting.has_direction(),
    replaces,
  })

  @measurements[position] = measured
}

fn Logbook.add_check(edit self, position: Size, check: entry.Check, now: Moment) {
  check_not_ahead(check.taken_at, now, "taken_at")
  first = @item(check.between[0], "between")
  @all_checks.push(Checked {
    position,
    first,
    second: @other_item(check.between[1], first, "between"),
    taken_at: check.taken_at,
    metres: check.distance * check.unit.metres,
    tolerance_mm: check.tolerance_mm,
  })
}

fn Logbook.settle(edit self, position: Size, settlement: entry.Settlement) {
  (kept, Measured { item, taken_at, sighting }) = @live_measurement(settlement.keep, "keep")
  var replaces = List<Size>()
  for done, id in settlement.over {
    invariant replaces.size == done
    invariant every index in 0..done { @positions.get(settlement.over[index]) == replaces[index] }

    (overruled, measured) = @live_measurement(id, "over")
    if overruled == kept or measured.item != item {
      fail invalid("over", "has to name other measurements of the same item")
    }

    replaces.push(overruled)
  }

  @settled.extend([position, kept])
  @all_proposals.push(Proposal {
    entry: position,
    measurement: kept,
    taken_at,
    has_direction: sighting.has_direction(),
    replaces,
  })
}

fn Logbook.add_move(edit self, position: Size, move: entry.Move, now: Moment) {
  item = @item_except_ship(move.item, "item")
  onto: Item? = if move.onto is some(mount) { @other_item(mount, item, "onto") } else { none }
  check_not_ahead(move.moved_at, now, "moved_at")
  check_quota(@all_moves.size, max_moves, "moves")

  // Two surveyors may report the same move, but they can't have it end on different mounts.
  is_contradicted = @all_moves.any((_, other) => {
    other.item == item and other.at == move.moved_at and other.onto != onto
  })

  if is_contradicted {
    refusal = error.conflict("differs from another report of this move", code: "moves_differ")
    fail error.with_field(refusal, "onto")
  }

  @all_moves[position] = mounts.Move { item, at: move.moved_at, onto }
}

fn Logbook.withdraw(edit self, id: Str) {
  position = @positions.get(id) else fail invalid("withdraws", "isn't an entry on this vessel")
  match @fact(position) {
    :measurement(_) | :fit(_) | :correction(_) | :check(_) | :settlement(_) => {}
    :move(_) => _ = @all_moves.swap_remove(position)
    :convention(_) | :item(_) | :amendment(_) | :withdrawal(_) =>
      fail invalid("withdraws", "can't be withdrawn")
  }

  @withdrawn.extend(@with_corrections(position))
}

// Returns an entry, its corrections, and theirs in turn, leaving out any that are withdrawn.
fn Logbook.with_corrections(self, position: Size) -> List<Size> {
  var found = List<Size>(), pending: List<Size> = [position]
  while pending.pop() is some(next) {
    if @withdrawn.has(next) { continue }
    found.push(next)
    if @corrections.get(next) is some(corrections) { pending.extend(corrections) }
  }

  found
}

// Whether correcting or withdrawing this entry would undo a settlement, or someone else's work.
pub fn Logbook.involves_others(self, id: Str, author_id: Str) -> Bool {
  position = @positions.get(id) else return false
  @with_corrections(position).any(affected => {
    @records[affected].author_id != author_id or @settled.has(affected)
  })
}

// ## What the solver works from

pub fn Logbook.moves(self) -> List<mounts.Move> { @all_moves.values() }

pub fn Logbook.checks(self) -> List<Checked> {
  claim every check in @all_checks {
    @withdrawn.has(check.position) or any kept in result { identical(kept, check) }
  }

  @all_checks.filter(check => not @withdrawn.has(check.position))
}

// Returns each item's proposals, in the order that they were entered. A settlement lapses if the
// measurement that it kept is withdrawn.
pub fn Logbook.proposals(self) -> List<List<Proposal>> {
  claim result.size == @items.size
  claim every item in 0..result.size {
    result[item] == @all_proposals.filter(proposal => @is_live_for(item, proposal))
  }

  var by_item = List.filled(@items.size, List<Proposal>())
  for done, proposal in @all_proposals {
    invariant by_item.size == @items.size
    invariant every item in 0..by_item.size {
      by_item[item] == @all_proposals[..done].filter(earlier => @is_live_for(item, earlier))
    }

    if @withdrawn.has(proposal.entry) or @withdrawn.has(proposal.measurement) { continue }
    by_item[@measured(proposal.measurement).item].push(proposal)
  }

  by_item
}

spec fn Logbook.is_live_for(self, item: Int, proposal: Proposal) -> Bool {
  @measurements.get(proposal.measurement) is some(measured)
    and measured.item == item
    and not @withdrawn.has(proposal.entry)
    and not @withdrawn.has(proposal.measurement)
}

pub spec fn Logbook.find_measured(self, position: Size) -> Measured? { @measurements.get(position) }

pub fn Logbook.measured(self, position: Size) -> read Measured {
  @measurements.get(position) else panic("a proposal is of a measurement")
}

pub fn Logbook.is_fit(self, position: Size) -> Bool {
  @measured(position).sighting is :fitted_to(_)
}

pub fn Logbook.measured_as(self, id: Str) -> Measured {
  @measured(@positions.get(id) else panic("an accepted entry's ids are known"))
}

pub fn Logbook.id(self, position: Size) -> Str { @records[position].entry.id }

// ## Looking up names
// `field` is the input that the name came from.

pub fn Logbook.find_item(self, name: Str) -> Item? {
  if name == ship_name { ship } else { try @item_numbers.get(name) }
}

pub fn Logbook.item(self, name: Str, field: Str) -> Item {
  @find_item(name) else fail invalid(field, "isn't an item on this vessel")
}

fn Logbook.item_except_ship(self, name: Str, field: Str) -> Item {
  if name == ship_name { fail invalid(field, "can't be the ship itself") }
  @item(name, field)
}

fn Logbook.other_item(self, name: Str, first: Item, field: Str) -> Item {
  item = @item(name, field)
  if item == first { fail invalid(field, "has to be a different item") }
  item
}

pub fn Logbook.convention(self, name: Str) -> Convention {
  if name == ship_name { return ship_convention }
  if @positions.get(name) is some(position) and @fact(position) is :convention(convention) {
    return convention
  }

  fail invalid("convention", "isn't a convention on this vessel")
}

fn Logbook.live_measurement(self, id: Str, field: Str) -> (Size, Measured) {
  claim if succeeds { @positions.get(id) == result.0 }

  if @positions.get(id) is some(position) and @measurements.get(position) is some(measured) {
    if not @withdrawn.has(position) { return (position, measured) }
    fail error.with_field(error.conflict("has been withdrawn", code: "withdrawn"), field)
  }

  fail invalid(field, "isn't a measurement on this vessel")
}

pub fn Logbook.fact(self, position: Size) -> read Fact { @records[position].entry.fact.value }

// Returns the entry at this position if it's a fit, or if it corrects one, the fit as it should be.
pub fn Logbook.fit(self, position: Size) -> entry.Fit? {
  match @fact(position) {
    :fit(given) => given
    :correction(given) => {
      Measured { item, taken_at, .. } = @measured(position)
      entry.Fit {
        item: entry.Id(@items[item].name),
        taken_at,
        convention: given.convention,
        points: try given.points,
      }
    }
    else => none
  }
}

// ## Refusals

fn invalid(field: Str, take reason: error.Sentence) -> error.Error {
  error.with_field(error.bad_request(reason, code: "invalid"), field)
}

// A time in the future would outrank everything that's really measured until then.
fn check_not_ahead(at: Moment, now: Moment, field: Str) {
  if at > now + clock_allowance { fail invalid(field, "is in the future") }
}

fn check_quota(used: Int, limit: Int, things: Literal) {
  if used >= limit {
    fail error.conflict("A vessel can have {limit} {things}.", code: "quota")
  }
}

// ## What adding an entry is proved to do

// Only a correction or a settlement replaces a measurement, and only one that it names. Neither has
// a time of its own. Only a withdrawal withdraws anything, and only a rotation or a fit has a
// direction.
spec fn Logbook.proposals_follow(self, was: Logbook, fact: Fact) -> Bool {
  position = was.records.size
  if fact is not :withdrawal(_) and @withdrawn != was.withdrawn { return false }
  if fact is not :measurement(_) | :fit(_) | :correction(_) | :settlement(_) {
    return @all_proposals == was.all_proposals
  }

  added = @all_proposals.last() else return false
  measured = @measurements.get(added.measurement) else return false
  @all_proposals == was.all_proposals + [added]
    and added.entry == position
    and added.taken_at == measured.taken_at
    and added.has_direction == measured.sighting.has_direction()
    and match fact {
      :measurement(given) => added.measurement == position
        and added.replaces.is_empty()
        and was.item_numbers.get(given.item) == measured.item
        and added.taken_at == given.taken_at
        and added.has_direction == (given.rotation is not none)
      :fit(given) => added.measurement == position
        and added.replaces.is_empty()
        and was.item_numbers.get(given.item) == measured.item
        and added.taken_at == given.taken_at
      :correction(given) => added.measurement == position
        and was.positions.get(given.corrects) is some(corrected)
        and added.replaces == [corrected]
        and was.measurements.get(corrected) is some(original)
        and (measured.item, measured.taken_at) == (original.item, original.taken_at)
        and added.has_direction == (given.rotation is not none or given.points is not none)
      :settlement(given) => was.positions.get(given.keep) == added.measurement
        and identical(@measurements, was.measurements)
        and added.replaces.size == given.over.size
        and every index, id in given.over { was.positions.get(id) == added.replaces[index] }
      else => false
    }
}

// A move is kept as it was reported, until a withdrawal names it.
spec fn Logbook.moves_follow(self, was: Logbook, fact: Fact) -> Bool {
  every position: Size {
    match fact {
      :move(given) if position == was.records.size => @all_moves.get(position) is some(move)
        and was.item_numbers.get(given.item) == move.item
        and move.at == given.moved_at
        and move.onto == if given.onto is some(mount) { was.find_item(mount) } else { none }
      :withdrawal(given) if was.is_move_named(position, given.withdraws) =>
        not @all_moves.has(position)
      else => @all_moves.get(position) == was.all_moves.get(position)
    }
  }
}

spec fn Logbook.is_move_named(self, position: Size, id: Str) -> Bool {
  @records.get(position)?.entry is some(entry) and entry.id == id and entry.fact.value is :move(_)
}

spec fn Logbook.checks_follow(self, was: Logbook, fact: Fact) -> Bool {
  :check(given) = fact else return identical(@all_checks, was.all_checks)
  @all_checks.last() is some(added)
    and identical(@all_checks, was.all_checks + [added])
    and added.position == was.records.size
    and was.find_item(given.between[0]) == added.first
    and was.find_item(given.between[1]) == added.second
    and (added.taken_at, added.tolerance_mm) == (given.taken_at, given.tolerance_mm)
}
