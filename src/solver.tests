import random { Rng }
import ./convention { Convention, Gap, gap_between, ship_convention }
import ./entry { Entry }
import ./model { item_count, Ship }
import ./samples { checked, corrected, item, logbook_of, measured, moved, withdrawn }

// The mast faces starboard, so the bracket that's 2 m in front of it is 2 m to starboard.
fn bracket_on_mast() -> List<Entry> {
  [
    item("mast", "ship"),
    item("bracket", "mast"),
    item("gps", "bracket", :antenna),
    item("mru", "ship", :sensor),
    measured("m1", "mast", "ship", 1, [10.0, 0.0, -5.0], yaw: 90.0),
    measured("b1", "bracket", "mast", 1, [2.0, 0.0, -1.0]),
  ]
}

// Returns the item's x, y, z and yaw after these entries are added to those.
fn position(name: Str, entries: [Entry]) -> Text {
  logbook = logbook_of(bracket_on_mast() + entries)
  pose = solve(logbook).placement(logbook.item(name, "item")) else return "unlocated"
  found = ship_convention.describe(pose)
  yaw = found.rotation?.yaw else panic("these readings have rotations")
  numbers = [found.offset.x, found.offset.y, found.offset.z, yaw]
  numbers.map(number => number.text().without_trailing_zeros()).join(" ")
}

fn mast_moved_aft() -> List<Entry> {
  [moved("move", "mast", 5), measured("m2", "mast", "ship", 6, [-10.0, 0.0, -5.0])]
}

test "a chain of mounts is followed, in whatever order it was measured" {
  expect position("gps", [measured("g1", "gps", "bracket", each(0, 2), [0.0, 1.0, 0.0], yaw: 5.0)])
    == "9 2 -6 95"
  expect position("gps", []) == "unlocated"
}

test "a move carries what's attached, whichever mark that was measured from" {
  gps = each(
    measured("g1", "gps", "bracket", 2, [0.0, 1.0, 0.0]),
    measured("g1", "gps", "mast", 2, [2.0, 1.0, -1.0]),
    measured("g1", "gps", "ship", 2, [9.0, 2.0, -6.0], yaw: 90.0),
  )

  expect position("gps", [gps]) == "9 2 -6 90"
  expect position("gps", [gps] + mast_moved_aft()) == "-8 1 -6 0"
}

test "a move leaves what was only measured from the mount" {
  mru = measured("u1", "mru", "bracket", 2, [0.0, 0.0, 6.0])
  expect position("mru", [mru]) == "10 2 0 90"
  expect position("mru", [mru, moved("move", "mast", 5)]) == "10 2 0 90"
  expect position("mru", [mru] + mast_moved_aft()) == "10 2 0 90"
}

test "a moved mount and what's on it are unlocated until it's measured again" {
  expect position(each("mast", "bracket"), [moved("move", "mast", 5)]) == "unlocated"
  at_once = [moved("move", "mast", 5), measured("m2", "mast", "ship", 5, [0.0; 3])]
  expect position("bracket", at_once) == "2 0 -1 0"
}

test "a measurement from before a move changes nothing when it arrives late" {
  late = measured("late", each("mast", "bracket"), "ship", 4, [99.0, 0.0, 0.0])
  bracket = measured("b2", "bracket", "mast", 7, [3.0, 0.0, 0.0])
  expect position("bracket", mast_moved_aft() + [bracket, late]) == "-7 0 -5 0"
}

test "a move that's reported late changes what was measured from the mount after it" {
  mru = measured("u1", "mru", "mast", 7, [1.0, 0.0, 5.0])
  expect position("mru", [mru] + mast_moved_aft()) == "-9 0 0 0"

  gps = measured("g1", "gps", "ship", 7, [1.0, 2.0, 3.0])
  expect position("gps", [gps] + mast_moved_aft()) == "1 2 3 0"
}

test "an item that's put on another mount stops following its old one" {
  remounted = [
    measured("g1", "gps", "bracket", 2, [0.0, 1.0, 0.0]),
    moved("off", "bracket", 3, onto: "ship"),
    measured("b2", "bracket", "mast", 4, [0.0, 0.0, 5.0]),
  ]

  expect position("gps", remounted + mast_moved_aft()) == "9 0 0 90"
}

test "a correction recomputes what was measured from the item, where a move takes what's on it" {
  entries = [
    measured("u1", "mru", "mast", 2, [0.0, 0.0, 5.0]),
    measured("g1", "gps", "ship", 2, [9.0, 2.0, -6.0]),
    corrected("fix", "m1", "ship", [11.0, 0.0, -5.0]),
  ]

  expect position("bracket", entries) == "13 0 -6 0"
  expect position("mru", entries) == "11 0 0 0"
  expect position("gps", entries) == "9 2 -6 0"
}

test "correcting a measurement from before a move doesn't bring the old position back" {
  fix = corrected("fix", "m1", "ship", [11.0, 0.0, -5.0])
  expect position("mast", mast_moved_aft() + [fix]) == "-10 0 -5 0"
  expect position("mast", [moved("move", "mast", 5), fix]) == "unlocated"

  // It still matters to what was measured from the old position.
  mru = measured("u1", "mru", "mast", 2, [0.0, 0.0, 5.0])
  expect position("mru", [mru] + mast_moved_aft() + [fix]) == "11 0 0 0"
}

test "a withdrawal undoes a move, a correction, or a measurement with its corrections" {
  expect position("mast", [moved("move", "mast", 5), withdrawn("w", "move")]) == "10 0 -5 90"

  fixes = [corrected("a", "m1", "ship", [1.0; 3]), corrected("b", "a", "ship", [2.0; 3])]
  expect position("mast", fixes) == "2 2 2 0"
  expect position("mast", fixes + [withdrawn("w", "b")]) == "1 1 1 0"
  expect position("mast", fixes + [withdrawn("w", "a")]) == "10 0 -5 90"
  expect position("mast", fixes + [withdrawn("w", "m1")]) == "unlocated"
}

test "measurements that only lead around a loop locate nothing" {
  circle = [measured("g1", "gps", "mru", 2, [1.0; 3]), measured("u1", "mru", "gps", 2, [-1.0; 3])]
  expect position("gps", circle) == "unlocated"
  expect position("gps", circle + [measured("u2", "mru", "ship", 2, [0.0; 3])]) == "1 1 1 0"
}

test "after a move, an item can be measured from one that was measured from it" {
  gps = measured("g1", "gps", "bracket", 2, [0.0, 1.0, 0.0])
  entries = [gps] + mast_moved_aft() + [measured("b2", "bracket", "gps", 7, [0.0, -2.0, 0.0])]
  expect position("gps", entries) == "-8 1 -6 0"
  expect position("bracket", entries) == "-8 -1 -6 0"
}

test "an item follows its reference, even if their mount wasn't measured at the time" {
  entries = [
    item("light", "bracket"),
    measured("g1", "gps", "bracket", 2, [0.0, 1.0, 0.0]),
    moved("unmeasured", "mast", 3),
    measured("l1", "light", "gps", 4, [0.0, 0.0, -1.0]),
    measured("b2", "bracket", "gps", 7, [0.0, -1.0, 0.0]),
  ]

  expect position("gps", entries + mast_moved_aft()) == "-8 1 -6 0"
  expect position("light", entries + mast_moved_aft()) == "-8 1 -7 0"
}

test "a move doesn't bring back a reading that was outdated by an earlier move" {
  entries = [item("light", "mast"), measured("l1", "light", "bracket", 2, [1.0, 0.0, 0.0])]
    + mast_moved_aft()
    + [measured("b2", "bracket", "mast", 6, [2.1, 0.0, 0.0]), moved("off", "bracket", 7)]
  expect position("light", entries) == "-6.9 0 -5 0"

  again = [moved("again", "mast", 8), measured("m3", "mast", "ship", 9, [0.0, 0.0, -5.0])]
  expect position("light", entries + again) == "3.1 0 -5 0"
}

test "what was measured ashore, and has been located since, follows its mount" {
  entries = [
    item("pole", "ship"),
    item("pin", "pole", :mark),
    item("arm", "pole"),
    item("radar", "arm", :antenna),
    measured("p1", "pin", "pole", 1, [1.0, 0.0, 0.0]),
    measured("a1", "arm", "pole", 1, [2.0, 0.0, 0.0]),
    measured("r1", "radar", "pin", 1, [2.0, 0.0, 0.0]),
    moved("aboard", "pole", 3),
    measured("o1", "pole", "ship", 4, [20.0, 0.0, 0.0]),
  ]

  expect position("radar", entries) == "23 0 0 0"
  slid = [moved("slid", "arm", 5), measured("a2", "arm", "pole", 6, [5.0, 0.0, 0.0])]
  expect position("radar", entries[..] + slid) == "26 0 0 0"
}

test "a reading is applied as it was taken, if its mount wasn't measured when the two parted" {
  entries = [
    item("light", "mast"),
    measured("l1", "light", "bracket", 2, [1.0, 0.0, 0.0]),
    moved("unmeasured", "mast", 3),
    moved("off", "bracket", 4),
  ]

  expect position("light", entries + mast_moved_aft()) == "-7 0 -6 0"

  // It's still compared with another that locates the item.
  other = measured("l2", "light", "mast", 2, [3.0, 0.0, -1.0])
  logbook = logbook_of(bracket_on_mast() + entries + mast_moved_aft() + [other])
  expect solve(logbook).contenders(logbook.item("light", "item"), logbook).size == 2
}

test "a detour around one place doesn't bring back an outdated reading of another" {
  entries = [
    item("pin", "mast", :mark),
    item("nowhere", "ship", :mark),
    measured("p1", "pin", "mast", 1, [1.0, 0.0, -1.0]),
    measured("g1", "gps", "pin", 2, [2.0, 0.0, 0.0]),
    measured("p2", "pin", "nowhere", 7, [0.0; 3]),
    measured("b2", "bracket", "mast", 7, [2.1, 0.0, -1.0]),
  ] + mast_moved_aft()
  expect position("gps", entries) == "-7 0 -6 0"

  // The bracket is slid a metre along the mast.
  slid = [moved("slid", "bracket", 8), measured("b3", "bracket", "mast", 9, [3.1, 0.0, -1.0])]
  expect position("gps", entries + slid) == "-6 0 -6 0"
}

// A mount that's measured from one mark, moved, and measured from another. Its foot and its top are
// measured from each other, so they can only be found by a detour through the mount's two places.
fn needing_detour(mount: Str, first_mark: Str, second_mark: Str, at: u16) -> List<Entry> {
  (foot, top) = ("{mount}-foot", "{mount}-top")
  [
    item(mount, "ship"),
    item(foot, mount),
    item(top, mount),
    measured("{mount}-1", mount, first_mark, at, [0.0; 3]),
    measured("{foot}-1", foot, "ship", at, [0.0; 3]),
    measured("{top}-1", top, foot, at, [0.0; 3]),
    moved("{mount}-move", mount, at + 1),
    measured("{mount}-2", mount, second_mark, at + 1, [0.0; 3]),
    measured("{foot}-2", foot, top, at + 1, [0.0; 3]),
  ]
}

test "neither another item's move nor a check changes which measurement is used" {
  (earlier, later) = each(("a", "b"), ("c", "d"))  // The second two need a detour within a detour.
  entries = needing_detour("a", "ship", "ship", 1)
    + needing_detour("b", "ship", "ship", 1)
    + needing_detour("c", "a-top", "a-top", 3)
    + needing_detour("d", "b-top", "a-top", 3)
    + [
      measured("u1", "mru", "{earlier}-top", 5, [3.0, 0.0, 0.0]),
      measured("u2", "mru", "{later}-top", 6, [3.004, 0.0, 0.0]),
    ]

  afterward = [moved("again", "b", 9), checked("tape", "b-top", "ship", 7, 0.0)]
  expect position("mru", entries + afterward[..each(0, 1, 2)]) == "3.004 0 0 0"
}

// Marks in a row, each measured from the one before.
fn traverse(marks: Int) -> List<Entry> {
  var entries = List<Entry>()
  for n in 1..=marks {
    entries.push(item("p{n}", "ship", :mark))
    entries.push(measured("t{n}", "p{n}", if n == 1 { "ship" } else { "p{n - 1}" }, 1, [0.1; 3]))
  }

  entries
}

test "a chain can have 64 measurements, and mounts can't form a loop" {
  expect position("p64", traverse(64)) == "6.4 6.4 6.4 0"
  expect position("p65", traverse(65)) fails error.Error { status: 409, .. }
  expect position("gps", [moved("move", "mast", 5, "gps")]) fails error.Error { status: 409, .. }
}

test "a mount at the end of a long traverse can be moved and measured again" {
  entries = traverse(21) + [
    item("pole", "ship"),
    item("radar", "pole", :antenna),
    measured("o1", "pole", "p21", 1, [1.0, 0.0, 0.0]),
    measured("r1", "radar", "p21", 1, [2.0, 0.0, 0.0]),
    moved("move", "pole", 3),
    measured("o2", "pole", "p21", 4, [5.0, 0.0, 0.0]),
  ]

  expect position("radar", entries) == "8.1 2.1 2.1 0"
}

// Each level is on the deck, and is found from the one before by way of a mount that carried it. So
// it adds three steps to the chain, and triples its uses.
fn levels(count: Int) -> List<Entry> {
  var entries = List<Entry>()
  for n in 1..=count {
    (mark, at) = (if n == 1 { Text("ship") } else { "top{n - 1}" }, u16(2 * n))
    entries.extend([
      item("base{n}", "ship"),
      item("top{n}", "base{n}"),
      measured("old{n}", "base{n}", mark, at, [0.0; 3]),
      measured("t{n}", "top{n}", mark, at, [1.0, 0.0, 0.0]),
      moved("move{n}", "base{n}", at + 1),
      measured("new{n}", "base{n}", mark, at + 1, [0.0; 3]),
    ])
  }

  entries
}

test "a chain can use its measurements 1,000 times, even if it isn't the one in use" {
  expect position("top5", levels(5)) == "5 0 0 0"
  direct = measured("direct", "top6", "ship", 12, [6.0, 0.0, 0.0])
  expect position("top6", levels(6) + each(List<Entry>(), [direct])) fails error.Error {
    status: 409,
    ..,
  }
}

test "a history that would take too much work is refused" {
  var entries = List.filled_by(300, n => measured("g{n}", "gps", "bracket", 1, [0.0; 3]))
  for n in 1..=100 {
    at = u16(n + 1)
    entries.extend([moved("move{n}", "mast", at), checked("check{n}", "gps", "ship", at, 1.0)])
  }

  expect position("gps", entries[..480]) == "unlocated"
  expect position("gps", entries) fails error.Error { status: 409, .. }
}

// ## Against a model of a real ship

fn poses(entries: [Entry]) -> List<Pose?> {
  solution = solve(logbook_of(entries))
  List.filled_by(item_count, item => solution.pose(item))
}

fn expect_true_to(real: Ship) {
  for item, found in poses(real.entries) {
    if found is some(pose) { expect real.has_at(item, pose) }
  }
}

test "whatever is measured and moved, nothing is ever shown in a wrong place" {
  for seed in 0..150 {
    var rng = random.new(u64(seed))
    var real = Ship(edit rng)
    for _ in 0..30 {
      item = 1 + rng.below(item_count - 1)
      reference = (item + 1 + rng.below(item_count - 1)) % item_count
      if rng.below(5) == 0 { real.move(item, edit rng) } else { real.measure(item, reference) }
      expect_true_to(real)
    }

    // The items are declared first, and the rest may arrive in any order.
    var shuffled = copy real.entries
    rng.shuffle(edit shuffled[item_count - 1..])
    expect poses(shuffled) == poses(real.entries)
  }
}

test "a ship that's measured in a mix of conventions is found where it is" (
  seed: u64,
  conventions: [Convention; 5],
) {
  var rng = random.new(seed)
  var real = Ship(edit rng)
  for item in 1..item_count {
    real.adopt(conventions[item - 1])
    real.measure(item, rng.below(item))
  }

  expect poses(real.entries).all(pose => pose is not none)
  expect_true_to(real)
}

test "a move affects exactly what's beneath it, and one measurement puts all of that right" {
  for seed in 0..150 {
    var rng = random.new(u64(seed))
    var real = Ship(edit rng)
    for item in 1..item_count { real.measure(item, rng.below(item)) }
    for _ in 0..8 {
      before = poses(real.entries)
      mount = 1 + rng.below(item_count - 1)
      real.move(mount, edit rng)
      unmeasured = poses(real.entries)
      real.measure(mount, rng.below(mount))
      after = poses(real.entries)
      expect_true_to(real)
      for item in 0..item_count {
        if real.is_on_or_under(item, mount) {
          expect unmeasured[item] is none
            and after[item] is not none
            and after[item] != before[item]
        } else {
          expect unmeasured[item] == before[item] and after[item] == before[item]
        }
      }
    }
  }
}

test "measuring an item again leaves everything located, unless that only makes a loop" {
  for seed in 0..300 {
    var rng = random.new(u64(seed))
    var real = Ship(edit rng)
    for item in 1..item_count { real.measure(item, rng.below(item)) }
    for _ in 0..4 {
      mount = 1 + rng.below(item_count - 1)
      real.move(mount, edit rng)
      real.measure(mount, 0)
      item = 1 + rng.below(item_count - 1)
      reference = (item + 1 + rng.below(item_count - 1)) % item_count
      real.measure(item, reference)
      expect_true_to(real)
      if poses(real.entries).all(pose => pose is not none) { continue }

      // A mount was measured from something that it had itself carried there. That displaces its
      // measurements from before the move, and can't locate it, until it's measured from elsewhere.
      expect real.is_on_or_under(reference, item)
      real.measure(item, 0)
      expect poses(real.entries).all(pose => pose is not none)
    }
  }
}

// No two readings are alike, so it shows if a position goes over to another of them.
fn measure_roughly(edit real: Ship, item: Int, reference: Int, edit rng: Rng) {
  var seen = real.seen(item, reference)
  seen[0][3] += rng.float()
  real.enter("r{real.entries.size}", item, reference, seen)
}

fn pose_on(mount: Item, item: Item, solution: Solution) -> Pose? {
  (try solution.pose(mount)).inverse().times(try solution.pose(item))
}

test "whatever had a place on a mount has it again once the mount is moved and measured" {
  // With these, the item needs a detour around one leg, and has to keep the others.
  rare_seeds = [5152, 13712, 34805, 38786, 43008, 56564, 68415, 137114, 398867, 457778]
  for seed in List.filled_by(1000, n => n) + rare_seeds {
    var rng = random.new(u64(seed))
    var real = Ship(edit rng)
    for item in 1..item_count {
      is_ashore = real.mounts[item] == 0 and rng.below(2) == 0
      if not is_ashore { measure_roughly(edit real, item, rng.below(item), edit rng) }
    }

    for _ in 0..5 {
      before = solve(logbook_of(real.entries))
      mount = 1 + rng.below(item_count - 1)
      real.move(mount, edit rng)
      real.measure(mount, 0)
      after = solve(logbook_of(real.entries))
      beneath = List
        .filled_by(item_count, item => item)
        .filter(item => item != mount and real.is_on_or_under(item, mount))
      for item in beneath {
        was = pose_on(mount, item, before) else continue
        carried = pose_on(mount, item, after) else panic("seed {seed}: item {item} is lost")
        expect gap_between(Placement(was), Placement(carried)) == Gap { mm: 0, degrees: 0 }
      }

      for item in beneath {
        if rng.below(3) == 0 { measure_roughly(edit real, item, rng.below(item), edit rng) }
      }
    }
  }
}
