# The API

README.md shows how to start the service, and has its limits and warnings. The two examples at the end
go on from its short survey, in the same shell.

## Routes

| Route | What it does |
|-|-|
| `POST /join`, `/login`, `/logout` | Accounts. The first two take `name` and `password`, and return a bearer `token` |
| `POST /vessels` | Takes `name`, and optionally `tolerance` (`{"mm": 5, "degrees": 0.05}`). You become its engineer |
| `GET /vessels` | Your vessels. Pass `next` back as `?cursor=` for more |
| `GET /vessels/:vessel` | Its name, tolerance and crew |
| `PUT`, `DELETE /vessels/:vessel/crew/:name` | Gives an account a `role`, `engineer` or `surveyor`, or removes it. Engineers only |
| `POST /vessels/:vessel/entries` | Adds `entries`, all or none, and lists the items that `changed`. Safe to send again |
| `GET /vessels/:vessel/entries` | The logbook, with `?after=` an entry's number, and `?limit=` |
| `GET /vessels/:vessel/sheet` | Every item, clash, pending measurement, check and fit |
| `GET /vessels/:vessel/items/:item` | One item, with its chain |
| `GET /vessels/:vessel/export` | Every antenna and sensor with its chain, or 409 with what's in doubt. Engineers only |

The last three take `?reference=`, `?origin=` and `?convention=`, to describe items from another mark,
as lever arms or in other axes. An error has an `error` code, a `message`, and often the `field` at fault.

Sign-up refuses a name with `bad_name` if it couldn't be put on a crew. That includes any with an `@` that
doesn't start with one, since the service can't confirm whose email address it is. An account that an
earlier build gave such a name still logs in and keeps its vessels, and their engineers can change its
role or remove it. But it can't be put on another crew, or back on one that it has left.

## Entries

Each has a `type`, an `id` that you choose (a-z, 0-9, - and _), and an optional `note`. It may refer
to any entry before it, even in the same upload. A `?` marks an optional field.

| Type | Fields | Meaning |
|-|-|-|
| `convention` | `axes`, `unit`, `roll`, `pitch`, `yaw`, `order` | A way of writing offsets and rotations |
| `item` | `kind`, `mount` | A `mark`, `mount`, `antenna` or `sensor`, and what it's attached to. Its id is its name |
| `measurement` | `item`, `reference`, `taken_at`, `convention`, `offset`, `rotation`? | Where an item was, in the frame of another |
| `fit` | `item`, `taken_at`, `convention`, `points` | A measurement by 3 to 20 other items, not all within 10 mm of a line. Each has its `item`, and its `offset` in the fitted item's frame |
| `correction` | `corrects`, `reference`, `convention`, `offset`, `rotation`? | What a measurement should have said. That of a fit has just `corrects`, `convention` and `points` |
| `move` | `item`, `moved_at`, `onto`? | The item was physically moved, perhaps onto another mount |
| `check` | `between`, `taken_at`, `distance`, `unit`, `tolerance_mm`? | An independent distance between two items |
| `withdrawal` | `withdraws` | Takes back a measurement, fit, correction, move, check or settlement |
| `settlement` | `keep`, `over` | Keeps one measurement over a list of others. Engineers only |
| `amendment` | `item`, `kind`?, `mount`?, `is_retired`? | Fixes an item's declaration, or leaves it out of exports. Engineers only |

`ship` is both the first mark and a built-in convention: x forward, y to starboard and z down, in
metres, with the first choice of each line below. Angles are in degrees.
- `roll` is positive `port_up` or `starboard_up`, `pitch` is `bow_up` or `bow_down`, and `yaw` is
  `to_starboard` or `to_port`.
- `order` is `yaw_pitch_roll` or any other order of those words. Each turn is about the item's own
  axis, as the earlier turns left it.
- `unit` is `m`, `cm`, `mm`, `ft` or `inch`.

`axes` gives x, y and z each one of `forward`, `aft`, `starboard`, `port`, `down` and `up`. These are
the reference's own directions, so they turn with it. Left-handed axes are fine.

## Replies

An item's `status` on the sheet is one of these:
- `located`: it has a final position. It has a `rotation` only if a rotation or a fit gave it one.
- `no_direction`: a `sensor` that would be `located`, but has no direction. That stops the export.
- `provisional`: it has a position, but something in its chain is in the sheet's `clashes` or
  `pending`, or is a place with a failed fit. A pending measurement can't be compared without the
  positions in its `waiting_for`.
  Nothing is `located` when it's described from a `reference` that's provisional, or an `origin` whose
  position is.
- `unmeasured`, or `moved` and not measured since.
- `waiting`: it needs the positions in `waiting_for`. One with `before` is where that item was
  before it moved at that time.

A chain has a step for each measurement, from the ship outward. A step's `carried` lists the mounts
that have taken the item along, in order, each `from` one of its places `to` another. A step that
supplies only a `position` or a `direction` says so in `gives`. A fit's step follows its points'
chains, and has `convention` and `points` in place of `reference` and `reading`.

A position is enough for a check's end or a fit's point. A reference, or a mount that carries
something across a move, needs a direction too.

The sheet's `fits` has each fit that stands, with each point's `residual_mm`. It has `failed` if any
is over the vessel's tolerance, and is `waiting` while a point is unlocated or they lie in a line.

The sheet's `clashes` has each place whose readings disagree. One with `before` is of a past place, or shows
only until a mount's move at that time.

A check is `passed`, `failed` or `waiting`. One with `before` was compared with where its ends were
before a move at that time.

An export is refused with `not_ready` while the sheet lists any clash or any `failed` fit, since the
service can't tell which reading is the bad one. That goes even for a mark, a retired item or a past place.
It also needs the reference and every antenna and sensor in service to be `located`, and every check to
have passed, however old, unless it's withdrawn. That reply always has the lists `unsettled_items`,
`clashing_items`, `failed_fits`, `failed_checks` and `waiting_checks`. An item is in the first only if the
offsets need it and it isn't final, so a clash elsewhere adds nothing there.

## Lever arms

A positioning system asks for offsets from the motion sensor or the centre of gravity, along the ship's
axes. `?origin=` gives those, where `?reference=` would turn the axes with its item.

```sh
# A motion sensor that faces starboard.
send $vessel/entries '{"entries": [
  {"type": "item", "id": "mru", "kind": "sensor", "mount": "ship"},
  {"type": "measurement", "id": "eve-6", "item": "mru", "reference": "ship",
   "taken_at": "2026-05-05T09:00:00Z", "convention": "ship",
   "offset": {"x": 3, "y": 4, "z": -1}, "rotation": {"roll": 0, "pitch": 0, "yaw": 90}}]}'
api "$vessel/export?origin=mru"      # gps is at 9, -1, -8: forward of mru, to port and above
api "$vessel/export?reference=mru"   # gps is at -1, -9, -8, along mru's own axes
```

The origin is the ship or any item, even a retired one, and needs no direction. Offsets are from its
present position, including the `result`s in chains and clashes. Axes and rotations are still the
reference's. The sheet and the export name it as `origin`, and the export has its `origin_chain`. An
unknown name gets 400, and an item with no position gets 409 `unlocated`. While the origin's position is in
doubt, the export is refused with the origin in `unsettled_items`.

## A station's survey

A total station reads *points*, which are measurements without `rotation`. A *fit* finds where the
station stood from its sights of known marks, or which way a sensor faces from marks on its case.

```sh
vessel=/vessels/$(send /vessels '{"name": "Fulmar"}' | field id)
send $vessel/entries '{"entries": [
  {"type": "item", "id": "a", "kind": "mark", "mount": "ship"},
  {"type": "item", "id": "b", "kind": "mark", "mount": "ship"},
  {"type": "item", "id": "c", "kind": "mark", "mount": "ship"},
  {"type": "item", "id": "stn", "kind": "mark", "mount": "ship"},
  {"type": "item", "id": "gps", "kind": "antenna", "mount": "ship"},
  {"type": "measurement", "id": "a1", "item": "a", "reference": "ship",
   "taken_at": "2026-05-04T09:00:00Z", "convention": "ship", "offset": {"x": 0, "y": 0, "z": 0}},
  {"type": "measurement", "id": "b1", "item": "b", "reference": "ship",
   "taken_at": "2026-05-04T09:00:00Z", "convention": "ship", "offset": {"x": 8, "y": 0, "z": 0}},
  {"type": "measurement", "id": "c1", "item": "c", "reference": "ship",
   "taken_at": "2026-05-04T09:00:00Z", "convention": "ship", "offset": {"x": 8, "y": 6, "z": 0}},
  {"type": "fit", "id": "f1", "item": "stn", "taken_at": "2026-05-04T09:10:00Z", "convention": "ship",
   "points": [{"item": "a", "offset": {"x": -3, "y": 4, "z": 2}},
              {"item": "b", "offset": {"x": -3, "y": -4, "z": 2}},
              {"item": "c", "offset": {"x": 3, "y": -4, "z": 2}}]},
  {"type": "measurement", "id": "g1", "item": "gps", "reference": "stn",
   "taken_at": "2026-05-04T09:11:00Z", "convention": "ship", "offset": {"x": 0, "y": -6, "z": -7}}]}'
api $vessel/sheet    # stn is at 4, 3, -2 with a yaw of 90, and f1 has passed
api $vessel/export   # gps is at 10, 3, -9, with no rotation
```

A fit can pass and still be wrong. [README.md](README.md#fits) says when.
