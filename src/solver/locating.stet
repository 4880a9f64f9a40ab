// Chooses the link that gives each part of a place its fix.
part of solver

// Spreads out from the ship, locating each part by its shortest chain, which has the least error.
// Measurements that only lead around a loop locate nothing, and nor does a fit to points in a line.
fn Solution.locate(edit self, logbook: Logbook, max_uses: Int) {
  var in_line = Set<(PlaceId, Size)>()
  loop {
    var offers = List<(Part, Size, Int)>()
    for id, place in @places {
      if place.position is not none and place.direction is not none { continue }
      for index, link in place.links {
        if not place.has_use_for(index) { continue }
        length = @length_by(link) else continue
        if in_line.has((id, index)) { continue }
        for offered in both_parts(id) { offers.push((offered, index, length)) }
      }
    }

    shortest = offers.map(offer => offer.2).min() else return
    check_uses(shortest, max_uses)

    for (offered, index, length) in offers {
      if length > shortest or not @places[offered.place].wants(index, offered.aspect) { continue }
      if not @fix_part(offered, index, logbook) { in_line.add((offered.place, index)) }
    }
  }
}

// Locates a part by one of its place's links. Returns false if that gives nothing.
fn Solution.fix_part(edit self, wanted: Part, index: Size, logbook: Logbook) -> Bool {
  require wanted.place < @places.size, index < @places[wanted.place].links.size
  require @places[ship].position is not none, @places[wanted.place].wants(index, wanted.aspect)

  link = copy @places[wanted.place].links[index]
  length = @length_by(link) else return false
  placement = @placement_by(link, logbook) else return false
  prove wanted.place != ship and not @located.has(wanted)
  prove every needed: Part {
    not link.has_need(needed) or needed.place == ship or @located.has(needed)
  }

  match wanted.aspect {
    :position => @places[wanted.place].position = Fix { placement, link, length }
    :direction => @places[wanted.place].direction = Fix { placement, link, length }
  }

  @located.push(wanted)
  true
}

fn Solution.length_by(self, link: Link) -> Int? {
  claim (result is none) == @lacks_chain(link)

  var length = 1 + try @origin_length(link.origin)
  for carry in link.carries {
    length += (try @pose_length(carry.from)) + try @pose_length(carry.to)
  }

  length
}

fn Solution.origin_length(self, origin: Origin) -> Int? {
  match origin {
    :reference(id) => @pose_length(id)
    :points(ids) => {
      var longest = 0
      for id in ids { longest = max(longest, try @places[id].position?.length) }
      longest
    }
  }
}

fn Solution.pose_length(self, id: PlaceId) -> Int? {
  max(try @places[id].position?.length, try @places[id].direction?.length)
}

spec fn Solution.lacks_chain(self, link: Link) -> Bool {
  (any carry in link.carries { @lacks_a_part(carry.from) or @lacks_a_part(carry.to) })
    or match link.origin {
      :reference(id) => @lacks_a_part(id)
      :points(ids) => any id in ids { @places.get(id)?.position is none }
    }
}

spec fn Solution.lacks_a_part(self, id: PlaceId) -> Bool {
  @places.get(id)?.position is none or @places.get(id)?.direction is none
}
