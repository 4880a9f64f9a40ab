// Lemmas about which places are in doubt.
part of survey

// These places are located, from each other alone, and none has a doubt of its own.
pub spec fn Survey.is_sound(self, trusted: Set<PlaceId>) -> Bool {
  @solution.is_self_contained(trusted) and every id in trusted { not @has_own_doubt(id) }
}

pub proof fn Survey.sound_places_are_final(self, trusted: Set<PlaceId>) {
  require @is_worked_out(), @is_sound(trusted)

  claim every id in trusted { @is_final(id) }

  @solution.doubt_has_a_source(trusted, @provisional)
}
