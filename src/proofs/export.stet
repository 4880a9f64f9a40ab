// What an export means for the measurements and checks behind it.
part of export

// `path` starts at an exported sensor or at the reference, and each place in it was located from
// the next. However far it goes, it finds nothing in doubt.
pub proof fn nothing_exported_rests_on_a_doubt(survey: Survey, frame: Frame, path: [PlaceId]) {
  require survey.is_worked_out(), is_ready(survey, frame)
  require path.first() is some(item) and (survey.is_in_service(item) or item == frame.reference)
  require every step in 1..path.size { is_located_from(survey, path[step - 1], path[step]) }

  claim every id in path { survey.is_final(id) and not survey.has_own_doubt(id) }

  prove every step in 0..path.size { survey.is_final(path[step]) }
}

spec fn is_located_from(survey: Survey, id: PlaceId, needed: PlaceId) -> Bool {
  survey.solution.places.get(id)?.fix?.link is some(link) and link.needed().has(needed)
}

// `trusted` has the sensors and the reference, with all that they were located from. If nothing
// there is in doubt and every check passes, a doubt elsewhere doesn't stop the export.
pub proof fn a_sound_survey_is_exported(survey: Survey, frame: Frame, trusted: Set<PlaceId>) {
  require survey.is_worked_out(), survey.is_sound(trusted), trusted.has(frame.reference)
  require every item: Item { not survey.is_in_service(item) or trusted.has(item) }
  require every ends in survey.solution.check_ends { checks.is_confirmed(survey, ends) }

  claim is_ready(survey, frame)

  survey.sound_places_are_final(trusted)
}
