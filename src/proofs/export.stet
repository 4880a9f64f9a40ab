// What an export means for the measurements and checks behind it.
part of export

// `path` starts at an exported sensor, the reference or the origin's position, and each part in it
// was located from the next. However far it goes, it finds nothing in doubt.
pub proof fn nothing_exported_rests_on_a_doubt(survey: Survey, frame: Frame, path: [Part]) {
  require survey.is_worked_out(), is_ready(survey, frame)
  require path.first()?.place is some(item)
    and (survey.is_in_service(item)
      or item == frame.reference
      or (frame.origin == item and path[0].aspect == :position))
  require solver.fix_of(path[0], survey.solution.places) is not none
  require every step in 1..path.size { is_located_from(survey, path[step - 1], path[step]) }

  claim every given in path {
    survey.is_certain(given) and not survey.has_own_doubt(given.place)
  }

  // In particular, no step of the way is a failed fit.
  claim every given in path {
    solver.fix_of(given, survey.solution.places)?.link is not some(link)
      or not survey.disagreements.has_failed(link.proposal.measurement)
  }

  prove every step in 0..path.size { survey.is_certain(path[step]) }
}

spec fn is_located_from(survey: Survey, given: Part, needed: Part) -> Bool {
  solver.fix_of(given, survey.solution.places)?.link is some(link) and link.has_need(needed)
}

// `trusted` has the sensors, the reference and the origin's position, with all that they were
// located from. If nothing there is in doubt, nothing anywhere disagrees and every check passes, a
// pending reading elsewhere doesn't stop the export.
pub proof fn a_sound_survey_is_exported(survey: Survey, frame: Frame, trusted: Set<Part>) {
  require survey.is_worked_out(),
    survey.has_no_disagreement(),
    survey.is_sound(trusted),
    survey.is_covered(frame.reference, trusted)
  require frame.origin is not some(origin) or trusted.has(solver.position_of(origin))
  require every item: Item {
    not survey.is_in_service(item) or survey.is_covered(item, trusted)
  }

  require every ends in survey.solution.check_ends { checks.is_confirmed(survey, ends) }

  claim is_ready(survey, frame)

  survey.sound_places_are_final(trusted)
}
