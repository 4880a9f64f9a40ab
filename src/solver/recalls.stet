// Has a place's readings meet again, as they did before one of its mounts' moves.
part of solver

// Asks how the readings of a place compared just `before` the move at that time.
pub data Question { place: PlaceId, before: Moment }

// Where those that met put the item `before` a move, and how any fits among them came out.
pub data Recall {
  place: PlaceId,
  before: Moment,
  contenders: List<Contender>,
  residuals: List<(Size, List<F64>)>,  // by the fit's position
}

// This works on a copy, so the past places that it needs add nothing to the sheet.
pub fn Solution.recall(
  self,
  questions: [Question],
  logbook: Logbook,
  limits: Limits,
) -> List<Recall> {
  stays = questions.map(question => @stay_asked(question, logbook))
  var past = copy self
  loop {
    past.handovers.clear()
    var meetings = List<(PlaceId, Meeting)>(), work = past.work
    for index, stay in stays {
      for meeting in past.meetings(stay, edit work, limits.work) {
        meetings.push((questions[index].place, meeting))
      }
    }

    if not past.needs_links() {
      return meetings.map(((place, meeting)) => past.recalled(place, meeting, logbook))
    }

    past.work_out_places(logbook, limits)
  }
}

fn Solution.stay_asked(self, question: Question, logbook: Logbook) -> Stay {
  place = @places[question.place]
  proposals = (place.links_to_compare() + place.visitors).map(link => link.proposal)
  readings = Set.of(proposals.filter(it => it.taken_at < question.before)).keys()
  own_moves = @timeline.shifts[place.item].filter(shift => shift.height == 0)
  since = own_moves.last_where(shift => shift.at < question.before)?.at else dawn
  whole = Leg { carrier: place.item, from: since, to: question.before - 1us }
  @stay(whole, in_order(readings, logbook), logbook)
}

fn Solution.recalled(self, place: PlaceId, meeting: Meeting, logbook: Logbook) -> Recall {
  next_move = @timeline.next_move(@places[place].item, meeting.at)
  links = meeting.links.sorted_by(link => -link.proposal.taken_at.micros())
  Recall {
    place,
    before: next_move else panic("a question is about an earlier place"),
    contenders: @contenders_among(links, logbook),
    residuals: links.filter_map(link => (link.proposal.measurement, try @residuals(link, logbook))),
  }
}
