// Fits, as the sheet and the chains show them.
import ./checks { Outcome }
import ./convention { Offset, Rounded }
import ./entry { Fit }
import ./survey { Survey }

pub data ListedFit { id: Text, item: Text, outcome: Outcome, points: List<ListedPoint> }

// The `offset` is as it was entered. A fit that's waiting has no residuals.
pub data ListedPoint { item: Text, offset: Offset, residual_mm: Rounded? }

pub fn list_all(survey: Survey) -> List<ListedFit> {
  claim result.size == survey.solution.fits.size
  claim every index, fit in survey.solution.fits {
    (result[index].outcome == :failed) == survey.disagreements.has_failed(fit)
  }

  survey.solution.fits.map(position => list(survey, position))
}

fn list(survey: Survey, position: Size) -> ListedFit {
  claim (result.outcome == :failed) == survey.disagreements.has_failed(position)

  fit = survey.logbook.fit(position) else panic("only fits are listed")
  ListedFit {
    id: survey.logbook.id(position),
    item: fit.item,
    outcome: match survey.disagreements.verdicts.get(position)?.has_failed {
      none => :waiting
      some(true) => :failed
      some(false) => :passed
    },
    points: points(survey, position, fit),
  }
}

// Returns the points of the fit at this position, in the order that they were entered.
pub fn points(survey: Survey, position: Size, fit: Fit) -> List<ListedPoint> {
  items = survey.logbook.measured(position).sighting.references()
  verdict = survey.disagreements.verdicts.get(position)
  fit.points.map(point => {
    item = survey.logbook.find_item(point.item)
    index = items.find_where(it => item == it) else panic("a sighting has every point")
    ListedPoint {
      item: point.item,
      offset: point.offset,
      residual_mm: verdict.map(it => it.residuals_mm[index]),
    }
  })
}
