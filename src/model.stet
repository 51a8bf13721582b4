// What the control team believes before any swab is taken.
//
// Each source is present or not, independently. A present source reaches a point or doesn't, again
// independently. A swab then tests whether any source reached its point, and may be wrong.
// The same sources are present in every round, but they reach the points afresh in each.
import ./chance { Chance }
import ./combination { SourceIndex, max_sources }
import ./names { Names }

pub data Source { name: Text, prior: Chance }
pub type Sources = List<Source> where it.size <= max_sources

pub data Test { name: Text, false_positive: Chance, false_negative: Chance }

// Whether a negative is likelier at a clean point than at one that was reached. That's so when the
// two error rates add up to less than 1.
pub fn Test.is_better_than_guessing(self) -> Bool {
  spec wholes = @false_positive.whole.value() * @false_negative.whole.value()
  spec errors = @false_positive.yes.value() * @false_negative.whole.value()
    + @false_negative.yes.value() * @false_positive.whole.value()
  claim result == (errors < wholes)

  true_negatives = @false_positive.no.mul(@false_negative.whole)
  false_negatives = @false_negative.yes.mul(@false_positive.whole)
  true_negatives.compare(false_negatives) > 0
}

// Whether the test can give either reading, whether or not its point was reached.
pub spec fn Test.is_fallible(self) -> Bool {
  @false_positive.is_in_doubt() and @false_negative.is_in_doubt()
}

// The chance that a source, if it's present, reaches a point.
pub data Route { source: SourceIndex, reach: Chance }

// A source that has no route to a point never reaches it.
pub data Point { name: Text, test: Test, routes: List<Route> }

// One run of the line, after a full clean. `off` has the sources that it was run without, in the
// model's order.
pub data Round { name: Text, off: List<SourceIndex> }

// The rounds are in time order, and there may be none.
pub data Model { allergen: Text, sources: Sources, points: List<Point>, rounds: List<Round> }

pub fn Model.point_names(self) -> Names { Names.of(@points.map(point => point.name)) }
pub fn Model.round_names(self) -> Names { Names.of(@rounds.map(round => round.name)) }

// A model that declares no rounds has just the one, with no name.
pub fn Model.round_count(self) -> Size { max(@rounds.size, 1) }

// The model without the rounds that follow this one. If there's none, it keeps them all.
pub fn Model.as_of(self, round: Size?) -> Model {
  claim result.sources == @sources and result.points == @points
  claim result.rounds == if round is some(last) { @rounds[..last + 1] } else { @rounds }

  last = round else return self
  Model { ..self, rounds: @rounds[..last + 1] }
}

// A point in a round, by their positions in the model. Only swabs of one site share a truth.
pub data Site { point: Size, round: Size = 0 }

pub spec fn Model.has(self, site: Site) -> Bool {
  site.point < @points.size and site.round < max(@rounds.size, 1)
}

pub spec fn Model.is_off(self, source: SourceIndex, round: Size) -> Bool {
  round < @rounds.size and @rounds[round].off.has(source)
}

// The point as it is in that round. A source that's off loses its route, and nothing else.
pub fn Model.point_at(self, site: Site) -> Point {
  spec declared = @points[site.point]
  claim result.name == declared.name and result.test == declared.test
  claim if @rounds.is_empty() { result == declared }
  claim result.routes == declared.routes.filter(route => not @is_off(route.source, site.round))

  point = @points[site.point]
  if @rounds.is_empty() { return point }
  off = @rounds[site.round].off
  routes = point.routes.filter(route => not off.has(route.source))
  Point { name: point.name, test: point.test, routes }
}

// What the report calls a site, such as "mixer (Monday)".
pub fn Model.label(self, site: Site) -> Text {
  point = @points[site.point]
  if @rounds.is_empty() { point.name } else { "{point.name} ({@rounds[site.round].name})" }
}
