// A fork gives her one value to each branch that she chose, though it may suit only one of them. A
// bucket's address is no use to a server. These sentences ask her to check.
import ./edits { Move }
import ./guide { Leg }
import ./lines { Line }
import ./phrases { as_code }
import ./stations { Station, edits_between }

// For moves that end at `station`.
pub fn for_moves(moves: [Move], station: Station) -> List<Text> {
  moves
    .filter(move => is_in_several_branches(move.to, station))
    .map(move => "Check {as_code(move.to)}: each has the value of your `{move.from}`.")
}

// For her new file, however many steps lie between it and each line that she gave or kept.
pub fn for_file(legs: [Leg], stations: [Station]) -> List<Text> {
  (first, want) = (legs[0], legs[legs.size - 1].to)
  for_lines(first.before, stations, first.from, want)
    + legs.flat_map(leg => for_lines(leg.kept_lines, stations, leg.to, want))
}

fn for_lines(file: [Line], stations: [Station], since: Size, want: Size) -> List<Text> {
  history = edits_between(stations, since, want)
  names = file.map(line => line.name).filter(name => not name.is_empty())
  for_moves(names.map(from => Move { from, to: edits.follow(history, from) }), stations[want])
}

// Each branch is a feature of its own, while the parts of a plain split stay in the same one.
fn is_in_several_branches(names: [Text], station: Station) -> Bool {
  features = station.settings.filter(it => names.has(it.name)).map(it => it.feature)
  features.any(feature => feature != features[0])
}
