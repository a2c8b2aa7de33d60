// The releases as one reader meets them, and what it means to apply each of them in turn.
import json { Json }
import ./catalog { Catalog }
import ./edits { Edit, edited_in_turn, heirs_in_turn }
import ./history { Release, Setting, Stopover, follows_notes }
import ./lines { Line }

// A "Keep it" switch, which keeps the setting that the release at `at` calls `name` at `value`.
pub data Switch { at: Size, name: Text, value: Text }

pub Switch is Json

// `switched_on` has the switches that are on here, should the guide offer them.
pub data Station {
  edits: List<Edit>,
  settings: List<Setting>,
  stopover: Stopover?,
  switched_on: List<Switch>,
}

pub spec fn follows_releases(stations: [Station], releases: [Release], chosen: [Text]) -> Bool {
  stations.size == releases.size
    and every at, station in stations { follows_notes(station.edits, releases[at].notes, chosen) }
}

// `chosen` names the branches that she needs.
pub fn stations_of(releases: [Release], chosen: [Text], switched_on: [Switch]) -> List<Station> {
  claim follows_releases(result, releases, chosen)
  claim every at, station in result { station.stopover == releases[at].stopover }
  claim every at, station in result {
    every switch: Switch {
      station.switched_on.has(switch) == (switch.at == at and switched_on.has(switch))
    }
  }

  catalogs = Catalog.of_each(releases)
  List.filled_by(releases.size, at => Station {
    edits: releases[at].notes.map(note => note.change.as_edit(chosen)),
    settings: catalogs[at].settings,
    stopover: releases[at].stopover,
    switched_on: switched_on.filter(it => it.at == at),
  })
}

// Whether someone who arrives with this file has to run the station's command.
pub spec fn is_required(station: Station, file: [Line]) -> Bool {
  station.stopover is some(stopover)
    and (stopover.feature is none or any line in file { stopover.feature == line.name })
}

pub fn Station.must_stop(self, file: [Line]) -> Bool {
  claim result == is_required(self, file)

  stopover = @stopover else return false
  feature = stopover.feature else return true
  lines.mentions(file, feature)
}

// A setting is new in a release unless it carries on from one in the release before.
pub spec fn is_new(setting: Setting, previous: Station, station: Station) -> Bool {
  every earlier in previous.settings {
    not heirs_in_turn(station.edits, earlier.name).has(setting.name)
  }
}

pub fn Station.new_settings(self, previous: Station) -> List<Setting> {
  claim every setting: Setting {
    result.has(setting) == (@settings.has(setting) and is_new(setting, previous, self))
  }

  claim if @settings.all_distinct(it => it.name) { result.all_distinct(it => it.name) }

  carried_on = previous.settings.flat_map(earlier => edits.follow(@edits, earlier.name))
  @settings.filter(setting => not carried_on.has(setting.name))
}

// Whether each setting can be traced through the releases: none shares its name with another, is
// merged with another, or vanishes without an edit that removes it.
pub spec fn is_consistent(stations: [Station]) -> Bool {
  (every station in stations { station.settings.all_distinct(it => it.name) })
    and every at in 1..stations.size { carries_on(stations[at - 1], stations[at]) }
}

pub spec fn carries_on(previous: Station, station: Station) -> Bool {
  every earlier in previous.settings {
    every heir in heirs_in_turn(station.edits, earlier.name) {
      has_setting(station, heir) and every other in previous.settings {
        other.name == earlier.name or not heirs_in_turn(station.edits, other.name).has(heir)
      }
    }
  }
}

pub spec fn has_setting(station: Station, name: Text) -> Bool {
  station.settings.any(it => it.name == name)
}

pub spec fn history_between(stations: [Station], from: Int, to: Int) -> [Edit] {
  require 0 <= from <= to < stations.size

  stations[from + 1..to + 1].flat_map(station => station.edits)
}

// The long way: the file after each release in turn.
pub spec fn replayed(file: [Line], stations: [Station], from: Int, to: Int) -> [Line] {
  require 0 <= from <= to < stations.size

  edited_in_turn(file, history_between(stations, from, to))
}

pub fn edits_between(stations: [Station], from: Size, to: Size) -> List<Edit> {
  require from <= to < stations.size

  claim result == history_between(stations, from, to)

  stations[from + 1..to + 1].flat_map(station => station.edits)
}

// Pausing at a release on the way makes no difference.
pub proof fn replays_join(file: [Line], stations: [Station], from: Int, stop: Int, to: Int) {
  require 0 <= from <= stop <= to < stations.size

  claim replayed(replayed(file, stations, from, stop), stations, stop, to)
    == replayed(file, stations, from, to)

  (first, second) = (history_between(stations, from, stop), history_between(stations, stop, to))
  histories_join(file, first, second)
}

proof fn histories_join(file: [Line], first: [Edit], second: [Edit]) {
  claim edited_in_turn(edited_in_turn(file, first), second) == edited_in_turn(file, first + second)

  if second.size > 0 { histories_join(file, first, second[..second.size - 1]) }
}
