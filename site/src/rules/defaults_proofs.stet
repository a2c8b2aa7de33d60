part of defaults

// Two different changes never raise the same setting, since it comes from just one that she met.
pub proof fn raised_once(
  raised: [ChangedDefault],
  file: [Line],
  stations: [Station],
  from: Int,
  to: Int,
) {
  require 0 <= from <= to < stations.size
  require every change in raised { must_raise(change, file, stations, from, to) }

  claim if is_consistent(stations) and raised.all_distinct(it => it) {
    raised.all_distinct(it => it.now.name)
  }

  if is_consistent(stations) {
    prove every a in raised {
      every b in raised {
        if a.now.name == b.now.name { a == b }
      }
    } by {
      one_origin(stations, from, a.since, a.was, b.since, b.was, to, a.now.name)
    }
  }
}

// Whether she first meets `setting` at `since`, and it's called `name` at `to`.
spec fn is_origin(
  stations: [Station],
  from: Int,
  since: Int,
  setting: Setting,
  to: Int,
  name: Text,
) -> Bool {
  0 <= from <= since <= to < stations.size
    and stations[since].settings.has(setting)
    and (since == from or is_new(setting, stations[since - 1], stations[since]))
    and heirs_in_turn(history_between(stations, since, to), setting.name).has(name)
}

proof fn one_origin(
  stations: [Station],
  from: Int,
  a_since: Int,
  a: Setting,
  b_since: Int,
  b: Setting,
  to: Int,
  name: Text,
) {
  require is_consistent(stations)
  require is_origin(stations, from, a_since, a, to, name)
  require is_origin(stations, from, b_since, b, to, name)
  decreases to

  claim a_since == b_since and a == b

  if a_since < to and b_since < to {
    a_before = name_before(stations, a_since, a, to, name)
    b_before = name_before(stations, b_since, b, to, name)
    heirs_are_settings(stations, a_since, a, to - 1, a_before)
    heirs_are_settings(stations, b_since, b, to - 1, b_before)

    // No two settings are merged, so these were one in the release before too.
    prove a_before == b_before
    one_origin(stations, from, a_since, a, b_since, b, to - 1, a_before)
  } else if a_since < to {
    // Then b would be new, although it carries on from a.
    heirs_are_settings(stations, a_since, a, to - 1, name_before(stations, a_since, a, to, name))
  } else if b_since < to {
    heirs_are_settings(stations, b_since, b, to - 1, name_before(stations, b_since, b, to, name))
  }
}

proof fn heirs_are_settings(
  stations: [Station],
  since: Int,
  setting: Setting,
  to: Int,
  name: Text,
) {
  require is_consistent(stations) and 0 <= since <= to < stations.size
  require stations[since].settings.has(setting)
  require heirs_in_turn(history_between(stations, since, to), setting.name).has(name)
  decreases to

  claim has_setting(stations[to], name)

  if since < to {
    heirs_are_settings(
      stations,
      since,
      setting,
      to - 1,
      name_before(stations, since, setting, to, name),
    )
  }
}

// What the heir that's called `name` at `to` was called in the release before.
spec fn name_before(
  stations: [Station],
  since: Int,
  setting: Setting,
  to: Int,
  name: Text,
) -> Text {
  require 0 <= since < to < stations.size
  require heirs_in_turn(history_between(stations, since, to), setting.name).has(name)

  claim heirs_in_turn(history_between(stations, since, to - 1), setting.name).has(result)
  claim heirs_in_turn(stations[to].edits, result).has(name)

  earlier = history_between(stations, since, to - 1)
  prove history_between(stations, since, to) == earlier + stations[to].edits
  proof heirs_join(earlier, stations[to].edits, setting.name, name)
  heirs_in_turn(earlier, setting.name)
      .first_where(it => heirs_in_turn(stations[to].edits, it).has(name))
    else name
}

proof fn heirs_join(first: [Edit], second: [Edit], name: Text, heir: Text) {
  require heirs_in_turn(first + second, name).has(heir)

  claim any between in heirs_in_turn(first, name) { heirs_in_turn(second, between).has(heir) }

  if second.last() is some(last) {
    earlier = second[..second.size - 1]
    prove (first + second)[..first.size + second.size - 1] == first + earlier
    if heirs_in_turn(first + earlier, name).first_where(it => edits.heirs(last.moves, it).has(heir))
        is some(before) {
      heirs_join(first, earlier, name, before)
    }
  }
}
