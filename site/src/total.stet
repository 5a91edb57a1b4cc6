// Adds up the extra lit time of the rooms that have verdicts, apart from the patchy ones.
import ./room { Room, differ_only_in_skips, skips_change_no_count }

// `extra_minutes` is none if no room is counted, or if one that is has no time to measure.
pub data Total { room_count: Int, extra_minutes: Int?, patchy_rooms: List<Text> }

spec fn is_left_out(room: Room) -> Bool {
  4 * room.study.costs.counted_seconds < 3 * room.study.costs.logged_seconds
}

spec fn is_counted(room: Room) -> Bool { room.is_judged() and not is_left_out(room) }

spec fn minutes_of(room: Room, lit_seconds: Int) -> Int {
  counted = room.study.costs.counted_seconds
  if counted <= 0 { 0 } else { (lit_seconds * 24 * 60 + counted / 2) / counted }
}

spec fn share_of(room: Room) -> Int {
  opaque

  in_use = room.study.costs.grid.first_where(cell => cell.changes == 0) else return 0
  if is_counted(room) {
    minutes_of(room, room.advice(:day).best.lit_seconds + room.advice(:night).best.lit_seconds)
      - minutes_of(room, in_use.lit_seconds)
  } else {
    0
  }
}

pub fn Total.new(rooms: [Room]) -> Total {
  claim result.room_count == rooms.count(is_counted)
  claim result.patchy_rooms == rooms.filter(is_left_out).map(room => room.name)
  claim if result.extra_minutes is some(extra) { extra == rooms.sum(share_of) }
  claim (result.extra_minutes is none)
    == (result.room_count == 0
      or any room in rooms { is_counted(room) and room.study.costs.counted_seconds == 0 })

  var room_count = 0, extra = 0, is_known = true, patchy_rooms = List<Text>()
  for i, room in rooms {
    invariant room_count == rooms[..i].count(is_counted)
    invariant extra == rooms[..i].sum(share_of)
    invariant patchy_rooms == rooms[..i].filter(is_left_out).map(it => it.name)
    invariant is_known
      == every it in rooms[..i] { not is_counted(it) or it.study.costs.counted_seconds != 0 }

    if room.is_patchy() {
      patchy_rooms.push(room.name)
    } else if room.verdict_count() > 0 {
      room_count += 1
      if room.extra_minutes() is some(minutes) { extra += minutes } else { is_known = false }
    }
  }

  Total {
    room_count,
    extra_minutes: if is_known and room_count > 0 { extra } else { none },
    patchy_rooms,
  }
}

// It takes two rooms with verdicts to make a total worth showing.
pub fn has_total(rooms: [Room]) -> Bool {
  claim result == (rooms.count(room => room.is_judged()) >= 2)

  rooms.count(room => room.verdict_count() > 0) > 1
}

// Skips change neither the total, nor which rooms are in it, nor whether it's shown.
pub proof fn skips_change_no_total(a: [Room], b: [Room]) {
  require a.size == b.size and every i in 0..a.size { differ_only_in_skips(a[i], b[i]) }
  claim has_total(a) == has_total(b)
  claim Total(a) == Total(b)

  prove every i in 0..a.size {
    a[i].is_judged() == b[i].is_judged()
      and share_of(a[i]) == share_of(b[i])
      and is_left_out(a[i]) == is_left_out(b[i])
  } by {
    skips_change_no_count(a[i], b[i])
  }

  rooms_add_up_alike(a, b)
}

proof fn rooms_add_up_alike(a: [Room], b: [Room]) {
  require a.size == b.size and every i in 0..a.size {
    a[i].name == b[i].name
      and a[i].is_judged() == b[i].is_judged()
      and share_of(a[i]) == share_of(b[i])
      and is_left_out(a[i]) == is_left_out(b[i])
  }

  claim a.count(room => room.is_judged()) == b.count(room => room.is_judged())
    and a.count(is_counted) == b.count(is_counted)
  claim a.sum(share_of) == b.sum(share_of)
  claim a.filter(is_left_out).map(room => room.name) == b.filter(is_left_out).map(room => room.name)

  if a.size > 0 { rooms_add_up_alike(a[..a.size - 1], b[..b.size - 1]) }
}
