// Each retime rounds to whole frames. So that this doesn't build up, one that carries on from the
// last starts again from the same timing as that did. The claims here tie what comes of that
// earlier timing to the shot that's on screen.
import ./frames { Span }
import ./retime { Retime }
import ./shot {
  Shot, is_impossible, is_just_long_enough, is_retimed, is_true_of_step, stops_at_pins,
}

// Some retimes in a row, of the layers from `first` to `last`. Together they've turned `source`
// into `latest`, just as the one request `overall` would.
pub type Streak {
  source: Shot,
  latest: Shot,
  first: Size,
  last: Size,
  overall: Retime,
  pub readonly is_in_step: Bool,
}
  claim @first <= @last < @source.layers.size
  claim is_retimed(@source, @latest, @first, @last, @overall)
  claim stops_at_pins(@source, @latest, @overall.from)
  claim @source.length <= @latest.length

// A retime carries on if it's of the same layers, and the range and the shot are as they were left.
pub spec fn carries_on(streak: Streak, shot: Shot, first: Size, last: Size, from: Span) -> Bool {
  streak.first == first
    and streak.last == last
    and streak.overall.to == from
    and streak.latest == shot
}

// The shot that a retime takes its timing from, and the range as it was in that shot.
pub spec fn origin_of(
  previous: Streak?,
  shot: Shot,
  first: Size,
  last: Size,
  from: Span,
) -> (Shot, Span) {
  if previous is some(streak) and carries_on(streak, shot, first, last, from) {
    (streak.source, streak.overall.from)
  } else {
    (shot, from)
  }
}

// Retimes the shot, and returns the streak to pass to the next retime.
pub fn carry_on(
  edit shot: Shot,
  first: Size,
  last: Size,
  request: Retime,
  previous: Streak?,
) -> Streak {
  require first <= last < shot.layers.size
  spec origin = origin_of(previous, old shot, first, last, request.from)
  spec source = origin.0
  spec first_span = origin.1

  // Whatever came before, the rules hold between the shot that was passed in and the new one.
  claim if fails {
    identical(shot, old shot) and is_impossible(shot, first, last, request)
  }

  claim if succeeds { is_retimed(old shot, shot, first, last, request) }
  claim if succeeds { stops_at_pins(old shot, shot, request.from) }

  // Pulling the range back to where the streak began restores the shot as it was then.
  claim if request.to == first_span and request.to.end <= source.length {
    succeeds and shot == source
  }

  // The only frames that it takes off the shot are those that the streak had added. A closing pose
  // is measured against what it had when the streak began.
  claim if succeeds {
    is_just_long_enough(source, shot, Retime { from: first_span, to: request.to })
  }

  // The layers are as much in step as when the streak began, unless the result says that they
  // aren't.
  claim if succeeds {
    is_true_of_step(result.is_in_step, source, shot, first, last, Retime {
      from: first_span,
      to: request.to,
    })
  }

  claim if succeeds {
    carries_on(result, shot, first, last, request.to)
      and identical(result.source, source)
      and result.overall.from == first_span
  }

  claim never panics

  (start, from) = if previous is some(streak)
      and (streak.first, streak.last, streak.overall.to) == (first, last, request.from)
      and streak.latest == shot {
    (streak.source, streak.overall.from)
  } else {
    (shot, request.from)
  }

  overall = Retime { from, to: request.to }
  var latest = copy start
  is_in_step = latest.retime(first, last, overall)

  // What's on screen came from the same source, so the result is a retime of that too.
  if previous is some(streak) {
    prove if carries_on(streak, shot, first, last, request.from) {
      is_retimed(shot, latest, first, last, request) and stops_at_pins(shot, latest, request.from)
    } by {
      follows_latest(streak, shot, latest, request)
    }
  }

  shot = copy latest
  Streak { source: start, latest, first, last, overall, is_in_step }
}

proof fn follows_latest(streak: Streak, shot: Shot, next: Shot, request: Retime) {
  require streak.latest == shot and streak.overall.to == request.from
  require is_retimed(streak.source, next, streak.first, streak.last, Retime {
    ..streak.overall,
    to: request.to,
  })

  require stops_at_pins(streak.source, next, streak.overall.from)
  claim is_retimed(shot, next, streak.first, streak.last, request)
  claim stops_at_pins(shot, next, request.from)

  prove every i in 0..shot.layers.size {
    if streak.first <= i <= streak.last {
      retime.is_retimed(shot.layers[i].track, next.layers[i].track, request)
        and retime.stops_at_pins(shot.layers[i].track, next.layers[i].track, request.from)
    }
  } by {
    prove shot.layers[i].track == streak.latest.layers[i].track
    retime.one_follows_the_other(
      streak.source.layers[i].track,
      shot.layers[i].track,
      next.layers[i].track,
      streak.overall.from,
      request,
    )
  }

  prove is_retimed(streak.latest, next, streak.first, streak.last, request)
}
