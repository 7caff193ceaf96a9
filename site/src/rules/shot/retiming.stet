// Retimes some of a shot's layers. retime.stet does one track, and together.stet several as one.
part of shot

// The layers from `first` to `last` are retimed, and nothing else differs but the shot's length.
pub spec fn is_retimed(
  before: Shot,
  after: Shot,
  first: Size,
  last: Size,
  request: Retime,
) -> Bool {
  has_same_settings(before, after)
    and after.dialogue == before.dialogue
    and has_same_artwork(before.layers, after.layers)
    and every i in 0..before.layers.size {
      if first <= i <= last {
        retime.is_retimed(before.layers[i].track, after.layers[i].track, request)
      } else {
        after.layers[i].track == before.layers[i].track
      }
    }
}

pub spec fn stops_at_pins(before: Shot, after: Shot, from: Span) -> Bool {
  after.layers.size == before.layers.size and every i in 0..before.layers.size {
    retime.stops_at_pins(before.layers[i].track, after.layers[i].track, from)
  }
}

// One of the layers from `first` to `last` has no timing at all that would meet the request.
pub spec fn is_impossible(shot: Shot, first: Size, last: Size, request: Retime) -> Bool {
  any i in 0..shot.layers.size {
    first <= i <= last
      and every other: Track { not retime.is_retimed(shot.layers[i].track, other, request) }
  }
}

// This many frames would hold the shot as it was, the new range, all that's written, and each
// closing pose that was below the range.
pub spec fn is_long_enough(before: Shot, after: Shot, request: Retime, length: Int) -> Bool {
  length >= max(before.length, request.to.end)
    and after.layers.size == before.layers.size
    and every i, layer in after.layers {
      (every exposure in layer.track.exposures { exposure.frame < length })
        and (not retime.closes_below(before.layers[i].track, request.from)
          or closing.has_room(before.layers[i].track, layer.track, before.length, length))
    }
}

pub spec fn is_just_long_enough(before: Shot, after: Shot, request: Retime) -> Bool {
  is_long_enough(before, after, request, after.length)
    and not is_long_enough(before, after, request, after.length - 1)
}

pub fn Shot.tracks(self, first: Size, last: Size) -> List<Track> {
  require first <= last < @layers.size
  claim result.size == last - first + 1
  claim every i in first..=last { result[i - first] == @layers[i].track }

  @layers[first..last + 1].map(layer => layer.track)
}

// Either the layers from `first` to `last` have moved as one column, or there was no room for that.
pub spec fn is_true_of_step(
  is_in_step: Bool,
  before: Shot,
  after: Shot,
  first: Size,
  last: Size,
  request: Retime,
) -> Bool {
  first <= last < before.layers.size
    and last < after.layers.size
    and if is_in_step {
      together.are_in_step(before.tracks(first, last), after.tracks(first, last))
        and together.stop_at_every_pin(
          before.tracks(first, last),
          after.tracks(first, last),
          request.from,
        )
    } else {
      together.cannot_stay_in_step(before.tracks(first, last), request)
    }
}

// Retimes the layers from `first` to `last`, or else none of them. The syllables and the recording
// stay where they are. If drawings go past the end of the shot, the shot grows. Returns false if
// there was no room to keep the layers in step, so that each was retimed alone.
pub fn Shot.retime(edit self, first: Size, last: Size, request: Retime) -> ignorable Bool {
  require first <= last < @layers.size
  claim if fails {
    identical(self, old self) and is_impossible(self, first, last, request)
  }

  claim if succeeds { is_retimed(old self, self, first, last, request) }
  claim if succeeds { is_just_long_enough(old self, self, request) }
  claim if succeeds { stops_at_pins(old self, self, request.from) }
  claim if succeeds {
    is_true_of_step(result, old self, self, first, last, request)
  }

  claim if request.from == request.to and request.to.end <= old @length {
    succeeds and self == old self
  }

  claim identical(@dialogue, old @dialogue)
  claim every i in 0..@layers.size {
    first <= i <= last or identical(@layers[i], (old @layers)[i])
  }

  in_step = together.retimed(@tracks(first, last), request)
  var layers = @layers, length = max(@length, request.to.end)
  for i in first..last + 1 {
    layer = @layers[i]
    track = if in_step is some(tracks) { tracks[i - first] } else { layer.retimed_alone(request) }
    length = max(length, retime.length_for(layer.track, track, request.from, @length))
    layers[i].track = track
  }

  @length = length
  @layers = layers
  in_step is not none
}

fn Layer.retimed_alone(self, request: Retime) -> Track {
  retime.retimed(@track, request) catch reason { fail Refusal.cannot_retime(@name, reason) }
}
