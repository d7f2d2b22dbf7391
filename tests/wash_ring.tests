// Wires and wash follow ring.

import math { dot }
import resonators { Controls, Voice, render }
import ./noisy { Noisy, click, fallen, hit_of, level_of, noise, play_turned, rate, worst_gap }
import ./plain { fade_at }

const damped = Controls { ring: 0.25 }

test "a damped snare is the one built that way, at any budget" {
  set_time_limit(120s)
  played = render(hit_of(Noisy.snare.built(), each(3, 32, 256)), damped)
  expect worst_gap(played, Noisy.snare.built(rate, damped)) <= 3.0
  expect played[7200..].all(x => x.abs() <= 0.002)
}

test "a snare that was cut off rings on, and pitch leaves its wires alone" {
  set_time_limit(120s)
  controls = Controls { ring: 3.0, pitch: -5.0 }
  played = render(hit_of(Noisy.snare.built(19_200)), controls, 38_400)
  expect worst_gap(played, Noisy.snare.built(52_800, controls)) <= 3.0
}

test "a cymbal's bright part dies sooner than its dull part, at a short ring or a long one" {
  set_time_limit(120s)
  (hit, longer) = (hit_of(Noisy.cymbal.built()), Controls { ring: 2.0 })
  expect worst_gap(render(hit, damped), Noisy.cymbal.built(rate, damped)) <= 3.0
  expect worst_gap(render(hit, longer, rate), Noisy.cymbal.built(91_200, longer)) <= 3.0
}

test "a hat that was cut off rings on as noise, and fades out by its later end" {
  set_time_limit(300s)
  controls = Controls { ring: 4.0 }
  played = render(hit_of(Noisy.hat.built(14_400), 0), controls, 57_600)
  expect worst_gap(played, Noisy.hat.built(52_800, controls)) <= 3.0
  expect played[57_552..].all(x => x.abs() <= 0.003) and played[57_600..].all(x => x == 0.0)

  late = played[24_000..48_000].map(x => F64(x))
  limit = 0.2 * dot(late, late)
  for shift in 48..late.size {
    expect dot(late[shift..], late[..late.size - shift]).abs() <= limit
  }
}

test "a long ring doesn't bring up a snare's hiss" {
  set_time_limit(120s)
  sound = Noisy.snare.built()
  hit = hit_of(List.filled_by(rate, n => sound[n] + 0.003 * noise(n, 2)))
  played = render(hit, Controls { ring: 4.0 }, 144_000)
  for at in 96_000..=played.size - 960 by 120 { expect level_of(played[at..at + 960]) <= 0.003 }
}

test "a hat whose ring is turned carries on from the level that it had reached" {
  set_time_limit(120s)
  (first, turn, second) = each((4.0, 9600, 0.25), (0.25, 2400, 4.0))
  var voice = Voice(hit_of(Noisy.hat.built(), 0))
  turns: List<(Size, F64)> = [(0, first), (turn, second)]
  heard = play_turned(edit voice, turns, 2 * rate)
  built = List.filled_by(2 * rate, n => {
    reached = F64(min(n, turn)) / first + F64(max(n - turn, 0)) / second
    click(n) + 0.1 * fallen(reached, 1.0) * noise(n)
  })

  expect worst_gap(heard, built) <= 3.0
  expect heard == play_turned(edit voice, turns, 2 * rate, each(1, 120))
}

test "a gated snare follows ring until its gate shuts" {
  set_time_limit(120s)
  sound = Noisy.snare.built(24_000)
  hit = hit_of(List.filled_by(24_000, n => sound[n] * fade_at(n, 480, 9600)))
  for (ring, followed, silent) in [(2.0, 16_800, 19_200), (0.5, 4320, 9600)] {
    played = render(hit, Controls { ring }, 24_000)
    expect worst_gap(played, Noisy.snare.built(followed, Controls { ring })) <= 3.0
    expect played[silent..].all(x => x == 0.0)
  }
}
