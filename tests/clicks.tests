// A click stays in the attack at any budget, and what rings is still found.

import math { tau }
import random
import resonators { Controls, Hit, Options, Resonator, analyze, render }
import ./plain { dot, energy_of, mix, record }

const rate = 48_000

data Partial { frequency: F64, ring: F64, amplitude: F64, bend: F64 = 0.0 }

fn Partial.new(frequency: F64, ring: F64, amplitude: F64) -> Partial {
  Partial { frequency, ring, amplitude }
}

const body = [Partial(110.0, 0.8, 0.5), Partial(175.0, 0.5, 0.25), Partial(235.0, 0.4, 0.15)]

fn fall(n: Int, ring: F64) -> F64 { F64(1000).pow(-F64(n) / rate / ring) }

// Returns these partials, plus `clicks` times the stick's click.
fn sound(partials: [Partial], clicks: F64, size: Size = rate) -> List<F32> {
  List.filled_by(size, n => {
    t = F64(n) / rate
    tones = partials.sum(p => {
      bent = t + p.bend * 0.03 * (1.0 - (-t / 0.03).exp())
      p.amplitude * fall(n, p.ring) * (tau * p.frequency * bent).sin()
    })

    F32(tones + clicks * 0.3 * fall(n, 0.005) * F64(n * n).cos_full_range())
  })
}

// Whether the first 0.1 s differ by at most a sixteenth of the click's energy.
fn matches(hit: Hit, controls: Controls, partials: [Partial], clicks: F64) -> Bool {
  (played, expected) = (render(hit, controls), sound(partials, clicks, rate / 10))
  difference = List.filled_by(expected.size, n => played[n] - expected[n])
  energy_of(difference) <= energy_of(sound([], 1.0, rate / 10)) / 16.0
}

fn near(hit: Hit, frequency: F64, hertz: F64) -> List<Resonator> {
  hit.resonators.filter(r => r.frequency.is_near(frequency, hertz))
}

test "the attack control reaches a tom's click at any budget" {
  hit = analyze(sound(body, 1.0), rate, each(3, 8, 32, 128)).hit
  expect hit.resonators.size == 3 and body.all(p => near(hit, p.frequency, 1.0).size == 1)
  expect matches(hit, Controls { attack: 0.0 }, body, 0.0)
  expect matches(hit, Controls { attack: 2.0 }, body, 2.0)
}

test "pitch and ring leave a tom's click as it was recorded" {
  hit = analyze(sound(body, 1.0), rate, 32).hit
  longer = body.map(p => Partial { ..p, ring: 4.0 * p.ring })
  lower = body.map(p => Partial { ..p, frequency: p.frequency * F64(2).pow(-5.0 / 12.0) })
  expect matches(hit, Controls { ring: 4.0 }, longer, 1.0)
  expect matches(hit, Controls { pitch: -5.0 }, lower, 1.0)
}

test "a click alone is all attack" {
  samples = sound([], 1.0)
  hit = analyze(samples, rate, 32).hit
  expect hit.resonators.is_empty() and hit.leftover() == samples
  expect energy_of(hit.wash?.samples else []) <= 1e-6 * energy_of(samples)
}

test "a short knock is found under the click" {
  hit = analyze(sound(copy body[..] + [Partial(2000.0, 0.04, 0.3)], 1.0), rate, 32).hit
  expect hit.resonators.size == 4 and near(hit, 2000.0, 20.0).any(r => 0.03 <= r.ring <= 0.05)
}

test "a partial that is weaker than the click is found" {
  hit = analyze(sound(copy body[..] + [Partial(620.0, 0.6, 0.005)], 1.0), rate, 8).hit
  expect hit.resonators.size == 4 and near(hit, 620.0, 2.0).size == 1
}

test "a faint partial is found under a click that cancels its start" {
  ringing = copy body[..] + [Partial(3000.0, 0.5, 0.015)]
  samples = sound(ringing + [Partial(3000.0, 0.008, -0.3)], 0.0)
  hit = analyze(samples, rate, 32).hit
  expect near(hit, 3000.0, 2.0).any(r => 0.45 <= r.ring <= 0.55)
  expect matches(hit, Controls { attack: 0.0 }, ringing, 0.0)

  // With no resonator to spare, its true level would raise the error.
  expect near(analyze(samples, rate, 4).hit, 3000.0, 2.0).any(r => 0.006 <= r.amplitude <= 0.009)
}

test "the shortest ring says whether a tick is a click or a tone" {
  samples = sound(copy body[..] + [Partial(3000.0, 0.008, 0.3)], 0.0)
  expect analyze(samples, rate, 32).hit.resonators.all(r => r.frequency <= 1000.0)
  hit = analyze(samples, rate, 32, Options { shortest_ring: 0.004 }).hit
  expect near(hit, 3000.0, 20.0).any(r => 0.007 <= r.ring <= 0.009)
}

test "a pitch that bends is followed, and its click isn't" {
  set_max_claim_steps(20_000_000)
  samples = sound(body.map(p => Partial { ..p, bend: 0.08 }), 1.0)
  hit = analyze(samples, rate, 32).hit
  expect hit.resonators.all(r => r.frequency <= 1000.0)
  expect energy_of(hit.leftover()[rate / 20..]) <= energy_of(samples[rate / 20..]) / 1000.0
}

type Stick = bright | dull | tick

// A click that falls by 60 dB in `ring` seconds. It's noise, muffled noise or a high tone.
fn random_click(edit rng: random.Rng, stick: Stick, ring: F64, size: Size) -> List<F32> {
  level = 0.1 + 0.4 * rng.float()
  if stick is :tick {
    return sound([Partial(1500.0 + 9000.0 * rng.float(), ring, level)], 0.0, size)
  }

  var click = List<F32>(), noise = 0.0
  for n in 0..size {
    noise = if stick is :dull { 0.8 * noise + 0.6 * rng.normal() } else { rng.normal() }
    click.push(F32(level * fall(n, ring) * noise))
  }

  click
}

test "a sound that dies away clearly sooner than the shortest ring gets no resonators" (
  seed: Int,
  stick: Stick,
  budget: Size,
) {
  var rng = random.new(seed)
  shortest_ring = 0.004 + 0.06 * rng.float()
  click = random_click(edit rng, stick, shortest_ring * (0.1 + 0.55 * rng.float()), rate / 10)
  hit = analyze(click, rate, budget, Options { shortest_ring }).hit
  expect hit.resonators.is_empty() and hit.leftover() == click
  expect energy_of(hit.wash?.samples else []) <= 0.01 * energy_of(click)
}

// Whether the attack is the click, with or without the wash, to within this much energy.
fn are_the_click(hit: Hit, click: [F32], allowed: F64) -> Bool {
  [hit.attack, hit.leftover()].all(left => energy_of(mix(left, click.map(x => -x))) <= allowed)
}

test "whatever budget is to spare, the resonators are the partials and the attack is the click" (
  seed: Int,
  stick: Stick,
  spare: u8,
) {
  var rng = random.new(seed)
  partials = List.filled_by(1 + rng.below(4), band => Partial {
    frequency: 80.0 + 200.0 * F64(band) + 100.0 * rng.float(),
    ring: 0.1 + 0.5 * rng.float(),
    amplitude: 0.1 + 0.4 * rng.float(),
  })

  click = random_click(edit rng, stick, 0.002 + 0.011 * rng.float(), rate / 10)
  samples = mix(sound(partials, 0.0, click.size), click)
  hit = analyze(samples, rate, partials.size + spare, Options { onset: 0 }).hit
  expect hit.resonators.size == partials.size
  expect partials.all(p => near(hit, p.frequency, 1.0).size == 1)
  expect are_the_click(hit, click, energy_of(click) / 16.0)
}

test "several partials that ring only a little longer than a click all leave the attack" (
  seed: Int,
  has_click: Bool,
) {
  var rng = random.new(seed)
  partials = List.filled_by(2 + rng.below(5), band => Resonator {
    frequency: 200.0 + 400.0 * F64(band) + 200.0 * rng.float(),
    ring: 0.025 + 0.035 * rng.float().powi(2),
    amplitude: 0.2 + 0.8 * rng.float(),
    phase: tau * rng.float(),
  })

  ringing = record(partials, rate, rate / 10)
  click = sound([], if has_click { 1.0 } else { 0.0 }, ringing.size)
  hit = analyze(mix(ringing, click), rate, partials.size + 4, Options { onset: 0 }).hit
  expect are_the_click(hit, click, energy_of(ringing) / 100.0)
}

test "a large budget that goes on a rattle doesn't take the click with it" {
  set_max_claim_steps(20_000_000)
  var rng = random.new(each(0..3))
  click = sound([], 1.0, rate / 10)
  rattle = List.filled_by(click.size, n => F32(0.025 * fall(n, 0.3) * rng.normal()))
  hit = analyze(mix(sound(body, 1.0, click.size), rattle), rate, 120).hit
  expect energy_of(hit.leftover()[rate / 100..]) < 0.8 * energy_of(rattle[rate / 100..])
  expect dot(hit.attack, click) >= 0.8 * energy_of(click)
}

// Draws a drum whose wires are from very soft to louder than its click, and ring for 40 ms to 20 s.
// Returns the share of the click that the attack has. Loud wires have some of any click in them by
// chance, so this turns the click over, and sees how much the attack changes.
fn share_under_wires(seed: Int, stick: Stick, has_shell: Bool, budget: Size) -> F64 {
  var rng = random.new(seed)
  click = random_click(edit rng, stick, 0.002 + 0.011 * rng.float(), rate / 10)
  level = 0.01 * F64(50).pow(rng.float())
  ring = 0.04 * F64(500).pow(rng.float())
  wires = List.filled_by(click.size, n => F32(level * fall(n, ring) * rng.normal()))
  drum = if has_shell { mix(sound(body, 0.0, click.size), wires) } else { wires }
  [F32(1), -1].sum(sign => {
    signed = click.map(x => sign * x)
    hit = analyze(mix(drum, signed), rate, budget, Options { onset: 0 }).hit
    dot(hit.attack, signed) / energy_of(click) / 2.0
  })
}

test "the attack has the click, however loud or long the wires are" (
  seed: Int,
  has_shell: Bool,
  budget: u8,
) {
  expect share_under_wires(seed, :bright, has_shell, 16 + budget % 48).is_near(1.0, 0.2)
}

test "a wash with no shell leaves the click" {
  expect share_under_wires(0, :bright, false, 59).is_near(1.0, 0.2)
}

// Now and then one of these looks like a short partial, as README.md says.
test "the attack has nearly every dull or pitched click under wires" {
  set_time_limit(120s)
  set_max_claim_steps(200_000_000)
  stick = each(Stick.dull, Stick.tick)
  shares = List.filled_by(20, seed => share_under_wires(seed, stick, seed % 2 == 0, 40))
  expect shares.count(share => not share.is_near(1.0, 0.2)) <= 1
}
