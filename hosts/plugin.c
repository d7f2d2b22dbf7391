// Calls the package from C, as a plugin would. test/hosts.sh builds and runs it.
#include "resonators.h"
#include <assert.h>
#include <math.h>
#include <stdlib.h>

// The header defines these for calls that always return, with no panic and no use of the heap.
#if !defined(resonators_stet_finishes_Voice_strike) ||       \
    !defined(resonators_stet_finishes_Voice_set_controls) || \
    !defined(resonators_stet_finishes_Voice_fill) ||         \
    !defined(resonators_stet_finishes_Voice_is_finished)
#error "a voice isn't safe on an audio thread"
#endif

enum { RATE = 48000, SIZE = 24000, BUFFER = 120 };

static float thud(double frequency, int n) {
  double t = (double)n / RATE;
  return (float)(0.8 * pow(1000, -t / 0.3) * cos(2 * M_PI * frequency * t));
}

static void retune_a_thud(void) {
  static float recording[SIZE];
  for (int n = 0; n < SIZE; n++) recording[n] = thud(110, n);

  // When a sample is dropped in. C has no defaults, so every option and control is spelled out.
  resonators_Options options = {.shortest_ring = 0.02, .longest_ring = 20, .depth = 90};
  resonators_AnalysisOrAnalysisError analysis =
      resonators_analyze((resonators_F32Slice){recording, SIZE}, RATE, 16, &options);
  assert(analysis.kind == resonators_AnalysisOrAnalysisError_ok);
  assert(analysis.ok.hit.resonators.size == 1);

  // The voice takes the hit, which leaves only the errors to free.
  resonators_Controls controls = {.pitch = 12, .ring = 1, .attack = 1, .wash = 1};
  resonators_VoiceOrPlayError voice = resonators_Voice_new(analysis.ok.hit, &controls);
  assert(voice.kind == resonators_VoiceOrPlayError_ok);
  resonators_drop_F64List(&analysis.ok.errors);

  // On the audio thread.
  resonators_Voice_strike(&voice.ok);
  for (int at = 0; at < SIZE; at += BUFFER) {
    float out[BUFFER];
    resonators_Voice_fill(&voice.ok, (resonators_MutableF32Slice){out, BUFFER});
    for (int n = 0; n < BUFFER; n++) assert(fabsf(out[n] - thud(220, at + n)) < 1e-3f);
  }

  resonators_drop_Voice(&voice.ok);
}

// The RMS level of a hi-hat's wash, which falls by 60 dB in `ring` seconds.
static double wash_level(double ring, int n) { return 0.1 * pow(1000, -(double)n / RATE / ring); }

static void open_a_hat(void) {
  static float recording[SIZE];
  for (int n = 0; n < SIZE; n++) recording[n] = (float)(wash_level(1, n) * (rand() & 64 ? 1 : -1));

  // A floor of 12 dB keeps the noise in the wash, and not in faint resonators.
  resonators_Options options = {
      .shortest_ring = 0.02, .longest_ring = 20, .depth = 60,
      .floor = {.is_some = true, .value = 12}};
  resonators_AnalysisOrAnalysisError analysis =
      resonators_analyze((resonators_F32Slice){recording, SIZE}, RATE, 16, &options);
  assert(analysis.kind == resonators_AnalysisOrAnalysisError_ok);
  assert(analysis.ok.hit.resonators.size == 0);

  // The wash is half as loud, and rings on past the recording.
  resonators_Controls controls = {.pitch = 0, .ring = 3, .attack = 1, .wash = 0.5};
  resonators_VoiceOrPlayError voice = resonators_Voice_new(analysis.ok.hit, &controls);
  assert(voice.kind == resonators_VoiceOrPlayError_ok);
  resonators_drop_F64List(&analysis.ok.errors);

  resonators_Voice_strike(&voice.ok);
  for (int at = 0; at < 2 * SIZE; at += BUFFER) {
    float out[BUFFER];
    resonators_Voice_fill(&voice.ok, (resonators_MutableF32Slice){out, BUFFER});
    double energy = 0;
    for (int n = 0; n < BUFFER; n++) energy += out[n] * out[n];
    double decibels = 20 * log10(sqrt(energy / BUFFER) / (0.5 * wash_level(3, at)));
    assert(at < RATE / 50 || fabs(decibels) < 3);
  }

  resonators_drop_Voice(&voice.ok);
}

int main(void) {
  retune_a_thud();
  open_a_hat();
}
